import test_tabs { css, open_tab, role, wait }
import ../helpers { open_game, tab_to, text_of }

with test_tabs

test "scraps are sewn into a vest, for a penny a square" {
  tab = open_tab("/")
  tab.click("Scrap bag: 16")
  expect tab.count(css(".bench .square")) == 16 and tab.is_disabled("Child's cloak pattern")
  tab.click("Vest pattern")
  expect tab.is_visible("The soundest 14 scraps make a vest of warmth 5.")
  tab.click("Sew it for 14p")
  expect text_of(tab, "#purse, #scraps, .bench h2") == "16p | Scrap bag: 2 | Vest no. 5"
}

test "unpicking a cloak wastes its worn-out hem, and every square is still counted" {
  // Two seasons with Maud ruin the eight squares of the hem, and leave the shoulders at 66 or less.
  tab = open_game([:serve(:maud, 1), :end_season, :serve(:maud, 1), :end_season])
  tab.click("Unpick")
  expect text_of(tab, ".tally li") == "106 in garments | 54 in the scrap bag | 8 on the waste pile"
  tab.click("Waste pile: 8")
  expect tab.count(css(".bench .square")) == 8
}

test "an empty waste pile says so" {
  tab = open_tab("/")
  tab.click("Waste pile: 0")
  expect tab.is_visible("Nothing has been wasted yet.")
}

test "the keyboard finds out how many scraps a cloak would need" {
  tab = open_tab("/")
  tab.click("Scrap bag: 16")
  expect tab_to(tab, "Cloak pattern")
  wait(1s)
  expect tab.texts(role(:tooltip)) == ["46 squares, and 80p at full price"]
}
