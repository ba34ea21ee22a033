import test_tabs { css, open_tab }
import ../helpers { open_game, text_of }

with test_tabs

test "unpicking a cloak wastes its worn-out hem, and every square is still counted" {
  // Two seasons with Maud ruin the eight squares of the hem, and leave the shoulders at 66 or less.
  tab = open_game([:serve(:maud, 1), :end_season, :serve(:maud, 1), :end_season])
  tab.click("Unpick")
  expect text_of(tab, ".tally li") == "106 in garments | 54 in the scrap bag | 8 on the waste pile"
  tab.click("Waste pile: 8")
  expect tab.count(css(".bench .square")) == 8
}

test "an empty waste pile says so" {
  tab = open_tab("/")
  tab.click("Waste pile: 0")
  expect tab.is_visible("Nothing has been wasted yet.")
}
