import test_tabs { css, open_tab }
import ../helpers { open_game, text_of }

with test_tabs

test "the almanac names the very customers who then come" {
  tab = open_tab("/")
  tab.click("Almanac")
  expect text_of(tab, ".almanac h2")
    == "Spring, year 1 | Summer, year 1 | Autumn, year 1 | Winter, year 2"
  expect tab.texts(css(".almanac strong")) == [3, 1, 4, 8].map(cold => "needs warmth {cold}")
  expect text_of(tab, ".almanac section:first-child .order")
    == "Anselm: vest | Pip: child's vest | Agnes: vest | Ned: child's vest | Maud: vest"
  expect text_of(tab, ".almanac section:first-child b") == "36p | 24p | 36p | 24p | 36p"
  for step in ["End winter", "End it anyway", "Open for spring"] { tab.click(step) }
  expect text_of(tab, ".ticket strong") == "Anselm | Pip | Agnes | Ned | Maud"
}

test "a look at the almanac leaves the pins in place" {
  tab = open_tab("/")
  for step in ["Vest pattern", "Pin", "Almanac", "Workshop"] { tab.click(step) }
  expect tab.is_enabled("Cut 1 piece")
}

test "the ledger lists each deal, newest first, and adds up to the purse" {
  tab = open_game([:dye(1, :moss), :serve(:maud, 1), :end_season, :serve(:pip, 2)])
  tab.click("Ledger")
  expect text_of(tab, "#accounts")
    == "You began with 30p, took 104p, and spent 17p on wool, dye and thread."
  expect text_of(tab, "#purse") == "117p"
  expect text_of(tab, "tbody tr > *")
    == "Spring, year 1 | Pip | Child's cloak no. 3 | 12p | Winter, year 1 | Maud | Cloak no. 2 | 92p"
}
