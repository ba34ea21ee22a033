import test_tabs { css, open_tab }
import ../helpers { click_all, open_game, text_of }

with test_tabs

test "the almanac names the very customers who then come" {
  tab = open_tab("/")
  tab.click("Almanac")
  expect text_of(tab, ".almanac h2")
    == "Spring, year 1 | Summer, year 1 | Autumn, year 1 | Winter, year 2"
  expect tab.texts(css(".almanac strong")) == [3, 1, 4, 8].map(cold => "needs warmth {cold}")
  expect text_of(tab, ".almanac section:first-child .wish")
    == "Anselm: vest | Pip: child's vest | Agnes: vest | Ned: child's vest | Maud: vest"
  expect text_of(tab, ".almanac section:first-child b") == "36p | 24p | 36p | 24p | 36p"
  click_all(tab, ["End winter", "End it anyway", "Open for spring"])
  expect text_of(tab, ".ticket strong") == "Anselm | Pip | Agnes | Ned | Maud"
}

test "the almanac gives each visitor's habit, and their order in the season that it's for" {
  tab = open_game([:serve(:tobias, 1), :serve(:ned, 2), :end_season, :serve(:pip, 2)])
  tab.click("Almanac")
  expect text_of(tab, ".almanac section:first-child li:nth-child(4) :is(.wish, .habit)")
    == "Osric: cap | Hard on shoulders"
  expect tab.count(css(".almanac .habit")) == tab.count(css(".almanac li"))

  // Pip comes in each of the four seasons, and Ned's order is for this one.
  expect text_of(tab, ".almanac li:has(.ordered) :is(.wish, .ordered)")
    == "Pip: child's cap | Order: child's cap from no. 3 | Tobias: patch | Order: patch from no. 2"
  expect tab.has_text(css(".almanac section:nth-child(2)"), "Order: patch from no. 2")
}
