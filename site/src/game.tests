import json
import test_tabs { BrowserTab, css, open_tab }
import ./helpers { open_game, text_of }

with test_tabs

const first_winter: List<Move> = [:serve(:maud, 1), :serve(:ned, 2), :serve(:tobias, 3)]

test "End winter doesn't end spring, in a tab that missed the news" {
  tab = open_game(first_winter)
  spring = Diary { moves: first_winter + [Move.end_season] }
  tab.store(:local, "nine-lives", json.encode(spring), is_heard: false)
  tab.click("End winter")
  expect text_of(tab, ".date strong") == "Spring, year 1"
}

test "an answer about one game doesn't end a season of the next" {
  (first, second) = (open_tab("/"), open_tab("/"))
  first.click("End winter")
  for step in ["How to play", "New game", "Start over"] { second.click(step) }
  first.click("End it anyway")
  expect text_of(second, ".date strong") == "Winter, year 1"
}
