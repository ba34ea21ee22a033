import test_tabs { css }
import ../helpers { open_game, text_of }
import ../rules/cutting { Piece }
import ../rules/robot { play_game }
import ../rules/shop { Move }

with test_tabs

test "an idle tailor falls short, and can try again" {
  tab = open_game([Move.serve(:maud, 1)] + List.filled(11, Move.end_season))
  for step in ["End autumn", "End it anyway", "Count the purse"] { tab.click(step) }
  expect text_of(tab, "#margin") == "After three years, you're 890p short of the 1,000p."
  expect text_of(tab, ".ending dd") == "1 | 0.5p | 0 of 168"
  expect tab.count(css(".ending .lived")) == 1 and tab.is_disabled("End autumn")
  for step in ["Try this village again", "Start over"] { tab.click(step) }
  expect text_of(tab, "#purse") == "30p" and tab.is_visible("Rent to Maud for 80p")
}

test "the last season's rentals come back too" {
  tab = open_game(play_game(2).moves)
  states = tab.texts(css(".rail li small"))
  expect states.count(state => state.starts_with("sold to ")) == 4
  expect tab.count(css(".rail .away")) == 4
}

test "a tailor who recuts can buy the shop" {
  robot = play_game(2)
  tab = open_game(robot.moves)
  expect text_of(tab, "#verdict") == "The shop is yours"
  expect tab.is_visible("You pay the landlord 1,000p, with {robot.shop.purse - 1000}p to spare.")
  for step in ["Open in a new village", "Start over"] { tab.click(step) }
  expect tab.is_visible("Winter, year 1")
}

test "the longest-lived garment is a sewn one, however often a bolt went out as a wrap" {
  moves: List<Move> = [
    :serve(:tobias, 3),
    :end_season,
    :serve(:anselm, 3),
    :end_season,
    :cut(3, [Piece { pattern: :cap, x: 1, y: 2 }]),
    :serve(:hilda, 4),
  ]
  tab = open_game(moves + List.filled(10, Move.end_season))
  expect text_of(tab, ".ending .lives small") == "Cap no. 5 and its heirs: 1 life"
}

test "a finished game isn't erased without asking" {
  tab = open_game([Move.serve(:maud, 1)] + List.filled(12, Move.end_season))
  finished = tab.stored(:local, "nine-lives")
  tab.click(each("Try this village again", "Open in a new village"))
  expect tab.stored(:local, "nine-lives") == finished
  tab.click("Cancel")
  expect text_of(tab, "#purse") == "110p"
}
