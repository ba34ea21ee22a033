import test_tabs { css }
import ../helpers { click_all, open_game, text_of }
import ../rules/cutting { Piece }
import ../rules/fixtures { count_lives, eight_lives }
import ../rules/robot { play_game }
import ../rules/shop { Move }
import ../rules/story

with test_tabs

test "an idle tailor falls short, and can try again" {
  tab = open_game([Move.serve(:maud, 1)] + List.filled(11, Move.end_season))
  click_all(tab, ["End autumn", "End it anyway", "Count the purse"])
  expect text_of(tab, "#margin") == "After three years, you're 1,290p short of the 1,400p."
  expect text_of(tab, "#orders-filled, #nine-lives")
    == "0 orders of 1 were filled. | No garment reached nine lives."
  expect text_of(tab, ".ending dd") == "1 | 0.5p | 0 of 168"
  expect tab.count(css(".ending .lived")) == 1 and tab.is_disabled("End autumn")
  click_all(tab, ["Try this village again", "Start over"])
  expect text_of(tab, "#purse") == "30p" and tab.is_visible("Rent to Maud for 80p")
}

test "the last season's rentals come back too" {
  tab = open_game(play_game(2).moves)
  states = tab.texts(css(".rail li small"))
  expect states.count(state => state.starts_with("sold to ")) == 4
  expect tab.count(css(".rail .away")) == 4
}

test "a tailor who recuts, dyes and minds the orders can buy the shop" {
  robot = play_game(2, :minds_orders)
  tab = open_game(robot.moves)
  expect text_of(tab, "#verdict") == "The shop is yours"
  expect tab.is_visible("You pay the landlord 1,400p, with {robot.shop.purse - 1400}p to spare.")
  click_all(tab, ["Open in a new village", "Start over"])
  expect tab.is_visible("Winter, year 1")
}

test "the longest-lived garment is a sewn one, however often a bolt went out as a wrap" {
  moves: List<Move> = [
    :serve(:tobias, 3),
    :end_season,
    :serve(:anselm, 3),
    :end_season,
    :cut(3, [Piece { pattern: :cap, x: 1, y: 2 }]),
    :serve(:hilda, 4),
  ]
  tab = open_game(moves + List.filled(10, Move.end_season))
  expect text_of(tab, ".ending .lives small") == "Cap no. 5 and its heirs: 1 life"
}

test "a finished game isn't erased without asking" {
  tab = open_game([Move.serve(:maud, 1)] + List.filled(12, Move.end_season))
  finished = tab.stored(:local, "nine-lives")
  tab.click(each("Try this village again", "Open in a new village"))
  expect tab.stored(:local, "nine-lives") == finished
  tab.click("Cancel")
  expect text_of(tab, "#purse") == "110p"
}

test "the ending counts the orders that were filled" {
  moves: List<Move> = [
    :serve(:maud, 1),
    :end_season,
    :cut(1, [Piece { pattern: :vest, x: 2, y: 2 }]),
    :dye(4, :moss),
    :serve(:maud, 4),
  ]
  tab = open_game(moves + List.filled(11, Move.end_season))
  expect text_of(tab, "#orders-filled") == "1 order of 1 was filled."
  expect text_of(tab, "#margin") == "After three years, you're 1,214p short of the 1,400p."
}

test "the ending says so if there were no orders" {
  expect open_game(List.filled(12, Move.end_season)).is_visible("Nobody placed an order.")
}

test "the ending names each garment that reached nine lives, and none that stopped at eight" {
  rest = List.filled(9, Move.end_season)
  (moves, names) = each(
    (eight_lives + rest, "No garment"),
    (eight_lives + [Move.serve(:tobias, 11)] + rest, "Cloak no. 2"),
  )
  expect text_of(open_game(moves), "#nine-lives") == "{names} reached nine lives."
}

test "the ending names several garments, if several reached nine lives" {
  robot = play_game(0)
  shop = robot.shop
  [first, second] = shop.stock.ids()
      .filter(id => story.founder_of(shop, id) == id and count_lives(shop, id) >= 9)
      .map(id => words.garment_name(shop, id))
    else panic("two lines reach nine in this game")
  expect text_of(open_game(robot.moves, seed: 0), "#nine-lives")
    == "{first} and {second} reached nine lives."
}

test "a cap that's cut in the last season has no takers, and is folded away at the end" {
  tab = open_game(List.filled(11, Move.end_season))
  click_all(tab, ["Cap pattern", "Pin", "Cut 1 piece"])
  expect text_of(tab, ".bench h2, #outlook")
    == "Cap no. 5 | Nobody who's expected would take this as it is."
  tab.click("Almanac")
  expect text_of(tab, ".almanac") == "The almanac ends with the last harvest."
  click_all(tab, ["End autumn", "End it anyway", "Count the purse"])
  expect text_of(tab, "#verdict, #margin")
    == "The landlord keeps the shop | After three years, you're 1,370p short of the 1,400p."
  expect text_of(tab, "[role=tab][aria-selected=true]") == "Cloth book"
  click_all(tab, ["Workshop", "Cap no. 5"])
  expect text_of(tab, "#outlook") == "Folded away, now that the three years are over."
}
