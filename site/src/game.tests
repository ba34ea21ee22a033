import json
import test_tabs { css, open_tab }
import ./helpers { click_all, open_game, text_of }
import ./rules/cutting { Piece }

with test_tabs

const first_winter: List<Move> = [:serve(:maud, 1), :serve(:ned, 2), :serve(:tobias, 3)]

test "End winter doesn't end spring, in a tab that missed the news" {
  tab = open_game(first_winter)
  spring = Diary { moves: first_winter + [Move.end_season] }
  tab.store(:local, "nine-lives", json.encode(spring), is_heard: false)
  click_all(tab, ["End winter", "End it anyway"])
  expect text_of(tab, ".date strong") == "Spring, year 1"
}

test "a tab that saw everyone served doesn't end the season on someone who's waiting again" {
  cloaks = [Piece { pattern: :cloak }, Piece { pattern: :child_cloak, x: 7, turns: 3 }]
  moves = first_winter[..2] + [Move.cut(3, cloaks), :serve(:tobias, 4)]
  tab = open_game(moves + [Move.serve(:tilly, 5)])
  tab.store(:local, "nine-lives", json.encode(Diary { moves }), is_heard: false)
  tab.click("End winter")
  expect tab.stored(:local, "nine-lives") == json.encode(Diary { moves })
  tab.click("End winter")
  expect tab.is_visible("1 customer is waiting, and 1 would take something from the rail.")
}

test "an answer about one game doesn't end a season of the next" {
  (first, second) = (open_tab("/"), open_tab("/"))
  first.click("End winter")
  click_all(second, ["How to play", "New game", "Start over"])
  first.click("End it anyway")
  expect text_of(second, ".date strong") == "Winter, year 1"
}

test "no button changes a game that the player hasn't seen" {
  set_time_limit(5m)
  moves: List<Move> = [:serve(:ned, 2)]
  tab = open_game(moves)
  clicks: List<Text> = each(
    ["Rent to Maud for 80p"],
    ["Dye it moss green"],
    ["Unpick"],
    ["Vest pattern", "Pin", "Cut 1 piece"],
    ["Scrap bag: 16", "Cap pattern", "Sew it for 6p"],
    ["Undo"],
    ["Take back from Ned"],
    ["End winter", "End it anyway"],
    ["How to play", "New game", "Start over"],
  )
  click_all(tab, clicks[..clicks.size - 1])

  elsewhere = each(
    Diary { moves: moves + [Move.dye(1, :weld)] },
    Diary { moves: moves + [Move.end_season, :dye(1, :weld)] },
    Diary { seed: 7, moves: [:sew_patchwork(:cap)] },
  )

  // An open question is about the old game, even if the page behind it has caught up.
  is_heard = tab.count(css("dialog")) > 0 and each(false, true)
  tab.store(:local, "nine-lives", json.encode(elsewhere), is_heard: is_heard)
  tab.click(clicks[clicks.size - 1])
  expect tab.stored(:local, "nine-lives") == json.encode(elsewhere)
  expect text_of(tab, "#purse") == words.pence(elsewhere.replay().purse)
}

test "moves that couldn't be saved aren't lost, or taken for another tab's" {
  tab = open_game(first_winter[..1])
  tab.set_storage_full(true)
  click_all(tab, ["Rent to Ned for 55p", "Find one for Tobias", "Rent to Tobias for 46p"])

  expect text_of(tab, "#purse") == "211p"
  tab.set_storage_full(false)
  click_all(tab, ["End winter", "End it anyway"])
  expect tab.stored(:local, "nine-lives")
    == json.encode(Diary { moves: first_winter + [Move.end_season] })
}

test "Undo opens the workshop, with the garment that it gave back on the table" {
  tab = open_tab("/")
  click_all(tab, [
    "Rent to Tobias for 80p",
    "Uncut wrap no. 4",
    "Dye it moss green",
    "Child's cloak no. 3",
  ])
  shown = "#purse, [role=tab][aria-selected=true], .bench h2"
  click_all(tab, ["Ledger", "Undo"])
  expect text_of(tab, shown) == "110p | Workshop | Uncut wrap no. 4"
  click_all(tab, ["Almanac", "Undo"])
  expect text_of(tab, shown) == "30p | Workshop | Cloak no. 2"
}
