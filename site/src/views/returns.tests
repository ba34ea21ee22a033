import test_tabs { css, open_tab }
import ../helpers { click_all, open_game, shows_whole, text_of }
import ../rules/cutting { Piece }
import ../rules/shop { Move }

with test_tabs

test "the returns show the takings, and where each garment wore" {
  tab = open_game([:serve(:maud, 1), :serve(:ned, 2), :serve(:tobias, 3)])
  click_all(tab, ["End winter", "End it anyway"])
  expect tab.is_visible("You served 3 of 4 customers, and took {80 + 55 + 46}p.")
  expect text_of(tab, "dialog li strong") == "Cloak no. 2 | Child's cloak no. 3 | Uncut wrap no. 4"

  // Only the cloak's six squares of shoulder and eight of hem are no longer sound.
  sound = ".square[data-condition=sound]"
  expect tab.count(css("dialog li:first-child .aging div:first-child {sound}")) == 46 - 14
  changes = text_of(tab, "dialog li:first-child .change")
  tab.click("Open for spring")
  expect changes == "Warmth 10 → 8 | Worn 0% → {tab.texts(css(".label dd"))[1]}"
}

test "ending a season asks first if customers could still be served" {
  tab = open_game([:serve(:maud, 1)])
  tab.click("End winter")
  expect tab.is_visible("3 customers are waiting, and 3 would take something from the rail.")
  tab.click("Cancel")
  expect tab.is_visible("Winter, year 1")
}

test "the question counts those who'd take something apart from those who wouldn't" {
  tab = open_game([:serve(:maud, 1), :cut(3, [])])
  tab.click("End winter")
  expect tab.is_visible("3 customers are waiting, and 2 would take something from the rail.")
}

test "ending a season asks first even if the rail is empty" {
  tab = open_game([:serve(:tobias, 1), :serve(:ned, 2), :serve(:maud, 3)])
  tab.click("End winter")
  expect tab.is_visible("1 customer is waiting.")
  if each(true, false) { tab.click("Cancel") } else { tab.press("escape") }
  expect text_of(tab, ".date strong") == "Winter, year 1"
  tab.click("Undo")
  expect text_of(tab, "#purse") == "165p"
  click_all(tab, ["Rent to Maud for 40p", "End winter", "End it anyway"])
  expect text_of(tab, ".date strong, #purse") == "Spring, year 1 | 205p"
}

test "with everyone served, a season ends at once" {
  tab = open_game([
    :serve(:tobias, 1),
    :serve(:ned, 2),
    :cut(3, [Piece { pattern: :cloak }, Piece { pattern: :child_cloak, x: 7, turns: 3 }]),
    :serve(:maud, 4),
    :serve(:tilly, 5),
  ])
  tab.click("End winter")
  expect text_of(tab, "dialog h2") == "Winter is over"
  expect text_of(tab, ".date strong, #purse") == "Spring, year 1 | 293p"
}

test "a season that two tabs end together ends once" {
  (first, second) = (open_tab("/"), open_tab("/"))
  for step in ["End winter", "End it anyway"] {
    first.click(step)
    second.click(step)
  }

  expect text_of(second, ".date strong") == "Spring, year 1"
}

test "a season with no trade has no returns, whatever went before" {
  tab = open_game([:serve(:maud, 1), :end_season])
  click_all(tab, ["End spring", "End it anyway"])
  expect tab.is_visible("You served 0 of 5 customers, and took 0p.")
  expect tab.count(css("dialog li")) == 0
}

test "on a phone, the returns open at their top and scroll to the rest" {
  set_time_limit(120s)
  moves: List<Move> = [:serve(:tobias, 1), :serve(:maud, 3), :serve(:ned, 2)]
  tab = open_game(moves, window: (390, 664), is_touch: true)
  click_all(tab, ["End winter", "End it anyway"])
  expect text_of(tab, "dialog > :is(h2, p)")
    == "Winter is over | You served 3 of 4 customers, and took 175p."
  for part in ["h2", "> p", "li:nth-child(1)", "li:nth-child(2)"] {
    expect shows_whole(tab, "dialog", css("dialog {part}"))
  }

  if each(false, true) {
    tab.scroll_by(css("dialog h2"), 0.0, 500.0)
    expect shows_whole(tab, "dialog", css("dialog li:nth-child(3)"))
    expect shows_whole(tab, "dialog", "Open for spring")
  }

  tab.press("enter")
  expect tab.count(css("dialog")) == 0 and text_of(tab, ".date strong") == "Spring, year 1"
}
