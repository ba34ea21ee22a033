import json
import test_tabs { BrowserTab, css, open_tab, wait }
import ../helpers { click_all, ledger_rows, open_game, tab_to, text_of }
import ../rules/diary { Diary }
import ../rules/fixtures { at, eight_lives, maud_in_spring }
import ../rules/robot { play_game }
import ../rules/shop { Move }
import ../words { garment_name }

with test_tabs

fn rent_to_tobias_and_ned() -> BrowserTab {
  tab = open_tab("/")
  click_all(tab, ["Rent to Tobias for 80p", "Child's cloak no. 3", "Rent to Ned for 55p"])
  expect text_of(tab, "#purse") == "165p"
  tab
}

test "a cloak that's taken back leaves no trace, and can go to someone else" {
  tab = rent_to_tobias_and_ned()
  click_all(tab, ["Ledger", "Take back from Tobias"])
  expect text_of(tab, "#purse") == "85p" and text_of(tab, ".bench h2") == "Cloak no. 2"
  expect tab.count(css(".slip")) == 1 and tab.count(css("#order-ned")) == 1
  expect tab.is_visible("Cloak no. 2 and its heirs: 0 lives")
  expect tab.is_visible("These 46 squares have earned 0p")
  expect tab.is_visible("Rent to Tobias for 80p")
  tab.click("Ledger")
  expect ledger_rows(tab) == ["Winter, year 1 | Ned | Child's cloak no. 3 | Rent | 55p"]
  tab.click("Rent to Maud for 80p")
  expect text_of(tab, "#purse") == "165p"
  expect text_of(tab, "#caller-maud .ordered") == "Order: vest from no. 2"
}

test "the season's other moves stay, and Undo goes back through them alone" {
  set_time_limit(120s)
  tab = rent_to_tobias_and_ned()
  click_all(tab, ["Uncut wrap no. 4", "Vest pattern", "Pin", "Cut 1 piece", "Dye it moss green"])
  tab.click("Take back from Tobias")
  others: List<Move> = [:serve(:ned, 2), :cut(3, [at(:vest, 1, 1)]), :dye(4, :moss)]
  expect tab.stored(:local, "nine-lives") == json.encode(Diary { moves: others })
  if each(false, true) { tab.reload() }

  // A garment's own color is the one pot that's dimmed.
  tab.click("Vest no. 5")
  expect text_of(tab, "#purse") == "79p" and tab.is_disabled("Dye it moss green")
  tab.click("Undo")
  expect text_of(tab, "#purse") == "85p" and tab.is_disabled("Dye it woad blue")
  expect text_of(tab, ".bench h2") == "Vest no. 5" and tab.is_enabled("Dye it moss green")
  expect text_of(tab, ".paid") == "Paid 55p"
  click_all(tab, ["Undo", "Undo"])
  expect text_of(tab, "#purse") == "30p" and tab.is_disabled("Undo")
}

test "an order that was filled is open again, and is counted once when it's filled again" {
  set_time_limit(120s)
  tab = open_game(maud_in_spring + [Move.cut(1, [at(:vest, 3, 3)])])
  tab.click("Vest no. 5")
  click_all(tab, ["Rent to Maud for 68p, doubled", "Take back from Maud"])
  expect text_of(tab, "#purse") == "110p" and text_of(tab, ".ordered") == "Order: vest from no. 2"
  expect tab.is_visible("These 14 squares have earned 24p")
  tab.click("Rent to Maud for 68p, doubled")
  for _ in 1..12 {
    click_all(tab, [css(".onward"), "End it anyway", css("dialog .primary")])
  }

  expect text_of(tab, "#purse") == "178p"
  expect text_of(tab, "#orders-filled") == "1 order of 1 was filled."
}

test "an order that lapsed is open again" {
  tab = open_game(maud_in_spring)
  click_all(tab, ["Uncut wrap no. 4", "Rent to Maud for 18p"])
  expect tab.count(css(".slip")) == 0
  tab.click("Take back from Maud")
  expect text_of(tab, "#purse") == "110p"
  expect text_of(tab, ".slip") == "Maud, this spring vest from no. 2"
}

test "a patch that was sold is for sale again" {
  autumn = [Move.serve(:tobias, 1)] + List.filled(3, Move.end_season)
  tab = open_game(autumn + [Move.cut(1, [at(:patch, 4, 3)])])
  click_all(tab, ["Patch no. 5", "Sell to Anselm for 10p", "Take back from Anselm"])
  expect text_of(tab, "#purse") == "110p"
  expect tab.is_visible("Sell to Tobias for 20p, doubled")
  expect tab.is_visible("Sell to Anselm for 10p")
}

test "what's taken back isn't worn, and last season's rentals can't be taken back" {
  tab = rent_to_tobias_and_ned()
  click_all(tab, ["Take back from Tobias", "End winter"])
  expect tab.is_visible("3 customers are waiting, and 3 would take something from the rail.")
  click_all(tab, ["End it anyway", "Open for spring", "Cloak no. 2"])
  expect tab.texts(css(".label dd"))[1] == "0%"
  tab.click("Child's cloak no. 3")
  expect tab.texts(css(".label dd"))[1] == "20%"
  expect tab.count(css("#caller-ned")) == 1 and tab.count(css(".take-back")) == 0
}

test "the last season's rentals can be taken back only until the game ends" {
  tab = open_game(List.filled(11, Move.end_season) + [Move.serve(:rowan, 1)])
  expect tab.count(css(".take-back")) == 1
  click_all(tab, ["End autumn", "End it anyway", "Count the purse"])
  expect tab.count(css(".take-back")) == 0
}

test "a refusal says why, and changes nothing" {
  overspent: List<Move> = [:serve(:tobias, 1), :dye(3, :moss), :dye(2, :moss)]
  (moves, name, reason) = if each(true, false) {
    (
      overspent,
      "Tobias",
      "You needed Tobias's 80p for wool, thread or dye that you bought since. Undo that purchase first.",
    )
  } else {
    (
      eight_lives + [Move.serve(:tobias, 11)],
      "Pip",
      "That would move the ninth-life prize, and change someone else's price. Take back from Tobias first.",
    )
  }

  tab = open_game(moves)
  before = text_of(tab, "#purse, .paid, .bench h2")
  tab.click("Take back from {name}")
  expect tab.is_visible(reason) and text_of(tab, "#purse, .paid, .bench h2") == before
  expect tab.stored(:local, "nine-lives") == json.encode(Diary { moves })
}

test "two tabs can't both give the money back" {
  first = rent_to_tobias_and_ned()
  second = open_tab("/")
  first.click("Take back from Tobias")
  expect text_of(second, "#purse") == "85p" and text_of(second, ".paid") == "Paid 55p"

  // Now the second tab hasn't heard that Ned's money has gone back too.
  second.store(:local, "nine-lives", json.encode(Diary {}), is_heard: false)
  second.click("Take back from Ned")
  expect second.is_visible("The game has moved on in another tab, so take another look.")
  expect text_of(second, "#purse") == "30p"
}

test "a double click neither takes back what it rented, nor rents what it took back" {
  tab = open_tab("/")
  tab.resize(1366, 768)
  wait(1s)

  // This is the end of the button where Take back will appear.
  tab.point_at("Rent to Tobias for 80p", 150.0, 15.0)
  tab.double_click("Rent to Tobias for 80p")
  expect text_of(tab, "#purse") == "110p"
  wait(1s)
  tab.double_click("Take back from Tobias")
  expect text_of(tab, "#purse") == "30p"
}

test "a finger takes a rental back" {
  tab = open_game([], window: (360, 740), is_touch: true)
  tab.tap("Rent to Tobias for 80p")
  wait(1s)
  tab.tap("Take back from Tobias")
  expect text_of(tab, "#purse") == "30p"
}

test "a patch is said to be sold, and can still be taken back" {
  tab = open_game([
    :serve(:tobias, 1),
    :end_season,
    :end_season,
    :end_season,
    :cut(1, [at(:patch, 4, 3)]),
  ])
  click_all(tab, ["Patch no. 5", "Sell to Anselm for 10p"])
  expect text_of(tab, "#outlook") == "Sold to Anselm."
  tab.click("How to play")
  expect tab.has_text(css("dialog"), "Patches are sold, not rented.")
  expect not tab.has_text(css("dialog"), "for good")
  click_all(tab, ["Back to the shop", "Take back from Anselm"])
  expect text_of(tab, "#purse") == "110p"
}

test "while a deal can be taken back, the page says who has the garment and never that it's final" {
  set_time_limit(5m)
  final_words = ["for good", "forever", "for ever", "permanent", "can't be undone"]

  // The last day of an autumn has both rentals and sales.
  robot = play_game(2, seasons: 4)
  diary = Diary { moves: robot.moves[..robot.moves.size - 1] }
  (tab, shop) = (open_game(diary.moves), diary.replay())
  deals = shop.deals.filter(deal => deal.turn == shop.turn)
  expect 0 < deals.count(deal => deal.pattern == :patch) < deals.size

  for deal in deals {
    tab.click(garment_name(shop, deal.garment))
    expect tab.is_enabled("Take back from {deal.villager.label}")
    expect tab.has_text(css("#outlook"), deal.villager.label)
    expect final_words.filter(word => tab.screen().contains(word)) == []
  }

  for place in ["Almanac", "Cloth book", "Ledger", "How to play"] {
    tab.click(place)
    expect final_words.filter(word => tab.screen().contains(word)) == []
  }
}
