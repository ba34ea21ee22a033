import test_tabs { BrowserTab, css, wait }
import ../helpers { click_all, ledger_rows, open_game, text_of }
import ../rules/cutting { Piece }
import ../rules/fixtures { eight_lives }
import ../rules/random_games { play_at_random }
import ../rules/robot { play_game }
import ../rules/shop { Move }

with test_tabs

fn open_ledger(moves: [Move]) -> BrowserTab {
  tab = open_game(moves)
  tab.click("Ledger")
  tab
}

fn rows_after(moves: [Move]) -> List<Text> { ledger_rows(open_ledger(moves)) }

fn search(tab: BrowserTab, words: Str) -> List<Text> {
  tab.type("Search", words)
  wait(1s)
  ledger_rows(tab)
}

test "the ledger lists each deal and purchase, newest first, and adds up to the purse" {
  tab = open_ledger([:dye(1, :moss), :serve(:maud, 1), :end_season, :serve(:pip, 2)])
  expect text_of(tab, "#accounts")
    == "You began with 30p, took 104p, and spent 17p on wool, dye and thread."
  expect text_of(tab, "#purse") == "117p"
  expect ledger_rows(tab) == [
    "Spring, year 1 | Pip | Child's cloak no. 3 | Rent | 12p",
    "Winter, year 1 | Maud | Cloak no. 2 | Rent | 92p",
    "Winter, year 1 | — | Cloak no. 2 | Dye | −17p",
  ]
}

test "the ledger has the thread for an order, and then marks the order as filled" {
  moves: List<Move> = [:serve(:maud, 1), :end_season, :cut(1, []), :sew_order(:maud)]
  expect rows_after(moves) == [
    "Spring, year 1 | — | Vest no. 5 | Thread | −14p",
    "Winter, year 1 | Maud | Cloak no. 2 | Rent | 80p",
  ]
  expect rows_after(moves + [Move.serve(:maud, 4)])[0]
    == "Spring, year 1 | Maud | Vest no. 5 | Rent, order filled | 68p"
}

test "the ledger marks a prize, with or without an order" {
  expect rows_after(eight_lives + [Move.serve(:tobias, 11)])[..2] == [
    "Autumn, year 1 | Tobias | Patch no. 12 | Sale, order filled, ninth-life prize | 110p",
    "Autumn, year 1 | Pip | Patch no. 11 | Sale | 10p",
  ]
  expect rows_after(eight_lives + [Move.end_season, :serve(:pip, 11)])[0]
    == "Winter, year 2 | Pip | Patch no. 12 | Sale, ninth-life prize | 100p"
}

test "the ledger has a row for wool" {
  moves: List<Move> = [
    :serve(:maud, 1),
    :serve(:ned, 2),
    :cut(3, [Piece { pattern: :cloak }]),
    :serve(:tobias, 4),
    :buy(:moss),
  ]
  expect rows_after(moves)[0] == "Winter, year 1 | — | Uncut wrap no. 6 | Wool | −252p"
}

test "the ledger's rows are every change to the purse, in order" {
  var changes = List<Int>()
  shop = play_at_random(u32(each(0..12)), (before, _, after) => {
    if after.purse != before.purse { changes.push(after.purse - before.purse) }
  })

  expect entries_of(shop).map(entry => entry.amount) == changes
}

const two_seasons: List<Move> = [
  :serve(:tobias, 1),
  :serve(:ned, 2),
  :dye(3, :moss),
  :end_season,
  :serve(:pip, 2),
]

test "the search finds a row by its season or its amount" {
  tab = open_ledger(two_seasons)
  pip = "Spring, year 1 | Pip | Child's cloak no. 3 | Rent | 12p"
  dye = "Winter, year 1 | — | Uncut wrap no. 4 | Dye | −30p"
  ned = "Winter, year 1 | Ned | Child's cloak no. 3 | Rent | 55p"
  tobias = "Winter, year 1 | Tobias | Cloak no. 2 | Rent | 80p"
  expect search(tab, "winter") == [dye, ned, tobias]
  expect search(tab, "SPRING") == [pip]
  for amount in ["80p", "80P", "80"] { expect search(tab, amount) == [tobias] }

  // A keyboard has a hyphen, where the row has a minus sign.
  for amount in ["30p", "−30p", "-30p", "-30"] { expect search(tab, amount) == [dye] }
  for unseen in ["summer", "01"] { expect search(tab, unseen) == [] }
}

test "seasons sort by the calendar, and amounts by value" {
  tab = open_ledger(two_seasons)
  tab.click("Season")
  expect text_of(tab, "tbody tr > :nth-child(2)") == "— | Ned | Tobias | Pip"
  tab.click("Amount")
  expect text_of(tab, "tbody tr > :last-child") == "−30p | 12p | 55p | 80p"
}

test "any word that a row shows finds just the rows that have it" {
  set_time_limit(5m)

  (moves, reasons) = each(
    (play_game(2, :minds_orders).moves, "Wool Thread Dye Rent Sale order"),
    (eight_lives + [Move.serve(:tobias, 11)], "prize"),
  )
  tab = open_ledger(moves)
  rows = ledger_rows(tab)
  expect reasons.split(' ').list().all(reason => rows.any(row => row.contains(reason)))
  shown = Set.of(rows.flat_map(row => row.split(' ').list().map(word => Text(word))))
  var wrong = List<Text>()
  for word in shown {
    if word == "|" { continue }
    expected = rows.filter(row => row.lower_ascii().contains(word.lower_ascii()))
    if search(tab, word.upper_ascii()) != expected { wrong.push(word) }
  }

  expect wrong == []
}

test "a filter leaves one customer's rows, and the accounts still count everyone's" {
  tab = open_ledger([
    :serve(:tobias, 1), :serve(:ned, 2), :end_season, :serve(:ned, 2), :dye(3, :moss),
  ])
  click_all(tab, ["Filter by Customer", "Ned"])
  expect ledger_rows(tab) == [
    "Spring, year 1 | Ned | Child's cloak no. 3 | Rent | 13p",
    "Winter, year 1 | Ned | Child's cloak no. 3 | Rent | 55p",
  ]
  expect text_of(tab, "#accounts")
    == "You began with 30p, took 148p, and spent 30p on wool, dye and thread."
}
