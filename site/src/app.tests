import test_tabs { css, open_tab }
import ./helpers { click_all, open_game, shows_whole, tab_to, text_of }
import ./rules/fixtures { count_lives }
import ./rules/robot { play_game }
import ./rules/shop { Move, Shop }

with test_tabs

test "the shop opens with two cloaks and an uncut bolt" {
  tab = open_tab("/")
  expect tab.texts(css(".rail li strong")) == ["Cloak", "Child's cloak", "Uncut wrap"]
  expect tab.texts(css(".rail .number")) == ["no. 2", "no. 3", "no. 4"]
  expect tab.texts(css(".rail li small")) == ["warmth 10", "warmth 10", "warmth 7"]
  expect tab.count(css(".rail li .square")) == 46 + 22 + 84
}

test "README.md's first recut goes as it says" {
  tab = open_tab("/")
  expect text_of(tab, "#purse, .bench h2") == "30p | Cloak no. 2"
  tab.click(css("#caller-maud button", text: "Rent for 80p"))
  expect text_of(tab, "#purse, .slip") == "110p | Maud, next spring vest from no. 2"
  click_all(tab, ["End winter", "End it anyway", "Open for spring"])
  click_all(tab, ["Vest pattern", "Pin", "Cut 1 piece"])
  expect text_of(tab, "#purse, .bench h2") == "110p | Vest no. 5"
  tab.click("Rent to Maud for 68p, doubled")
  expect text_of(tab, "#purse") == "178p"
}

test "following the cat's advice serves everyone in the first winter" {
  tab = open_tab("/")
  lessons: List<(Text, List<Text>)> = [
    ("Begin by renting out a cloak", ["Rent to Maud for 80p"]),
    ("Choose the child's cloak", ["Child's cloak no. 3", "Rent to Ned for 55p"]),
    (
      "has room for a cloak and a child's cloak. Choose it, pin both patterns",
      ["Uncut wrap no. 4", "Cloak pattern", "Pin", "Child's cloak pattern", "Pin", "Cut 2 pieces"],
    ),
    ("Choose the cloak", ["Rent to Tobias for 92p"]),
    ("Choose the child's cloak", ["Find one for Tilly", "Rent to Tilly for 48p"]),
  ]
  for (advice, clicks) in lessons {
    expect tab.has_text(css("#advice"), advice)
    click_all(tab, clicks)
  }

  expect tab.has_text(css("#advice"), "Everyone's served") and text_of(tab, "#purse") == "305p"
}

test "the cat explains the first order, and no other" {
  tab = open_tab("/")
  tab.click("Rent to Maud for 80p")
  expect text_of(tab, "#advice")
    == "Maud has ordered a vest for next spring, and will pay double if it's all made from no. 2. "
      + "Choose the child's cloak on the rail, and see who'll pay most for it."
  clicks: List<Text> = each(
    ["Find one for Ned", "Rent to Ned for 55p"],
    ["Find one for Tilly", "Rent to Tilly for 48p"],
    ["End winter", "End it anyway", "Open for spring"],
    ["End winter", "End it anyway", "Open for spring", "Rent to Maud for 16p"],
  )
  click_all(tab, clicks)
  expect not tab.has_text(css("#advice"), "has ordered")
}

test "How to play gives the goal, the orders and the prize" {
  tab = open_tab("/")
  tab.click("How to play")
  for rule in ["Have 1,400p", "They pay double", "lapses, at no cost", "ninth life pays 90p more"] {
    expect tab.has_text(css("dialog"), rule)
  }
}

test "How to play starts with the focus on its title, so Enter doesn't close it" {
  tab = open_tab("/")
  tab.click("How to play")
  tab.press("enter")
  expect tab.is_focused(css("#help-title"))
}

test "How to play mentions taking back" {
  tab = open_tab("/")
  tab.click("How to play")
  expect tab.has_text(css("dialog"), "Until the season ends, Take back refunds a rental or a patch")
}

test "both cloaks fit where they're first laid, even if the child's comes first" {
  tab = open_tab("/")
  click_all(tab, ["Uncut wrap no. 4", "Child's cloak pattern", "Pin"])
  expect tab.is_enabled("Cloak pattern")
}

test "a new game is started only after asking" {
  tab = open_game([:serve(:maud, 1)])
  click_all(tab, ["How to play", "New game", "Cancel", "Back to the shop"])
  expect text_of(tab, "#purse") == "110p"
  click_all(tab, ["How to play", "New game", "Start over"])
  expect text_of(tab, "#purse") == "30p" and tab.count(css("dialog")) == 0
}

test "a damaged save gives a new game, and says so" {
  tab = open_game([:buy(:moss)])
  expect tab.is_visible("Your saved game couldn't be read, so this is a new one.")
  tab.click("Rent to Maud for 80p")
  expect text_of(tab, "#purse") == "110p" and tab.count(css("p.alert")) == 0
}

test "every room fits a phone in the middle of a game" {
  set_time_limit(120s)
  tab = open_game(play_game(2, seasons: 6).moves)
  tab.resize(360, 740)
  for room in ["Almanac", "Cloth book", "Ledger", "Workshop"] {
    tab.click(room)
    expect not tab.overflows_horizontally(css("html"))
  }
}

test "every dialog opens at its top, however short the window" {
  set_time_limit(5m)

  // It's the last day of summer, with five garments out and one customer still waiting.
  moves = play_game(2, seasons: 3).moves
  (width, height, is_touch) = each((320, 480, true), (568, 320, true), (1133, 400, false))
  tab = open_game(moves[..moves.size - 2], window: (width, height), is_touch: is_touch)
  var scrolled = List<Text>()
  openings: List<(List<Text>, Text)> = [
    (["Buy wool, 252p a bolt"], "The wool merchant"),
    (["Not today", "How to play"], "Make every bolt last"),
    (["New game"], "Start a new game?"),
    (["Cancel", "Back to the shop", "End summer"], "End the season already?"),
    (["End it anyway"], "Summer is over"),
  ]
  for (steps, title) in openings {
    click_all(tab, steps)
    heading = css("h2", text: title)
    if not shows_whole(tab, "dialog:focus-within", heading) { scrolled.push(title) }
  }

  expect scrolled == [] and tab.count(css("dialog li")) == 5
}

test "clicking at random never breaks the page" {
  set_time_limit(5m)
  open_game(play_game(2, seasons: each(0, 5, 11)).moves).run_random_steps(60)
}

test "the cat remarks on a ninth life, and takes it back on Undo" {
  var shop = Shop(2), moves = List<Move>()
  for move in play_game(2).moves {
    shop.play(move)
    moves.push(move)
    if move is :serve(_, id) and count_lives(shop, id) == 9 { break }
  }

  tab = open_game(moves)
  expect tab.has_text(css("#advice"), "has had nine lives!")
  tab.click("Undo")
  expect not tab.has_text(css("#advice"), "has had nine lives!") and tab.count(css(".lived")) == 8
}

test "no button's tooltip is out of the keyboard's reach" {
  tab = open_game([:serve(:maud, 1), :dye(2, :moss)])
  clicks: List<Text> =
    each(["Cloak no. 2"], ["Child's cloak no. 3", "Cap pattern", "Pin"], ["Scrap bag: 16"])
  click_all(tab, clicks)
  expect tab.count(css("button[data-tip]")) > 0 and tab.count(css("[data-tip]:disabled")) == 0
}

test "a dimmed button can be reached, but does nothing" {
  tab = open_tab("/")
  click_all(tab, ["Vest pattern", "Pin", "Cap pattern"])
  for target in ["Cloak pattern", "Dye it madder red", "Unpick"] {
    expect tab.is_disabled(target) and tab_to(tab, target)
    tab.press("enter")
    expect tab.count(css(".held")) == 1 and tab.is_disabled("Undo")
  }
}
