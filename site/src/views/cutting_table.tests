import test_tabs { BrowserTab, css, open_tab, wait }
import ../helpers { click_all, open_game, text_of }
import ../rules/fixtures { maud_in_spring, worn_all_year }

with test_tabs

// The middle of a square, in the board's own units.
fn middle(square: F64) -> F64 { square * 10.0 + 5.0 }

fn click_square(tab: BrowserTab, x: F64, y: F64) {
  tab.point_at(css("#board"), middle(x), middle(y))
  tab.pointer_down()
  tab.pointer_up()
}

fn starts_at(tab: BrowserTab, selector: Str, corner: Str) -> Bool {
  tab.attribute(css("{selector} .tissue"), "d") is some(path) and path.starts_with(corner)
}

test "a bolt is cut into two cloaks with the keys" {
  tab = open_tab("/")
  tab.click("Uncut wrap no. 4")
  for pattern in ["Cloak pattern", "Child's cloak pattern"] {
    tab.click(pattern)
    tab.press("enter")
  }

  expect tab.is_disabled("Cloak pattern")
  expect tab.is_visible("Squares left over: 16 for the scrap bag, and 0 for the waste pile.")
  tab.click("Cut 2 pieces")
  expect text_of(tab, ".rail li strong") == "Cloak | Cloak | Child's cloak | Child's cloak"
  expect text_of(tab, ".rail .number") == "no. 2 | no. 5 | no. 3 | no. 6"
  expect text_of(tab, ".bench h2") == "Cloak no. 5" and tab.count(css(".pinned")) == 0
  expect tab.is_visible("Rent to Tobias for 92p")
}

test "the mouse pins a pattern where it points, and lifts it again" {
  tab = open_tab("/")
  tab.click("Child's vest pattern")
  click_square(tab, 4.0, 3.0)
  expect starts_at(tab, ".pinned", "M30 20h")
  tab.click("Child's vest pattern")
  click_square(tab, 2.0, 3.0)
  expect tab.is_visible("Another pattern is in the way.") and tab.count(css(".clash")) == 3
  expect tab.is_disabled("Pin") and tab.is_disabled("Cut 1 piece")
  tab.press("escape")
  click_square(tab, 4.0, 4.0)
  expect tab.count(css(".pinned")) == 0 and tab.count(css(".held")) == 1
}

test "a finger slides a pattern, and an interrupted slide pins nothing" {
  tab = open_game([], is_touch: true)
  tab.tap("Child's vest pattern")
  tab.finger_down(css("#board"), middle(1.0), middle(5.0))
  tab.finger_move(css("#board"), middle(5.0), middle(2.0))
  tab.cancel_touch()
  expect tab.count(css(".pinned")) == 0
  tab.tap("Pin")
  expect starts_at(tab, ".pinned", "M40 10h")
}

test "a pattern can't be pinned over the edge, or on a worn-out hem" {
  tab = open_game([:serve(:maud, 1), :end_season, :serve(:maud, 1), :end_season])
  tab.click("Patch pattern")
  for key in ["left", "up"] {
    for _ in 0..8 { tab.press(key) }
  }

  expect tab.is_visible("The pattern hangs over the edge.")
  tab.press("r")
  for _ in 0..8 { tab.press("down") }
  tab.press("enter")
  expect tab.is_visible("Threadbare cloth won't hold a seam.") and tab.count(css(".pinned")) == 0
}

test "Undo puts a cut garment back together" {
  tab = open_tab("/")
  click_all(tab, ["Vest pattern", "Pin", "Cut 1 piece", "Undo"])
  expect text_of(tab, ".bench h2") == "Cloak no. 2" and tab.count(css("#board .square")) == 46
}

test "the table says what cutting would throw away, and who wants each pattern" {
  tab = open_tab("/")
  tab.click("Child's cloak no. 3")
  expect text_of(tab, "#outlook") == "Left whole, it could earn 55p from Ned this winter."
  tab.click("Rent to Ned for 55p")
  expect text_of(tab, "#outlook") == "Ned has this until the end of the season."
  tab.click("Uncut wrap no. 4")
  expect text_of(tab, ".wanted") == "2 | 1"
}

test "the table foretells how warm a piece of worn cloth will be" {
  tab = open_game(maud_in_spring)
  tab.click("Child's vest pattern")
  for _ in 0..8 { tab.press("down") }
  expect tab.is_visible("This child's vest would have warmth 4. Click to pin it.")
  tab.click("Pin")
  tab.click("Cut 1 piece")
  expect text_of(tab, "#state-4") == "warmth 4"
}

test "in spring, the table warns of next winter's rent" {
  tab = open_game([:end_season])
  expect tab.has_text(css("#outlook"), "next winter.")
}

test "once this winter's adults are served, the table warns of next winter's rent" {
  tab = open_game([
    :cut(3, []),
    :serve(:maud, 1),
    :sew_patchwork(:cloak),
    :sew_patchwork(:cloak),
    :serve(:tobias, 4),
  ])
  tab.click("Cloak no. 6")
  expect text_of(tab, "#outlook") == "Left whole, it could earn 92p from Osric next winter."
}

test "Turn gives the pattern a quarter turn" {
  tab = open_tab("/")
  tab.click("Child's vest pattern")
  expect starts_at(tab, ".held", "M0 40h")
  tab.click("Turn")
  expect starts_at(tab, ".held", "M20 40h")
}

// Clicks twice at this many pixels from the button's left, whatever is there by the second time.
fn click_twice(tab: BrowserTab, target: Str, x: F64) {
  tab.point_at(target, x, 15.0)
  for _ in 0..2 {
    tab.pointer_down()
    tab.pointer_up()
    wait(100ms)
  }
}

test "a double click on Cut doesn't unpick the new garment" {
  tab = open_tab("/")
  click_all(tab, ["Child's vest pattern", "Pin"])
  click_twice(tab, "Cut 1 piece", 20.0)
  expect text_of(tab, ".bench h2") == "Child's vest no. 5"
}

test "Unpick never appears where the button that made the garment was" {
  set_time_limit(120s)
  tab = open_tab("/")
  tab.resize(each(360, 700, 1280), 2000)
  (steps, make): (List<Text>, Text) = each(
    (["Child's vest pattern", "Pin"], "Cut 1 piece"),
    (["Scrap bag: 16", "Child's vest pattern"], "Sew it for 8p"),
  )
  click_all(tab, steps)
  pressed = tab.bounding_box(make)
  tab.click(make)
  expect not tab.bounding_box("Unpick").overlaps(pressed)
}

test "Unpick never appears where the button that sewed an order was" {
  set_time_limit(120s)
  tab = open_game([:serve(:maud, 1), :end_season, :cut(1, [])])
  tab.resize(each(360, 1366), 2000)
  click_all(tab, ["Scrap bag: 62", css("#order-maud"), "Sew for Maud's order"])
  pressed = tab.bounding_box("Sew it for 14p")
  tab.click("Sew it for 14p")
  expect not tab.bounding_box("Unpick").overlaps(pressed)
}

// Takes the held pattern to a column and a row, which are counted from 1.
fn move_to(tab: BrowserTab, column: Int, row: Int) {
  for key in ["left", "up"] {
    for _ in 0..7 { tab.press(key) }
  }

  for _ in 1..column { tab.press("right") }
  for _ in 1..row { tab.press("down") }
}

test "the table says whose order a piece would fill" {
  tab = open_game(maud_in_spring)
  tab.click("Vest pattern")
  move_to(tab, 3, 3)
  expect text_of(tab, "#table-status")
    == "This vest would have warmth 5, and fill Maud's order. Click to pin it."
  click_all(tab, ["Pin", "Cut 1 piece"])
  expect tab.is_visible("Rent to Maud for 68p, doubled")
  click_all(tab, ["Uncut wrap no. 4", "Vest pattern"])
  expect text_of(tab, "#table-status") == "This vest would have warmth 5. Click to pin it."
}

test "the table counts the double that a patch will earn in autumn" {
  tab = open_game([:serve(:tobias, 1), :end_season])
  tab.click("Patch pattern")
  expect text_of(tab, "#table-status") == "This patch would fill Tobias's order. Click to pin it."
  move_to(tab, 4, 3)
  click_all(tab, ["Pin", "Cut 1 piece"])
  expect text_of(tab, ".bench h2") == "Patch no. 5"
  expect text_of(tab, "#outlook") == "Left whole, it could earn 20p from Tobias next autumn."
}

test "the table names everyone who has ordered that piece" {
  tab = open_game([:serve(:tobias, 1), :end_season, :serve(:anselm, 1), :end_season])
  tab.click("Patch pattern")
  expect text_of(tab, "#table-status")
    == "This patch would fill Tobias's or Anselm's order. Click to pin it."
}

test "the table doesn't promise an order a piece that would be too cold for its season" {
  tab = open_game(worn_all_year)
  tab.click("Vest pattern")
  expect text_of(tab, "#table-status")
    == "This vest would have warmth 3, too cold for Rowan's order. Click to pin it."
}

test "a held piece outlasts a look at the almanac, and pins come off newest first" {
  tab = open_tab("/")
  click_all(tab, ["Vest pattern", "Pin", "Cap pattern", "Pin", "Patch pattern"])
  patch = tab.attribute(css(".held .tissue"), "d")
  click_all(tab, ["Almanac", "Workshop"])
  expect text_of(tab, ".held text") == "Patch" and tab.attribute(css(".held .tissue"), "d") == patch

  click_all(tab, ["Child's cloak no. 3", "Cloak no. 2"])
  expect tab.count(css(".held")) == 0 and text_of(tab, ".pinned text") == "Vest | Cap"
  expect tab.is_visible("Squares left over: 26 for the scrap bag, and 0 for the waste pile.")
  tab.click("Take off")
  expect text_of(tab, ".pinned text") == "Vest"
  expect tab.is_visible("Squares left over: 32 for the scrap bag, and 0 for the waste pile.")
  tab.press_in(css("#board"), "escape")
  expect tab.count(css(".pinned")) == 0 and tab.is_disabled("Take off")
  expect text_of(tab, "#table-status") == "Choose a pattern to lay on the cloth."
}

// How many squares wide and high the held piece is drawn. Its path has an "M" for each square.
fn held_size(tab: BrowserTab) -> (Int, Int) {
  path = tab.attribute(css(".held .tissue"), "d") else panic("a piece is held")
  corners = path.split('M').list()[1..].map(square => Text(square.cut('h').0))
  (columns, rows) =
    (corners.map(it => Text(it.cut(' ').0)), corners.map(it => Text(it.cut(' ').1 else "")))
  (Set.of(columns).size, Set.of(rows).size)
}

test "a right click turns the held piece, and pins nothing" {
  tab = open_tab("/")
  click_all(tab, ["Uncut wrap no. 4", "Cap pattern"])
  expect held_size(tab) == (2, 4)
  tab.right_click(css("#board"))
  expect held_size(tab) == (4, 2) and tab.count(css(".pinned")) == 0
}
