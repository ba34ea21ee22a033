// How long pins last. views/cutting_table.tests has how they're put in and taken off.
import json
import random
import test_tabs { BrowserTab, css, open_tab }
import ./helpers { click_all, open_game, text_of }
import ./rules/diary { Diary }
import ./rules/shop { Move, Shop }
import ./words { garment_name }

with test_tabs

// The garment on the table, and the patterns that are pinned to it.
fn on_table(tab: BrowserTab) -> Text { text_of(tab, ".bench h2, .pinned text") }

test "pins don't follow the player to another garment, or outlast a rental" {
  tab = open_tab("/")
  tab.click("Vest pattern")
  tab.click("Pin")
  expect tab.count(css(".pinned")) == 1
  tab.click(each("Child's cloak no. 3", "Rent to Maud for 80p"))
  expect tab.count(css(".pinned")) == 0
}

test "a look at the almanac leaves the pins in place" {
  tab = open_tab("/")
  click_all(tab, ["Vest pattern", "Pin", "Almanac", "Workshop"])
  expect tab.is_enabled("Cut 1 piece")
}

test "a look in the scrap bag leaves the pins in place" {
  tab = open_tab("/")
  click_all(tab, ["Vest pattern", "Pin", "Scrap bag: 16", "Cloak no. 2"])
  expect tab.count(css(".pinned")) == 1
}

test "a new game starts with no pins" {
  tab = open_tab("/")
  click_all(tab, ["Vest pattern", "Pin", "How to play", "New game", "Start over"])
  expect tab.count(css(".pinned")) == 0
}

fn pinned_shapes(tab: BrowserTab) -> List<Text> {
  List.filled_by(tab.count(css(".pinned")), position => {
    tab.attribute(css(".pinned:nth-of-type({position + 1}) .tissue"), "d")
      else panic("it has a shape")
  })
}

test "pins stay on their garment until its cloth gets more worn" {
  set_time_limit(120s)
  tab = open_tab("/")
  click_all(tab, ["Vest pattern", "Pin", "Cap pattern", "Pin"])
  layout = pinned_shapes(tab)
  (detour, is_kept): (List<Text>, Bool) = each(
    (["Find one for Ned", "Rent to Ned for 55p", "Undo"], true),
    (["Uncut wrap no. 4", "Shawl pattern", "Pin", "Cut 1 piece"], true),
    (["Dye it moss green"], true),
    (["Cut 2 pieces", "Undo"], true),
    (["Rent to Maud for 80p", "Undo"], true),
    (["End winter", "End it anyway", "Open for spring"], true),
    (["Rent to Maud for 80p", "End winter", "End it anyway", "Open for spring"], false),
  )
  click_all(tab, detour)
  tab.click("Cloak no. 2")
  expected: List<Text> = if is_kept { layout } else { [] }
  expect layout.size == 2 and pinned_shapes(tab) == expected
  tab.reload()
  expect pinned_shapes(tab) == expected
}

// Cuts a vest from the wrap, pins a cap to that vest, and undoes the cut.
fn undo_a_pinned_vest() -> BrowserTab {
  tab = open_tab("/")
  click_all(tab, ["Uncut wrap no. 4", "Vest pattern", "Pin", "Cut 1 piece", "Cap pattern", "Pin"])
  expect on_table(tab) == "Vest no. 5 | Cap"
  tab.click("Undo")
  expect on_table(tab) == "Uncut wrap no. 4 | Vest"
  tab
}

test "a vest doesn't get the pins of an undone vest that had its number" {
  tab = undo_a_pinned_vest()
  click_all(tab, ["Cloak no. 2", "Vest pattern", "Pin", "Cut 1 piece"])
  expect on_table(tab) == "Vest no. 5" and tab.is_disabled("Cut")
  tab.reload()
  tab.click("Vest no. 5")
  expect on_table(tab) == "Vest no. 5"
  tab.click("Uncut wrap no. 4")
  expect on_table(tab) == "Uncut wrap no. 4 | Vest"
}

test "an undone vest's pins don't pass to the same cut made again, or to a vest from the bag" {
  tab = undo_a_pinned_vest()
  tab.click("Cut 1 piece")
  expect on_table(tab) == "Vest no. 5"
  click_all(tab, ["Cap pattern", "Pin", "Undo", "Scrap bag: 16", "Vest pattern", "Sew it for 14p"])
  expect on_table(tab) == "Vest no. 5"
}

test "a cloak that's taken back still has its pins" {
  tab = open_tab("/")
  click_all(tab, ["Vest pattern", "Pin", "Rent to Tobias for 80p", "Take back from Tobias"])
  expect on_table(tab) == "Cloak no. 2 | Vest"
}

fn saved_shop(tab: BrowserTab) -> Shop {
  text = tab.stored(:local, "nine-lives") else panic("there's a save")
  (Diary.read(text) else panic("it can be read")).replay()
}

// Presses each button in turn, and returns false at the first that's missing or dimmed.
fn try_clicks(tab: BrowserTab, targets: [Text]) -> ignorable Bool {
  for target in targets {
    if tab.count(target) != 1 or tab.is_disabled(target) { return false }
    tab.click(target)
  }

  true
}

// In spring, with the money for a bolt and the scraps for some vests.
const well_stocked: List<Move> = [
  :serve(:maud, 1),
  :serve(:ned, 2),
  :cut(3, [Piece { pattern: :cloak }]),
  :serve(:tobias, 4),
  :end_season,
]

test "whatever the player does, each garment has just the pins that they put in it" {
  set_time_limit(5m)
  var rng = random.new(u32(each(0..4)))
  tab = open_game(well_stocked)
  var shop = saved_shop(tab)

  // What's been pinned to each garment. Its entry comes and goes with the garment itself.
  var pinned = List.filled(shop.stock.garments.size, List<Text>())
  for _ in 0..50 {
    // The newest garment is the one that Undo may unmake.
    id = (if rng.below(3) > 0 { shop.rail().last() } else { rng.choice(shop.rail()) }) else break
    tab.click(garment_name(shop, id))
    expect tab.texts(css(".pinned text")) == pinned[id]
    label: Text = if shop.pattern_of(id) == :vest { "Cap" } else { "Vest" }
    if try_clicks(tab, ["{label} pattern", "Pin"]) { pinned[id].push(label) }

    match rng.below(16) {
      0..=4 => try_clicks(tab, ["Undo"])
      5..=7 => try_clicks(tab, [css(".bench .primary")])
      8..=9 => try_clicks(tab, [css("#scraps"), "Vest pattern", "Sew it for 14p"])
      10..=11 => if shop.purse >= 252 {
        try_clicks(tab, ["Buy wool, 252p a bolt", "Buy moss green"])
      }
      12 => try_clicks(tab, [css(".street li:first-child :is(button.answer, .take-back)")])
      13 => try_clicks(tab, ["Dye it moss green"])
      14 => tab.reload()
      else => try_clicks(tab, [css(".onward"), "End it anyway", css("dialog .primary")])
    }

    before = replace(edit shop, saved_shop(tab))
    pinned = shop.stock.ids().map(other => {
      was_worn = shop.turn > before.turn and before.deal_for(other) is not none
      if other >= pinned.size or was_worn { [] } else { pinned[other] }
    })
  }

  for id in shop.rail() {
    tab.click(garment_name(shop, id))
    expect tab.texts(css(".pinned text")) == pinned[id]
  }
}

test "a new game that stands in for an unreadable save has none of that save's pins" {
  tab = open_tab("/")
  click_all(tab, ["Vest pattern", "Pin"])
  tab.store(:local, "nine-lives", json.encode(Diary { moves: [:buy(:moss)] }))
  if each(true, false) { tab.reload() }
  expect tab.count(css("p.alert")) == 1 and on_table(tab) == "Cloak no. 2"
  click_all(tab, ["Cap pattern", "Pin", "Dye it moss green"])
  tab.reload()
  expect on_table(tab) == "Cloak no. 2 | Cap"
}

test "a tab that has fallen behind doesn't pin a garment that it hasn't seen" {
  vest = [Piece { pattern: :vest, x: 2, y: 2 }]
  tab = open_game([:cut(3, vest)])
  click_all(tab, ["Vest no. 5", "Cap pattern"])
  tab.store(:local, "nine-lives", json.encode(Diary { moves: [:cut(1, vest)] }), is_heard: false)
  tab.click("Pin")
  was_told = tab.is_visible("The game has moved on in another tab, so take another look.")
  tab.reload()
  tab.click("Vest no. 5")
  expect on_table(tab) == "Vest no. 5" and was_told
}

test "an undone garment's pins don't come back after a spell of full storage" {
  tab = undo_a_pinned_vest()
  tab.set_storage_full(true)
  click_all(tab, ["Cut 1 piece", "Cloak no. 2", "Cap pattern", "Pin"])
  expect on_table(tab) == "Cloak no. 2 | Cap" and tab.is_visible("Vest no. 5")
  tab.set_storage_full(false)
  tab.click("Rent to Tobias for 80p")
  tab.reload()
  tab.click("Vest no. 5")
  expect on_table(tab) == "Vest no. 5"
}

test "pinning doesn't replace an unreadable save, so a reload before the first move loses the pins" {
  tab = open_game([:buy(:moss)])
  unreadable = tab.stored(:local, "nine-lives")
  click_all(tab, ["Vest pattern", "Pin"])
  expect on_table(tab) == "Cloak no. 2 | Vest" and tab.stored(:local, "nine-lives") == unreadable
  tab.reload()
  expect on_table(tab) == "Cloak no. 2"
}

test "pins that an earlier version saved are still there" {
  tab = open_game([])
  unworn = List.filled(22, "0").join(",")
  cap = `{"pattern":"child_cap","x":1,"y":2,"turns":0}`
  draft = `{"id":2,"pattern":"child_cloak","wear":[` + unworn + `],"pieces":[` + cap + `]}`
  tab.store(:local, "nine-lives-pins", "[{draft}]")
  tab.reload()
  tab.click("Child's cloak no. 3")
  expect on_table(tab) == "Child's cloak no. 3 | Child's cap"
}
