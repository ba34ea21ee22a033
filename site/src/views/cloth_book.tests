import test_tabs { css, wait }
import ../helpers { click_all, open_game, text_of }
import ../rules/cutting { Piece }
import ../rules/random_games { play_at_random, watch_handovers }
import ../rules/robot { play_game }
import ../rules/shop { Move }

with test_tabs

const moves: List<Move> = [
  :serve(:maud, 1),
  :serve(:tobias, 3),
  :end_season,
  :cut(1, [Piece { pattern: :patch, x: 3, y: 2 }]),
]

test "each bolt shows its takings, its squares and its family" {
  tab = open_game(moves)
  tab.click("Cloth book")
  expect text_of(tab, ".bolt h2") == "Bolt 1 has earned 80p | Bolt 2 has earned 46p"
  expect tab.is_visible("That's 31% of the price of a bolt.")
  expect text_of(tab, "#bolt-2 .tally li")
    == "84 in garments | 0 in the scrap bag | 0 on the waste pile"
  expect tab.count(css("#bolt-1 [role=treeitem][aria-level='2']")) == 2
  expect tab.has_text(css("#bolt-1 [role=treeitem][aria-level='3']"), "Patch no. 5")
}

test "the map outlines where a garment was cut, and its story follows the tree" {
  tab = open_game(moves)
  tab.click("Cloth book")
  expect tab.attribute(css("#bolt-1 .shown"), "d")
    == "M30 20h10M30 30h10M30 20v10M40 20h10M40 30h10M50 20v10"
  tab.click(css("#bolt-1 [role=treeitem]", showing: "Cloak no. 2"))
  expect text_of(tab, "#bolt-1 .total") == "These 46 squares have earned 80p"
}

test "a garment that's been cut up still shows all that its squares have earned" {
  tab = open_game([
    :serve(:tobias, 1),
    :end_season,
    :cut(1, [Piece { pattern: :vest, x: 2, y: 2 }]),
    :serve(:anselm, 4),
  ])
  tab.click("Cloth book")
  expect text_of(tab, "#bolt-1 .story h3") == "Vest no. 5" and tab.count(css(".since")) == 0
  tab.click(css("#bolt-1 [role=treeitem]", showing: "Cloak no. 2"))

  // The cloak took 80p, and the vest that was cut from it 34p.
  expect text_of(tab, "#bolt-1 .total") == "These 46 squares have earned 114p"
  expect text_of(tab, "#bolt-1 .share") == "+0p | +80p"
  expect text_of(tab, "#bolt-1 .since") == "34p of that came after it was cut up."
}

test "undoing the garment that's being read about falls back to another" {
  tab = open_game([:sew_patchwork(:cap)])
  tab.click("Cloth book")
  tab.click(css("[role=treeitem]", showing: "Cap no. 5"))
  tab.click("Undo")
  expect text_of(tab, "#bolt-1 .story h3") == "Child's cloak no. 3"
}

test "opening a long cloth book doesn't scroll the page" {
  set_time_limit(120s)
  tab = open_game(play_game(2, seasons: 9).moves)
  tab.click("Cloth book")
  wait(1s)
  expect tab.bounding_box(css("h1")).y >= 0.0
}

test "a garment of two bolts shows each bolt's part of what it took" {
  tab = open_game([:serve(:tobias, 1), :cut(3, [Piece { pattern: :cloak }])])
  click_all(tab, ["Scrap bag: 54", "Cloak pattern", "Sew it for 46p"])
  expect text_of(tab, "#purse, #scraps") == "64p | Scrap bag: 8"
  click_all(tab, ["Rent to Maud for 80p", "Cloth book"])
  expect text_of(tab, ".bolt h2") == "Bolt 1 has earned 107p | Bolt 2 has earned 53p"
  expect tab.texts(css("#bolt-1 [role=treeitem]")) == [
    "Uncut wrap no. 1 0p",
    "Cloak no. 2 80p",
    "Child's cloak no. 3 0p",
    "Cloak no. 6 27p of 80p, patchwork",
  ]
  expect tab.texts(css("#bolt-2 [role=treeitem]"))
    == ["Uncut wrap no. 4 0p", "Cloak no. 5 0p", "Cloak no. 6 53p of 80p, patchwork"]
}

test "a patchwork of a cloak's scraps hangs from the cloak, and not from the bolt" {
  tab = open_game([
    :sew_patchwork(:vest),
    :sew_patchwork(:patch),
    :cut(1, []),
    :sew_patchwork(:cap),
  ])
  tab.click("Cloth book")
  expect text_of(tab, "#bolt-1 [role=treeitem][aria-level='3']") == "Cap no. 7 0p, patchwork"
  expect tab.texts(css("#bolt-1 [role=treeitem]"))[1..3]
    == ["Cloak no. 2 0p", "Cap no. 7 0p, patchwork"]
}

fn rows_of(items: [Item]) -> List<Item> { items.flat_map(item => [item] + rows_of(item.children)) }

test "each row of a family tree has that bolt's part, and the rows add up to the bolt's earnings" {
  shop = play_at_random(u32(each(0..12)), (_, _, _) => {})
  var parts = Map<Text, Int>()
  for family in story.families(shop) {
    var total = 0
    for row in rows_of(family_tree(shop, family)) {
      part = row.detail.cut('p').0.to_int() else panic("a row begins with pence")
      total += part
      parts.get_or_insert(row.id, 0) += part
    }

    expect total == family.earned
  }

  // Over all the bolts, each garment's takings are counted just once.
  for id in shop.stock.ids() { expect parts.get("{id}") == story.earned_by(shop, id) }
}

test "each row of a family tree hangs from a garment that handed it some of that bolt" {
  history = watch_handovers(u32(each(0..12)))
  for family in story.families(history.shop) {
    bolt = history.shop.stock.garments[family.bolt].squares
    links = history.handovers.filter(it => bolt.has(it.square)).map(it => ("{it.from}", "{it.to}"))
    rows = rows_of(family_tree(history.shop, family))
    expect rows.map(row => row.id).sorted() == family.members.map(member => "{member.id}").sorted()
    for row in rows {
      for child in row.children { expect links.has((row.id, child.id)) }
    }
  }
}

test "a click on the bolt's map tells the story of the last garment that was cut there" {
  tab = open_game([
    :serve(:tobias, 1),
    :end_season,
    :cut(1, [Piece { pattern: :vest, x: 2, y: 2 }]),
  ])
  tab.click("Cloth book")
  expect text_of(tab, "#bolt-1 .story h3") == "Vest no. 5"

  // This is the middle of the fourth square of the bottom row.
  tab.point_at(css("#bolt-1 svg[role=img]"), 35.0, 65.0)
  tab.pointer_down()
  tab.pointer_up()
  expect text_of(tab, "#bolt-1 :is(.story h3, .total)")
    == "Cloak no. 2 | These 46 squares have earned 80p"
}
