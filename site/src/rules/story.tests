import ./cutting { Layout, Piece }
import ./patterns { Pattern }
import ./robot { play_game }

expect shares(10, 4) == [2, 3, 2, 3]

test "a cap's ancestry runs back through its vest and cloak to the bolt" {
  var shop = Shop(2)
  shop.play(:serve(:tobias, 1))
  shop.play(:serve(:tilly, 2))
  shop.play(:end_season)
  shop.play(:cut(1, [Piece { pattern: :vest, x: 2, y: 2 }]))
  shop.play(:serve(:anselm, 4))
  shop.play(:end_season)
  shop.play(:cut(4, [Piece { pattern: :child_cap, y: 1 }]))

  chapters = ancestry(shop, 5)
  expect chapters.map(chapter => chapter.id) == [0, 1, 4, 5]
  expect chapters[1].slots == [18, 24, 25, 26] and chapters[2].slots == [3, 6, 7, 8]

  // Four squares are 4/46 of the cloak's 80p, and 4/14 of the vest's 34p.
  expect chapters.map(chapter => (chapter.earned, chapter.share))
    == [(0, 0), (80, 7), (34, 9), (0, 0)]
  expect shop.lives_of(5).map(deal => deal.villager) == [:tobias, :anselm]
  expect longest_lived(shop) == 1
  expect families(shop).map(family => (family.members.map(member => member.id), family.earned))
    == [([0, 1, 2, 4, 5], 162), ([3], 0)]
}

test "a patchwork descends from every bolt that it has squares of" {
  var shop = Shop(2)
  shop.play(:cut(3, []))
  shop.play(:sew_patchwork(:child_cloak))
  shop.play(:serve(:tilly, 4))
  expect ancestry(shop, 4).map(chapter => (chapter.id, Int(chapter.slots.size)))
    == [(0, 16), (3, 6), (4, 22)]
  expect families(shop).map(family => family.earned) == [34, 14]
}

test "renting a patchwork again takes nothing from either of its bolts" {
  var shop = Shop(2), pieces = List<Piece>()
  shop.play(:serve(:tobias, 1))
  for pattern in [Pattern.vest, :child_shawl, :child_cap] + List.filled(28, Pattern.patch) {
    pieces.push(Layout(shop.stock, 3, pieces).soundest_spot(pattern) else panic("there's room"))
  }

  shop.play(:cut(3, pieces))
  shop.play(:end_season)

  // The second bolt's one offcut ends up in the middle of a garment that's otherwise from the
  // first.
  shop.play(:cut(1, []))
  for pattern in [Pattern.child_shawl, :child_cloak] { shop.play(:sew_patchwork(pattern)) }
  expect shared_slots(shop, 36, 3) == [7]
  shop.play(:serve(:pip, 36))
  expect families(shop).map(family => family.earned) == [80 + 11, 1]
  shop.play(:end_season)
  shop.play(:serve(:pip, 36))

  // If both payments were shared as one, that square would get nothing.
  expect shares(12 + 7, 22)[7] == 0
  expect families(shop).map(family => family.earned) == [80 + 11 + 7, 1]
}

test "after a whole game, the bolts account for every penny and every square" {
  shop = play_game(u32(each(0..6))).shop
  expect families(shop).sum(family => family.earned) == shop.deals.sum(deal => deal.pence)
  expect families(shop).sum(family => shop.stock.cloth_of(family.bolt).size)
    == shop.stock.squares.size
}
