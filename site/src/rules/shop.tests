import ./fixtures { child_cloak, cloak, first_village, shop_after, wrap }
import ./patterns { Zone }
import ./story

test "a rented cloak earns at once, and comes back worn and faded" {
  var shop = shop_after([:serve(:tobias, cloak)])
  expect shop.purse == 110 and shop.rail() == [child_cloak, wrap]
  shop.play(:end_season)
  expect shop.rail() == [cloak, child_cloak, wrap]
  expect shop.stock.cloth_of(cloak).all(square => square.wear >= 6 and square.fade == 14)
  expect shop.stock.cloth_of(child_cloak).all(square => square.wear == 0 and square.fade == 0)
}

fn wear_in(shop: Shop, id: Int, zone: Zone) -> List<Int> {
  var found = List<Int>()
  for slot, square in shop.stock.cloth_of(id) {
    if shop.pattern_of(id).shape().cells[slot].zone == zone { found.push(square.wear) }
  }

  found
}

test "each rental is worn by the habit of the one who had it" {
  shop = shop_after([
    :serve(:tobias, cloak),
    :serve(:ned, child_cloak),
    :serve(:tilly, wrap),
    :end_season,
  ])
  expect wear_in(shop, cloak, :hem).all(wear => wear >= 48)
  expect wear_in(shop, cloak, :shoulder).all(wear => 28 <= wear <= 33)
  expect wear_in(shop, child_cloak, :hem).all(wear => 30 <= wear <= 35)
  expect wear_in(shop, child_cloak, :shoulder).all(wear => wear >= 46)
  expect wear_in(shop, wrap, :hem).all(wear => 20 <= wear <= 23)
}

test "each season adds its own fading to what was there" {
  var shop = Shop(first_village), fades = List<Int>()
  for _ in 0..3 {
    shop.play(:serve(shop.customers()[0].villager, cloak))
    shop.play(:end_season)
    fades.push(rent.average_fade(shop.stock.cloth_of(cloak)))
  }

  expect fades == [14, 14 + 18, 14 + 18 + 30]
}

test "a season leaves alone the scraps, the waste and what stayed on the rail" {
  var shop = shop_after([
    :serve(:tobias, cloak),
    :end_season,
    :serve(:maud, cloak),
    :end_season,
    :cut(cloak, []),
    :serve(:pip, child_cloak),
  ])
  before = copy shop.stock
  expect before.waste().size > 0
    and before.scraps().any(number => before.squares[number].fade == 32)
  shop.play(:end_season)
  for number, square in before.squares {
    expect (shop.stock.squares[number] == square) == (square.slot_in(child_cloak) is none)
  }
}

test "a cut leaves alone the other garments and the scrap bag" {
  var shop = shop_after([:serve(:tilly, child_cloak), :serve(:maud, wrap), :end_season])
  before = copy shop.stock
  shop.play(:cut(cloak, [Piece { pattern: :vest, x: 2, y: 1 }]))
  for number, square in before.squares {
    expect (shop.stock.squares[number] == square) == (square.slot_in(cloak) is none)
  }
}

test "a garment that's out can't be rented, cut or dyed" {
  var shop = shop_after([:serve(:tobias, cloak)])
  move = each(Move.serve(:maud, cloak), Move.cut(cloak, []), Move.dye(cloak, :moss))
  expect shop.play(move) fails Refusal.not_on_rail
}

test "only someone who's waiting is served, and only in their size" {
  var shop = shop_after([:serve(:tobias, cloak)])
  expect shop.play(:serve(:tobias, wrap)) fails Refusal.not_waiting
  expect shop.play(:serve(:hilda, wrap)) fails Refusal.not_waiting
  expect shop.play(:serve(:maud, child_cloak)) fails Refusal.unwanted
}

test "a vest is refused in winter, and rented in spring" {
  var shop = shop_after([:cut(cloak, [Piece { pattern: :vest, x: 2, y: 1 }])])
  expect shop.play(:serve(:maud, 4)) fails Refusal.unwanted
  shop.play(:end_season)
  shop.play(:serve(:maud, 4))
  expect shop.purse == 66
}

test "a cloak that has worn thin since it was sewn is refused in a hard winter" {
  var shop = shop_after([:serve(:tobias, cloak), :end_season, :serve(:maud, cloak)])
  for _ in 0..3 { shop.play(:end_season) }
  [adult, child, ..] = shop.customers() else panic("an adult and a child head the queue")
  expect forecast(shop.turn).cold == 8 and shop.warmth_of(cloak) == 6
  expect shop.play(:serve(adult.villager, cloak)) fails Refusal.unwanted
  expect shop.play(:serve(child.villager, child_cloak)) succeeds
}

test "wool, dye and thread are paid for" {
  var shop = shop_after([:dye(cloak, :moss), :sew_patchwork(:cap)])
  expect shop.purse == 30 - 17 - 6
  expect shop.play(:sew_patchwork(:vest)) fails Refusal.too_few_scraps
  move = each(Move.buy(:weld), Move.dye(cloak, :woad), Move.sew_patchwork(:child_vest))
  expect shop.play(move) fails Refusal.too_poor
}

test "a cloak's scraps make a child's cloak, and never another cloak" {
  var shop = shop_after([:serve(:ned, child_cloak), :cut(cloak, [])])
  before = copy shop
  expect shop.purse == 85 and shop.stock.scraps().size == 62
  expect shop.stock.scraps_for(:cloak).size == 16
  expect shop.play(:sew_patchwork(:cloak)) fails Refusal.too_few_scraps
  expect shop == before
  shop.play(:sew_patchwork(:child_cloak))
  expect shop.purse == 63 and shop.stock.scraps().size == 40
}

test "unworn scraps are passed over if they came from something too small" {
  var shop = shop_after([:serve(:tobias, cloak), :end_season])
  for pattern in [Pattern.cap, :cap, :child_cap] { shop.play(:sew_patchwork(pattern)) }
  for id in 4..=6 { shop.play(:cut(id, [])) }
  expect shop.purse == 94
  expect shop.stock.scraps().map(number => shop.stock.squares[number].wear) == [0; 16]
  expect shop.stock.scraps_for(:cap).is_empty()
  expect shop.play(:sew_patchwork(:cap)) fails Refusal.too_few_scraps

  shop.play(:cut(cloak, []))
  shop.play(:sew_patchwork(:child_vest))
  expect shop.stock.cloth_of(7).map(square => square.wear) == [6, 7, 7, 7, 8, 8, 8, 8]
  expect story.ancestry(shop, 7).map(chapter => chapter.id + 1) == [1, 2, 8]
  shop.play(:sew_patchwork(:child_cap))
  expect shop.stock.cloth_of(8).all(square => square.wear == 0)
  expect story.ancestry(shop, 8).map(chapter => chapter.id + 1) == [1, 5, 9]
  expect shop.purse == 82 and shop.stock.scraps().size == 50
}

test "a patch can't be unpicked, whether it was sewn or cut" {
  var shop = shop_after([each(Move.sew_patchwork(:patch), :cut(wrap, [Piece { pattern: :patch }]))])
  before = copy shop
  expect shop.play(:cut(4, [])) fails Refusal.misfit
  expect shop == before and shop.is_on_rail(4)
}

test "a patch that's sold never comes back, and gets no wear" {
  var shop = shop_after([:sew_patchwork(:patch), :end_season, :end_season, :end_season])
  shop.play(:serve(shop.customers()[5].villager, 4))
  shop.play(:end_season)
  expect shop.stock.is_whole(4) and not shop.is_on_rail(4)
  expect shop.stock.cloth_of(4).map(square => (square.wear, square.fade)) == [(0, 0), (0, 0)]
  mender = shop.customers()[4]
  expect mender.wants == :patch
  expect shop.play(:serve(mender.villager, 4)) fails Refusal.not_on_rail
}

test "the shop closes after twelve seasons" {
  var shop = shop_after(List.filled(11, Move.end_season))
  expect not shop.is_closed
  shop.play(:end_season)
  expect shop.play(:end_season) fails Refusal.closed
}

test "no move panics, however odd" (moves: List<Move>) {
  var shop = Shop(first_village)
  for move in moves {
    shop.play(move) catch _ { continue }
  }

  in_garments = shop.stock.garments.sum(it => if it.is_unpicked { 0 } else { it.squares.size })
  loose = shop.stock.scraps().size + shop.stock.waste().size
  expect in_garments + loose == shop.stock.squares.size
}
