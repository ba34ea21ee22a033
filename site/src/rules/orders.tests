import ./fixtures { at, child_cloak, cloak, maud_in_spring, offer, shop_after, wrap }
import ./shop { Move, Refusal }
import ./story

const tobias_patch = Order { villager: :tobias, turn: 3, pattern: :patch, source: cloak }
const ned_vest = Order { villager: :ned, turn: 1, pattern: :child_vest, source: child_cloak }

test "a rental places an order, unless it's a wrap or the next visit is for nothing smaller" {
  moves: List<Move> = [:serve(:tobias, cloak), :serve(:maud, wrap)]
  shop = shop_after(moves + [Move.serve(:ned, child_cloak)])
  expect shop.purse == 205 and shop.open_orders() == [tobias_patch, ned_vest]
  expect shop_after(moves + [Move.serve(:tilly, child_cloak)]).orders == [tobias_patch]
}

test "an order goes by the garment that was rented, and by the very next visit" {
  // Maud comes in spring for a vest, next winter for a cloak, and later for a cap.
  expect placed_by(2, 1, :maud, cloak, :cloak) is none

  // Agnes comes in spring for a vest, in autumn for a shawl, and in the next summer for a cap.
  expect placed_by(2, 1, :agnes, 4, :shawl) is none
  expect placed_by(2, 1, :agnes, 4, :vest)?.pattern == Pattern.shawl
}

test "an order is for four seasons ahead at most, and never for after the last" {
  // Maud's last two visits are four seasons apart, and Anselm's second and third are five.
  expect placed_by(2, 7, :maud, 4, :shawl)?.turn == 11
  expect placed_by(2, 3, :anselm, cloak, :cloak) is none
  expect placed_by(2, 11, :rowan, cloak, :cloak) is none
}

test "an order lapses, at no cost, when its customer takes something else or is left waiting" {
  var shop = shop_after([:serve(:tobias, cloak), :serve(:ned, child_cloak), :end_season])
  expect shop.open_orders() == [tobias_patch, ned_vest]
  move = each(Move.serve(:ned, wrap), Move.end_season)
  shop.play(move)
  expect shop.open_orders() == [tobias_patch]
  expect shop.purse == 165 + if move == :end_season { 0 } else { 12 }
}

test "a closed shop has no open orders" {
  var shop = shop_after(List.filled(7, Move.end_season) + [Move.serve(:maud, cloak)])
  for _ in 0..4 { shop.play(:end_season) }
  expect shop.open_orders().size == 1
  shop.play(:end_season)
  expect shop.open_orders().is_empty() and shop.orders.size == 1
}

test "only the customer who ordered it pays double, and dye makes no difference to that" {
  var shop = shop_after(maud_in_spring + [Move.cut(cloak, [at(:vest, 3, 3)])])
  expect [Villager.maud, :agnes, :anselm].map(villager => offer(shop, villager, 4)) == [68, 39, 34]
  shop.play(:dye(4, :moss))
  expect offer(shop, :maud, 4) == 82
  shop.play(:serve(:maud, 4))
  expect shop.purse == 186 and shop.open_orders().is_empty()
  expect shop.deals.map(deal => deal.filled) == [none, some(shop.orders[0])]
  expect story.ancestry(shop, 4).last()?.share == 82
}

test "two squares that were never in the cloak spoil the order, which then lapses" {
  var shop =
    shop_after(maud_in_spring + [Move.sew_patchwork(:vest), :cut(cloak, []), :sew_patchwork(:vest)])
  expect story.shared_slots(shop, 5, cloak).size == 12 and offer(shop, :maud, 5) == 34
  shop.play(:serve(:maud, 5))
  expect shop.purse == 116 and shop.open_orders().is_empty()
  expect shop.deals.all(deal => deal.filled is none)
}

test "filling an order places the next, which is for the smaller garment's cloth alone" {
  var shop = shop_after([
    :serve(:ned, child_cloak),
    :end_season,
    :cut(child_cloak, [at(:child_vest, 2, 3)]),
    :serve(:ned, 4),
  ])
  expect shop.deals[1].pence == 50
  expect shop.open_orders() == [Order { villager: :ned, turn: 2, pattern: :child_cap, source: 4 }]
  shop.play(:end_season)
  for _ in 0..5 { shop.play(:sew_patchwork(:child_cap)) }
  expect story.shared_slots(shop, 9, child_cloak).size == 4 and offer(shop, :ned, 9) == 17
  shop.play(:cut(4, [at(:child_cap, 1, 2)]))
  expect offer(shop, :ned, 10) == 28 and offer(shop, :pip, 10) == 12
}

test "the right cloth in another pattern doesn't fill an order" {
  shop = shop_after(maud_in_spring + [Move.cut(cloak, [at(:shawl, 2, 3)])])
  expect offer(shop, :maud, 4) == offer(shop, :anselm, 4)
}

test "another wearer in between makes no difference" {
  shop = shop_after([
    :serve(:tobias, cloak),
    :end_season,
    :serve(:anselm, cloak),
    :end_season,
    :end_season,
    :cut(cloak, [at(:patch, 4, 3)]),
  ])
  expect offer(shop, :tobias, 4) == 18 and offer(shop, :pip, 4) == 9
}

test "what was ordered is still refused if it's too cold" {
  var shop = shop_after([:sew_patchwork(:vest), :sew_patchwork(:patch)])
  for villager in [Villager.tobias, :maud, :hilda] {
    shop.play(:serve(villager, cloak))
    shop.play(:end_season)
  }

  for move in [Move.end_season, :end_season, :cut(cloak, [])] { shop.play(move) }
  for _ in 0..2 { shop.play(:sew_patchwork(:vest)) }
  [order] = shop.open_orders() else panic("Hilda has ordered a vest")
  expect order.is_met_by(shop.stock, :vest, shop.stock.garments[7].squares)
  expect shop.play(:serve(:hilda, 7)) fails Refusal.unwanted
  shop.play(:serve(:hilda, 6))
  expect shop.deals.last()?.filled == order
}

test "the bag sews for an order from that cloth alone, and passes over sounder scraps" {
  var shop = shop_after(maud_in_spring)
  expect shop.play(:sew_order(:maud)) fails Refusal.too_few_scraps
  expect shop.stock.scraps_for(:vest, source: cloak).is_empty()
  shop.play(:cut(cloak, []))
  expect shop.stock.scraps().size == 62 and shop.stock.scraps_for(:vest, source: cloak).size == 46
  shop.play(:sew_order(:maud))
  expect shop.stock.cloth_of(4).map(square => square.wear)
    == [6, 6, 6, 6, 6, 6, 7, 7, 7, 7, 7, 8, 9, 9]
  expect shop.stock.scraps().count(number => shop.stock.squares[number].wear == 0) == 16
  expect shop.purse == 96 and offer(shop, :maud, 4) == 68
}

test "an order can be sewn early, and not once it's over" {
  var shop = shop_after([:serve(:tobias, cloak), :end_season, :cut(cloak, []), :sew_order(:tobias)])
  expect shop.play(:sew_order(:maud)) fails Refusal.no_order
  for _ in 0..2 { shop.play(:end_season) }
  expect offer(shop, :tobias, 4) == 20
  shop.play(each(Move.serve(:tobias, 4), Move.end_season))
  expect shop.play(:sew_order(:tobias)) fails Refusal.no_order
}

test "scraps of the right cloth won't do for an order if they've been in something too small" {
  var shop = shop_after([:serve(:ned, child_cloak), :end_season, :sew_patchwork(:vest)])
  for move in [Move.sew_patchwork(:patch), :cut(child_cloak, [])] { shop.play(move) }
  for id in 6..=8 {
    shop.play(:sew_patchwork(:cap))
    shop.play(:cut(id, []))
  }

  // Eighteen of the cloak's squares have now been in caps.
  expect shop.stock.scraps().size == 22
  expect shop.stock.scraps_for(:child_vest, source: child_cloak).size == 4
  expect shop.play(:sew_order(:ned)) fails Refusal.too_few_scraps
}
