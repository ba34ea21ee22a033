import ./shop { Move, Shop }

// Ids count from 0, and the page's numbers from 1, so this is Cloak no. 2.
const cloak = 1
const child_cloak = 2
const wrap = 3

fn shop_after(moves: [Move]) -> Shop {
  var shop = Shop(2)
  for move in moves { shop.play(move) }
  shop
}

const tobias_patch = Order { villager: :tobias, turn: 3, pattern: :patch, source: cloak }
const ned_vest = Order { villager: :ned, turn: 1, pattern: :child_vest, source: child_cloak }

test "a rental places an order, unless it's a wrap or the next visit is for nothing smaller" {
  moves: List<Move> = [:serve(:tobias, cloak), :serve(:maud, wrap)]
  shop = shop_after(moves + [Move.serve(:ned, child_cloak)])
  expect shop.purse == 205 and shop.open_orders() == [tobias_patch, ned_vest]
  expect shop_after(moves + [Move.serve(:tilly, child_cloak)]).orders == [tobias_patch]
}

test "an order goes by the garment that was rented, and by the very next visit" {
  // Maud comes in spring for a vest, next winter for a cloak, and later for a cap.
  expect placed_by(2, 1, :maud, cloak, :cloak) is none

  // Agnes comes in spring for a vest, in autumn for a shawl, and in the next summer for a cap.
  expect placed_by(2, 1, :agnes, 4, :shawl) is none
  expect placed_by(2, 1, :agnes, 4, :vest)?.pattern == Pattern.shawl
}

test "an order is for four seasons ahead at most, and never for after the last" {
  // Maud's last two visits are four seasons apart, and Anselm's second and third are five.
  expect placed_by(2, 7, :maud, 4, :shawl)?.turn == 11
  expect placed_by(2, 3, :anselm, cloak, :cloak) is none
  expect placed_by(2, 11, :rowan, cloak, :cloak) is none
}

test "an order lapses, at no cost, when its customer takes something else or is left waiting" {
  var shop = shop_after([:serve(:tobias, cloak), :serve(:ned, child_cloak), :end_season])
  expect shop.open_orders() == [tobias_patch, ned_vest]
  move = each(Move.serve(:ned, wrap), Move.end_season)
  shop.play(move)
  expect shop.open_orders() == [tobias_patch]
  expect shop.purse == 165 + if move == :end_season { 0 } else { 12 }
}

test "a closed shop has no open orders" {
  var shop = shop_after(List.filled(7, Move.end_season) + [Move.serve(:maud, cloak)])
  for _ in 0..4 { shop.play(:end_season) }
  expect shop.open_orders().size == 1
  shop.play(:end_season)
  expect shop.open_orders().is_empty() and shop.orders.size == 1
}
