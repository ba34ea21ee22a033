// Games and helpers that the tests share. The games are in the first village, whose first winter
// brings Tobias, Tilly, Maud and Ned, and whose first spring brings Anselm, Pip, Agnes, Ned and
// Maud.
import ./cutting { Piece }
import ./patterns { Pattern }
import ./shop { Move, Shop }
import ./village { Villager }

pub const first_village = 2

// Ids count from 0, and the page's numbers from 1, so these are nos. 2, 3 and 4.
pub const cloak = 1
pub const child_cloak = 2
pub const wrap = 3

pub fn shop_after(moves: [Move]) -> Shop {
  var shop = Shop(first_village)
  for move in moves { shop.play(move) }
  shop
}

// An unturned piece. Places are counted from 1, as a player would.
pub fn at(pattern: Pattern, column: u8, row: u8) -> Piece {
  Piece { pattern, x: column - 1, y: row - 1 }
}

// What a waiting villager would pay for the garment. The test fails if they wouldn't take it.
pub fn offer(shop: Shop, villager: Villager, id: Int) -> Int {
  customer = shop.waiting().first_where(it => it.villager == villager) else panic("they're waiting")
  expect shop.objection(customer, id) is none
  shop.quote(customer, id).total()
}

// The tests' own count of a line's lives. The prize goes by Shop.lives_of, which can't check
// itself.
pub fn count_lives(shop: Shop, id: Int) -> Int {
  garments = shop.stock.garments
  shop.deals.count(deal => garments[deal.garment].founder == garments[id].founder)
}

// Maud is waiting for the vest that she ordered from the cloak.
pub const maud_in_spring: List<Move> = [:serve(:maud, cloak), :end_season]

// The cloak has been out for a year. Rowan has ordered a vest for the late thaw, which needs warmth
// 4, and its cloth is too worn for that.
pub const worn_all_year: List<Move> =
  [Villager.tobias, :maud, :rowan, :petra].flat_map(it => [Move.serve(it, cloak), :end_season])

// Cloak no. 2 goes to Tobias, and then its caps and two of its patches to seven others. That leaves
// Patches no. 12 and 13 on the rail in autumn, with Tobias waiting for the one that he ordered.
pub const eight_lives: List<Move> = [
  :serve(:tobias, cloak),
  :end_season,
  :end_season,
  :cut(cloak, [
    at(:cap, 3, 1),
    at(:cap, 1, 6),
    at(:cap, 5, 6),
    at(:child_cap, 2, 3),
    at(:child_cap, 5, 3),
    at(:patch, 4, 5),
    at(:patch, 2, 5),
    at(:patch, 6, 5),
    at(:patch, 4, 3),
  ]),
  :serve(:hilda, 4),
  :serve(:osric, 5),
  :serve(:rowan, 6),
  :serve(:pip, 7),
  :serve(:wren, 8),
  :end_season,
  :serve(:anselm, 9),
  :serve(:pip, 10),
]
