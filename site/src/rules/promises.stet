// The words in which the claims are written, in the order of README.md's proved rules. Shop.play
// uses most of them, and so do the functions that it relies on, story.stet, prospects.stet,
// diary.stet and app.stet. Those about what each square has earned are in earnings.stet.
//
// None of this runs. These read the ledger and the squares for themselves, and repeat the rules on
// purpose, so that a slip in the code can't change its claim too. They do share the village's facts
// and the prices with the code, as README.md says.
import ./calendar { Turn, forecast, season_of, turn_count }
import ./cloth { Dye, Square }
import ./cutting { Piece }
import ./diary { Diary }
import ./orders { Order }
import ./patterns { Pattern, Point }
import ./rent
import ./shop { Deal, Goods, Move, Purchase, Shop, bolt_price, dye_price, thread_price }
import ./stock { Garment, Origin, Stock }
import ./sums { term_if }
import ./village { Customer, Villager }

// ---- Moves ----

// An open shop can do whatever it has the money, the cloth and the customers for.
pub spec fn is_allowed(shop: Shop, move: Move) -> Bool {
  if shop.is_closed { return false }
  match move {
    :buy(_) => shop.purse >= bolt_price
    :cut(id, pieces) => is_at_hand(shop, id) and can_cut(shop.stock, id, pieces)
    :sew_patchwork(pattern) => pattern != :bolt and can_sew(shop, pattern, none)
    :sew_order(villager) => any order in shop.orders {
      order.villager == villager
        and is_open(shop, order)
        and can_sew(shop, order.pattern, order.source)
    }
    :dye(id, _) => is_at_hand(shop, id) and shop.purse >= dye_price(shop.stock.garments[id].pattern)
    :serve(villager, id) => can_serve(shop, villager, id)
    :end_season => true  // A season can end at any time.
  }
}

// Ending the last season closes the shop, and ending any other begins the next.
pub spec fn is_next_season(before: Shop, after: Shop) -> Bool {
  if before.turn == turn_count - 1 {
    after.is_closed and after.turn == before.turn
  } else {
    not after.is_closed and after.turn == before.turn + 1
  }
}

// Whether a customer has the garment, because it was rented this season or was ever sold.
pub spec fn is_out(shop: Shop, id: Int) -> Bool {
  any deal in shop.deals {
    deal.garment == id and (deal.turn == shop.turn or deal.pattern == :patch)
  }
}

pub spec fn is_at_hand(shop: Shop, id: Int) -> Bool {
  not shop.is_closed
    and 0 <= id < shop.stock.garments.size
    and not shop.stock.garments[id].is_unpicked
    and not is_out(shop, id)
}

// ---- Cloth ----

// What each move does to the cloth.
pub spec fn is_remade(before: Shop, move: Move, after: Stock) -> Bool {
  match move {
    :buy(dye) => is_bought(before.stock, after, dye)
    :cut(id, pieces) => is_cut(before.stock, after, id, pieces)
    :sew_patchwork(pattern) => is_patchwork(before.stock, after, pattern, none)
    :sew_order(villager) => every order in before.orders {
      if order.villager == villager and is_open(before, order) {
        is_patchwork(before.stock, after, order.pattern, order.source)
      }
    }
    :dye(id, dye) => is_dyed(before.stock, after, id, dye)
    :serve(_, _) => after == before.stock
    :end_season => is_worn(before, after, before.deals)
  }
}

// ---- Cloth: where a square is, and where it has been ----

pub spec fn is_in(square: Square, id: Int) -> Bool {
  square.place is :garment(holder, _) and holder == id
}

pub spec fn is_wasted_or_sold(shop: Shop, square: Square) -> Bool {
  square.place == :waste_pile
    or any deal in shop.deals { deal.pattern == :patch and is_in(square, deal.garment) }
}

pub spec fn was_in(stock: Stock, number: Int, id: Int) -> Bool {
  0 <= id < stock.garments.size and stock.garments[id].squares.has(number)
}

// Whether this garment held the square, and no later one did until the one that's named `before`.
pub spec fn is_last_holder(stock: Stock, id: Int, number: Int, before: Int) -> Bool {
  0 <= id < before <= stock.garments.size
    and stock.garments[id].squares.has(number)
    and every later in id + 1..before { not stock.garments[later].squares.has(number) }
}

// Whether one of these squares went from the parent to the heir, with no garment in between.
pub spec fn hands_on(stock: Stock, parent: Int, numbers: [Int], heir: Int) -> Bool {
  any number in numbers { is_last_holder(stock, parent, number, heir) }
}

// ---- Cloth: buying and dyeing ----

// Whether the last garment is the only new one, and the others are as they were.
pub spec fn adds_garment(before: Stock, after: Stock, pattern: Pattern, origin: Origin) -> Bool {
  after.garments.last() is some(made)
    and after.garments.size == before.garments.size + 1
    and (made.pattern, made.origin, made.is_unpicked) == (pattern, origin, false)
    and every id, garment in before.garments { after.garments[id] == garment }
}

// A bolt is all new cloth of one color.
pub spec fn is_bought(before: Stock, after: Stock, dye: Dye) -> Bool {
  adds_garment(before, after, :bolt, :bought)
    and after.squares.size == before.squares.size + Pattern.bolt.square_count()
    and every number, square in after.squares {
      if number < before.squares.size {
        square == before.squares[number]
      } else {
        is_in(square, before.garments.size)
          and square.wear == 0
          and square.fade == 0
          and square.dye == dye
      }
    }
}

// Dye hides one garment's fading, and mends nothing.
pub spec fn is_dyed(before: Stock, after: Stock, id: Int, dye: Dye) -> Bool {
  after.garments == before.garments
    and after.squares.size == before.squares.size
    and every number, square in before.squares {
      after.squares[number]
        == if is_in(square, id) { Square { ..square, dye, fade: 0 } } else { square }
    }
}

// ---- Cloth: cutting ----

// A cut unpicks one garment, and makes one from each piece. That garment's squares change only
// their place, and no other cloth changes at all, not even what's in the scrap bag.
pub spec fn is_cut(before: Stock, after: Stock, id: Int, pieces: [Piece]) -> Bool {
  after.squares.size == before.squares.size
    and after.garments.size == before.garments.size + pieces.size
    and every number, square in before.squares {
      now = after.squares[number]
      if is_in(square, id) { now == Square { ..square, place: now.place } } else { now == square }
    }
    and every other, garment in before.garments {
      after.garments[other]
        == Garment { ..garment, is_unpicked: garment.is_unpicked or other == id }
    }
    and every position, piece in pieces {
      is_cut_piece(after.garments[before.garments.size + position], before, id, piece)
    }
}

// Whether the new garment was made of the very squares that lay under the piece.
pub spec fn is_cut_piece(made: Garment, before: Stock, id: Int, piece: Piece) -> Bool {
  made.pattern == piece.pattern
    and made.origin == :cut_from(id)
    and not made.is_unpicked
    and every slot, number in made.squares { is_square_under(before, number, id, piece, slot) }
}

// Each piece has to be smaller than the garment, and lie wholly on cloth that's less than 70% worn
// and isn't under an earlier piece. A patch can't be taken apart at all.
pub spec fn can_cut(stock: Stock, id: Int, pieces: [Piece]) -> Bool {
  require 0 <= id < stock.garments.size

  stock.garments[id].pattern != :patch
    and every position, piece in pieces { can_pin(stock, id, pieces[..position], piece) }
}

pub spec fn can_pin(stock: Stock, id: Int, pinned: [Piece], piece: Piece) -> Bool {
  require 0 <= id < stock.garments.size

  piece.pattern.square_count() < stock.garments[id].squares.size
    and is_on_cloth(stock, id, piece)
    and every number in 0..stock.squares.size {
      if covers(stock, number, id, piece) { is_free(stock, number, id, pinned) }
    }
}

pub spec fn is_free(stock: Stock, number: Int, id: Int, pinned: [Piece]) -> Bool {
  require 0 <= number < stock.squares.size

  stock.squares[number].wear < 70 and every piece in pinned { not covers(stock, number, id, piece) }
}

pub spec fn is_on_cloth(stock: Stock, id: Int, piece: Piece) -> Bool {
  every slot in 0..piece.pattern.square_count() {
    any number in 0..stock.squares.size { is_square_under(stock, number, id, piece, slot) }
  }
}

pub spec fn covers(stock: Stock, number: Int, id: Int, piece: Piece) -> Bool {
  any slot in 0..piece.pattern.square_count() { is_square_under(stock, number, id, piece, slot) }
}

// Whether the square is in the garment, at the point that this slot of the paper pattern covers.
pub spec fn is_square_under(stock: Stock, number: Int, id: Int, piece: Piece, slot: Int) -> Bool {
  0 <= number < stock.squares.size
    and stock.squares[number].place is :garment(holder, held_at)
    and holder == id
    and is_point_under(stock.garments[id].pattern.shape().cells[held_at].at, piece, slot)
}

// Whether this slot of the paper pattern covers the point.
pub spec fn is_point_under(point: Point, piece: Piece, slot: Int) -> Bool {
  shape = piece.pattern.shape()
  0 <= slot < shape.cells.size
    and (point.x - piece.x, point.y - piece.y) == shape.turned_cell(slot, piece.turns)
}

// ---- Cloth: sewing ----

// A patchwork is sewn from the soundest scraps that will do.
spec fn is_patchwork(before: Stock, after: Stock, pattern: Pattern, source: Int?) -> Bool {
  is_sewn(before, after, pattern, :patchwork)
    and after.garments.last() is some(made)
    and are_soundest_for(before, made.squares, pattern, source)
}

spec fn can_sew(shop: Shop, pattern: Pattern, source: Int?) -> Bool {
  shop.purse >= thread_price(pattern) and has_enough_scraps(shop.stock, pattern, source)
}

// Sewing moves squares from the scrap bag into a new garment, and changes nothing else.
pub spec fn is_sewn(before: Stock, after: Stock, pattern: Pattern, origin: Origin) -> Bool {
  adds_garment(before, after, pattern, origin)
    and after.squares.size == before.squares.size
    and every number, square in before.squares {
      now = after.squares[number]
      if is_in(now, before.garments.size) {
        square == Square { ..now, place: :scrap_bag }
      } else {
        now == square
      }
    }
}

// Whether these scraps fill the pattern, all will do, and none that's sounder was passed over.
pub spec fn are_soundest_for(stock: Stock, numbers: [Int], pattern: Pattern, source: Int?) -> Bool {
  numbers.size == pattern.square_count()
    and is_soundest_first(stock, numbers)
    and every number in numbers { will_do(stock, number, pattern, source) }
    and every other in 0..stock.squares.size {
      if will_do(stock, other, pattern, source) and not numbers.has(other) {
        every number in numbers { is_sounder(stock, number, other) }
      }
    }
}

pub spec fn is_soundest_first(stock: Stock, numbers: [Int]) -> Bool {
  every later in 0..numbers.size {
    every earlier in 0..later { is_sounder(stock, numbers[earlier], numbers[later]) }
  }
}

// Of two squares that are equally worn, the one with the lower number counts as sounder.
spec fn is_sounder(stock: Stock, first: Int, second: Int) -> Bool {
  stock.squares.get(first) is some(one)
    and stock.squares.get(second) is some(other)
    and (one.wear < other.wear or (one.wear == other.wear and first < second))
}

pub spec fn has_enough_scraps(stock: Stock, pattern: Pattern, source: Int?) -> Bool {
  range_list(0, stock.squares.size).count(number => will_do(stock, number, pattern, source))
    >= pattern.square_count()
}

// A scrap will do for a pattern that has fewer squares than the last garment that held it. For an
// order, it must also have been in the source, which is the garment that was rented.
pub spec fn will_do(stock: Stock, number: Int, pattern: Pattern, source: Int?) -> Bool {
  0 <= number < stock.squares.size
    and stock.squares[number].place == :scrap_bag
    and (if source is some(rented) { was_in(stock, number, rented) })
    and any id in 0..stock.garments.size {
      is_last_holder(stock, id, number, stock.garments.size)
        and pattern.square_count() < stock.garments[id].squares.size
    }
}

// ---- Cloth: wear ----

// Each square that these deals have lent is rubbed by the villager who had it, and faded by this
// season's sun. All other cloth is left alone.
pub spec fn is_worn(before: Shop, after: Stock, deals: [Deal]) -> Bool {
  after.garments == before.stock.garments
    and after.squares.size == before.stock.squares.size
    and every number, square in before.stock.squares {
      after.squares[number] == square or any deal in deals { is_lent(before, square, deal) }
    }
    and every number, square in before.stock.squares {
      every deal in deals {
        if is_lent(before, square, deal) and square.place is :garment(_, slot) {
          village.rubs(before.seed, before.turn, deal.villager, deal.pattern).get(slot) is some(rub)
            and after.squares[number] == aged(square, rub, season_of(before.turn).sun)
        }
      }
    }
}

// Whether this deal has the square on someone's back this season. A sold patch isn't worn.
spec fn is_lent(shop: Shop, square: Square, deal: Deal) -> Bool {
  deal.turn == shop.turn and deal.pattern != :patch and is_in(square, deal.garment)
}

// Wear and fading add up from one rental to the next, as far as 100%.
pub spec fn aged(square: Square, rub: u8, sun: u8) -> Square {
  Square { ..square, wear: min(square.wear + rub, 100), fade: min(square.fade + sun, 100) }
}

// ---- Customers ----

// Whoever is waiting takes any garment at hand that suits them, and nobody takes anything else.
spec fn can_serve(shop: Shop, villager: Villager, id: Int) -> Bool {
  is_at_hand(shop, id)
    and not is_served(shop, villager)
    and any customer in village.customers(shop.seed, shop.turn) {
      customer.villager == villager and suits(shop, customer, id)
    }
}

// Whether the deal records the real customer, and the real garment as it is today.
pub spec fn is_true_record(shop: Shop, deal: Deal, villager: Villager, id: Int) -> Bool {
  shop.stock.garments.get(id) is some(garment)
    and (deal.turn, deal.villager, deal.garment) == (shop.turn, villager, id)
    and deal.pattern == garment.pattern
    and deal.warmth == warmth_today(shop.stock, id)
}

// A mender takes only a patch. Anyone else takes any clothing that fits and is warm enough.
pub spec fn suits(shop: Shop, customer: Customer, id: Int) -> Bool {
  require 0 <= id < shop.stock.garments.size

  pattern = shop.stock.garments[id].pattern
  if customer.wants == :patch { return pattern == :patch }
  pattern != :patch
    and pattern.fits(customer.villager.build)
    and warmth_today(shop.stock, id) >= forecast(shop.turn).cold
}

// A garment's warmth, from the wear that its squares have today.
pub spec fn warmth_today(stock: Stock, id: Int) -> Int {
  require 0 <= id < stock.garments.size

  garment = stock.garments[id]
  total_wear = garment.squares.sum(number => stock.squares[number].wear)
  (garment.pattern.warmth * (100 - total_wear / max(garment.squares.size, 1)) + 50) / 100
}

pub spec fn is_served(shop: Shop, villager: Villager) -> Bool {
  has_dealt(shop.deals, shop.turn, villager)
}

pub spec fn has_dealt(deals: [Deal], turn: Turn, villager: Villager) -> Bool {
  any deal in deals { deal.turn == turn and deal.villager == villager }
}

pub spec fn comes(seed: u32, turn: Turn, villager: Villager) -> Bool {
  any customer in village.customers(seed, turn) { customer.villager == villager }
}

// ---- Orders and the prize ----

// A customer pays exactly twice the usual rent just when the garment fills their open order, and
// 90p on top of that just when it's the ninth life of the garment's line.
pub spec fn is_right_price(shop: Shop, deal: Deal, villager: Villager, id: Int) -> Bool {
  is_doubled = is_ordered_by(shop, villager, id)
  (deal.filled is not none) == is_doubled
    and deal.won_prize == is_ninth_life(shop, id)
    and every customer in village.customers(shop.seed, shop.turn) {
      if customer.villager == villager {
        usual = rent.usual(customer, deal.pattern, shop.stock.cloth_of(id)).total()
        deal.pence == (if is_doubled { 2 * usual } else { usual }) + term_if(deal.won_prize, 90)
      }
    }
}

// Whether `after` is the shop's orders and the one that this rental places, if it places one.
pub spec fn is_order_placed(shop: Shop, after: [Order], villager: Villager, id: Int) -> Bool {
  rented = shop.stock.garments.get(id)?.pattern else return false
  (after == shop.orders or any order in after {
    order.villager == villager and places(shop.seed, shop.turn, id, rented, order)
  })
    and every order: Order {
      if order.villager == villager and places(shop.seed, shop.turn, id, rented, order) {
        after == shop.orders + [order]
      }
    }
}

// Whether renting this garment to the order's villager, on this turn, places that order.
pub spec fn places(seed: u32, turn: Turn, id: Int, rented: Pattern, order: Order) -> Bool {
  rented != :bolt
    and order.source == id
    and order.turn <= turn + 4
    and order.pattern.square_count() < rented.square_count()
    and is_next_visit(seed, turn, order)
}

// Whether the villager's next visit is on the order's turn, and is for its pattern.
pub spec fn is_next_visit(seed: u32, turn: Turn, order: Order) -> Bool {
  turn < order.turn
    and village.customers(seed, order.turn)
      .has(Customer { villager: order.villager, wants: order.pattern })
    and every between: Turn {
      if turn < between < order.turn { not comes(seed, between, order.villager) }
    }
}

// An order is open until its customer is served in its season, or that season ends.
pub spec fn is_open(shop: Shop, order: Order) -> Bool {
  shop.orders.has(order)
    and not shop.is_closed
    and shop.turn <= order.turn
    and not (shop.turn == order.turn and is_served(shop, order.villager))
}

// Whether the garment has the pattern that was ordered, and only squares of the one that was
// rented.
pub spec fn fills(stock: Stock, id: Int, order: Order) -> Bool {
  stock.garments.get(id) is some(garment)
    and garment.pattern == order.pattern
    and every number in garment.squares { was_in(stock, number, order.source) }
}

// Whether the garment fills any open order of the villager's. A payment's claim uses this, and not
// `fills_open_order`, so that it doesn't take on trust that the order is for today.
pub spec fn is_ordered_by(shop: Shop, villager: Villager, id: Int) -> Bool {
  any order in shop.orders {
    order.villager == villager and is_open(shop, order) and fills(shop.stock, id, order)
  }
}

// The same, but only for an order that's due on this turn. A quote's claim needs that, since a
// quote can be for a later visit than the one that was ordered for.
pub spec fn fills_open_order(shop: Shop, turn: Turn, villager: Villager, id: Int) -> Bool {
  any order in shop.orders {
    order.turn == turn
      and order.villager == villager
      and is_open(shop, order)
      and fills(shop.stock, id, order)
  }
}

pub spec fn is_ninth_life(shop: Shop, id: Int) -> Bool {
  shop.stock.garments.get(id) is some(garment)
    and garment.pattern != :bolt
    and lives_in(shop.deals, garment.founder) == 8
}

// How many of these deals were for a garment in this founder's line.
pub spec fn lives_in(deals: [Deal], founder: Int) -> Int {
  deals.count(deal => deal.founder == founder)
}

// ---- Money ----

// Whether this move's wool, dye or thread is the one new purchase, at its price and in its place.
pub spec fn is_paid_for(before: Shop, move: Move, after: Shop) -> Bool {
  newest = before.stock.garments.size
  after.purchases.last() is some(purchase)
    and after.purchases == before.purchases + [purchase]
    and (purchase.turn, purchase.deals_before) == (after.turn, after.deals.size)
    and match move {
      :buy(_) => is_purchase(purchase, :wool, newest, bolt_price)
      :dye(id, _) => before.stock.garments.get(id) is some(dyed)
        and is_purchase(purchase, :dye, id, dye_price(dyed.pattern))
      else => after.stock.garments.get(newest) is some(sewn)
        and is_purchase(purchase, :thread, newest, thread_price(sewn.pattern))
    }
}

spec fn is_purchase(purchase: Purchase, goods: Goods, id: Int, pence: Int) -> Bool {
  purchase.goods == goods and purchase.garment == id and purchase.pence == pence
}

// ---- The saved game ----

// Whether this season's deal is gone, with just its money, and every other deal and all the cloth
// are as they were.
pub spec fn is_taken_back(before: Shop, after: Shop, deal: Deal) -> Bool {
  before.deals.has(deal)
    and deal.turn == before.turn
    and after.purse == before.purse - deal.pence
    and after.stock == before.stock
    and not has_dealt(after.deals, deal.turn, deal.villager)
    and every other in before.deals {
      (other.turn == deal.turn and other.villager == deal.villager) or after.deals.has(other)
    }
    and every other in after.deals { before.deals.has(other) }
}

pub spec fn is_everyone_served(diary: Diary) -> Bool {
  diary.replay() returns shop and every customer in village.customers(shop.seed, shop.turn) {
    is_served(shop, customer.villager)
  }
}
