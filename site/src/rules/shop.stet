// The whole state of a game, and the moves that change it.
import json { Json }
import ./calendar { Turn, forecast, season_of }
import ./cloth { Dye }
import ./cutting { Piece }
import ./earnings { earned_ever, is_fair_share }
import ./orders { Order }
import ./patterns { Pattern }
import ./promises {
  comes, fills, fills_open_order, has_dealt, is_allowed, is_at_hand, is_next_season, is_ninth_life,
  is_open, is_order_placed, is_ordered_by, is_paid_for, is_remade, is_right_price, is_served,
  is_true_record, is_wasted_or_sold, is_worn, lives_in, suits, warmth_today,
}
import ./rent { Objection, Quote }
import ./stock { Stock }
import ./village { Customer, Villager }

pub const opening_purse = 30
pub const bolt_price = 252
pub const lives_of_a_cat = 9

// The game is won by having this much in the purse when the three years are over.
pub const shop_price = 1400

pub type Move =
  | buy(dye: Dye)
  | cut(id: Int, pieces: List<Piece>)
  | sew_patchwork(pattern: Pattern)
  | dye(id: Int, dye: Dye)
  | serve(villager: Villager, id: Int)
  | end_season
  | sew_order(villager: Villager)

pub Move is Json

pub type Refusal =
  | closed
  | too_poor
  | not_on_rail
  | misfit
  | too_few_scraps
  | not_waiting
  | unwanted
  | no_order

// A season's rental, or the sale of a patch. `warmth` is the garment's on the day that it left.
// `pence` is the whole payment, and `filled` is the order that doubled it.
pub data Deal {
  turn: Turn,
  villager: Villager,
  garment: Int,
  founder: Int,
  pattern: Pattern,
  warmth: Int,
  pence: Int,
  filled: Order?,
  won_prize: Bool,
}

pub table Goods | label: Str {
  wool          | "Wool"
  thread        | "Thread"
  dye           | "Dye"
}

// `garment` is the one that was bought, sewn or dyed. `deals_before` is its place in the ledger.
pub data Purchase { turn: Turn, deals_before: Int, goods: Goods, garment: Int, pence: Int }

pub type Shop {
  pub readonly seed: u32,
  pub readonly turn: Turn = 0,
  pub readonly is_closed: Bool = false,
  pub readonly purse: Int = opening_purse,
  pub readonly stock: Stock,
  pub readonly deals: List<Deal> = [],
  pub readonly purchases: List<Purchase> = [],
  // Every order that was ever placed, whether it's open, was filled or has lapsed.
  pub readonly orders: List<Order> = [],
}
  // ---- Customers ----
  // Nobody has ever rented a garment that didn't fit, or was too cold for the season.
  claim every deal in @deals {
    deal.pattern == :patch
      or (deal.pattern.fits(deal.villager.build) and deal.warmth >= forecast(deal.turn).cold)
  }
  // No garment is on two backs at once, and no patch is sold twice.
  claim every later in 0..@deals.size {
    every earlier in 0..later {
      (first, second) = (@deals[earlier], @deals[later])
      if first.garment == second.garment { first.turn < second.turn and first.pattern != :patch }
    }
  }
  // Nobody is served twice in a season.
  claim every later in 0..@deals.size {
    every earlier in 0..later {
      (first, second) = (@deals[earlier], @deals[later])
      if first.villager == second.villager { first.turn < second.turn }
    }
  }
  // No deal is for a season that is still to come, or for less than nothing.
  claim every deal in @deals { deal.turn <= @turn and deal.pence >= 0 }
  // The ledger names real garments, and one that a customer still has is whole.
  claim every deal in @deals {
    @stock.garments.get(deal.garment) is some(garment)
      and garment.pattern == deal.pattern
      and garment.founder == deal.founder
      and if deal.turn == @turn or deal.pattern == :patch { not garment.is_unpicked }
  }

  // ---- Orders and the prize ----

  // An order names a real garment, and something that can be sewn.
  claim every order in @orders {
    0 <= order.source < @stock.garments.size and order.pattern != :bolt
  }
  // An order is for its customer's next visit, so nobody has two open at once.
  claim every order in @orders {
    every turn: Turn {
      if @turn <= turn < order.turn and comes(@seed, turn, order.villager) {
        has_dealt(@deals, turn, order.villager)
      }
    }
  }
  claim every later in 0..@orders.size {
    every earlier in 0..later {
      first = @orders[earlier]
      if first.villager == @orders[later].villager {
        first.turn < @turn or (first.turn == @turn and has_dealt(@deals, @turn, first.villager))
      }
    }
  }
  // An order is filled only by its own customer, in its own season, and so never twice.
  claim every deal in @deals {
    if deal.filled is some(order) { order.villager == deal.villager and order.turn == deal.turn }
  }
  claim every later in 0..@deals.size {
    every earlier in 0..later {
      @deals[later].filled is none or @deals[later].filled != @deals[earlier].filled
    }
  }
  // The prize goes to each line's ninth life, and to no other. So no line wins it twice.
  claim every position, deal in @deals {
    deal.won_prize == (deal.pattern != :bolt and lives_in(@deals[..position], deal.founder) == 8)
  }
  claim every deal in @deals {
    if deal.won_prize { lives_in(@deals, deal.founder) >= 9 }
  }
  claim every later in 0..@deals.size {
    every earlier in 0..later {
      (first, second) = (@deals[earlier], @deals[later])
      if first.won_prize and second.won_prize { first.founder != second.founder }
    }
  }

  // ---- Money ----

  // Every penny is accounted for, and the shop is never in debt.
  claim @purse == opening_purse + @deals.sum(deal => deal.pence) - @purchases.sum(it => it.pence)
  claim @purse >= 0

pub fn dye_price(pattern: Pattern) -> Size { 2 + pattern.square_count() / 3 }

pub fn thread_price(pattern: Pattern) -> Size { pattern.square_count() }

// Whether the garment is away on this turn because of this deal. A patch never comes back.
fn Deal.keeps(self, garment: Int, turn: Turn) -> Bool {
  @garment == garment and (@turn == turn or @pattern == :patch)
}

// The shop comes with two cloaks that were cut from one bolt, and a second bolt that's still whole.
pub fn Shop.new(seed: u32) -> Shop {
  var first_bolt = Stock()
  first_bolt.add_bolt(:madder)
  cloaks = [Piece { pattern: :cloak }, Piece { pattern: :child_cloak, x: 7, turns: 3 }]
  var stock = cutting.cut(first_bolt, 0, cloaks) else panic("both cloaks fit on a bolt")
  stock.add_bolt(:woad)
  Shop { seed, stock }
}

pub fn Shop.customers(self) -> List<Customer> { village.customers(@seed, @turn) }

pub fn Shop.deal_with(self, villager: Villager) -> Deal? {
  @deals.first_where(deal => deal.turn == @turn and deal.villager == villager)
}

pub fn Shop.waiting(self) -> List<Customer> {
  claim result
    == village.customers(@seed, @turn).filter(customer => not is_served(self, customer.villager))

  @customers().filter(customer => @deal_with(customer.villager) is none)
}

// An order is open until its customer is served in its season, or that season ends.
fn Shop.is_open(self, order: Order) -> Bool {
  if @is_closed { return false }
  order.turn > @turn or (order.turn == @turn and @deal_with(order.villager) is none)
}

pub fn Shop.open_orders(self) -> List<Order> {
  claim result == @orders.filter(order => is_open(self, order))

  @orders.filter(order => @is_open(order))
}

pub fn Shop.order_of(self, villager: Villager) -> Order? {
  claim if result is some(order) { order.villager == villager and is_open(self, order) }
  claim every order in @orders {
    if order.villager == villager and is_open(self, order) { result == order }
  }

  @open_orders().first_where(order => order.villager == villager)
}

// The order that renting this garment to the villager would place today.
pub fn Shop.order_placed_by(self, villager: Villager, id: Int) -> Order? {
  orders.placed_by(@seed, @turn, villager, id, @pattern_of(id))
}

// The deal under which the garment is away from the shop, if it is.
pub fn Shop.deal_for(self, id: Int) -> Deal? {
  @deals.first_where(deal => deal.keeps(id, @turn) and (deal.pattern == :patch or not @is_closed))
}

pub fn Shop.is_on_rail(self, id: Int) -> Bool {
  claim if not @is_closed { result == is_at_hand(self, id) }

  @stock.is_whole(id) and @deal_for(id) is none
}

pub fn Shop.rail(self) -> List<Int> { @stock.ids().filter(id => @is_on_rail(id)) }

// What's on the rail or went out this season, from cloaks down to patches, and then uncut cloth.
pub fn Shop.wardrobe(self) -> List<Int> {
  @stock.ids()
    .filter(id => @is_on_rail(id) or @deal_for(id)?.turn == @turn)
    .sorted_by(id => (@pattern_of(id) == :bolt, Int(@pattern_of(id))))
}

pub fn Shop.pattern_of(self, id: Int) -> Pattern { @stock.garments[id].pattern }

pub fn Shop.warmth_of(self, id: Int) -> Int {
  require 0 <= id < @stock.garments.size
  claim result == warmth_today(@stock, id)

  rent.warmth(@pattern_of(id), @stock.cloth_of(id))
}

pub fn Shop.objection(self, customer: Customer, id: Int) -> Objection? {
  require 0 <= id < @stock.garments.size
  claim (result is none) == suits(self, customer, id)

  rent.objection(customer, forecast(@turn).cold, @pattern_of(id), @stock.cloth_of(id))
}

// The customer's order for this turn, if the garment fills it.
fn Shop.order_filled_by(self, turn: Turn, villager: Villager, id: Int) -> Order? {
  require 0 <= id < @stock.garments.size
  claim (result is not none) == fills_open_order(self, turn, villager, id)
  claim if result is some(order) {
    order.turn == turn
      and order.villager == villager
      and is_open(self, order)
      and fills(@stock, id, order)
  }

  garment = @stock.garments[id]
  @orders.first_where(order => {
    (order.turn, order.villager) == (turn, villager)
      and @is_open(order)
      and order.is_met_by(@stock, garment.pattern, garment.squares)
  })
}

// The lives of the garment's line, oldest first. A line lives one each time that its founder, or
// anything cut from that, goes home with a customer.
pub fn Shop.lives_of(self, id: Int) -> List<Deal> {
  founder = @stock.garments[id].founder
  @deals.filter(deal => deal.founder == founder)
}

// Whether the garment's line has had just eight lives. An uncut wrap never wins the prize.
fn Shop.is_due_ninth_life(self, id: Int) -> Bool {
  @pattern_of(id) != :bolt and @lives_of(id).size + 1 == lives_of_a_cat
}

pub fn Shop.quote(self, customer: Customer, id: Int) -> Quote { @quote_on(@turn, customer, id) }

// What the customer would pay on that turn, if the garment stayed on the rail until then.
pub fn Shop.quote_on(self, turn: Turn, customer: Customer, id: Int) -> Quote {
  require 0 <= id < @stock.garments.size

  // The rent goes by the cloth as it is today.
  spec garment = @stock.garments[id]
  claim result.usual
    == rent.usual(customer, garment.pattern, garment.squares.map(number => @stock.squares[number]))

  // It's doubled just for an open order, and has the prize just for a ninth life.
  claim (result.fills is not none) == fills_open_order(self, turn, customer.villager, id)
  claim result.wins_prize == is_ninth_life(self, id)

  Quote {
    usual: rent.usual(customer, @pattern_of(id), @stock.cloth_of(id)),
    fills: @order_filled_by(turn, customer.villager, id),
    wins_prize: @is_due_ninth_life(id),
  }
}

// This is the only way in which another file can change a shop. Its claims have the headings of
// README.md's proved rules, and promises.stet defines their words.
pub fn Shop.play(edit self, move: Move) fails Refusal {
  // ---- Moves ----

  // A move is played just when the rules allow it, and one that's refused changes nothing.
  claim succeeds == is_allowed(old self, move)
  claim if fails { identical(self, old self) }

  // Nothing is rented, cut or dyed while a customer has it.
  claim if succeeds and move is :serve(_, id) | :cut(id, _) | :dye(id, _) {
    is_at_hand(old self, id)
  }

  // Only ending a season moves the calendar, and the village never changes.
  claim @seed == old @seed
  claim if succeeds and move is :end_season {
    is_next_season(old self, self)
  } else {
    @is_closed == old @is_closed and @turn == old @turn
  }

  // ---- Cloth ----

  // Each move does just what it should to the cloth.
  claim if succeeds { is_remade(old self, move, @stock) }

  // Cloth never vanishes, and comes only from buying a bolt.
  spec bought = if succeeds and move is :buy(_) { Pattern.bolt.square_count() } else { 0 }
  claim @stock.squares.size == old @stock.squares.size + bought

  // Only a season's use changes a square's wear, and nothing ever lessens it.
  claim every i in 0..old @stock.squares.size {
    (before, after) = (old @stock.squares[i].wear, @stock.squares[i].wear)
    if move is :end_season { after >= before } else { after == before }
  }

  // Cloth that's gone to waste, or has been sold, is never touched again.
  claim every number, square in old @stock.squares {
    if is_wasted_or_sold(old self, square) { @stock.squares[number] == square }
  }

  // ---- Customers, orders and the prize ----

  // Serving adds one true deal to the ledger, at the right price, and places the right order. No
  // other move touches the ledger or the orders.
  claim if succeeds and move is :serve(villager, id) {
    @deals.last() is some(deal)
      and @deals == old @deals + [deal]
      and is_true_record(old self, deal, villager, id)
      and is_right_price(old self, deal, villager, id)
      and is_order_placed(old self, @orders, villager, id)
  } else {
    @deals == old @deals and @orders == old @orders
  }

  // The customer pays what they offered, and that's never nothing.
  claim if succeeds and move is :serve(villager, id) and @deals.last() is some(deal) {
    @purse > old @purse and every customer in village.customers(@seed, @turn) {
      if customer.villager == villager { deal.pence == old @quote(customer, id).total() }
    }
  }

  // ---- Money ----

  // Each payment is shared among the squares that earned it.
  claim every number in 0..@stock.squares.size {
    if succeeds and move is :serve(_, _) and @deals.last() is some(deal) {
      is_fair_share(
        old self,
        deal,
        number,
        earned_ever(self, number) - earned_ever(old self, number),
      )
    }
  } by {
    if succeeds and move is :serve(_, _) and @deals.last() is some(deal) {
      earnings.deal_adds_earnings(old self, self, deal, number)
    }
  }

  // A recut neither loses nor doubles a penny of what any square has earned.
  claim if move is not :serve(_, _) {
    every number in 0..@stock.squares.size {
      earned_ever(self, number) == earned_ever(old self, number)
    }
  } by {
    earnings.remaking_keeps_earnings(old self, self)
  }

  // What a square has earned is never taken from it.
  claim every number in 0..@stock.squares.size {
    earned_ever(self, number) >= earned_ever(old self, number)
  } by {
    // Without these, the search is a long one.
    if succeeds and move is :serve(_, _) and @deals.last() is some(deal) {
      earnings.deal_adds_earnings(old self, self, deal, number)
    } else {
      earnings.remaking_keeps_earnings(old self, self)
    }
  }

  // Only wool, thread and dye cost anything. Each purchase is written down, and none is free.
  claim if succeeds and move is :buy(_) | :sew_patchwork(_) | :sew_order(_) | :dye(_, _) {
    is_paid_for(old self, move, self) and @purse < old @purse
  } else {
    @purchases == old @purchases
  }

  if @is_closed { fail Refusal.closed }
  match move {
    :buy(dye) => @buy(dye)
    :cut(id, pieces) => @cut(id, pieces)
    :sew_patchwork(pattern) => @sew_patchwork(pattern, none)
    :sew_order(villager) => {
      order = @order_of(villager) else fail Refusal.no_order
      @sew_patchwork(order.pattern, order.source)
    }
    :dye(id, dye) => @dye(id, dye)
    :serve(villager, id) => @serve(villager, id)
    :end_season => @end_season()
  }
}

fn Shop.pay(edit self, pence: Size, goods: Goods, garment: Int) {
  if pence > @purse { fail Refusal.too_poor }
  @purse -= pence
  @purchases.push(Purchase { turn: @turn, deals_before: @deals.size, goods, garment, pence })
}

fn Shop.buy(edit self, dye: Dye) {
  @pay(bolt_price, :wool, @stock.garments.size)
  @stock.add_bolt(dye)
}

fn Shop.cut(edit self, id: Int, pieces: [Piece]) {
  require not @is_closed

  if not @is_on_rail(id) { fail Refusal.not_on_rail }
  @stock = cutting.cut(@stock, id, pieces) else fail Refusal.misfit
}

fn Shop.sew_patchwork(edit self, pattern: Pattern, source: Int?) {
  if pattern == :bolt { fail Refusal.misfit }
  numbers = @stock.patchwork_for(pattern, source: source) else fail Refusal.too_few_scraps
  @pay(thread_price(pattern), :thread, @stock.garments.size)
  @stock.sew(pattern, numbers, :patchwork)
}

fn Shop.dye(edit self, id: Int, dye: Dye) {
  if not @is_on_rail(id) { fail Refusal.not_on_rail }
  @pay(dye_price(@pattern_of(id)), :dye, id)
  @stock.dye(id, dye)
}

fn Shop.serve(edit self, villager: Villager, id: Int) {
  require not @is_closed
  claim if succeeds and @deals.last() is some(deal) {
    every customer in village.customers(@seed, @turn) {
      if customer.villager == villager { deal.pence == old @quote(customer, id).total() }
    }
  }

  // The customer has come today, so an open order of theirs can't be for a later season.
  claim if succeeds and @deals.last() is some(deal) {
    (deal.filled is not none) == is_ordered_by(old self, villager, id)
  } by {
    prove if succeeds {
      every order in old @orders {
        if order.villager == villager and is_open(old self, order) { order.turn == @turn }
      }
    }
  }

  customer =
    @waiting().first_where(other => other.villager == villager) else fail Refusal.not_waiting
  if not @is_on_rail(id) { fail Refusal.not_on_rail }
  if @objection(customer, id) is not none { fail Refusal.unwanted }
  (quote, placed) = (@quote(customer, id), @order_placed_by(villager, id))
  @deals.push(Deal {
    turn: @turn,
    villager,
    garment: id,
    founder: @stock.garments[id].founder,
    pattern: @pattern_of(id),
    warmth: @warmth_of(id),
    pence: quote.total(),
    filled: quote.fills,
    won_prize: quote.wins_prize,
  })

  @purse += quote.total()
  if placed is some(order) { @orders.push(order) }
}

fn Shop.end_season(edit self) {
  require not @is_closed
  claim is_worn(old self, @stock, @deals)
  claim every i in 0..old @stock.squares.size {
    @stock.squares[i].wear >= old @stock.squares[i].wear
  }

  claim @seed == old @seed and @purse == old @purse
  claim @deals == old @deals and @purchases == old @purchases and @orders == old @orders
  claim is_next_season(old self, self)

  for done, deal in @deals {
    invariant is_worn(old self, @stock, @deals[..done])

    if deal.turn != @turn or deal.pattern == :patch { continue }
    rubs = village.rubs(@seed, @turn, deal.villager, deal.pattern)
    @stock.wear(deal.garment, rubs, season_of(@turn).sun)
  }

  if Turn.of(@turn + 1) is some(next) { @turn = next } else { @is_closed = true }
}
