// The whole state of a game, and the moves that change it.
import json { Json }
import ./calendar { Turn, forecast, season_of, turn_count }
import ./cloth { Dye }
import ./cutting { Piece }
import ./earnings { earned_ever, is_fair_share }
import ./orders { Order }
import ./patterns { Pattern }
import ./promises {
  are_soundest_for, can_cut, comes, fills, fills_open_order, has_dealt, is_ninth_life,
  is_ordered_by, lives_in, places, has_enough_scraps, is_at_hand, is_bought, is_cut, is_dyed, is_in,
  is_open, is_purchase, is_served, is_sewn, is_worn, suits, warmth_today,
}
import ./rent { Objection, Quote }
import ./stock { Stock }
import ./sums { term_if }
import ./village { Customer, Villager }

pub const opening_purse = 30
pub const bolt_price = 252
pub const lives_of_a_cat = 9

// The game is won by having this much in the purse when the three years are over.
pub const shop_price = 1400

pub type Move =
  | buy(dye: Dye)
  | cut(id: Int, pieces: List<Piece>)
  | sew_patchwork(pattern: Pattern)
  | dye(id: Int, dye: Dye)
  | serve(villager: Villager, id: Int)
  | end_season
  | sew_order(villager: Villager)

pub Move is Json

pub type Refusal =
  | closed
  | too_poor
  | not_on_rail
  | misfit
  | too_few_scraps
  | not_waiting
  | unwanted
  | no_order

// A season's rental, or the sale of a patch. `warmth` is the garment's on the day that it left.
// `pence` is the whole payment, and `filled` is the order that doubled it.
pub data Deal {
  turn: Turn,
  villager: Villager,
  garment: Int,
  founder: Int,
  pattern: Pattern,
  warmth: Int,
  pence: Int,
  filled: Order?,
  won_prize: Bool,
}

pub table Goods | label: Str {
  wool          | "Wool"
  thread        | "Thread"
  dye           | "Dye"
}

// `garment` is the one that was bought, sewn or dyed. `deals_before` is its place in the ledger.
pub data Purchase { turn: Turn, deals_before: Int, goods: Goods, garment: Int, pence: Int }

pub type Shop {
  pub readonly seed: u32,
  pub readonly turn: Turn = 0,
  pub readonly is_closed: Bool = false,
  pub readonly purse: Int = opening_purse,
  pub readonly stock: Stock,
  pub readonly deals: List<Deal> = [],
  pub readonly purchases: List<Purchase> = [],
  // Every order that was ever placed, whether it's open, was filled or has lapsed.
  pub readonly orders: List<Order> = [],
}
  // Every penny is accounted for, and the shop is never in debt.
  claim @purse == opening_purse + @deals.sum(deal => deal.pence) - @purchases.sum(it => it.pence)
  claim @purse >= 0
  // Nobody has ever rented a garment that didn't fit, or was too cold for the season.
  claim every deal in @deals {
    deal.pattern == :patch
      or (deal.pattern.fits(deal.villager.build) and deal.warmth >= forecast(deal.turn).cold)
  }
  // No garment is on two backs at once, and no patch is sold twice.
  claim every later in 0..@deals.size {
    every earlier in 0..later {
      (first, second) = (@deals[earlier], @deals[later])
      if first.garment == second.garment { first.turn < second.turn and first.pattern != :patch }
    }
  }
  // Nobody is served twice in a season.
  claim every later in 0..@deals.size {
    every earlier in 0..later {
      (first, second) = (@deals[earlier], @deals[later])
      if first.villager == second.villager { first.turn < second.turn }
    }
  }
  claim every deal in @deals { deal.turn <= @turn and deal.pence >= 0 }
  // The ledger names real garments, and one that a customer still has is whole.
  claim every deal in @deals {
    @stock.garments.get(deal.garment) is some(garment)
      and garment.pattern == deal.pattern
      and garment.founder == deal.founder
      and if deal.turn == @turn or deal.pattern == :patch { not garment.is_unpicked }
  }
  // An order is filled only by its own customer, in its own season, and so never twice.
  claim every deal in @deals {
    if deal.filled is some(order) { order.villager == deal.villager and order.turn == deal.turn }
  }
  claim every later in 0..@deals.size {
    every earlier in 0..later {
      @deals[later].filled is none or @deals[later].filled != @deals[earlier].filled
    }
  }
  // The prize goes to each line's ninth life, and to no other. So no line wins it twice.
  claim every position, deal in @deals {
    deal.won_prize == (deal.pattern != :bolt and lives_in(@deals[..position], deal.founder) == 8)
  }
  claim every deal in @deals {
    if deal.won_prize { lives_in(@deals, deal.founder) >= 9 }
  }
  claim every later in 0..@deals.size {
    every earlier in 0..later {
      (first, second) = (@deals[earlier], @deals[later])
      if first.won_prize and second.won_prize { first.founder != second.founder }
    }
  }
  // An order names a real garment, and something that can be sewn.
  claim every order in @orders {
    0 <= order.source < @stock.garments.size and order.pattern != :bolt
  }
  // An order is for its customer's next visit, so nobody has two open at once.
  claim every order in @orders {
    every turn: Turn {
      if @turn <= turn < order.turn and comes(@seed, turn, order.villager) {
        has_dealt(@deals, turn, order.villager)
      }
    }
  }
  claim every later in 0..@orders.size {
    every earlier in 0..later {
      first = @orders[earlier]
      if first.villager == @orders[later].villager {
        first.turn < @turn or (first.turn == @turn and has_dealt(@deals, @turn, first.villager))
      }
    }
  }

pub fn dye_price(pattern: Pattern) -> Size { 2 + pattern.square_count() / 3 }

pub fn thread_price(pattern: Pattern) -> Size { pattern.square_count() }

// Whether the garment is away on this turn because of this deal. A patch never comes back.
fn Deal.keeps(self, garment: Int, turn: Turn) -> Bool {
  @garment == garment and (@turn == turn or @pattern == :patch)
}

// The shop comes with two cloaks that were cut from one bolt, and a second bolt that's still whole.
pub fn Shop.new(seed: u32) -> Shop {
  var first_bolt = Stock()
  first_bolt.add_bolt(:madder)
  cloaks = [Piece { pattern: :cloak }, Piece { pattern: :child_cloak, x: 7, turns: 3 }]
  var stock = cutting.cut(first_bolt, 0, cloaks) else panic("both cloaks fit on a bolt")
  stock.add_bolt(:woad)
  Shop { seed, stock }
}

pub fn Shop.customers(self) -> List<Customer> { village.customers(@seed, @turn) }

pub fn Shop.deal_with(self, villager: Villager) -> Deal? {
  @deals.first_where(deal => deal.turn == @turn and deal.villager == villager)
}

pub fn Shop.waiting(self) -> List<Customer> {
  claim result
    == village.customers(@seed, @turn).filter(customer => not is_served(self, customer.villager))

  @customers().filter(customer => @deal_with(customer.villager) is none)
}

// An order is open until its customer is served in its season, or that season ends.
fn Shop.is_open(self, order: Order) -> Bool {
  if @is_closed { return false }
  order.turn > @turn or (order.turn == @turn and @deal_with(order.villager) is none)
}

pub fn Shop.open_orders(self) -> List<Order> {
  claim result == @orders.filter(order => is_open(self, order))

  @orders.filter(order => @is_open(order))
}

pub fn Shop.order_of(self, villager: Villager) -> Order? {
  claim if result is some(order) { order.villager == villager and is_open(self, order) }
  claim every order in @orders {
    if order.villager == villager and is_open(self, order) { result == order }
  }

  @open_orders().first_where(order => order.villager == villager)
}

// The order that renting this garment to the villager would place today.
pub fn Shop.order_placed_by(self, villager: Villager, id: Int) -> Order? {
  orders.placed_by(@seed, @turn, villager, id, @pattern_of(id))
}

// The deal under which the garment is away from the shop, if it is.
pub fn Shop.deal_for(self, id: Int) -> Deal? {
  @deals.first_where(deal => deal.keeps(id, @turn) and (deal.pattern == :patch or not @is_closed))
}

pub fn Shop.is_on_rail(self, id: Int) -> Bool {
  claim if not @is_closed { result == is_at_hand(self, id) }

  @stock.is_whole(id) and @deal_for(id) is none
}

pub fn Shop.rail(self) -> List<Int> { @stock.ids().filter(id => @is_on_rail(id)) }

// What's on the rail or went out this season, from cloaks down to patches, and then uncut cloth.
pub fn Shop.wardrobe(self) -> List<Int> {
  @stock.ids()
    .filter(id => @is_on_rail(id) or @deal_for(id)?.turn == @turn)
    .sorted_by(id => (@pattern_of(id) == :bolt, Int(@pattern_of(id))))
}

pub fn Shop.pattern_of(self, id: Int) -> Pattern { @stock.garments[id].pattern }

pub fn Shop.warmth_of(self, id: Int) -> Int {
  require 0 <= id < @stock.garments.size
  claim result == warmth_today(@stock, id)

  rent.warmth(@pattern_of(id), @stock.cloth_of(id))
}

pub fn Shop.objection(self, customer: Customer, id: Int) -> Objection? {
  require 0 <= id < @stock.garments.size
  claim (result is none) == suits(self, customer, id)

  rent.objection(customer, forecast(@turn).cold, @pattern_of(id), @stock.cloth_of(id))
}

// The customer's order for this turn, if the garment fills it.
fn Shop.order_filled_by(self, turn: Turn, villager: Villager, id: Int) -> Order? {
  require 0 <= id < @stock.garments.size
  claim (result is not none) == fills_open_order(self, turn, villager, id)
  claim if result is some(order) {
    order.turn == turn
      and order.villager == villager
      and is_open(self, order)
      and fills(@stock, id, order)
  }

  garment = @stock.garments[id]
  @orders.first_where(order => {
    (order.turn, order.villager) == (turn, villager)
      and @is_open(order)
      and order.is_met_by(@stock, garment.pattern, garment.squares)
  })
}

// The lives of the garment's line, oldest first. A line lives one each time that its founder, or
// anything cut from that, goes home with a customer.
pub fn Shop.lives_of(self, id: Int) -> List<Deal> {
  founder = @stock.garments[id].founder
  @deals.filter(deal => deal.founder == founder)
}

// Whether the garment's line has had just eight lives. An uncut wrap never wins the prize.
fn Shop.is_due_ninth_life(self, id: Int) -> Bool {
  @pattern_of(id) != :bolt and @lives_of(id).size + 1 == lives_of_a_cat
}

pub fn Shop.quote(self, customer: Customer, id: Int) -> Quote { @quote_on(@turn, customer, id) }

// What the customer would pay on that turn, if the garment stayed on the rail until then.
pub fn Shop.quote_on(self, turn: Turn, customer: Customer, id: Int) -> Quote {
  require 0 <= id < @stock.garments.size

  // The rent goes by the cloth as it is today.
  spec garment = @stock.garments[id]
  claim result.usual
    == rent.usual(customer, garment.pattern, garment.squares.map(number => @stock.squares[number]))

  // It's doubled just for an open order, and has the prize just for a ninth life.
  claim (result.fills is not none) == fills_open_order(self, turn, customer.villager, id)
  claim result.wins_prize == is_ninth_life(self, id)

  Quote {
    usual: rent.usual(customer, @pattern_of(id), @stock.cloth_of(id)),
    fills: @order_filled_by(turn, customer.villager, id),
    wins_prize: @is_due_ninth_life(id),
  }
}

// This is the only way in which another file can change a shop.
pub fn Shop.play(edit self, move: Move) fails Refusal {
  claim if fails { identical(self, old self) }

  // Only ending a season moves the calendar, and ending the last one closes the shop.
  claim @seed == old @seed
  claim if succeeds and move is :end_season {
    if old @turn == turn_count - 1 {
      @is_closed and @turn == old @turn
    } else {
      not @is_closed and @turn == old @turn + 1
    }
  } else {
    @is_closed == old @is_closed and @turn == old @turn
  }

  // Nothing is rented, cut or dyed while a customer has it.
  claim if succeeds and move is :serve(_, id) | :cut(id, _) | :dye(id, _) {
    is_at_hand(old self, id)
  }

  // Cloth never vanishes, and comes only from buying a bolt.
  spec bought = if succeeds and move is :buy(_) { Pattern.bolt.square_count() } else { 0 }
  claim @stock.squares.size == old @stock.squares.size + bought

  // Only a season's use changes a square's wear, and nothing ever lessens it.
  claim every i in 0..old @stock.squares.size {
    (before, after) = (old @stock.squares[i].wear, @stock.squares[i].wear)
    if move is :end_season { after >= before } else { after == before }
  }

  // Each move does just this to the cloth.
  claim if succeeds {
    match move {
      :buy(dye) => is_bought(old @stock, @stock, dye)
      :cut(id, pieces) => is_cut(old @stock, @stock, id, pieces)
      :sew_patchwork(pattern) => is_sewn(old @stock, @stock, pattern, :patchwork)
      :sew_order(_) => true  // The claim after next has this.
      :dye(id, dye) => is_dyed(old @stock, @stock, id, dye)
      :serve(_, _) => @stock == old @stock
      :end_season => is_worn(old self, @stock, @deals)
    }
  }

  // Patchwork is made of the soundest scraps that may go into its pattern.
  claim if succeeds and move is :sew_patchwork(pattern) {
    @stock.garments.last() is some(made)
      and are_soundest_for(old @stock, made.squares, pattern, none)
  }

  // Sewing for an order is the same, but for taking only scraps of the garment that was rented.
  claim every order in old @orders {
    if move == :sew_order(order.villager) and is_open(old self, order) {
      succeeds
          == old (@purse >= thread_price(order.pattern)
            and has_enough_scraps(@stock, order.pattern, order.source))
        and if succeeds {
          is_sewn(old @stock, @stock, order.pattern, :patchwork)
            and @stock.garments.last() is some(made)
            and are_soundest_for(old @stock, made.squares, order.pattern, order.source)
        }
    }
  }

  // A recut neither loses nor doubles a penny of what any square has earned.
  claim if move is not :serve(_, _) {
    every number in 0..@stock.squares.size {
      earned_ever(self, number) == earned_ever(old self, number)
    }
  } by {
    earnings.remaking_keeps_earnings(old self, self)
  }

  // Each payment is shared among the squares that earned it.
  claim every number in 0..@stock.squares.size {
    if succeeds and move is :serve(_, _) and @deals.last() is some(deal) {
      is_fair_share(
        old self,
        deal,
        number,
        earned_ever(self, number) - earned_ever(old self, number),
      )
    }
  } by {
    if succeeds and move is :serve(_, _) and @deals.last() is some(deal) {
      earnings.deal_adds_earnings(old self, self, deal, number)
    }
  }

  // What a square has earned is never taken from it.
  claim every number in 0..@stock.squares.size {
    earned_ever(self, number) >= earned_ever(old self, number)
  } by {
    // Without these, the search is a long one.
    if succeeds and move is :serve(_, _) and @deals.last() is some(deal) {
      earnings.deal_adds_earnings(old self, self, deal, number)
    } else {
      earnings.remaking_keeps_earnings(old self, self)
    }
  }

  // Cloth that's gone to waste, or has been sold, is never touched again.
  claim every number, square in old @stock.squares {
    is_sold = any deal in old @deals { deal.pattern == :patch and is_in(square, deal.garment) }
    if square.place == :waste_pile or is_sold { @stock.squares[number] == square }
  }

  // Only wool, thread and dye cost anything, and each purchase is written down.
  claim if succeeds and move is :buy(_) | :sew_patchwork(_) | :sew_order(_) | :dye(_, _) {
    newest = old @stock.garments.size
    @purchases.last() is some(purchase)
      and @purchases == old @purchases + [purchase]
      and (purchase.turn, purchase.deals_before) == (@turn, @deals.size)
      and match move {
        :buy(_) => is_purchase(purchase, :wool, newest, bolt_price)
        :dye(id, _) => is_purchase(purchase, :dye, id, dye_price(old @stock.garments[id].pattern))
        else =>
          is_purchase(purchase, :thread, newest, thread_price(@stock.garments[newest].pattern))
      }
  } else {
    @purchases == old @purchases
  }

  // None of them is ever free, and nor is a rental.
  claim if succeeds and move is :buy(_) | :sew_patchwork(_) | :sew_order(_) | :dye(_, _) {
    @purse < old @purse
  }

  claim if succeeds and move is :serve(_, _) { @purse > old @purse }

  // An open shop can do whatever it has the money and the cloth for.
  claim if old @is_closed {
    fails
  } else {
    match move {
      :buy(_) => succeeds == (old @purse >= bolt_price)
      :sew_patchwork(pattern) => succeeds
        == old (pattern != :bolt
          and @purse >= thread_price(pattern)
          and has_enough_scraps(@stock, pattern, none))
      :dye(id, _) =>
        succeeds == old (is_at_hand(self, id) and @purse >= dye_price(@stock.garments[id].pattern))
      :cut(id, pieces) => succeeds == old (is_at_hand(self, id) and can_cut(@stock, id, pieces))
      :sew_order(villager) => fails
        or any order in old @orders { order.villager == villager and is_open(old self, order) }
      :end_season => succeeds
      :serve(_, _) => true  // The next claim has this.
    }
  }

  // Whoever is waiting takes any garment at hand that suits them, and nobody takes anything else.
  claim if move is :serve(villager, id) {
    succeeds
      == old (is_at_hand(self, id)
        and not is_served(self, villager)
        and any customer in village.customers(@seed, @turn) {
          customer.villager == villager and suits(self, customer, id)
        })
  }

  // The ledger changes only when someone is served, and then it records the real garment.
  claim if succeeds and move is :serve(villager, id) {
    @deals.last() is some(deal)
      and @deals == old @deals + [deal]
      and (deal.turn, deal.villager, deal.garment) == (@turn, villager, id)
      and deal.pattern == old @stock.garments[id].pattern
      and deal.warmth == warmth_today(old @stock, id)
      and every customer in village.customers(@seed, @turn) {
        if customer.villager == villager { deal.pence == old @quote(customer, id).total() }
      }
  } else {
    @deals == old @deals
  }

  // A customer pays exactly twice the usual rent just when the garment fills their open order, and
  // 90p on top of that just when it's the ninth life of the garment's line.
  claim if succeeds and move is :serve(villager, id) and @deals.last() is some(deal) {
    is_doubled = is_ordered_by(old self, villager, id)
    (deal.filled is not none) == is_doubled
      and deal.won_prize == is_ninth_life(old self, id)
      and every customer in village.customers(@seed, @turn) {
        if customer.villager == villager {
          usual = rent.usual(customer, deal.pattern, old @stock.cloth_of(id)).total()
          deal.pence == (if is_doubled { 2 * usual } else { usual }) + term_if(deal.won_prize, 90)
        }
      }
  }

  // Only a rental places an order, and it places just the one that the rule gives.
  claim if succeeds and move is :serve(villager, id) {
    rented = old @stock.garments[id].pattern
    (@orders == old @orders or any order in @orders {
      order.villager == villager and places(@seed, @turn, id, rented, order)
    })
      and every order: Order {
        if order.villager == villager and places(@seed, @turn, id, rented, order) {
          @orders == old @orders + [order]
        }
      }
  } else {
    @orders == old @orders
  }

  if @is_closed { fail Refusal.closed }
  match move {
    :buy(dye) => @buy(dye)
    :cut(id, pieces) => @cut(id, pieces)
    :sew_patchwork(pattern) => @sew_patchwork(pattern, none)
    :sew_order(villager) => {
      order = @order_of(villager) else fail Refusal.no_order
      @sew_patchwork(order.pattern, order.source)
    }
    :dye(id, dye) => @dye(id, dye)
    :serve(villager, id) => @serve(villager, id)
    :end_season => @end_season()
  }
}

fn Shop.pay(edit self, pence: Size, goods: Goods, garment: Int) {
  if pence > @purse { fail Refusal.too_poor }
  @purse -= pence
  @purchases.push(Purchase { turn: @turn, deals_before: @deals.size, goods, garment, pence })
}

fn Shop.buy(edit self, dye: Dye) {
  @pay(bolt_price, :wool, @stock.garments.size)
  @stock.add_bolt(dye)
}

fn Shop.cut(edit self, id: Int, pieces: [Piece]) {
  require not @is_closed

  if not @is_on_rail(id) { fail Refusal.not_on_rail }
  @stock = cutting.cut(@stock, id, pieces) else fail Refusal.misfit
}

fn Shop.sew_patchwork(edit self, pattern: Pattern, source: Int?) {
  if pattern == :bolt { fail Refusal.misfit }
  numbers = @stock.patchwork_for(pattern, source: source) else fail Refusal.too_few_scraps
  @pay(thread_price(pattern), :thread, @stock.garments.size)
  @stock.sew(pattern, numbers, :patchwork)
}

fn Shop.dye(edit self, id: Int, dye: Dye) {
  if not @is_on_rail(id) { fail Refusal.not_on_rail }
  @pay(dye_price(@pattern_of(id)), :dye, id)
  @stock.dye(id, dye)
}

fn Shop.serve(edit self, villager: Villager, id: Int) {
  require not @is_closed
  claim if succeeds and @deals.last() is some(deal) {
    every customer in village.customers(@seed, @turn) {
      if customer.villager == villager { deal.pence == old @quote(customer, id).total() }
    }
  }

  // The customer has come today, so an open order of theirs can't be for a later season.
  claim if succeeds and @deals.last() is some(deal) {
    (deal.filled is not none) == is_ordered_by(old self, villager, id)
  } by {
    prove if succeeds {
      every order in old @orders {
        if order.villager == villager and is_open(old self, order) { order.turn == @turn }
      }
    }
  }

  customer =
    @waiting().first_where(other => other.villager == villager) else fail Refusal.not_waiting
  if not @is_on_rail(id) { fail Refusal.not_on_rail }
  if @objection(customer, id) is not none { fail Refusal.unwanted }
  (quote, placed) = (@quote(customer, id), @order_placed_by(villager, id))
  @deals.push(Deal {
    turn: @turn,
    villager,
    garment: id,
    founder: @stock.garments[id].founder,
    pattern: @pattern_of(id),
    warmth: @warmth_of(id),
    pence: quote.total(),
    filled: quote.fills,
    won_prize: quote.wins_prize,
  })

  @purse += quote.total()
  if placed is some(order) { @orders.push(order) }
}

fn Shop.end_season(edit self) {
  require not @is_closed
  claim is_worn(old self, @stock, @deals)
  claim every i in 0..old @stock.squares.size {
    @stock.squares[i].wear >= old @stock.squares[i].wear
  }

  claim @seed == old @seed and @purse == old @purse
  claim @deals == old @deals and @purchases == old @purchases and @orders == old @orders
  claim if old @turn == turn_count - 1 {
    @is_closed and @turn == old @turn
  } else {
    not @is_closed and @turn == old @turn + 1
  }

  for done, deal in @deals {
    invariant is_worn(old self, @stock, @deals[..done])

    if deal.turn != @turn or deal.pattern == :patch { continue }
    rubs = village.rubs(@seed, @turn, deal.villager, deal.pattern)
    @stock.wear(deal.garment, rubs, season_of(@turn).sun)
  }

  if Turn.of(@turn + 1) is some(next) { @turn = next } else { @is_closed = true }
}
