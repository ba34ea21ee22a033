// A simple player. It checks that the prices reward what the game is about, and gives other tests
// whole games to look at.
import ./calendar { turn_count }
import ./cutting { Layout, Piece }
import ./orders { Order }
import ./prospects { best_for }
import ./shop { Move, Shop }
import ./village { Customer }
import ./story

// The first three pay no heed to dye or orders. The last two dye whenever that pays.
pub type Style = recuts | never_recuts | cuts_too_soon | minds_orders | buys_instead(bolts: Int)

pub data Robot { shop: Shop, style: Style, moves: List<Move> = [] }

fn Robot.play(edit self, move: Move) {
  @shop.play(move) catch _ { panic("the robot made a move that was refused") }
  @moves.push(move)
}

fn Robot.serve(edit self, makes_do: Bool = false) {
  for customer in @shop.waiting() {
    id = best_for(@shop, customer) else continue
    if makes_do or @shop.pattern_of(id) == customer.wants { @hand_over(customer, id) }
  }
}

fn Robot.hand_over(edit self, customer: Customer, id: Int) {
  if @style is :minds_orders | :buys_instead(_) and gains_by_dye(@shop, customer, id) {
    @play(:dye(id, customer.villager.favorite))
  }

  @play(:serve(customer.villager, id))
}

fn gains_by_dye(shop: Shop, customer: Customer, id: Int) -> Bool {
  var dyed = copy shop
  dyed.play(:dye(id, customer.villager.favorite)) catch _ { return false }
  dyed.purse + dyed.quote(customer, id).total() > shop.purse + shop.quote(customer, id).total()
}

// Serves the customer only if something on the rail fills their order.
fn Robot.deliver(edit self, customer: Customer) -> Bool {
  id = best_for(@shop, customer) else return false
  if @shop.quote(customer, id).fills is none { return false }
  @hand_over(customer, id)
  true
}

// Fills the orders that are due, from the rail, the scrap bag, or a garment of the right cloth.
fn Robot.fill_orders(edit self) {
  for customer in @shop.waiting() {
    order = @shop.order_of(customer.villager) else continue
    if @deliver(customer) { continue }
    for id in @shop.rail() {
      is_larger = order.pattern.is_smaller_than(@shop.pattern_of(id))
      if not is_larger or story.shared_slots(@shop, id, order.source).is_empty() { continue }
      if @can_sew(order) { break }
      @cut_to_order(id, first: customer)
      if @shop.deal_with(customer.villager) is not none { break }
    }

    if @shop.deal_with(customer.villager) is none and not @deliver(customer) and @can_sew(order) {
      @play(:sew_order(customer.villager))
      _ = @deliver(customer)
    }
  }
}

fn Robot.can_sew(self, order: Order) -> Bool {
  @shop.stock.patchwork_for(order.pattern, source: order.source) is not none
    and @shop.purse >= shop.thread_price(order.pattern)
}

// Cuts for whoever is waiting, and fills the gaps with what's wanted in the next two seasons.
// One who minds orders looks only a season ahead, which leaves more scraps to sew them from.
fn Robot.cut_to_order(edit self, id: Int, first: Customer? = none) {
  var queue = @shop.waiting().sorted_by(customer => customer != first), pieces = List<Piece>()
  urgent = queue.size
  seasons = if @style == :minds_orders { 1 } else { 2 }
  for turn in @shop.turn + 1..min(@shop.turn + 1 + seasons, turn_count) {
    queue.append(village.customers(@shop.seed, turn))
  }

  for position, customer in queue {
    if position == urgent and pieces.is_empty() { return }
    if not customer.wants.is_smaller_than(@shop.pattern_of(id)) { continue }
    pieces.push(Layout(@shop.stock, id, pieces).soundest_spot(customer.wants) else continue)
  }

  if not pieces.is_empty() { @play(:cut(id, pieces)) }
  if first is none { @serve() }
}

fn Robot.sew_to_order(edit self) {
  for customer in @shop.waiting() {
    has_scraps = @shop.stock.patchwork_for(customer.wants) is not none
    if has_scraps and @shop.purse >= shop.thread_price(customer.wants) {
      @play(:sew_patchwork(customer.wants))
    }
  }

  @serve()
}

fn Robot.play_season(edit self) {
  if @style == :minds_orders { @fill_orders() }
  @serve()
  for id in @shop.rail() {
    may_cut = @style is not :never_recuts | :buys_instead(_) or @shop.pattern_of(id) == :bolt
    if may_cut and @shop.is_on_rail(id) { @cut_to_order(id) }
  }

  unserved = @shop.waiting().sum(customer => Int(customer.wants.price))
  wants_wool = match @style {
    :buys_instead(bolts) => unserved > 0 and @shop.purchases.count(it => it.goods == :wool) < bolts
    else => unserved > 170 and @shop.turn <= 8
  }

  if wants_wool and @shop.purse >= shop.bolt_price {
    @play(:buy(if @shop.turn % 2 == 0 { :moss } else { :weld }))
    @cut_to_order(@shop.stock.garments.size - 1)
  }

  @sew_to_order()
  @serve(makes_do: true)
  @play(:end_season)
}

pub fn play_game(seed: u32, style: Style = :recuts, seasons: Int = turn_count) -> Robot {
  var robot = Robot { shop: Shop(seed), style }
  if style == :cuts_too_soon {
    robot.play(:cut(1, [Piece { pattern: :vest, x: 2 }, Piece { pattern: :child_vest, y: 4 }]))
  }

  for _ in 0..seasons { robot.play_season() }
  robot
}

fn average_purse(style: Style) -> Int {
  List.filled_by(8, seed => play_game(u32(seed), style).shop.purse).sum() / 8
}

test "recutting pays, but not before a garment has earned its rent" {
  expect average_purse(:recuts) > average_purse(:never_recuts) * 3 / 2
  expect average_purse(:recuts) > average_purse(:cuts_too_soon)
}

test "the shop is won by recutting, dyeing and minding the orders" {
  expect play_game(u32(each(0..8)), :minds_orders).shop.purse >= shop.shop_price
}

test "the shop isn't won without recutting, however many bolts are bought" {
  style = each(Style.never_recuts, :buys_instead(1), :buys_instead(2), :buys_instead(3))
  expect play_game(u32(each(0..8)), style).shop.purse < shop.shop_price
}
