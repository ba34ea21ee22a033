// A simple player. It checks that the prices reward what the game is about, and gives other tests
// whole games to look at.
import ./calendar { turn_count }
import ./cutting { Layout, Piece }
import ./prospects { best_for }
import ./shop { Move, Shop }
import ./village

pub type Style = recuts | never_recuts | cuts_too_soon

pub data Robot { shop: Shop, moves: List<Move> = [] }

fn Robot.play(edit self, move: Move) {
  @shop.play(move) catch _ { panic("the robot made a move that was refused") }
  @moves.push(move)
}

fn Robot.serve(edit self, makes_do: Bool = false) {
  for customer in @shop.waiting() {
    id = best_for(@shop, customer) else continue
    if makes_do or @shop.pattern_of(id) == customer.wants { @play(:serve(customer.villager, id)) }
  }
}

// Cuts for whoever is waiting, and fills the gaps with what's wanted in the next two seasons.
fn Robot.cut_to_order(edit self, id: Int) {
  var queue = @shop.waiting(), pieces = List<Piece>()
  urgent = queue.size
  for turn in @shop.turn + 1..min(@shop.turn + 3, turn_count) {
    queue.append(village.customers(@shop.seed, turn))
  }

  for position, customer in queue {
    if position == urgent and pieces.is_empty() { return }
    if not customer.wants.is_smaller_than(@shop.pattern_of(id)) { continue }
    pieces.push(Layout(@shop.stock, id, pieces).soundest_spot(customer.wants) else continue)
  }

  if not pieces.is_empty() { @play(:cut(id, pieces)) }
  @serve()
}

fn Robot.sew_to_order(edit self) {
  for customer in @shop.waiting() {
    has_scraps = @shop.stock.patchwork_for(customer.wants) is not none
    if has_scraps and @shop.purse >= shop.thread_price(customer.wants) {
      @play(:sew_patchwork(customer.wants))
    }
  }

  @serve()
}

fn Robot.play_season(edit self, style: Style) {
  @serve()
  for id in @shop.rail() {
    may_cut = style != :never_recuts or @shop.pattern_of(id) == :bolt
    if may_cut and @shop.is_on_rail(id) { @cut_to_order(id) }
  }

  unserved = @shop.waiting().sum(customer => Int(customer.wants.price))
  if unserved > 170 and @shop.turn <= 8 and @shop.purse >= shop.bolt_price {
    @play(:buy(if @shop.turn % 2 == 0 { :moss } else { :weld }))
    @cut_to_order(@shop.stock.garments.size - 1)
  }

  @sew_to_order()
  @serve(makes_do: true)
  @play(:end_season)
}

pub fn play_game(seed: u32, style: Style = :recuts, seasons: Int = turn_count) -> Robot {
  var robot = Robot { shop: Shop(seed) }
  if style == :cuts_too_soon {
    robot.play(:cut(1, [Piece { pattern: :vest, x: 2 }, Piece { pattern: :child_vest, y: 4 }]))
  }

  for _ in 0..seasons { robot.play_season(style) }
  robot
}

fn average_purse(style: Style) -> Int {
  List.filled_by(8, seed => play_game(u32(seed), style).shop.purse).sum() / 8
}

test "recutting pays, but not before a garment has earned its rent" {
  expect average_purse(:recuts) > average_purse(:never_recuts) * 3 / 2
  expect average_purse(:recuts) > average_purse(:cuts_too_soon)
}

test "the shop can be won by recutting, and not by the same play without it" {
  seed = u32(each(0..8))
  expect play_game(seed, :recuts).shop.purse >= shop.shop_price
  expect play_game(seed, :never_recuts).shop.purse < shop.shop_price
}
