// Whole games of careless play. Generated moves are nearly all refused, and the robot is too tidy,
// so these are chosen from what's in the shop. They check what the proofs leave out.
import random
import ./cloth { Dye, Square }
import ./cutting { Layout, Piece, cloth_under }
import ./fixtures { count_lives }
import ./patterns { Pattern, cuttable }
import ./shop { Deal, Move, Refusal, Shop, bolt_price, dye_price, thread_price }
import ./prospects
import ./rent
import ./robot
import ./story
import ./village { Villager }

// Pins whatever the cutting table allows.
fn any_pieces(shop: Shop, id: Int, edit rng: random.Rng) -> List<Piece> {
  var pinned = List<Piece>()
  smaller = cuttable.filter(pattern => pattern.is_smaller_than(shop.pattern_of(id)))
  for _ in 0..12 {
    pattern = rng.choice(smaller) else break
    layout = Layout(shop.stock, id, pinned)
    piece = layout.moved(Piece { pattern, turns: u8(rng.below(4)) }, rng.below(8), rng.below(5))
    if layout.misfit(piece) is none { pinned.push(piece) }
  }

  pinned
}

// Only a move that the page would offer, or none if this throw of the dice didn't find one.
fn any_move(shop: Shop, edit rng: random.Rng) -> Move? {
  dye = try rng.choice(Dye.all)
  match rng.below(28) {
    0 => Move.end_season
    1 => if shop.purse >= bolt_price { Move.buy(dye) } else { none }
    2..=4 => {
      pattern = try rng.choice(cuttable)
      has_scraps = shop.stock.patchwork_for(pattern) is not none
      if has_scraps and shop.purse >= thread_price(pattern) {
        Move.sew_patchwork(pattern)
      } else {
        none
      }
    }
    5 => {
      id = try rng.choice(shop.rail())
      if shop.purse >= dye_price(shop.pattern_of(id)) { Move.dye(id, dye) } else { none }
    }
    6..=7 => {
      id = try rng.choice(shop.rail())
      if shop.pattern_of(id) == :patch { return none }
      Move.cut(id, any_pieces(shop, id, edit rng))
    }
    8..=9 => {
      order = try rng.choice(shop.open_orders())
      if shop.is_on_rail(order.source) {
        return Move.cut(order.source, any_pieces(shop, order.source, edit rng))
      }

      has_scraps = shop.stock.patchwork_for(order.pattern, source: order.source) is not none
      can_pay = shop.purse >= thread_price(order.pattern)
      if has_scraps and can_pay { Move.sew_order(order.villager) } else { none }
    }
    10..=15 => {
      customer = try rng.choice(shop.waiting())
      Move.serve(customer.villager, try prospects.best_for(shop, customer))
    }
    else => {
      customer = try rng.choice(shop.waiting())
      id = try rng.choice(shop.rail().filter(offered => shop.objection(customer, offered) is none))
      Move.serve(customer.villager, id)
    }
  }
}

// Shows `watch` the shop before and after each move. A refused move fails the test.
pub fn play_at_random(seed: u32, watch: fn(Shop, Move, Shop)) -> Shop {
  var rng = random.new(seed), shop = Shop(seed)
  while not shop.is_closed {
    move = any_move(shop, edit rng) else continue
    before = copy shop
    shop.play(move) catch _ { panic("a move that the page offers was refused") }
    watch(before, move, shop)
  }

  shop
}

test "the cutting table foretells each cut" {
  _ = play_at_random(u32(each(0..12)), (before, move, after) => {
    first_new = before.stock.garments.size
    if move is :cut(id, pieces) {
      (scraps, waste) = Layout(before.stock, id, pieces).leftovers()
      expect after.stock.scraps().size == before.stock.scraps().size + scraps
      expect after.stock.waste().size == before.stock.waste().size + waste
      for position, piece in pieces {
        expect looks(after.stock.cloth_of(first_new + position))
          == looks(cloth_under(Layout(before.stock, id, []), piece))
      }
    }
  })
}

test "patchwork takes the soundest scraps that came from something larger, or is refused" {
  // The size of the garment that each square is in, or was in last.
  var sizes = Shop(0).stock.squares.map(square => match square.place {
    :garment(1, _) => 46
    :garment(2, _) => 22
    else => 84
  })

  _ = play_at_random(u32(each(0..12)), (before, move, after) => {
    squares = before.stock.squares
    for pattern in cuttable {
      size = pattern.square_count()
      usable = List
        .filled_by(squares.size, number => number)
        .filter(number => squares[number].place == :scrap_bag and sizes[number] > size)
        .sorted_by(number => (squares[number].wear, number))
      expect before.stock.scraps_for(pattern) == usable
      if move == :sew_patchwork(pattern) {
        expect after.stock.garments.last()?.squares == usable[..size]
      }

      if usable.size < size {
        var shop = copy before
        expect shop.play(:sew_patchwork(pattern)) fails Refusal.too_few_scraps
      }
    }

    for order in before.open_orders() {
      size = order.pattern.square_count()
      usable = before.stock.garments[order.source].squares
        .filter(number => squares[number].place == :scrap_bag and sizes[number] > size)
        .sorted_by(number => (squares[number].wear, number))
      expect before.stock.scraps_for(order.pattern, source: order.source) == usable
      if move == :sew_order(order.villager) {
        expect after.stock.garments.last()?.squares == usable[..size]
      }
    }

    sizes.grow_by(after.stock.squares.size - sizes.size, 85)
    for garment in after.stock.garments[before.stock.garments.size..] {
      for number in garment.squares {
        expect garment.squares.size < sizes[number]
        sizes[number] = garment.squares.size
      }
    }
  })
}

fn looks(cloth: [Square]) -> List<(Int, Int, Dye)> {
  cloth.map(square => (Int(square.wear), Int(square.fade), square.dye))
}

// What a clerk would write down about a garment on the day that it was made.
data Entry { founder: Int, is_bolt: Bool, cloth: List<Square>, lives: Int = 0 }

test "each garment's story agrees with notes that were kept as the game went on" {
  seed = u32(each(0..12))
  opening = Shop(seed).stock
  var notes = List.filled_by(4, id => Entry {
    founder: id,
    is_bolt: id is 0 | 3,
    cloth: opening.cloth_of(id),
  })

  // The first bolt was cut before the shop opened.
  notes[0].cloth = List.filled_by(84, slot => Square { dye: :madder, place: :garment(0, slot) })
  shop = play_at_random(seed, (_, move, after) => {
    if move is :serve(_, id) { notes[notes[id].founder].lives += 1 }
    for id in notes.size..after.stock.garments.size {
      founder = if move is :cut(parent, _) and not notes[parent].is_bolt {
        notes[parent].founder
      } else {
        id
      }

      notes.push(Entry { founder, is_bolt: move is :buy(_), cloth: after.stock.cloth_of(id) })
    }
  })

  expect shop.deals.size >= 10 and notes.size >= 20
  for id, entry in notes {
    expect story.founder_of(shop, id) == entry.founder
    expect shop.lives_of(id).size == notes[entry.founder].lives
    expect shop.stock.garments[id].as_made == entry.cloth
    expect story.ancestry(shop, id).sum(chapter => chapter.share) <= story.earned_by_cloth(shop, id)
  }

  expect story.longest_lived(shop) is some(best)
    and not notes[best].is_bolt
    and notes.all(entry => entry.is_bolt or entry.lives <= notes[best].lives)
}

test "the longest-lived garment's count has its every outing, and its heirs'" {
  // Each garment's list has itself and all that it was cut from.
  var lines: List<List<Int>> = [[0], [0, 1], [0, 2], [3]]
  _ = play_at_random(u32(each(0..12)), (_, move, shop) => {
    for id in lines.size..shop.stock.garments.size {
      lines.push(if move is :cut(parent, _) { lines[parent] + [id] } else { [id] })
    }

    if story.longest_lived(shop) is some(best) {
      expect shop.lives_of(best) == shop.deals.filter(deal => lines[deal.garment].has(best))
    }
  })
}

// An order as a clerk would write it down, with the squares that were on the customer's back.
data Slip { turn: Int, pattern: Pattern, squares: Set<Int> }

fn slip_for(shop: Shop, villager: Villager, id: Int) -> Slip? {
  visits = List.filled_by(12, turn => turn).flat_map(turn => {
    village.customers(shop.seed, turn)
      .filter(customer => turn > shop.turn and customer.villager == villager)
      .map(customer => (turn, customer.wants))
  })

  (turn, pattern) = try visits.first()
  squares = Set.of(shop.stock.garments[id].squares)
  is_placed = turn - shop.turn <= 4 and pattern.square_count() < squares.size < 84
  if is_placed { Slip { turn, pattern, squares } } else { none }
}

// Plays the moves again, and checks each payment and the open orders against the clerk's slips.
fn audit(seed: u32, moves: [Move]) -> List<Deal> {
  var shop = Shop(seed), slips = Map<Villager, Slip>()
  for move in moves {
    before = copy shop
    shop.play(move)
    if move is :serve(villager, id) {
      customer = before.waiting().first_where(it => it.villager == villager) else panic("served")
      garment = before.stock.garments[id]
      var pence = rent.usual(customer, garment.pattern, before.stock.cloth_of(id)).total()
      if slips.swap_remove(villager) is some(slip)
          and slip.pattern == garment.pattern
          and garment.squares.all(number => slip.squares.has(number)) {
        pence *= 2
      }

      if garment.pattern != :bolt and count_lives(shop, id) == 9 { pence += 90 }
      expect shop.purse == before.purse + pence
      if slip_for(before, villager, id) is some(slip) { slips[villager] = slip }
    }

    if move == :end_season { slips.retain((_, slip) => slip.turn > before.turn) }
    expect shop.open_orders().size == slips.size
    for order in shop.open_orders() {
      squares = Set.of(shop.stock.garments[order.source].squares)
      expect slips.get(order.villager) == Slip { turn: order.turn, pattern: order.pattern, squares }
    }
  }

  shop.deals
}

test "every payment and open order agrees with slips that were kept as the game went on" {
  var deals = List<Deal>()
  for seed in 0..40 {
    deals.append(audit(u32(seed), watch_handovers(u32(seed)).moves))
  }

  // Careless play hardly ever reaches a ninth life.
  for seed in 0..8 {
    deals.append(audit(u32(seed), robot.play_game(u32(seed), :minds_orders).moves))
  }

  expect deals.count(deal => deal.filled is not none) >= 20
  expect deals.count(deal => deal.won_prize) >= 8
}

// A square's move from one garment to the next, directly or through the scrap bag.
pub data Handover { square: Int, from: Int, to: Int }
pub data History { shop: Shop, moves: List<Move>, handovers: List<Handover> }

// Plays a game, and notes each square that turns up in a different garment.
pub fn watch_handovers(seed: u32) -> History {
  var moves = List<Move>(), handovers = List<Handover>()

  // The first bolt was cut before the shop opened.
  var holders = Map.of(Shop(seed).stock.garments[0].squares, square => (square, 0))
  shop = play_at_random(seed, (before, move, after) => {
    moves.push(move)
    for stock in [before.stock, after.stock] {
      for square, cloth in stock.squares {
        :garment(to, _) = cloth.place else continue
        if holders.get(square) is some(from) and from != to {
          handovers.push(Handover { square, from, to })
        }

        holders[square] = to
      }
    }
  })

  History { shop, moves, handovers }
}
