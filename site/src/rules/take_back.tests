import ./diary { Diary, Obstacle, OutOfDate }
import ./fixtures { eight_lives }
import ./random_games { watch_handovers }
import ./robot { play_game }
import ./shop { Move, Purchase, Shop }
import ./village { Villager }

fn without(moves: [Move], villager: Villager) -> Diary {
  var diary = Diary { moves }
  _ = diary.take_back(copy diary, villager)
  diary
}

test "taking back drops that season's rental, and no other move" {
  winter: List<Move> = [:serve(:ned, 2), :end_season]
  others: List<Move> = [:dye(1, :moss), :serve(:maud, 1)]
  expect without(winter + [Move.serve(:ned, 2)] + others, :ned).moves == winter + others
}

test "nothing is taken back from an earlier season, a finished game or a game that wasn't seen" {
  expect without([:serve(:ned, 2), :end_season], :ned) fails Obstacle.not_served
  expect without([:serve(:ned, 2)], :maud) fails Obstacle.not_served

  last_season = List.filled(11, Move.end_season) + [Move.serve(:rowan, 1)]
  expect without(last_season, :rowan).moves.size == 11
  expect without(last_season + [Move.end_season], :rowan) fails Obstacle.not_served

  var diary = Diary { moves: [:serve(:ned, 2)] }
  expect diary.take_back(Diary {}, :ned) fails OutOfDate {}
}

test "money that a later purchase needed isn't given back, even once the purse has filled again" {
  // These cost 30p, which is all that the shop opened with.
  spending: List<Move> = [:serve(:tobias, 1), :dye(3, :moss)]
  expect without(spending, :tobias).replay().purse == 0

  overspent = spending + [Move.sew_patchwork(:patch)]
  expect without(overspent, :tobias) fails Obstacle.money_needed(_)
  expect without(overspent + [Move.serve(:ned, 2)], :tobias) fails Obstacle.money_needed(_)
  expect without([Move.serve(:ned, 2)] + overspent, :tobias).replay().purse == 53
}

test "the ninth life is given back with its prize, which can then be won again" {
  var diary = Diary { moves: eight_lives + [Move.serve(:tobias, 11)] }
  expect diary.take_back(copy diary, :tobias).pence == 110 and diary.replay().purse == 215
  diary.record(copy diary, :serve(:tobias, 12))
  expect diary.replay().purse == 325
}

test "a life that someone else's prize counted on isn't taken back" {
  moves = eight_lives + [Move.serve(:tobias, 11)]
  expect without(moves, each(Villager.anselm, :pip)) fails Obstacle.prize_would_move(:tobias)
  expect without(without(moves, :tobias).moves, :anselm).replay().purse == 205
}

test "the prize isn't passed to a tenth life, and a tenth life can go without moving it" {
  // Pip has a cap in spring too, so his patch is the ninth life, and Tobias's the tenth.
  spring = eight_lives[..2] + [eight_lives[3], :serve(:pip, 8), :end_season]
  moves = spring + eight_lives[4..] + [Move.serve(:tobias, 11)]
  expect Diary { moves }.replay().deals.last_where(deal => deal.won_prize)?.villager == Villager.pip
  expect without(moves, each(Villager.anselm, :pip)) fails Obstacle.prize_would_move(:tobias)
  expect without(moves, :tobias).moves == moves[..moves.size - 1]
}

type Outcome = taken_back | short_of_money | prize_moved

// What README.md's rules for taking back ask for, worked out with no second replay. `purses` has
// the purse after each move from that deal on.
fn expected(shop: Shop, position: Int, purses: [Int]) -> Outcome {
  kept = shop.deals[..position] + shop.deals[position + 1..]
  for earlier, deal in kept {
    life = kept[..earlier].count(other => other.founder == deal.founder) + 1
    if deal.won_prize != (life == 9 and deal.pattern != :bolt) { return :prize_moved }
  }

  if purses.any(purse => purse < shop.deals[position].pence) {
    :short_of_money
  } else {
    :taken_back
  }
}

fn expect_no_trace(before: Shop, after: Shop, position: Int) {
  deal = before.deals[position]
  expect after.deals == before.deals[..position] + before.deals[position + 1..]
  expect after.purse == before.purse - deal.pence
  expect after.stock == before.stock and after.turn == before.turn
  expect after.purchases == before.purchases.map(purchase => {
    if purchase.deals_before <= position { return purchase }
    Purchase { ..purchase, deals_before: purchase.deals_before - 1 }
  })

  // The customer's order for today is open again, and they have none for later.
  expect after.open_orders() == before.orders.filter(order => {
    if order.villager == deal.villager {
      order.turn == deal.turn
    } else {
      before.open_orders().has(order)
    }
  })

  expect after.is_on_rail(deal.garment) and after.waiting().size == before.waiting().size + 1
  expect after.lives_of(deal.garment).size == before.lives_of(deal.garment).size - 1
}

// On each season's last day, tries taking back each of its deals.
fn try_each_deal(seed: u32, moves: [Move]) -> List<Outcome> {
  var shop = Shop(seed), purses = List<Int>(), made_at = List<Int>(), outcomes = List<Outcome>()
  for done, move in moves {
    for position, deal in shop.deals {
      if move != :end_season or deal.turn != shop.turn { continue }
      seen = Diary { seed, moves: moves[..done] }
      var diary = copy seen
      outcome = expected(shop, position, purses[made_at[position]..])
      match outcome {
        :prize_moved =>
          expect diary.take_back(seen, deal.villager) fails Obstacle.prize_would_move(_)
        :short_of_money =>
          expect diary.take_back(seen, deal.villager) fails Obstacle.money_needed(_)
        :taken_back => {
          expect diary.take_back(seen, deal.villager) == deal
          expect_no_trace(shop, diary.replay(), position)
        }
      }

      outcomes.push(outcome)
    }

    shop.play(move)
    purses.push(shop.purse)
    if move is :serve(_, _) { made_at.push(done) }
  }

  outcomes
}

test "in whole games, a deal goes without a trace unless its money or its life was counted on" {
  set_time_limit(120s)
  var outcomes = List<Outcome>()
  for seed in 0..20 {
    outcomes.append(try_each_deal(u32(seed), watch_handovers(u32(seed)).moves))
    outcomes.append(try_each_deal(u32(seed), play_game(u32(seed), :minds_orders).moves))
  }

  for outcome in Outcome.all { expect outcomes.count(other => other == outcome) >= 10 }
}
