// What the garments on the rail could earn, now and later.
import ./calendar { Turn, forecast, seasons_foreseen, turn_count }
import ./promises { is_served }
import ./rent
import ./shop { Shop }
import ./village { Customer }

pub data Prospect { turn: Turn, customer: Customer, pence: Int }

// The garment on the rail that this customer would pay most for. Of equals, it's the smallest.
pub fn best_for(shop: Shop, customer: Customer) -> Int? {
  shop.rail()
    .filter(id => shop.objection(customer, id) is none)
    .max_by(id => (shop.quote(customer, id).total(), -shop.pattern_of(id).square_count()))
}

// Whether the customer is still to come, in the street or in the almanac.
spec fn is_expected(shop: Shop, turn: Turn, customer: Customer) -> Bool {
  shop.turn <= turn <= shop.turn + seasons_foreseen
    and village.customers(shop.seed, turn).has(customer)
    and not (turn == shop.turn and is_served(shop, customer.villager))
}

// What the customer would pay in that season for the garment as it is, if they'd take it.
fn offer(shop: Shop, id: Int, turn: Turn, customer: Customer) -> Int? {
  (pattern, cloth) = (shop.pattern_of(id), shop.stock.cloth_of(id))
  if rent.objection(customer, forecast(turn).cold, pattern, cloth) is not none { return none }
  shop.quote_on(turn, customer, id).total()
}

spec fn is_real(shop: Shop, id: Int, prospect: Prospect) -> Bool {
  is_expected(shop, prospect.turn, prospect.customer)
    and offer(shop, id, prospect.turn, prospect.customer) == prospect.pence
}

spec fn is_matched(offered: Int?, prospects: [Prospect]) -> Bool {
  pence = offered else return true
  any prospect in prospects { prospect.pence >= pence }
}

// The best rent that the garment could fetch as it is, now or in a season that the almanac shows.
// Cutting it throws that away.
pub fn best_rent(shop: Shop, id: Int) -> Prospect? {
  claim if result is some(best) { is_real(shop, id, best) }

  // Nobody who's expected would pay more than the player is told.
  claim every turn: Turn {
    every customer in village.customers(shop.seed, turn) {
      if is_expected(shop, turn, customer) and offer(shop, id, turn, customer) is some(pence) {
        result is some(best) and best.pence >= pence
      }
    }
  }

  var prospects = List<Prospect>()
  for turn in shop.turn..min(shop.turn + 1 + seasons_foreseen, turn_count) {
    invariant every prospect in prospects { is_real(shop, id, prospect) }
    invariant every earlier: Turn {
      every customer in village.customers(shop.seed, earlier) {
        if earlier < turn and is_expected(shop, earlier, customer) {
          is_matched(offer(shop, id, earlier, customer), prospects)
        }
      }
    }

    queue = if turn == shop.turn { shop.waiting() } else { village.customers(shop.seed, turn) }
    spec before = prospects
    for done, customer in queue {
      invariant every prospect in before { prospects.has(prospect) }
      invariant every other in queue[..done] { is_matched(offer(shop, id, turn, other), prospects) }

      pence = offer(shop, id, turn, customer) else continue
      prospects.push(Prospect { turn, customer, pence })
    }
  }

  prospects.min_by(prospect => -prospect.pence)
}
