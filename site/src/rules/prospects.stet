// What the garments on the rail could earn, now and later.
import ./calendar { Turn, forecast, turn_count }
import ./rent
import ./shop { Shop }
import ./village { Customer }

pub data Prospect { turn: Turn, customer: Customer, pence: Int }

// The garment on the rail that this customer would pay most for. Of equals, it's the smallest.
pub fn best_for(shop: Shop, customer: Customer) -> Int? {
  shop.rail()
    .filter(id => shop.objection(customer, id) is none)
    .max_by(id => (shop.quote(customer, id).total(), -shop.pattern_of(id).square_count()))
}

// The best rent that the garment could fetch as it is, in this season or the next three. Cutting
// it throws that away.
pub fn best_rent(shop: Shop, id: Int) -> Prospect? {
  (pattern, cloth) = (shop.pattern_of(id), shop.stock.cloth_of(id))
  var prospects = List<Prospect>()
  for turn in shop.turn..min(shop.turn + 4, turn_count) {
    queue = if turn == shop.turn { shop.waiting() } else { village.customers(shop.seed, turn) }
    for customer in queue {
      if rent.objection(customer, forecast(turn).cold, pattern, cloth) is not none { continue }
      pence = rent.quote(customer, pattern, cloth).total()
      prospects.push(Prospect { turn, customer, pence })
    }
  }

  prospects.min_by(prospect => -prospect.pence)
}
