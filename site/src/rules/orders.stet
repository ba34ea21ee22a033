// A villager who has worn a garment may order something smaller, to be made from the same cloth.
import ./calendar { Turn, turn_count }
import ./patterns { Pattern }
import ./promises { comes, places }
import ./stock { Stock }
import ./village { Villager }

// Nobody orders for a visit that's further off than this.
const seasons_of_notice = 4

// The villager will come for the pattern on this turn. `source` is the garment that they wore.
pub data Order { villager: Villager, turn: Turn, pattern: Pattern, source: Int }

// Whether a garment of this pattern and these squares is what was ordered.
pub fn Order.is_met_by(self, stock: Stock, pattern: Pattern, numbers: [Int]) -> Bool {
  pattern == @pattern and numbers.all(number => stock.garments[@source].squares.has(number))
}

// The order that the villager places by renting this garment on this turn, if they place one.
pub fn placed_by(seed: u32, turn: Turn, villager: Villager, id: Int, rented: Pattern) -> Order? {
  claim if result is some(order) {
    order.villager == villager and places(seed, turn, id, rented, order)
  }

  claim every order: Order {
    if order.villager == villager and places(seed, turn, id, rented, order) { result == order }
  }

  if rented == :bolt { return none }
  for due in turn + 1..min(turn + 1 + seasons_of_notice, turn_count) {
    invariant every between: Turn {
      if turn < between < due { not comes(seed, between, villager) }
    }

    visit = village.customers(seed, due).first_where(it => it.villager == villager) else continue
    if not visit.wants.is_smaller_than(rented) { return none }
    return Order { villager, turn: due, pattern: visit.wants, source: id }
  }

  none
}
