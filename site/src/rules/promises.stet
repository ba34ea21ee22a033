// The words in which Shop.play's claims are written. They read the ledger and the squares for
// themselves, and don't call the shop's helpers, so that a slip in one can't change its claim too.
import ./calendar { forecast }
import ./shop { Shop }
import ./stock { Stock }
import ./village { Customer, Villager }

// Whether a customer has the garment, because it was rented this season or was ever sold.
pub spec fn is_out(shop: Shop, id: Int) -> Bool {
  any deal in shop.deals {
    deal.garment == id and (deal.turn == shop.turn or deal.pattern == :patch)
  }
}

pub spec fn is_at_hand(shop: Shop, id: Int) -> Bool {
  not shop.is_closed
    and 0 <= id < shop.stock.garments.size
    and not shop.stock.garments[id].is_unpicked
    and not is_out(shop, id)
}

// A garment's warmth, from the wear that its squares have today.
pub spec fn warmth_today(stock: Stock, id: Int) -> Int {
  require 0 <= id < stock.garments.size

  garment = stock.garments[id]
  total_wear = garment.squares.sum(number => stock.squares[number].wear)
  (garment.pattern.warmth * (100 - total_wear / max(garment.squares.size, 1)) + 50) / 100
}

// A mender takes only a patch. Anyone else takes any clothing that fits and is warm enough.
pub spec fn suits(shop: Shop, customer: Customer, id: Int) -> Bool {
  require 0 <= id < shop.stock.garments.size

  pattern = shop.stock.garments[id].pattern
  if customer.wants == :patch { return pattern == :patch }
  pattern != :patch
    and pattern.fits(customer.villager.build)
    and warmth_today(shop.stock, id) >= forecast(shop.turn).cold
}

pub spec fn is_served(shop: Shop, villager: Villager) -> Bool {
  any deal in shop.deals { deal.turn == shop.turn and deal.villager == villager }
}
