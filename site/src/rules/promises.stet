// The words in which Shop.play's claims are written. They read the ledger and the squares for
// themselves, and don't call the shop's helpers, so that a slip in one can't change its claim too.
import ./calendar { forecast }
import ./patterns { Pattern }
import ./shop { Shop }
import ./stock { Stock }
import ./village { Villager }

// Whether a customer has the garment, because it was rented this season or was ever sold.
pub spec fn is_out(shop: Shop, id: Int) -> Bool {
  any deal in shop.deals {
    deal.garment == id and (deal.turn == shop.turn or deal.pattern == :patch)
  }
}

pub spec fn is_at_hand(shop: Shop, id: Int) -> Bool {
  not shop.is_closed
    and 0 <= id < shop.stock.garments.size
    and not shop.stock.garments[id].is_unpicked
    and not is_out(shop, id)
}
