// What a cut or a patchwork would make, before the player commits to it.
import ./calendar { forecast }
import ./cutting { Piece }
import ./orders { Order }
import ./patterns { Pattern }
import ./rent
import ./shop { Shop }
import ./village { Customer }

// Each open order that's for this pattern and cloth is in `fills`, or else in `too_cold_for`.
pub data Preview {
  pattern: Pattern,
  squares: List<Int>,
  warmth: Int,
  fills: List<Order> = [],
  too_cold_for: List<Order> = [],
}

// The piece has to lie wholly on the garment.
pub fn of_piece(shop: Shop, id: Int, piece: Piece) -> Preview {
  squares = cutting.squares_under(shop.stock, id, piece) else panic("the piece is on the cloth")
  of_squares(shop, piece.pattern, squares)
}

// This is none if too few scraps will do.
pub fn of_patchwork(shop: Shop, pattern: Pattern, source: Int?) -> Preview? {
  of_squares(shop, pattern, try shop.stock.patchwork_for(pattern, source: source))
}

fn of_squares(shop: Shop, pattern: Pattern, squares: [Int]) -> Preview {
  cloth = shop.stock.cloth_at(squares)
  var preview = Preview { pattern, squares, warmth: rent.warmth(pattern, cloth) }
  for order in shop.open_orders() {
    if not order.is_met_by(shop.stock, pattern, squares) { continue }
    customer = Customer { villager: order.villager, wants: order.pattern }
    if rent.objection(customer, forecast(order.turn).cold, pattern, cloth) is none {
      preview.fills.push(order)
    } else {
      preview.too_cold_for.push(order)
    }
  }

  preview
}
