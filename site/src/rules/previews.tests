import ./random_games { play_at_random }
import ./shop { Move }

// A preview of each garment that the move would make.
fn previews_of(shop: Shop, move: Move) -> List<Preview?> {
  match move {
    :cut(id, pieces) => pieces.map(piece => some(of_piece(shop, id, piece)))
    :sew_patchwork(pattern) => [of_patchwork(shop, pattern, none)]
    :sew_order(villager) => {
      order = shop.order_of(villager) else panic("it was sewn for")
      [of_patchwork(shop, order.pattern, order.source)]
    }
    else => []
  }
}

test "a preview has the pattern, the squares and the warmth of the garment that's then made" {
  _ = play_at_random(u32(each(0..12)), (before, move, after) => {
    for position, found in previews_of(before, move) {
      preview = found else panic("there were enough scraps")
      id = before.stock.garments.size + position
      made = after.stock.garments[id]
      expect (preview.pattern, preview.squares) == (made.pattern, made.squares)
      expect preview.warmth == after.warmth_of(id)
    }
  })
}
