// The shop's cat, who teaches the game a sentence at a time.
import ../art/cat { Cat }
import ../game
import ../rules/calendar { Turn, forecast }
import ../rules/prospects
import ../rules/shop { Shop, shop_price }
import ../words { garment_name, pence }

pub view Advice() {
  <div class="advice">
    <span><Cat/></span>
    <p id="advice" aria-live="polite">{first_order(game.shop)}{advice(game.shop)}</p>
  </div>
}

// The cat explains the game's first order from when it's placed until the next deal or season.
fn first_order(shop: Shop) -> Text {
  [order] = shop.orders else return ""
  deal = shop.deals.last() else return ""
  is_new =
    deal.turn == shop.turn and (deal.villager, deal.garment) == (order.villager, order.source)
  if not is_new or shop.turn >= order.turn { return "" }
  "{order.villager.label} has ordered a {order.pattern.noun()} for {words.when(shop, order.turn)}, "
    + "and will pay double if it's all made from {words.garment_number(order.source)}. "
}

fn advice(shop: Shop) -> Text {
  if shop.is_closed {
    return "The cloth book shows what became of every bolt. I slept on all of them."
  }

  if ninth_life(shop) is some(id) {
    return "{garment_name(shop, id)} has had nine lives! I thought that was just me."
  }

  if shop.waiting().is_empty() {
    return "Everyone's served. End the season, and see what comes back."
  }

  if shop.turn == 0 and not shop.deals.is_empty() { first_lesson(shop) } else { proverb(shop.turn) }
}

// The garment whose ninth life began with the latest deal of this season.
fn ninth_life(shop: Shop) -> Int? {
  deal = try shop.deals.last()
  if deal.turn == shop.turn and deal.won_prize { deal.founder } else { none }
}

fn first_lesson(shop: Shop) -> Text {
  for customer in shop.waiting() {
    id = prospects.best_for(shop, customer) else continue
    if shop.pattern_of(id) != customer.wants { continue }
    return "Choose the {customer.wants.noun()} on the rail, and see who'll pay most for it."
  }

  if shop.rail().any(id => shop.pattern_of(id) == :bolt) {
    "The uncut wrap has room for a cloak and a child's cloak. Choose it, pin both patterns, and then cut."
  } else {
    "Out of cloaks? Undo takes a cut back, or you can end the season."
  }
}

table proverb(turn: Turn) -> Text {
  0    => "Save {pence(shop_price)} in three years, and the shop is ours. Begin by renting out a cloak."
  1    => "Lay vests over a cloak's sound cloth. Or keep it for next winter: the almanac says who's coming."
  2    => "A vest will make caps, and so will the scrap bag."
  3    => "Any two squares make a patch. And if summer has faded something, dye may pay for itself."
  4    => "Only warmth {forecast(4).cold} will do in this cold. New wool is dear, but it has two years to earn."
  5    => "A cold spring. Watch a vest's warmth as you move its pattern about."
  6    => "Even thin cloth makes a cap that's warm enough for a wedding."
  7    => "Lend your best cloth to the gentle ones, and your worst to those who'd ruin it anyway."
  8    => "The last winter. A bolt that's bought after this will struggle to pay for itself."
  9    => "Nobody will ask for a cloak again, so out with the shears."
  10   => "Leave something for autumn's shawls and patches."
  else => "The landlord comes when this season ends, and he takes only coin."
}
