// Wording that several views share.
import ./rules/calendar { Turn, season_of }
import ./rules/diary { Obstacle }
import ./rules/orders { Order }
import ./rules/rent { Objection }
import ./rules/shop { Refusal, Shop }

pub fn pence(amount: Int) -> Text { "{amount.with_commas()}p" }

pub fn garment_number(id: Int) -> Text { "no. {id + 1}" }

pub fn garment_numbers(ids: [Int]) -> Text {
  if ids.size == 1 { return garment_number(ids[0]) }
  "nos. {listed(ids.map(id => "{id + 1}"), "and")}"
}

expect garment_numbers([1]) == "no. 2" and garment_numbers([0, 3]) == "nos. 1 and 4"

pub fn garment_name(shop: Shop, id: Int) -> Text {
  "{shop.pattern_of(id).label} {garment_number(id)}"
}

// This names a turn that's no more than a year away.
pub fn when(shop: Shop, turn: Turn) -> Text {
  "{if turn == shop.turn { "this" } else { "next" }} {season_of(turn).name}"
}

pub fn ordered(order: Order) -> Text {
  "{order.pattern.noun()} from {garment_number(order.source)}"
}

pub fn order_line(order: Order) -> Text { "Order: {ordered(order)}" }

// One garment can suit several orders, though it goes to only one customer at a time.
pub fn whose(orders: [Order]) -> Text {
  "{listed(orders.map(order => "{order.villager.label}'s"), "or")} order"
}

// As in "Maud, Ned or Pip", where "or" is the last word.
pub fn listed(items: [Text], last_word: Str) -> Text {
  if items.size < 2 { return items.join("") }
  "{items[..items.size - 1].join(", ")} {last_word} {items[items.size - 1]}"
}

expect listed(["a"], "or") == "a" and listed(["a", "b", "c"], "and") == "a, b and c"

// `takers` are those of the waiting customers who would take something from the rail.
pub fn still_waiting(waiting: Int, takers: Int) -> Text {
  queue = "{waiting.with_noun("customer is", "customers are")} waiting"
  if takers == 0 { "{queue}." } else { "{queue}, and {takers} would take something from the rail." }
}

pub table refusal(reason: Refusal) -> Str {
  :closed         => "The three years are over."
  :too_poor       => "There isn't enough in the purse."
  :not_on_rail    => "That garment isn't on the rail."
  :misfit         => "Those patterns don't fit the cloth."
  :too_few_scraps => "There aren't enough scraps."
  :not_waiting    => "That customer isn't waiting."
  :unwanted       => "The customer won't take that."
  :no_order       => "That villager has no open order."
}

pub fn obstacle(reason: Obstacle) -> Text {
  match reason {
    :not_served => "That customer hasn't been served this season."
    :money_needed(deal) => "You needed {deal.villager.label}'s {pence(deal.pence)} "
      + "for wool, thread or dye that you bought since. Undo that purchase first."
    :prize_would_move(latest) =>
      "That would move the ninth-life prize, and change someone else's price. "
        + "Take back from {latest.label} first."
  }
}

pub table objection(reason: Objection) -> Text {
  :too_big       => "Too big"
  :too_small     => "Too small"
  :too_cold      => "Too cold"
  :wants_a_patch => "Needs a patch"
  :wants_clothes => "Can't wear it"
}
