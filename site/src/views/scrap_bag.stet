// The scrap bag, whose squares can be sewn into patchwork.
import ../game
import ../rules/orders { Order }
import ../rules/patterns { Pattern, cuttable }
import ../rules/prospects
import ../rules/rent
import ../rules/shop { Move, Shop, thread_price }
import ../words { garment_number, pence }
import ./stage { Exhibit, Heap }
import ./tray { Tray }

// What the player has asked to see. A pattern from the tray is for no order.
data Wish { pattern: Pattern, order: Order? = none }

pub view ScrapBag() {
  var asked: Wish? = none

  // A wish for an order lasts only while that order is chosen.
  live wish = if @asked is some(asked) and (asked.order is none or asked.order == game.order) {
    some(asked)
  } else {
    none
  }

  live stock = game.shop.stock
  live scraps = @stock.scraps()
  live available = cuttable.filter(
    pattern => @stock.patchwork_for(pattern) is not none and not game.shop.is_closed
  )
  live preview = if @wish is some(wish) and not game.shop.is_closed {
    @stock.patchwork_for(wish.pattern, source: wish.order?.source)
  } else {
    none
  }

  <Tray
    available={@available}
    chosen={@available.first_where(pattern => @wish == Wish { pattern })}
    on.choose={@asked = Wish { pattern: value }}
    on.refuse={@asked = Wish { pattern: value }}
  />
  <p id="bag-status" role="status">{status(game.shop, @wish, game.order)}</p>
  if @wish is some(wish) and @preview is some(numbers) {
    <Exhibit pattern={wish.pattern} numbers={numbers}/>
  } else {
    <Heap
      cloth={@stock.cloth_at(@scraps)}
      marks={@scraps.map(number => game.marked.has(number))}
      if_empty="The bag is empty. Offcuts end up here."
    />
  }
  if game.order is not none or @preview is not none {
    <div class="row">
      if game.order is some(order) {
        <button
          aria-pressed={@wish?.order == order}
          on.click={@asked = Wish { pattern: order.pattern, order }}
        >
          "Sew for {words.whose([order])}"
        </button>
      }
      if @wish is some(wish) and @preview is not none {
        price = thread_price(wish.pattern)
        <button on.click={@asked = none}>"Back in the bag"</button>
        <button
          class="primary end"
          disabled={price > game.shop.purse}
          on.click={game.play(move_for(wish))}
        >
          "Sew it for {pence(price)}"
        </button>
      }
    </div>
  }
}

fn move_for(wish: Wish) -> Move {
  if wish.order is some(order) { :sew_order(order.villager) } else { :sew_patchwork(wish.pattern) }
}

fn status(shop: Shop, wish: Wish?, chosen: Order?) -> Text {
  if shop.is_closed { return words.refusal(:closed) }
  if wish is some(asked) { return describe(shop, asked) }
  order = chosen else {
    choices = if shop.open_orders().is_empty() { "a pattern" } else { "a pattern or an order" }
    return "Choose {choices} to see what the scraps would make."
  }

  scraps = shop.stock.scraps()
  count = scraps.count(number => shop.stock.garments[order.source].squares.has(number))
  "The cloth of {garment_number(order.source)} is marked: {count} of {scraps.size.with_noun("scrap", "scraps")}."
}

// Says what the scraps would make, or why they can't.
fn describe(shop: Shop, wish: Wish) -> Text {
  (pattern, source) = (wish.pattern, wish.order?.source)
  (needed, usable) = (pattern.square_count(), shop.stock.scraps_for(pattern, source: source).size)
  origin = source.map(id => "from {garment_number(id)}") else "from larger garments"
  numbers = shop.stock.patchwork_for(pattern, source: source) else {
    count = if usable == 0 { "none" } else { "{usable}" }
    return "A {pattern.noun()} needs {needed} scraps {origin}, and {count} will do."
  }

  var text = "The soundest {needed} scraps"
  if usable < shop.stock.scraps().size { text.add(" {origin}") }
  text.add(" make a {pattern.noun()}")
  if pattern != :patch {
    text.add(" of warmth {rent.warmth(pattern, shop.stock.cloth_at(numbers))}")
  }

  shortfall = thread_price(pattern) - shop.purse
  if shortfall > 0 {
    text.add(", but you're {pence(shortfall)} short for the thread")
  }

  (filled, too_cold) = prospects.orders_for(shop, pattern, numbers)
  if not filled.is_empty() { text.add(". It would fill {words.whose(filled)}") }
  if not too_cold.is_empty() { text.add(". It's too cold for {words.whose(too_cold)}") }
  text + "."
}
