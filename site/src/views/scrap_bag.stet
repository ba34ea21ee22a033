// The scrap bag, whose squares can be sewn into patchwork.
import ../game
import ../rules/orders { Order }
import ../rules/patterns { Pattern, cuttable }
import ../rules/previews { Preview }
import ../rules/shop { Move, Shop, thread_price }
import ../words { garment_number, pence, whose }
import ./stage { Exhibit, Heap }
import ./tray { Tray }

// What the player has asked to see. A pattern from the tray is for no order.
data Wish { pattern: Pattern, order: Order? = none }

fn Wish.move(self) -> Move {
  if @order is some(order) { :sew_order(order.villager) } else { :sew_patchwork(@pattern) }
}

// How many of the scraps will do.
fn Wish.usable(self, shop: Shop) -> Int {
  shop.stock.scraps_for(@pattern, source: @order?.source).size
}

// Which scraps those are.
fn Wish.origin(self) -> Text {
  @order.map(order => "from {garment_number(order.source)}") else "from larger garments"
}

pub view ScrapBag() {
  var asked: Wish? = none

  // A wish for an order lasts only while that order is chosen.
  live wish = if @asked is some(asked) and (asked.order is none or asked.order == game.order) {
    some(asked)
  } else {
    none
  }

  live stock = game.shop.stock
  live scraps = @stock.scraps()
  live available = cuttable.filter(
    pattern => @stock.patchwork_for(pattern) is not none and not game.shop.is_closed
  )
  live preview = if @wish is some(wish) and not game.shop.is_closed {
    previews.of_patchwork(game.shop, wish.pattern, wish.order?.source)
  } else {
    none
  }

  <Tray
    available={@available}
    chosen={@available.first_where(pattern => @wish == Wish { pattern })}
    on.choose={@asked = Wish { pattern: value }}
    on.refuse={@asked = Wish { pattern: value }}
  />
  <p id="bag-status" role="status">{status(game.shop, @wish, @preview, game.order)}</p>
  if @preview is some(preview) {
    <Exhibit pattern={preview.pattern} numbers={preview.squares}/>
  } else {
    <Heap
      cloth={@stock.cloth_at(@scraps)}
      marks={@scraps.map(number => game.marked.has(number))}
      if_empty="The bag is empty. Offcuts end up here."
    />
  }
  if game.order is not none or @preview is not none {
    <div class="row">
      if game.order is some(order) {
        <button
          aria-pressed={@wish?.order == order}
          on.click={@asked = Wish { pattern: order.pattern, order }}
        >
          "Sew for {whose([order])}"
        </button>
      }
      if @wish is some(wish) and @preview is not none {
        price = thread_price(wish.pattern)
        <button on.click={@asked = none}>"Back in the bag"</button>
        <button
          class="primary end"
          disabled={price > game.shop.purse}
          on.click={game.play(wish.move())}
        >
          "Sew it for {pence(price)}"
        </button>
      }
    </div>
  }
}

fn status(shop: Shop, wish: Wish?, preview: Preview?, chosen: Order?) -> Text {
  if shop.is_closed { return words.refusal(:closed) }
  if wish is some(asked) {
    return if preview is some(made) { describe(shop, asked, made) } else { shortage(shop, asked) }
  }

  order = chosen else {
    choices = if shop.open_orders().is_empty() { "a pattern" } else { "a pattern or an order" }
    return "Choose {choices} to see what the scraps would make."
  }

  scraps = shop.stock.scraps()
  count = scraps.count(number => shop.stock.garments[order.source].squares.has(number))
  "The cloth of {garment_number(order.source)} is marked: {count} of {scraps.size.with_noun("scrap", "scraps")}."
}

fn shortage(shop: Shop, wish: Wish) -> Text {
  (pattern, usable) = (wish.pattern, wish.usable(shop))
  count = if usable == 0 { "none" } else { "{usable}" }
  "A {pattern.noun()} needs {pattern.square_count()} scraps {wish.origin()}, and {count} will do."
}

fn describe(shop: Shop, wish: Wish, preview: Preview) -> Text {
  shortfall = thread_price(preview.pattern) - shop.purse
  leaves_some_out = wish.usable(shop) < shop.stock.scraps().size

  var text = "The soundest {preview.squares.size} scraps"
  if leaves_some_out { text.add(" {wish.origin()}") }
  text.add(" make a {preview.pattern.noun()}")
  if preview.pattern != :patch { text.add(" of warmth {preview.warmth}") }
  if shortfall > 0 {
    text.add(", but you're {pence(shortfall)} short for the thread")
  }

  if not preview.fills.is_empty() { text.add(". It would fill {whose(preview.fills)}") }
  if not preview.too_cold_for.is_empty() {
    text.add(". It's too cold for {whose(preview.too_cold_for)}")
  }

  text + "."
}
