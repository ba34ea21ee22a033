// The queue outside the shop. Each customer answers for the garment that's selected.
import ../art/fabric { Swatch }
import ../art/person { Person }
import ../art/scenery { Scenery }
import ../game
import ../rules/calendar { season_of }
import ../rules/prospects
import ../rules/rent { Quote, prize }
import ../rules/village { Customer }
import ../words { pence }

pub view Street() {
  <section class="street" aria-label="Customers">
    <div class="backdrop"><Scenery season={season_of(game.shop.turn)}/></div>
    <ul key={game.shop.turn} aria-label="The queue" tabindex="0">
      for customer in game.shop.customers() key customer.villager {
        <Caller customer={customer}/>
      }
    </ul>
  </section>
}

view Caller(customer: Customer) {
  live villager = customer.villager
  live deal = game.shop.deal_with(@villager)
  live cloth = @deal.map(deal => game.shop.stock.cloth_of(deal.garment)) else []

  <li id="caller-{@villager.name}">
    <div class="figure"><Person villager={@villager} wearing={@deal?.pattern} cloth={@cloth}/></div>
    <div class="ticket">
      if game.shop.order_of(@villager) is some(order) {
        <p class="ordered">{words.order_line(order)}</p>
      }
      <p><strong>{@villager.label}</strong> " the {@villager.trade}"</p>
      <p class="wish" data-tip="{@villager.label} pays extra for {@villager.favorite.label}.">
        "{customer.wants.label}, likes "
        <Swatch dye={@villager.favorite}/>
        <span class="sr-only">{@villager.favorite.label}</span>
      </p>
      <small>
        if customer.wants == :patch { "Buys it to keep" } else { {@villager.habit.warning} }
      </small>
      if @deal is some(deal) {
        <p class="answer receipt">
          <span class="paid">"Paid {pence(deal.pence)}"</span>
          <button
            class="take-back"
            aria-label="Take back from {@villager.label}"
            on.click={game.take_back(@villager)}
          >
            "Take back"
          </button>
        </p>
      } else if not game.shop.is_closed {
        <Answer customer={customer}/>
      }
    </div>
  </li>
}

view Answer(customer: Customer) {
  live name = customer.villager.label
  live objection = if game.in_hand is some(id) { game.shop.objection(customer, id) } else { none }
  live complaint = @objection.map(reason => words.objection(reason)) else "Waiting"

  if game.in_hand is some(id) and @objection is none {
    quote = game.shop.quote(customer, id)
    verb = if customer.wants == :patch { "Sell" } else { "Rent" }
    is_asked_for = game.shop.pattern_of(id) == customer.wants
    if game.shop.order_placed_by(customer.villager, id) is some(order) {
      <p class="would-order">
        "Would order a {order.pattern.noun()} for {words.when(game.shop, order.turn)}"
      </p>
    }
    <button
      class="answer"
      class.primary={is_asked_for}
      aria-label="{verb} to {@name} for {pence(quote.total())}{extras(quote).map(it => ", {it}").join("")}"
      data-tip={breakdown(quote, is_asked_for)}
      on.click={game.play(:serve(customer.villager, id))}
    >
      if is_asked_for {
        "{verb} for {pence(quote.total())}"
      } else {
        "Make do for {pence(quote.total())}"
      }
      if not extras(quote).is_empty() {
        <span class="extras">{extras(quote).join(", ")}</span>
      }
    </button>
  } else {
    <p class="answer">
      <span class="complaint">{@complaint}</span>
      if prospects.best_for(game.shop, customer) is some(best) {
        <button
          class="link"
          aria-label="Find one for {@name}"
          on.click={game.select(:garment(best))}
        >
          "Find one"
        </button>
      }
    </p>
  }
}

fn extras(quote: Quote) -> List<Text> {
  var found = List<Text>()
  if quote.fills is not none { found.push("doubled") }
  if quote.wins_prize { found.push("with the prize") }
  found
}

fn breakdown(quote: Quote, is_asked_for: Bool) -> Text {
  usual = quote.usual
  var text = "{if is_asked_for { "Full" } else { "Half" }} price is {pence(usual.price)}"
  if usual.off_for_wear > 0 { text.add(", less {pence(usual.off_for_wear)} for wear") }
  if usual.off_for_fading > 0 { text.add(", less {pence(usual.off_for_fading)} for fading") }
  if usual.for_color > 0 { text.add(", plus {pence(usual.for_color)} for the color") }
  if quote.fills is not none { text.add(", all doubled for the order") }
  if quote.wins_prize { text.add(", and {pence(prize)} more for the ninth life") }
  text + "."
}
