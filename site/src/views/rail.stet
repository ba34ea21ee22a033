// The shop's garments, to choose one from.
import ../art/fabric { MarkIcon, Picture }
import ../game
import ../rules/shop { bolt_price }
import ../words
import ./merchant { Merchant }

pub view Rail() {
  live wardrobe = game.shop.wardrobe()

  <section class="panel rail" aria-labelledby="rail-title">
    <h2 id="rail-title">"The rail"</h2>
    <ul tabindex="-1">
      for id in @wardrobe {
        <li><Hanger id={id}/></li>
      }
    </ul>
    if @wardrobe.is_empty() {
      <p class="muted">"Nothing but bare hangers."</p>
    }
    <Stores/>
  </section>
}

view Stores() {
  var is_buying = false

  <div class="stores">
    <button
      id="scraps"
      aria-pressed={game.selection == :scrap_bag}
      on.click={game.select(:scrap_bag)}
    >
      "Scrap bag: {game.shop.stock.scraps().size}"
    </button>
    <button
      id="waste"
      aria-pressed={game.selection == :waste_pile}
      on.click={game.select(:waste_pile)}
    >
      "Waste pile: {game.shop.stock.waste().size}"
    </button>
    <button disabled={game.shop.is_closed} on.click={@is_buying = true}>
      "Buy wool, {words.pence(bolt_price)} a bolt"
    </button>
  </div>
  if @is_buying { <Merchant on.close={@is_buying = false}/> }
}

view Hanger(id: Int) {
  live deal = game.shop.deal_for(id)
  live pattern = game.shop.pattern_of(id)
  live marked = game.shop.stock.garments[id].squares.count(number => game.marked.has(number))

  <button
    class="plain hanger"
    class.away={@deal is not none}
    aria-label={words.garment_name(game.shop, id)}
    aria-describedby="state-{id} holds-{id}"
    aria-pressed={game.selection == :garment(id)}
    on.click={game.select(:garment(id))}
  >
    <span class="thumb"><Picture pattern={@pattern} cloth={game.shop.stock.cloth_of(id)}/></span>
    <strong>{@pattern.label}</strong>
    <span class="number">{words.garment_number(id)}</span>
    <small id="state-{id}">
      match @deal {
        some(deal) if @pattern == :patch => "sold to {deal.villager.label}"
        some(deal) => "with {deal.villager.label}"
        none if @pattern == :patch => "for sale"
        none => "warmth {game.shop.warmth_of(id)}"
      }
    </small>
    <span id="holds-{id}" class="holds" hidden={@marked == 0}>
      if @marked > 0 {
        <MarkIcon/>
        "{@marked}"
        <span class="sr-only">" of its squares are for the chosen order"</span>
      }
    </span>
  </button>
}
