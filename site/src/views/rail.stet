// The shop's garments, to choose one from.
import ../art/fabric { Picture }
import ../game
import ../words

pub view Rail() {
  live away = game.shop.deals.filter(deal => deal.turn == game.shop.turn).map(deal => deal.garment)

  <section class="panel rail" aria-labelledby="rail-title">
    <h2 id="rail-title">"The rail"</h2>
    <ul tabindex="-1">
      for id in (game.shop.rail() + @away).sorted() {
        <li><Hanger id={id}/></li>
      }
    </ul>
    if game.shop.rail().is_empty() and @away.is_empty() {
      <p class="muted">"Nothing but bare hangers."</p>
    }
  </section>
}

view Hanger(id: Int) {
  live deal = game.shop.deal_for(id)
  live pattern = game.shop.pattern_of(id)

  <button
    class="plain hanger"
    class.away={@deal is not none}
    aria-label={words.garment_name(game.shop, id)}
    aria-describedby="state-{id}"
    aria-pressed={game.selection == :garment(id)}
    on.click={game.select(:garment(id))}
  >
    <span class="thumb"><Picture pattern={@pattern} cloth={game.shop.stock.cloth_of(id)}/></span>
    <strong>{@pattern.label}</strong>
    <small id="state-{id}">
      match @deal {
        some(deal) if @pattern == :patch => "sold to {deal.villager.label}"
        some(deal) => "with {deal.villager.label}"
        none if @pattern == :patch => "for sale"
        none => "warmth {game.shop.warmth_of(id)}"
      }
    </small>
  </button>
}
