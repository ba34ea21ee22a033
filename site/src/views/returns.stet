// The end of a season: what came back, and in what state.
import widgets/dialog
import ../art/fabric { Picture }
import ../game
import ../rules/calendar { forecast, season_of }
import ../rules/rent
import ../rules/shop { Deal, Shop }
import ../rules/village { Habit }
import ../words { pence }
import ./open_at_top { OpenAtTop }

table excuses(habit: Habit) -> List<Text> {
  :carrying => ["The loads get heavier every year.", "It only rubbed a bit on top.", "Blame the straps."]
  :wading   => ["The ford was deeper than it looked.", "Most of that mud will brush off.", "It did trail a little."]
  :snagging => ["I think that was there already.", "There was a nail. Well, several.", "Don't hold it up to the light."]
  :careful  => ["I folded it every night.", "I kept it in lavender.", "I was sorry to part with it."]
}

// `before` is the shop as it was on the season's last day.
pub view Returns(before: Shop, on.close) {
  live deals = before.deals.filter(deal => deal.turn == before.turn)
  live rentals = @deals.filter(deal => deal.pattern != :patch)
  live turn = game.shop.turn

  <dialog.AlertDialog
    id="returns"
    class="roomy"
    aria-labelledby="returns-title"
    on.close={on.close()}
  >
    <OpenAtTop id="returns"/>
    <h2 id="returns-title">"{season_of(before.turn).label} is over"</h2>
    <p>
      "You served {@deals.size} of {before.customers().size} customers, "
      "and took {pence(@deals.sum(deal => deal.pence))}."
    </p>
    <ul>
      for deal in @rentals key deal.garment { <Returned deal={deal} before={before}/> }
    </ul>
    <footer>
      if not game.shop.is_closed {
        <p>
          "Next: "
          <strong>{forecast(@turn).title}</strong>
          ", which needs warmth {forecast(@turn).cold}."
        </p>
      }
      <button class="primary" autofocus on.click={on.close()}>
        if game.shop.is_closed { "Count the purse" } else { "Open for {season_of(@turn).name}" }
      </button>
    </footer>
  </dialog.AlertDialog>
}

view Returned(deal: Deal, before: Shop) {
  (id, sayings) = (deal.garment, excuses(deal.villager.habit))
  (lent, returned) = (before.stock.cloth_of(id), game.shop.stock.cloth_of(id))

  <li>
    <div class="aging">
      <div><Picture pattern={deal.pattern} cloth={returned}/></div>
      <div class="as-lent"><Picture pattern={deal.pattern} cloth={lent}/></div>
    </div>
    <strong>{words.garment_name(before, id)}</strong>
    <small class="change">"Warmth {before.warmth_of(id)} → {game.shop.warmth_of(id)}"</small>
    <small class="change">"Worn {rent.average_wear(lent)}% → {rent.average_wear(returned)}%"</small>
    <q>{sayings[(Int(deal.villager) + deal.turn) % sayings.size]}</q>
    <small>{deal.villager.label}</small>
  </li>
}
