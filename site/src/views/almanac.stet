// Who's expected in the coming year, so that the player can choose what to keep and what to cut.
import ../art/fabric { Swatch }
import ../art/scenery { Scenery }
import ../game
import ../rules/calendar { Turn, date_of, forecast, season_of, seasons_foreseen, turn_count }
import ../rules/village
import ../words

pub view Almanac() {
  live next = game.shop.turn + 1

  <div class="almanac">
    for turn in @next..min(@next + seasons_foreseen, turn_count) { <Outlook turn={turn}/> }
    if @next == turn_count {
      <p class="panel">"The almanac ends with the last harvest."</p>
    }
  </div>
}

view Outlook(turn: Turn) {
  <section class="panel">
    <div class="vignette"><Scenery season={season_of(turn)}/></div>
    <h2>{date_of(turn)}</h2>
    <p>"{forecast(turn).title} · " <strong>"needs warmth {forecast(turn).cold}"</strong></p>
    <ul>
      for customer in village.customers(game.shop.seed, turn) key customer.villager {
        <li>
          <Swatch dye={customer.villager.favorite}/>
          <span class="wish">"{customer.villager.label}: {customer.wants.noun()}"</span>
          <span class="sr-only">"Likes {customer.villager.favorite.label}"</span>
          <b>{words.pence(customer.wants.price)}</b>
          <p class="notes">
            <span class="habit">{customer.villager.habit.warning}</span>
            if game.shop.order_of(customer.villager) is some(order) and order.turn == turn {
              <span class="ordered">{words.order_line(order)}</span>
            }
          </p>
        </li>
      }
    </ul>
  </section>
}
