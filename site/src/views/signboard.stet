// The bar along the top: the date, the purse, and the buttons that move the game on.
import icons { Icon }
import ../game
import ../rules/calendar { Turn, date_of, forecast, season_of, turn_count }
import ../rules/shop { shop_price }
import ../words { pence }

pub view Signboard(on.help) {
  live turn = game.shop.turn

  <header>
    <h1>"Nine Lives " <em>"of a"</em> " Cloak"</h1>
    <div class="date">
      <p>
        <strong>{date_of(@turn)}</strong>
        <span class="wide-only">" · {forecast(@turn).title}"</span>
        " · "
        <b>"needs warmth {forecast(@turn).cold}"</b>
      </p>
      <div class="seasons" role="img" aria-label="Season {@turn + 1} of {turn_count}">
        for other in 0..turn_count {
          <span class="pip-{season_of(other).name}" class.to-come={other > @turn}></span>
        }
      </div>
    </div>
    <div class="savings">
      <p><strong id="purse">{pence(game.shop.purse)}</strong> " of {pence(shop_price)}"</p>
      <progress
        aria-label="Savings toward the shop"
        max={shop_price}
        value={game.shop.purse}
      ></progress>
    </div>
    <div class="buttons">
      <button class="quiet" on.click={on.help()}>"How to play"</button>
      <button class="quiet" disabled={not game.can_undo} on.click={game.undo()}>
        <Icon name={icons.undo_2}/>
        "Undo"
      </button>
      <button class="onward" disabled={game.shop.is_closed} on.click={game.end_season()}>
        "End {season_of(@turn).name}"
        <Icon name={icons.arrow_right}/>
      </button>
    </div>
  </header>
}
