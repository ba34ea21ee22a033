// Buying a bolt of wool.
import widgets/dialog
import ../art/fabric { Picture }
import ../game
import ../rules/calendar { turn_count }
import ../rules/cloth { Dye, Square }
import ../rules/patterns { Pattern }
import ../rules/shop { bolt_price }
import ../words { pence }
import ./open_at_top { OpenAtTop }

pub view Merchant(on.close) {
  live shortfall = bolt_price - game.shop.purse
  live seasons_left = turn_count - game.shop.turn
  live square_count = Pattern.bolt.square_count()

  <dialog.Dialog id="merchant" aria-labelledby="merchant-title" on.close={on.close()}>
    <OpenAtTop id="merchant"/>
    <h2 id="merchant-title">"The wool merchant"</h2>
    <p>
      "A bolt of {@square_count} squares is {pence(bolt_price)}, in any color. "
      if @shortfall > 0 {
        <strong>"You're {pence(@shortfall)} short."</strong>
      } else {
        <strong>"It has {@seasons_left.with_noun("season", "seasons")} to pay for itself."</strong>
      }
    </p>
    <div class="bolts">
      for dye in Dye.all {
        <button
          class="plain"
          disabled={@shortfall > 0}
          on.click={if game.play(:buy(dye)) { on.close() }}
        >
          <span>
            <Picture
              pattern={:bolt}
              cloth={List.filled(@square_count, Square { dye, place: :scrap_bag })}
            />
          </span>
          "Buy {dye.label}"
        </button>
      }
    </div>
    <footer><button autofocus on.click={on.close()}>"Not today"</button></footer>
  </dialog.Dialog>
}
