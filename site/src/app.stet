import widgets/dialog
import widgets/toasts
import widgets/tooltips
import ./art/fabric { Textures }
import ./game
import ./views/bench { Bench }
import ./views/label { Label }
import ./views/rail { Rail }
import ./views/returns { Returns }
import ./views/signboard { Signboard }
import ./views/street { Street }
import ./views/tally { Stocktaking }

view Page() {
  <div class="light page">
    <Textures/>
    <Signboard/>
    <main>
      <Street/>
      <div class="workshop">
        <Rail/>
        <Bench/>
        if game.selection is :garment(id) { <Label id={id}/> } else { <Stocktaking/> }
      </div>
    </main>
    if game.last_season is some(before) {
      <Returns before={before} on.close={game.close_returns()}/>
    }
    <dialog.ConfirmDialog/>
    <toasts.ToastList/>
    <tooltips.Tooltips/>
  </div>
}
