import widgets/dialog
import widgets/toasts
import widgets/tooltips
import ./art/fabric { Textures }
import ./game
import ./views/ending { Ending }
import ./views/returns { Returns }
import ./views/rooms { Rooms }
import ./views/signboard { Signboard }
import ./views/street { Street }

view Page() {
  <div class="light page">
    <Textures/>
    <Signboard/>
    <main>
      if game.shop.is_closed { <Ending/> } else { <Street/> }
      <Rooms/>
    </main>
    if game.last_season is some(before) {
      <Returns before={before} on.close={game.close_returns()}/>
    }
    <dialog.ConfirmDialog/>
    <toasts.ToastList/>
    <tooltips.Tooltips/>
  </div>
}
