import widgets/dialog
import widgets/toasts
import widgets/tooltips
import ./art/fabric { Textures }
import ./game
import ./rules/diary { Diary }
import ./rules/promises { is_everyone_served }
import ./views/ending { Ending }
import ./views/help { Help }
import ./views/returns { Returns }
import ./views/rooms { Rooms }
import ./views/signboard { Signboard }
import ./views/street { Street }

// A game is never erased unless the player has agreed to it.
claim before Diary.start_over(_, _, _) { dialog.confirm returned true }

// No season ends with a customer waiting unless the player has said yes.
claim before Diary.record(_, seen, move) {
  move != :end_season or is_everyone_served(seen) or dialog.confirm returned true
}

view Page() {
  var shows_help = false

  <div class="light page">
    <Textures/>
    <Signboard on.help={@shows_help = true}/>
    <main>
      if game.is_save_unreadable {
        <p class="alert warning" role="alert">
          "Your saved game couldn't be read, so this is a new one."
        </p>
      }
      if game.shop.is_closed { <Ending/> } else { <Street/> }
      <Rooms/>
    </main>
    if game.last_season is some(before) {
      <Returns before={before} on.close={game.close_returns()}/>
    }
    if @shows_help { <Help on.close={@shows_help = false}/> }
    <dialog.ConfirmDialog/>
    <toasts.ToastList/>
    <tooltips.Tooltips/>
  </div>
}
