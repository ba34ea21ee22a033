import widgets/toasts
import widgets/tooltips
import ./art/fabric { Textures }
import ./views/bench { Bench }
import ./views/label { Label }
import ./views/rail { Rail }
import ./views/signboard { Signboard }
import ./views/street { Street }
import ./game

view Page() {
  <div class="light page">
    <Textures/>
    <Signboard/>
    <main>
      <Street/>
      <div class="workshop">
        <Rail/>
        <Bench/>
        if game.selection is :garment(id) { <Label id={id}/> }
      </div>
    </main>
    <toasts.ToastList/>
    <tooltips.Tooltips/>
  </div>
}
