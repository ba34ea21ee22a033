import widgets/toasts
import widgets/tooltips
import ./art/fabric { Textures }
import ./views/rail { Rail }
import ./views/signboard { Signboard }
import ./views/street { Street }

view Page() {
  <div class="light page">
    <Textures/>
    <Signboard/>
    <main>
      <Street/>
      <div class="workshop"><Rail/></div>
    </main>
    <toasts.ToastList/>
    <tooltips.Tooltips/>
  </div>
}
