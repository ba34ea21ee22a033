import widgets/toasts
import ./art/fabric { Textures }
import ./views/rail { Rail }

view Page() {
  <div class="light page">
    <Textures/>
    <main>
      <div class="workshop"><Rail/></div>
    </main>
    <toasts.ToastList/>
  </div>
}
