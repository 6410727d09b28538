// A board of first-in, first-out lanes between a car plant's paint shop and its assembly line.
import widgets/toasts
import ./views/advice_panel { AdvicePanel }
import ./views/notice { Notice }
import ./views/assembly { Assembly }
import ./views/attention { Attention }
import ./views/breach_dialog { BreachDialog }
import ./views/buffer { Buffer }
import ./views/carrying { CarriedCar }
import ./views/paint_shop { PaintShop }

view Page() {
  <div class="hall dark" on.keydown.escape={carrying.let_go()}>
    <main>
      <div class="floor">
        <PaintShop/>
        <Buffer/>
        <Notice/>
        <Assembly/>
      </div>
      <aside><AdvicePanel/><Attention/></aside>
    </main>
    <CarriedCar/>
    <BreachDialog/>
    <toasts.ToastList/>
  </div>
}
