// A board of first-in, first-out lanes between a car plant's paint shop and its assembly line.
import widgets/toasts
import widgets/tooltips
import ./commands
import ./session
import ./views/advice_panel { AdvicePanel }
import ./views/assembly { Assembly }
import ./views/attention { Attention }
import ./views/breach_dialog { BreachDialog }
import ./views/buffer { Buffer }
import ./views/carrying { CarriedCar }
import ./views/help { Help }
import ./views/log { Log }
import ./views/new_shift { NewShift }
import ./views/notice { Notice }
import ./views/paint_shop { PaintShop }
import ./views/report { Report }
import ./views/top_bar { TopBar }

view Page() {
  <div class="hall dark" on.keydown={commands.press(event)}>
    <TopBar/>
    if session.shift.is_over() {
      <main class="floor summary"><Report/><Assembly/><Log/></main>
    } else {
      <main class="board">
        <div class="floor"><PaintShop/><Buffer/><Notice/><Assembly/></div>
        <aside><AdvicePanel/><Attention/></aside>
      </main>
    }
    <CarriedCar/>
    <BreachDialog/>
    if commands.dialog == :help { <Help/> }
    if commands.dialog == :new_shift { <NewShift/> }
    <toasts.ToastList/>
    <tooltips.Tooltips/>
  </div>
}
