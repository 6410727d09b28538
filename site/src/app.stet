// A board of first-in, first-out lanes between a car plant's paint shop and its assembly line.
import extra/undo
import widgets/toasts
import widgets/tooltips
import ./advice
import ./commands
import ./rules/logbook { Logbook }
import ./session
import ./views/advice_panel { AdvicePanel }
import ./views/assembly { Assembly }
import ./views/attention { Attention }
import ./views/breach_dialog { BreachDialog }
import ./views/buffer { Buffer }
import ./views/carrying { CarriedCar }
import ./views/hand_over { HandOver }
import ./views/help { Help }
import ./views/log { Log }
import ./views/new_shift { NewShift }
import ./views/notice { Notice }
import ./views/paint_shop { PaintShop }
import ./views/parked_car
import ./views/report { Report }
import ./views/top_bar { TopBar }

// A breach is shown before the release. The rules refuse one that the move doesn't name, so these
// claims say who may name it. They cover every handler and task, including any that's added later.
claim before session.with_move(move) {
  if move is :release(lane, accepted) and not accepted.is_empty() {
    any session.take_warning() returned some(shown) {
      shown.lane == lane and shown.breaches == accepted
    }
  }
}

// Only one button can take up a warning, and only the dialog that shows the warning has it.
claim never uses session.take_warning except [session.accept_breach]
claim never uses session.accept_breach except [breach_dialog.ReleaseAnyway]
claim never uses breach_dialog.ReleaseAnyway except [BreachDialog]

// Only the two views with a button for it can lift a hold, so advice, autoplay and keys can't.
claim never uses session.lift_hold except [attention.HeldCar, parked_car.ParkedCar]

// Only the button in a parked car's details can repaint it, so advice, autoplay and keys can't.
claim never uses session.repaint except [parked_car.RepaintButton]

// What's saved is a new shift with the chosen setup, the last one with one more move, or what undo
// or redo brought back.
claim before session.switch_to(logbook) {
  (any NewShift.chosen() returned some(setup) { logbook == Logbook { setup } })
    or (any session.same_setup() returned setup { logbook == Logbook { setup } })
    or (any session.with_move(_) returned longer { logbook == longer })
    or (any undo.History<Logbook>.undo(_, restored) returned true { logbook == restored })
    or (any undo.History<Logbook>.redo(_, restored) returned true { logbook == restored })
}

// Nothing goes round `with_move` to put a move in the logbook, or in one that undo would bring
// back.
claim never uses session.keep except [session.make, session.accept_breach, session.begin]
claim never uses session.switch_to except [session.keep, session.undo, session.redo]
claim never uses undo.History.record except [session.keep]
claim never uses undo.History.change
claim never uses Storage.set except [session.switch_to, advice.set_shown]

view Page() {
  <div class="hall dark" on.keydown={commands.press(event)}>
    <TopBar/>
    if session.shift.is_over() {
      <main class="floor summary"><Report/><Assembly/><Log/></main>
    } else {
      <main class="board">
        <div class="floor"><PaintShop/><Buffer/><Notice/><Assembly/></div>
        <aside><AdvicePanel/><Attention/></aside>
      </main>
    }
    <CarriedCar/>
    <BreachDialog/>
    if commands.dialog == :help { <Help/> }
    if commands.dialog == :new_shift { <NewShift/> }
    if commands.dialog == :hand_over { <HandOver/> }
    <toasts.ToastList/>
    <tooltips.Tooltips/>
  </div>
}
