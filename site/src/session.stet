// The shift that's being worked, which is saved in the browser after every move.
import storage
import extra/undo { History }
import widgets/toasts
import ./rules/cars { Car, Option }
import ./rules/lanes { letter }
import ./rules/logbook { Logbook, read_logbook }
import ./rules/moves { Move }
import ./rules/setup { Setup }
import ./rules/shift { Refusal }

// A release that would breach these limits, and is waiting for the controller's answer.
pub data Warning { lane: Size, car: Car, breaches: List<Option> }

pub var warning: Warning? = none
pub var changes_by_other_tabs = 0
var history = History<Logbook>.new()

live store =
  storage.slot("shift", Logbook {}, from_text: read_logbook, on.outside_change: start_afresh())

pub live setup = @store.value.setup
pub live shift = @store.value.replay() catch _ { panic("a logbook is checked before it's kept") }
pub live moves_made = @store.value.moves
pub live can_undo = @history.can_undo()
pub live can_redo = @history.can_redo()

// A warning is always about the car that its answer would release, on the board as it is now.
tested claim if @warning is some(shown) {
  @shift.can_release(shown.lane)
    and shown.car == @shift.lanes[shown.lane].cars()[0]
    and shown.breaches == @shift.breaches(shown.car)
}

task report_unreadable {
  run while @store.is_unreadable

  words = "The saved shift couldn't be read, so it has been set aside."
  toasts.show(words, kind: :error, duration: 0s)
}

// Another tab has changed the board, so the warning and the undo steps no longer fit it.
fn start_afresh() {
  @warning = none
  @history.clear()
  @changes_by_other_tabs += 1
}

// A warning is about one car on one board, so it goes whenever the board changes.
fn switch_to(logbook: Logbook) {
  claim @warning is none

  // If another tab has saved something that this one hadn't heard of, that stays and is shown.
  seen = copy @store.value
  is_saved = @store.change(saved => {
    is_as_seen = saved == seen
    if is_as_seen { saved = copy logbook }
    is_as_seen
  })

  if not is_saved {
    toasts.show("Another tab has changed the board, so that wasn't done.", kind: :warning)
  }

  @warning = none
}

fn keep(logbook: Logbook) {
  @history.record(@store.value)
  switch_to(logbook)
}

pub fn begin(setup: Setup) { keep(Logbook { setup }) }

// The setup for working this shift again.
pub fn same_setup() -> Setup {
  claim result == old @setup

  @setup
}

pub fn undo() {
  var logbook = copy @store.value
  if @history.undo(edit logbook) { switch_to(logbook) }
}

pub fn redo() {
  var logbook = copy @store.value
  if @history.redo(edit logbook) { switch_to(logbook) }
}

// The logbook with one more move. It fails if the rules refuse that move.
fn with_move(move: Move) -> Logbook {
  claim if succeeds {
    result.setup == old @setup and result.moves == old @store.value.moves + [move]
  }

  logbook = Logbook { setup: @setup, moves: @store.value.moves + [move] }
  _ = logbook.replay()
  logbook
}

fn make(move: Move) { keep(with_move(move)) }

pub fn park(lane: Size) {
  make(:park(lane)) catch refusal { explain(refusal, lane) }
}

// The rules refuse a release whose breaches aren't named. None are named here, so a car that would
// breach a limit stays where it is, and the warning goes up.
pub fn ask_to_release(lane: Size) {
  make(:release(lane, [])) catch refusal {
    if refusal != :breach_not_accepted { return explain(refusal, lane) }
    car = @shift.lanes[lane].cars()[0]
    @warning = Warning { lane, car, breaches: @shift.breaches(car) }
  }
}

// A warning can be answered only once.
fn take_warning() -> Warning? {
  claim result == old @warning and @warning is none

  replace(edit @warning, none)
}

// The logbook with the release that the warning is about, and no other move.
fn with_answer() -> Logbook? {
  claim with_move.calls.size <= 1
  claim before with_move(move) {
    old @warning is some(shown) and move == :release(shown.lane, shown.breaches)
  }

  shown = try take_warning()
  with_move(:release(shown.lane, shown.breaches)) catch refusal {
    explain(refusal, shown.lane)
    none
  }
}

pub fn accept_breach() {
  // app.stet says where a saved logbook can come from. These leave only the answer.
  claim never uses with_move except [with_answer]
  claim never uses same_setup
  claim never uses History.undo
  claim never uses History.redo

  if with_answer() is some(logbook) { keep(logbook) }
}

pub fn keep_back() { @warning = none }

pub fn wait() {
  make(:wait) catch refusal { explain(refusal) }
}

pub fn hold(number: Int) {
  make(:hold(number)) catch refusal { explain(refusal) }
}

pub fn hold_open(number: Int) {
  make(:hold_open(number)) catch refusal { explain(refusal) }
}

pub fn lift_hold(number: Int) {
  make(:lift_hold(number)) catch refusal { explain(refusal) }
}

pub fn repaint(number: Int) {
  make(:repaint(number)) catch refusal { explain(refusal) }
}

fn explain(refusal: Refusal, lane: Size = 0) {
  name = "Lane {letter(lane)}"
  words = match refusal {
    :no_such_lane => "{name} isn't part of this buffer."
    :no_car_arrived => "No car is at the gate."
    :lane_full => "{name} is full."
    :lane_empty => "{name} is empty."
    :car_held => "{name}'s front car is held for missing parts."
    :breach_not_accepted => "{name}'s front car would breach a limit."
    :can_still_move => "The line only waits when no car can move."
    :not_at_front => "A car can be repainted only from the front of its lane."
  }

  toasts.show(words, kind: :warning, duration: 3s)
}
