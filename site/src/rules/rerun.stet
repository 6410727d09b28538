// Works a finished shift's cars again, for the report's comparisons.
import ./adviser
import ./moves { Move }
import ./opening
import ./setup { Setup }
import ./shift { Shift }

// The takt in which the controller lifted one of the sheet's open holds.
pub data Lift { number: Int, takt: Int }

// A shift's holds keep their order, so those that it began with come first.
pub fn lifts(setup: Setup, worked: Shift) -> List<Lift> {
  var found = List<Lift>()
  for at, hold in opening.begin_shift(setup).holds {
    if hold.is_open() and worked.holds[at].until is some(takt) {
      found.push(Lift { number: hold.number, takt })
    }
  }

  found
}

// Whether these moves changed a hold in a way that a rerun doesn't follow.
pub fn changes_holds(moves: [Move], lifts: [Lift]) -> Bool {
  moves.any(move => match move {
    :hold(_) | :hold_open(_) => true
    :lift_hold(number) => not lifts.any(lift => lift.number == number)
    else => false
  })
}

// Each hold stays open until its takt, so the adviser knows no more of it than the controller did.
// The lifts that are still to come are kept latest first.
pub type Rerun { pub readonly shift: Shift, lifts: List<Lift> }

pub fn Rerun.new(shift: Shift, lifts: [Lift]) -> Rerun {
  Rerun { shift, lifts: lifts.sorted_by(lift => -lift.takt) }
}

// Makes the next move that's a choice, as the adviser would. Returns false if there's none.
pub fn Rerun.take_turn(edit self) -> Bool {
  @wait_for_a_move()
  adviser.take_turn(edit @shift)
}

// With one place there's nothing to choose, so this needs no adviser.
pub fn work_without_buffer(setup: Setup, lifts: [Lift]) -> Shift {
  var rerun = Rerun(opening.begin_without_buffer(setup), lifts)
  while rerun.pass_car_on() {}
  rerun.shift
}

fn Rerun.pass_car_on(edit self) -> Bool {
  @wait_for_a_move()
  move: Move = if @shift.can_release(0) {
    :release(0, @shift.breaches(@shift.lanes[0].cars()[0]))
  } else if @shift.can_park(0) {
    :park(0)
  } else {
    return false
  }

  move.make(edit @shift) catch _ { panic("the rules allow a move that can be made") }
  true
}

fn Rerun.wait_for_a_move(edit self) {
  loop {
    while @lifts.last() is some(lift) and lift.takt <= @shift.takt {
      @shift.lift_hold(lift.number)
      _ = @lifts.pop()
    }

    if not @shift.must_wait() or (@lifts.is_empty() and @shift.needs_lift()) { return }
    @shift.wait() catch _ { panic("the line can always wait when it must") }
  }
}
