// A controller's moves as values, so that they can be planned, saved and played back.
import json { Json }
import ./cars { Option }
import ./holds { is_held }
import ./orders
import ./setup { Setup }
import ./shift { Shift }

// How long a car is held for when the controller reports its parts missing.
pub const reported_hold_takts = 6

pub type Move =
  | park(lane: Size)
  | release(lane: Size, accepted: List<Option>)
  | wait
  | hold(number: Int)
  | lift_hold(number: Int)

pub Move is Json

pub fn Move.make(self, edit shift: Shift) {
  // No move frees a car, unless it's the one that lifts that car's hold.
  claim every number: Int, takt: Int {
    if is_held(old shift.holds, number, takt) and self != :lift_hold(number) {
      is_held(shift.holds, number, takt)
    }
  }

  claim if self is :hold(number) {
    succeeds and every takt in shift.takt..shift.takt + reported_hold_takts {
      is_held(shift.holds, number, takt)
    }
  }

  claim if self is :lift_hold(number) { succeeds and not is_held(shift.holds, number, shift.takt) }

  match self {
    :park(lane) => shift.park(lane)
    :release(lane, accepted) => shift.release(lane, accepted)
    :wait => shift.wait()
    :hold(number) => shift.hold(number, reported_hold_takts)
    :lift_hold(number) => shift.lift_hold(number)
  }
}

// This is all that's saved of a shift. The board is rebuilt by making the moves again, so even
// storage that was edited by hand can't break a rule.
pub data Logbook { setup: Setup = Setup {}, moves: List<Move> = [] }

pub Logbook is Json

pub fn Logbook.replay(self) -> Shift {
  var shift = orders.begin_shift(@setup)
  for move in @moves { move.make(edit shift) }
  shift
}

// Returns none if the text isn't a logbook, or has a move that the rules refuse.
pub fn read_logbook(text: Str) -> Logbook? {
  logbook = try json.try_decode<Logbook>(text)
  _ = logbook.replay() catch _ { return none }
  logbook
}

test "a logbook reads back, unless one of its moves is impossible" {
  fair = Logbook { moves: [:park(4), :hold(110), :lift_hold(110)] }
  expect read_logbook(json.encode(fair)) == fair
  expect read_logbook(json.encode(Logbook { moves: [:park(4), :park(4)] })) is none
  expect read_logbook(`{"setup":{"lanes":0}}`) is none
}
