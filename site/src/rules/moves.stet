// A controller's moves as values, so that they can be planned, saved and played back.
import json { Json }
import ./cars { Car, Option }
import ./holds { is_held }
import ./shift { Shift }

part moves_proof

// How long a car is held for when the controller reports its parts missing.
pub const reported_hold_takts = 6

pub type Move =
  | park(lane: Size)
  | release(lane: Size, accepted: List<Option>)
  | wait
  | hold(number: Int)
  | lift_hold(number: Int)
  | hold_open(number: Int)
  | repaint(number: Int)

pub Move is Json

// The lane and the breaches of each release that has been made.
pub spec fn sent(shift: Shift) -> [(Size, List<Option>)] {
  shift.releases.map(it => (it.lane, it.breaches))
}

// The same, of each release that these moves ask for.
pub spec fn asked(moves: [Move]) -> [(Size, List<Option>)] {
  moves.flat_map(move => if move is :release(lane, accepted) { [(lane, accepted)] } else { [] })
}

pub fn Move.make(self, edit shift: Shift) {
  // Only a release sends a car, and it breaches just the limits that the move names.
  claim if succeeds { sent(shift) == sent(old shift) + asked([self]) }
  claim if self is :release(lane, accepted) {
    succeeds
      == old (shift.can_release(lane) and accepted == shift.breaches(shift.lanes[lane].cars()[0]))
  }

  claim if self is :park(lane) {
    succeeds == old shift.can_park(lane)
      and (fails
        or shift.lanes[lane].cars() == old shift.lanes[lane].cars() + [old shift.coming[0]])
  }

  claim if self is :wait { succeeds == old shift.must_wait() }
  claim if fails { identical(shift, old shift) }

  // No move frees a car, unless it's the one that lifts that car's hold.
  claim every number: Int, takt: Int {
    if is_held(old shift.holds, number, takt) and self != :lift_hold(number) {
      is_held(shift.holds, number, takt)
    }
  }

  claim if self is :hold(number) {
    succeeds and every takt in shift.takt..shift.takt + reported_hold_takts {
      is_held(shift.holds, number, takt)
    }
  }

  claim if self is :hold_open(number) {
    succeeds and every takt: Int { takt < shift.takt or is_held(shift.holds, number, takt) }
  }

  claim if self is :lift_hold(number) { succeeds and not is_held(shift.holds, number, shift.takt) }

  claim if self is :repaint(number) { succeeds == (old shift.lane_led_by(number) is not none) }
  claim every number: Int { shift.copies_of(number) == old shift.copies_of(number) }

  match self {
    :park(lane) => shift.park(lane)
    :release(lane, accepted) => shift.release(lane, accepted)
    :wait => shift.wait()
    :hold(number) => shift.hold(number, reported_hold_takts)
    :hold_open(number) => shift.hold_open(number)
    :lift_hold(number) => shift.lift_hold(number)
    :repaint(number) => shift.repaint(number)
  }
}
