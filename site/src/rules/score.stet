// How a shift has gone so far.
import ./shift { Shift }

// A car that goes over two limits counts as two breaches.
pub data Score { sent: Int, cars: Int, breaches: Int, late_cars: Int, idle_takts: Int }

pub fn of(shift: Shift) -> Score {
  sent = shift.releases.size
  Score {
    sent,
    cars: sent + shift.lanes.sum(lane => lane.cars().size) + shift.coming.size,
    breaches: shift.releases.sum(it => it.breaches.size),
    late_cars: shift.releases.count(it => it.car.lateness(it.takt) > 0),
    idle_takts: shift.takt - 1 - sent,
  }
}

// Breaches matter most, then a line that stands still, and then late cars.
pub fn Score.beats(self, other: Score) -> Bool {
  (@breaches, @idle_takts, @late_cars) < (other.breaches, other.idle_takts, other.late_cars)
}

test "fewer breaches beat any number of late cars" {
  tidy = Score { sent: 9, cars: 9, breaches: 1, late_cars: 9, idle_takts: 0 }
  expect tidy.beats(Score { ..tidy, breaches: 2, late_cars: 0 })
  expect Score { ..tidy, late_cars: 8 }.beats(tidy) and not tidy.beats(tidy)
}
