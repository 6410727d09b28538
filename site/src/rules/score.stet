// How a shift has gone so far.
import ./shift { Shift }

// A car that goes over two limits counts as two breaches.
pub data Score { sent: Int, cars: Int, breaches: Int, late_cars: Int, idle_takts: Int }

pub fn of(shift: Shift) -> Score {
  sent = shift.releases.size
  Score {
    sent,
    cars: sent + shift.lanes.sum(lane => lane.cars().size) + shift.coming.size,
    breaches: shift.releases.sum(it => it.breaches.size),
    late_cars: shift.releases.count(it => it.car.lateness(it.takt) > 0),
    idle_takts: shift.takt - 1 - sent,
  }
}
