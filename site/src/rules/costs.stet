// How the adviser weighs one harm against another. The numbers were tuned by playing many shifts.
import ./cars { Car, Option }
import ./lanes { Lane }
import ./shift { Shift }

const per_breach = 300
const per_idle_takt = 150
const per_late_takt = 10

// For each takt by which a car is more urgent than one that's ahead of it in its lane.
const per_takt_out_of_order = 3

// For each car's worth of room that a waiting option will need on the line.
const per_option_room = 25

// The harm that's been done since `start`, plus a guess at what's in store for the waiting cars.
pub fn cost(shift: Shift, start: Int) -> Int {
  idle_takts = shift.takt - start - shift.releases.size
  var total = idle_takts * per_idle_takt
  for release in shift.releases {
    // A later breach costs a little less, since a better way may have turned up by then.
    total += release.breaches.size * (per_breach - 10 * (release.takt - start))
    total += release.car.lateness(release.takt) * per_late_takt
  }

  total + shift.lanes.sum(lane => trouble_in(lane, shift))
}

fn trouble_in(lane: Lane, shift: Shift) -> Int {
  var total = 0, earliest = shift.takt, latest_due = 0
  for car in lane.cars() {
    if shift.hold_on(car) is some(hold) { earliest = max(earliest, hold.until) }
    latest_due = max(latest_due, car.due)
    total += car.lateness(earliest) * per_late_takt
    total += (max(latest_due, earliest) - car.due) * per_takt_out_of_order
    total += option_room(car, shift) * per_option_room
    earliest += 1
  }

  total
}

fn option_room(car: Car, shift: Shift) -> Int {
  car.options.sum(option => shift.limits.of(option).run / shift.limits.of(option).most)
}
