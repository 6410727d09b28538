// How the adviser weighs one harm against another. The numbers were tuned by playing many shifts.
import ./cars { Car, Option }
import ./lanes { Lane }
import ./shift { Shift }

const per_breach = 1000
const per_idle_takt = 400
const per_late_takt = 10

// For each car behind an open hold, since it may never get out.
const per_stranded_car = 2000

// For each takt by which a car is more urgent than one that's ahead of it in its lane.
const per_takt_out_of_order = 8

// A sheet's cars can be due thousands of takts apart, which mustn't outweigh a breach. No two
// made-up cars are this far apart.
const widest_gap = 48

// For the square of the room on the line that each option's waiting cars will need.
const per_room_squared = 3

// The harm that's been done since `start`, plus a guess at what's in store for the waiting cars.
pub fn cost(shift: Shift, start: Int) -> Int {
  idle_takts = shift.takt - start - shift.releases.size
  var total = idle_takts * per_idle_takt
  for release in shift.releases {
    // A later breach costs a little less, since a better way may have turned up by then.
    total += release.breaches.size * (per_breach - 30 * (release.takt - start))
    total += release.car.lateness(release.takt) * per_late_takt
  }

  total
    + shift.lanes.sum(lane => trouble_in(lane, shift))
    + Option.all.sum(option => pressure(shift, option))
}

// Waiting cars that need the same station get in each other's way, so their cost grows as a square.
fn pressure(shift: Shift, option: Option) -> Int {
  limit = shift.limits.of(option)
  waiting = shift.lanes.sum(lane => lane.cars().count(car => car.has(option)))
    + shift.coming.count(car => car.has(option))
  room = waiting * limit.run
  room * room * per_room_squared / (limit.most * limit.most)
}

fn trouble_in(lane: Lane, shift: Shift) -> Int {
  var total = 0, earliest = shift.takt, latest_due = 0, is_blocked = false
  for car in lane.cars() {
    hold = shift.hold_on(car)
    if hold?.until is some(end) { earliest = max(earliest, end) }
    if hold?.is_open() == true {
      is_blocked = true
    } else if is_blocked {
      total += per_stranded_car
    }

    latest_due = max(latest_due, car.due)
    total += car.lateness(earliest) * per_late_takt
    total += (max(min(latest_due, car.due + widest_gap), earliest) - car.due)
      * per_takt_out_of_order
    earliest += 1
  }

  total
}
