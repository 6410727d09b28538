// How the adviser weighs one harm against another. The numbers were tuned by playing many shifts.
import ./cars { Car, Option }
import ./lanes { Lane }
import ./shift { Shift }

const per_breach = 1000
const per_idle_takt = 400
const per_late_takt = 10

// For each car behind an open hold, since it may never get out.
const per_stranded_car = 2000

// For each takt by which a car is more urgent than one that's ahead of it in its lane.
const per_takt_out_of_order = 8

// A sheet's cars can be due thousands of takts apart, which mustn't outweigh a breach. No two
// made-up cars are this far apart.
const widest_gap = 48

// For the square of the room on the line that each option's waiting cars will need.
const per_room_squared = 3

// The harm that's been done since `start`, plus a guess at what's in store for the waiting cars.
pub fn cost(shift: Shift, start: Int) -> Int {
  idle_takts = shift.takt - start - shift.releases.size
  var total = idle_takts * per_idle_takt
  for release in shift.releases {
    // A later breach costs a little less, since a better way may have turned up by then.
    total += release.breaches.size * (per_breach - 30 * (release.takt - start))
    total += release.car.lateness(release.takt) * per_late_takt
  }

  // A late car costs as much at the gate as at a lane's front, or blocking a lane would hide it.
  total
    + shift.lanes.sum(lane => trouble_in(lane, shift))
    + shift.coming.sum(car => car.lateness(shift.takt)) * (per_late_takt + per_takt_out_of_order)
    + takts_lost_to_traps(shift) * per_idle_takt
    + Option.all.sum(option => pressure(shift, option))
}

// Waiting cars that need the same station get in each other's way, so their cost grows as a square.
fn pressure(shift: Shift, option: Option) -> Int {
  limit = shift.limits.of(option)
  waiting = shift.lanes.sum(lane => lane.cars().count(car => car.has(option)))
    + shift.coming.count(car => car.has(option))
  room = waiting * limit.run
  room * room * per_room_squared / (limit.most * limit.most)
}

fn trouble_in(lane: Lane, shift: Shift) -> Int {
  var total = 0, earliest = shift.takt, latest_due = 0, is_blocked = false
  for car in lane.cars() {
    hold = shift.hold_on(car)
    if hold?.until is some(end) { earliest = max(earliest, end) }
    if hold?.is_open() == true {
      is_blocked = true
    } else if is_blocked {
      total += per_stranded_car
    }

    latest_due = max(latest_due, car.due)
    total += car.lateness(earliest) * per_late_takt
    total += (max(min(latest_due, car.due + widest_gap), earliest) - car.due)
      * per_takt_out_of_order
    earliest += 1
  }

  total
}

// Once the free cars have run out, the line stands still. This counts the takts of that which could
// have been filled by cars that are trapped behind a hold.
fn takts_lost_to_traps(shift: Shift) -> Int {
  // For each car, the takt when its own hold is over, and the takt when its way is clear.
  var waits = List<(Int, Int)>(), first_clear = Int.max_value()
  for lane in shift.lanes {
    var clear = shift.takt
    for car in lane.cars() {
      free = free_from(shift, car)
      waits.push((free, clear))
      clear = max(clear, free)
    }

    first_clear = min(first_clear, clear)
  }

  for car in shift.coming { waits.push((free_from(shift, car), first_clear)) }
  run_out = shift.takt + waits.count(((free, clear)) => max(free, clear) == shift.takt)
  var lost = 0
  for (free, clear) in waits {
    if clear > max(free, run_out + lost) { lost += 1 }
  }

  lost
}

// An open hold may never end.
fn free_from(shift: Shift, car: Car) -> Int {
  hold = shift.hold_on(car) else return shift.takt
  hold.until else Int.max_value()
}
