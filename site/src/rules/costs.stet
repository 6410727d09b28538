// How the adviser weighs one harm against another. The numbers were tuned by playing many shifts.
import ./cars { Car, Option }
import ./lanes { Lane }
import ./shift { Shift }

const per_breach = 1000
const per_idle_takt = 400
const per_late_takt = 10

// A breach costs this much less for each takt that it's put off, since a better way may turn up.
const per_takt_put_off = 30

// For each car behind an open hold, since it may never get out.
const per_stranded_car = 2000

// For each takt by which a car is more urgent than one that's ahead of it in its lane.
const per_takt_out_of_order = 8

// A sheet's cars can be due thousands of takts apart, which mustn't outweigh a breach. No two
// made-up cars are this far apart.
const widest_gap = 48

// For the square of the room on the line that each option's waiting cars will need.
const per_room_squared = 3

// The harm that's been done since `start`, plus a guess at what's in store for the waiting cars.
pub fn cost(shift: Shift, start: Int) -> Int {
  idle_takts = shift.takt - start - shift.releases.size
  var total = idle_takts * per_idle_takt
  for release in shift.releases {
    total += release.breaches.size * (per_breach - per_takt_put_off * (release.takt - start))
    total += release.car.lateness(release.takt) * per_late_takt
  }

  waits = waits_of(shift)

  // A late car costs as much at the gate as at a lane's front, or blocking a lane would hide it.
  total
    + trouble_in_lanes(waits, shift)
    + shift.coming.sum(car => car.lateness(shift.takt)) * (per_late_takt + per_takt_out_of_order)
    + takts_lost_to_traps(waits, shift.takt) * per_idle_takt
    + Option.all.sum(option => pressure(shift, option))
}

// Waiting cars that need the same station get in each other's way, so their cost grows as a square.
fn pressure(shift: Shift, option: Option) -> Int {
  limit = shift.limits.of(option)
  waiting = shift.lanes.sum(lane => lane.cars().count(car => car.has(option)))
    + shift.coming.count(car => car.has(option))
  room = waiting * limit.run
  room * room * per_room_squared / (limit.most * limit.most)
}

// A waiting car is `free` from the takt when its own hold is over, and its way is `clear` from the
// takt when those ahead of it are. Each is none if that waits on an open hold, which may never end.
data Wait { free: Int?, clear: Int? }

// One for each car in each lane, front first, and then for each that's coming.
fn waits_of(shift: Shift) -> List<Wait> {
  var waits = List<Wait>(), first_clear: Int? = none
  for lane in shift.lanes {
    var clear: Int? = shift.takt
    for car in lane.cars() {
      free = free_from(shift, car)
      waits.push(Wait { free, clear })
      clear = later_of(clear, free)
    }

    if clear is some(takt) { first_clear = min(takt, first_clear else takt) }
  }

  // The cars that are coming can all go through whichever lane is clear first.
  for car in shift.coming {
    waits.push(Wait { free: free_from(shift, car), clear: first_clear })
  }

  waits
}

fn free_from(shift: Shift, car: Car) -> Int? {
  hold = shift.hold_on(car) else return shift.takt
  hold.until
}

fn later_of(one: Int?, other: Int?) -> Int? { max(try one, try other) }

fn trouble_in_lanes(waits: [Wait], shift: Shift) -> Int {
  var total = 0, first = 0
  for lane in shift.lanes {
    total += trouble_in(lane, waits[first..], shift.takt)
    first += lane.cars().size
  }

  total
}

// What a lane's cars will cost if they leave one in each takt, as soon as their timed holds allow.
fn trouble_in(lane: Lane, waits: [Wait], takt: Int) -> Int {
  var total = 0, earliest = takt, latest_due = 0
  for at, car in lane.cars() {
    wait = waits[at]
    if wait.free is some(free) {
      earliest = max(earliest, free)
      if wait.clear is none { total += per_stranded_car }
    }

    latest_due = max(latest_due, car.due)
    total += car.lateness(earliest) * per_late_takt
    total += (max(min(latest_due, car.due + widest_gap), earliest) - car.due)
      * per_takt_out_of_order
    earliest += 1
  }

  total
}

// Once the free cars have run out, the line stands still. This counts the takts of that which could
// have been filled by cars that are trapped behind a hold.
fn takts_lost_to_traps(waits: [Wait], takt: Int) -> Int {
  run_out = takt + waits.count(wait => later_of(wait.free, wait.clear) == takt)

  // The empty takts begin at `run_out`, and the first `lost` of them have been put down to earlier
  // cars. This car could fill the next one, or a later one if its own hold lasts longer. If it will
  // still be trapped then, that takt is lost too.
  var lost = 0
  for wait in waits {
    could_fill = later_of(run_out + lost, wait.free) else continue
    is_clear_in_time = wait.clear is some(clear) and clear <= could_fill
    if not is_clear_in_time { lost += 1 }
  }

  lost
}
