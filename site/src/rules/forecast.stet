// Finds the breaches that no choice of moves can avoid.
import ./cars { Car, Option }
import ./holds { is_held }
import ./outlook
import ./shift { Shift }
import ./spacing
import ./way_out

// How many releases ahead the forecast looks.
const horizon = 4

// Whether the very next car has to breach a limit, however the arriving cars are parked first.
pub fn is_breach_unavoidable(shift: Shift) -> Bool {
  spec every_front_breaches = every at, lane in shift.lanes {
    if shift.can_release(at) { not shift.breaches(lane.cars()[0]).is_empty() }
  }

  claim if result { every_front_breaches }

  // way_out_proof.stet proves that this is just when the real moves can't get round the breach.
  claim if result { not way_out.exists(shift) }
  claim if shift.has_car_to_release() { result == not way_out.exists(shift) }

  // Only an empty lane can bring another car to a front.
  claim if shift.has_car_to_release() and every_front_breaches and not result {
    any lane in shift.lanes { lane.is_empty() }
  }

  if way_out.exists(shift) { return false }
  if shift.has_car_to_release() { return true }

  // The arriving cars might all be parked behind held ones, so that the line waits for a better
  // car.
  is_all_known = shift.coming.all(car => outlook.is_announced(shift, car))
  var search = Search {
    last_known_takt: if is_all_known { none } else { shift.takt + outlook.notice_takts },
  }

  not search.might_wait_it_out(outlook.nearby(shift)) and search.has_met_breach
}

// There's no saying what could leave after `last_known_takt`. If open holds keep every car back,
// there's neither a way out nor a breach.
type Search { last_known_takt: Int?, has_met_breach: Bool = false, tried: Set<Position> = Set() }

// While every front car is held, this is all that matters of how the cars so far were parked. The
// wait ends when the first front is free, and `is_clean` says if one of those is within the limits.
data Position { cars_coming: Size, empty_lanes: Size, first_free: Int?, is_clean: Bool }

fn position(shift: Shift) -> Position {
  fronts = shift.lanes.filter_map(lane => copy lane.front())
  first_free = fronts.filter_map(car => shift.hold_on(car)?.until).min()
  is_clean =
    fronts.any(car => shift.hold_on(car)?.until == first_free and shift.breaches(car).is_empty())
  Position {
    cars_coming: shift.coming.size,
    empty_lanes: shift.lanes.size - fronts.size,
    first_free,
    is_clean,
  }
}

// The takt in which a line that stands still can next move a car.
fn end_of_wait(shift: Shift) -> Int? {
  has_room = shift.lanes.any(lane => lane.free_places() > 0)
  arrival = if has_room { shift.coming.first()?.ready } else { none }
  [arrival, position(shift).first_free].filter_map(takt => takt).min()
}

// Whether parking and waiting might lead to a way out.
fn Search.might_wait_it_out(edit self, take shift: Shift) -> Bool {
  if shift.must_wait() {
    // A car that hasn't been announced would need an empty lane to get past the open holds.
    takt = end_of_wait(shift)
      else return @last_known_takt is not none and shift.lanes.any(lane => lane.is_empty())

    if @last_known_takt is some(last) and takt > last { return true }
    shift = outlook.later(shift, takt)
  }

  if shift.is_over() or way_out.exists(shift) { return true }
  if shift.has_car_to_release() {
    @has_met_breach = true
    return false
  }

  here = position(shift)
  if @tried.has(here) { return false }
  @tried.add(here)

  // Until a car leaves, it only matters whether the arriving one gets a front or goes behind one.
  at_front = shift.lanes.find_where(lane => lane.is_empty())
  behind = shift.lanes.find_where(lane => not lane.is_empty() and lane.free_places() > 0)
  for choice in [at_front, behind] {
    lane = choice else continue
    var after = copy shift
    after.park(lane) catch _ { panic("a car can be parked when there's no other move") }
    if @might_wait_it_out(after) { return true }
  }

  false
}

// Returns n if one of the next n cars is sure to breach a limit, as far as anyone knows yet.
pub fn cars_until_breach(shift: Shift) -> Int? {
  claim (result == 1) == is_breach_unavoidable(shift)

  if is_breach_unavoidable(shift) { return 1 }

  seen = outlook.nearby(shift)
  for count in 2..=horizon {
    var trial = Trial { line: seen.line, taken: List.filled(seen.lanes.size, 0), takt: seen.takt }
    if not trial.might_stay_clean(seen, count) { return count }
  }

  none
}

// An order of releases that's being tried. `taken` counts the cars that have left each lane.
type Trial { line: List<Car>, taken: List<Int>, takt: Int }

// Tries every order for the next `count` cars. It doesn't try each way of parking, but supposes
// that any painted car can come through a lane that has emptied. So it can miss a breach that's
// certain, but never predicts one that isn't.
fn Trial.might_stay_clean(edit self, shift: Shift, count: Int) -> Bool {
  if count == 0 { return true }

  var has_empty_lane = false, can_go = false
  for at, lane in shift.lanes {
    car = lane.cars().get(@taken[at]) else {
      has_empty_lane = true
      continue
    }

    if is_held(shift.holds, car.number, @takt) { continue }
    can_go = true
    @taken[at] += 1
    is_clean = @might_follow(shift, car, count)
    @taken[at] -= 1
    if is_clean { return true }
  }

  // The line may stand still here, and there's no saying what could leave after that.
  if not can_go { return true }

  if not has_empty_lane { return false }

  // Of the cars on hand that have the same options, one stands for the rest.
  var tried = Set<List<Option>>()
  for car in shift.coming {
    if tried.has(car.options) or not @is_on_hand(shift, car) { continue }
    if @might_follow(shift, car, count) { return true }
    tried.add(car.options)
  }

  false
}

fn Trial.is_on_hand(self, shift: Shift, car: Car) -> Bool {
  car.ready <= @takt and not is_held(shift.holds, car.number, @takt) and not @line.has(car)
}

fn Trial.might_follow(edit self, shift: Shift, car: Car, count: Int) -> Bool {
  if not spacing.breaches(@line, car, shift.limits).is_empty() { return false }

  @line.push(car)
  @takt += 1
  is_clean = @might_stay_clean(shift, count - 1)
  @takt -= 1
  _ = @line.pop()
  is_clean
}
