// A shift at the buffer, and the moves that a controller can make in it. No other file can change a
// Shift, so the claims here hold whatever the page does.
import ./cars { Car, Option }
import ./holds { Hold, is_held, unnamed_part }
import ./lanes { Lane }
import ./spacing { Limits }

part shift_proof

// A repainted car reaches the gate again this many takts after it left its lane.
pub const repaint_takts = 6

// `breaches` are the limits that the car went over.
pub data Release { car: Car, lane: Size, takt: Int, breaches: List<Option> }

pub type Refusal =
  | no_such_lane
  | no_car_arrived
  | lane_full
  | lane_empty
  | car_held
  | breach_not_accepted
  | can_still_move
  | not_at_front

pub type Shift {
  pub readonly limits: Limits,
  pub readonly takt: Int,
  // The cars in the paint shop or at its gate, in the order that they'll be parked.
  pub readonly coming: List<Car>,
  pub readonly lanes: List<Lane>,
  pub readonly holds: List<Hold>,
  // Every car on the assembly line. It begins with the `inherited` ones that the last shift sent.
  pub readonly line: List<Car>,
  pub readonly inherited: Size,
  pub readonly releases: List<Release>,
}
  // The lanes are all the same length.
  claim every lane in @lanes { lane.places > 0 and lane.places == @lanes[0].places }
  // Cars leave each lane in exactly the order that they entered it, for assembly or for a repaint.
  claim every at, lane in @lanes {
    @releases.filter(it => it.lane == at).map(it => it.car) == lane.released()
  }
  // No car was held in the takt when it was released.
  claim every it in @releases {
    it.takt < @takt and not is_held(@holds, it.car.number, it.takt)
  }
  // The released cars follow the inherited ones on the line.
  claim @line.size == @inherited + @releases.size
  claim every at, it in @releases { @line[@inherited + at] == it.car }
  // Each release has on record just the limits that it breached, counting every car sent before it.
  claim every at, it in @releases {
    it.breaches == spacing.breaches(@line[..@inherited + at], it.car, @limits)
  }
  // No move rewrites the history that those rules are judged by, or changes the limits or the
  // lanes.
  claim every method {
    @limits == old @limits
      and @line.starts_with(old @line)
      and @releases.starts_with(old @releases)
      and @inherited == old @inherited
      and @lanes.size == old @lanes.size
      and every at, was in old @lanes {
        @lanes[at].places == was.places and @lanes[at].entered.starts_with(was.entered)
      }
  }
  // Only a repaint lets a car leave a lane without being released.
  claim every method except [repaint] {
    every at, was in old @lanes { @lanes[at].repainted == was.repainted }
  }
  // No move loses or doubles a car.
  claim every method {
    every number: Int { @copies_of(number) == old @copies_of(number) }
  }
  // No car leaves the paint shop before it's ready, or has its ready takt changed there.
  claim every method {
    every car in old @coming { car.ready <= old @takt or @coming.has(car) }
  }
  // Nor does a car that's ready get stuck behind one that isn't.
  claim every method { not is_in_order(old @coming) or is_in_order(@coming) }
  // Only lifting a hold can free a car early, even once other moves have been added.
  claim every method except [lift_hold] {
    every it in old @holds { @holds.has(it) }
  }

// What a Shift begins with, be it the controller's or a copy to plan with. Each lane's cars are
// listed front first.
pub data StartingBoard {
  limits: Limits,
  places: Size,
  lanes: List<List<Car>>,
  coming: List<Car> = [],
  line: List<Car> = [],
  holds: List<Hold> = [],
  takt: Int = 1,
}

pub fn Shift.new(take board: StartingBoard) -> Shift {
  require board.places > 0
  require every cars in board.lanes { cars.size <= board.places }

  // Each lane's cars count as having entered it in the order that they're listed.
  claim result.lanes.size == board.lanes.size
  claim every at, lane in result.lanes {
    lane.entered == board.lanes[at] and lane.gone == 0 and lane.places == board.places
  }

  // No hold is forgotten, and the last shift's cars all count toward the limits.
  claim result.holds == board.holds
  claim result.line == board.line and result.releases.is_empty()
  claim result.limits == board.limits
  claim result.coming == board.coming and result.takt == board.takt

  StartingBoard { limits, places, lanes: parked, coming, line, holds, takt } = take board
  lanes = parked.map(cars => Lane(places, cars))
  Shift { limits, takt, coming, lanes, holds, inherited: line.size, line, releases: [] }
}

pub fn Shift.is_held(self, car: Car) -> Bool { is_held(@holds, car.number, @takt) }

pub fn Shift.hold_on(self, car: Car) -> Hold? { holds.longest(@holds, car.number, @takt) }

pub fn Shift.has_open_hold(self, car: Car) -> Bool {
  claim result == any hold in @holds {
    hold.number == car.number and hold.from <= @takt and hold.until is none
  }

  @holds.any(hold => hold.covers(car.number, @takt) and hold.is_open())
}

// The car that's waiting to be given a lane.
pub fn Shift.arriving(self) -> read Car? {
  car = try @coming.first()
  if car.ready <= @takt { car } else { none }
}

pub fn Shift.can_park(self, lane: Size) -> Bool {
  claim result
    == (@coming.size > 0
      and @coming[0].ready <= @takt
      and lane < @lanes.size
      and @lanes[lane].cars().size < @lanes[lane].places)

  @arriving() is not none and lane < @lanes.size and @lanes[lane].free_places() > 0
}

pub fn Shift.can_release(self, lane: Size) -> Bool {
  claim result
    == (lane < @lanes.size and @lanes[lane].cars().size > 0 and every hold in @holds {
      hold.number != @lanes[lane].cars()[0].number
        or @takt < hold.from
        or (hold.until is some(end) and end <= @takt)
    })

  lane < @lanes.size and @lanes[lane].front() is some(car) and not @is_held(car)
}

pub fn Shift.has_car_to_release(self) -> Bool {
  claim result == any lane in 0..@lanes.size { @can_release(lane) }

  @lanes.any(lane => lane.front() is some(car) and not @is_held(car))
}

pub spec fn Shift.free_places(self) -> Int { @lanes.sum(lane => lane.free_places()) }

// How many of this shift's cars have this number, whether in paint, parked or released.
pub spec fn Shift.copies_of(self, number: Int) -> Int {
  @coming.count(car => car.number == number)
    + @lanes.sum(lane => lane.cars().count(car => car.number == number))
    + @releases.count(it => it.car.number == number)
}

pub fn Shift.is_over(self) -> Bool {
  claim result == (@coming.size == 0 and every lane in @lanes { lane.cars().size == 0 })

  @coming.is_empty() and @lanes.all(lane => lane.is_empty())
}

// The line only stands still when there's nothing else to do.
pub fn Shift.must_wait(self) -> Bool {
  // Until the last car has gone, there's always a move that the rules allow.
  claim result
    == (not @is_over()
      and every lane in 0..@lanes.size { not @can_park(lane) and not @can_release(lane) })

  for lane in 0..@lanes.size {
    if @can_park(lane) or @can_release(lane) { return false }
  }

  not @is_over()
}

// Whether no car could ever move, however long the line waited, unless a hold were lifted.
pub fn Shift.needs_lift(self) -> Bool {
  claim if result { @must_wait() }

  // The page never asks for a lift that waiting would do instead.
  claim if result {
    every lane in @lanes {
      if lane.front() is some(car) {
        every takt: Int { takt < @takt or is_held(@holds, car.number, takt) }
      }
    }
  }

  claim if result {
    @coming.is_empty() or every lane in @lanes { lane.cars().size == lane.places }
  }

  // Nor does it leave the line waiting for ever. Some car has room to park in, or no open hold.
  claim if @must_wait() and not result {
    any lane in @lanes {
      (not @coming.is_empty() and lane.cars().size < lane.places)
        or (lane.front() is some(car) and not @has_open_hold(car))
    }
  }

  not @is_over()
    and @lanes.all(lane => not (lane.front() is some(car) and not @has_open_hold(car)))
    and (@coming.is_empty() or @lanes.all(lane => lane.free_places() == 0))
}

// The limits that this car would breach if it were the next to go.
pub fn Shift.breaches(self, car: Car) -> List<Option> { spacing.breaches(@line, car, @limits) }

// Whether this car could go next within every limit, if it were at a front.
pub fn Shift.is_fit_to_go(self, car: Car) -> Bool {
  not @is_held(car) and @breaches(car).is_empty()
}

// Whether a lane's front car can leave now, within every limit.
pub fn Shift.can_release_cleanly(self, lane: Size) -> Bool {
  claim result == (@can_release(lane) and @breaches(@lanes[lane].cars()[0]).is_empty())

  lane < @lanes.size and @lanes[lane].front() is some(car) and @is_fit_to_go(car)
}

// Moves the arriving car to the back of a lane.
pub fn Shift.park(edit self, lane: Size) {
  claim succeeds == old @can_park(lane)
  claim if fails { identical(self, old self) }
  claim if succeeds {
    @lanes[lane].cars() == old @lanes[lane].cars() + [old @coming[0]]
      and @coming == old @coming[1..]
      and @free_places() == old @free_places() - 1
  }

  claim @lanes.size == old @lanes.size
  claim every at, other in old @lanes { at == lane or @lanes[at] == other }
  claim @line == old @line and @takt == old @takt and @holds == old @holds

  if lane >= @lanes.size { fail Refusal.no_such_lane }
  if @arriving() is none { fail Refusal.no_car_arrived }
  if @lanes[lane].free_places() == 0 { fail Refusal.lane_full }
  @lanes[lane].enter(@coming.remove(0))
}

// Sends a lane's front car to assembly, which takes one takt. The caller has to name the limits
// that it will breach, so a breach can't happen without having been worked out beforehand.
pub fn Shift.release(edit self, lane: Size, accepted: [Option]) {
  claim succeeds == old (@can_release(lane) and accepted == @breaches(@lanes[lane].cars()[0]))
  claim if fails { identical(self, old self) }
  claim if succeeds {
    @line == old @line + [old @lanes[lane].cars()[0]]
      and @lanes[lane].cars() == old @lanes[lane].cars()[1..]
      and @takt == old @takt + 1
  }

  claim if succeeds {
    @releases
      == old @releases
        + [Release { car: old @lanes[lane].cars()[0], lane, takt: old @takt, breaches: accepted }]
  }

  claim @lanes.size == old @lanes.size
  claim every at, other in old @lanes { at == lane or @lanes[at] == other }
  claim @coming == old @coming and @holds == old @holds

  // Assembly is never handed a car whose parts are missing.
  claim if succeeds {
    every hold in @holds {
      hold.number != @line[@line.size - 1].number
        or old @takt < hold.from
        or (hold.until is some(end) and end <= old @takt)
    }
  }

  if lane >= @lanes.size { fail Refusal.no_such_lane }
  front = @lanes[lane].front() else fail Refusal.lane_empty
  if @is_held(front) { fail Refusal.car_held }
  breaches = @breaches(front)
  if accepted != breaches { fail Refusal.breach_not_accepted }

  car = @lanes[lane].leave()
  @line.push(car)
  @releases.push(Release { car, lane, takt: @takt, breaches })
  @takt += 1
}

// The lane that has this car at its front.
pub fn Shift.lane_led_by(self, number: Int) -> Size? {
  claim if result is some(lane) {
    lane < @lanes.size and @lanes[lane].cars()[0].number == number
  }

  claim if result is none {
    every lane in @lanes { lane.cars().is_empty() or lane.cars()[0].number != number }
  }

  @lanes.find_where(lane => lane.front()?.number == number)
}

// Sends a car back to the paint shop, which takes no takt. It has to be at a front, or it would
// leave its lane ahead of a car that entered first.
pub fn Shift.repaint(edit self, number: Int) {
  claim succeeds == (old @lane_led_by(number) is not none)
  claim if fails { identical(self, old self) }
  claim identical(self, Shift { ..old self, lanes: @lanes, coming: @coming })
  claim if old @lane_led_by(number) is some(from) {
    @lanes[from].cars() == old @lanes[from].cars()[1..]
      and (every at, other in old @lanes { at == from or @lanes[at] == other })
      and joins(old @coming, Car { ..old @lanes[from].cars()[0], ready: @takt + 6 }, @coming)
  }

  lane = @lane_led_by(number) else fail Refusal.not_at_front
  car = Car { ..@lanes[lane].leave_for_paint(), ready: @takt + repaint_takts }
  place = @coming.find_where(other => other.ready > car.ready) else @coming.size
  @coming.insert(place, car)
}

// The car has joined the queue, and the others are as they were. If they were in the order that
// they'll be ready, it's behind every one that's ready by its own takt, and ahead of the rest.
spec fn joins(before: [Car], car: Car, after: [Car]) -> Bool {
  any place in 0..=before.size {
    after == before[..place] + [car] + before[place..]
      and (every ahead in before[..place] { ahead.ready <= car.ready })
      and (not is_in_order(before) or every behind in before[place..] { behind.ready > car.ready })
  }
}

spec fn is_in_order(queue: [Car]) -> Bool {
  every later in 0..queue.size {
    every earlier in 0..later { queue[earlier].ready <= queue[later].ready }
  }
}

// Lets a takt go by without a car.
pub fn Shift.wait(edit self) {
  claim succeeds == old @must_wait()
  claim identical(self, Shift { ..old self, takt: old @takt + Int(succeeds) })

  if not @must_wait() { fail Refusal.can_still_move }
  @takt += 1
}

// Holds a car from now on, for this many takts.
pub fn Shift.hold(edit self, number: Int, takts: Size) {
  claim every takt in @takt..@takt + takts { is_held(@holds, number, takt) }

  // Nothing else changes for any car, so none is freed, now or later.
  claim every other: Int, takt: Int {
    if other != number or not (@takt <= takt < @takt + takts) {
      is_held(@holds, other, takt) == is_held(old @holds, other, takt)
    }
  }

  claim identical(self, Shift { ..old self, holds: @holds })

  @holds.push(Hold { number, part: unnamed_part, from: @takt, until: @takt + takts })
}

// Holds a car from now until the hold is lifted.
pub fn Shift.hold_open(edit self, number: Int) {
  claim every takt: Int { takt < @takt or is_held(@holds, number, takt) }
  claim every other: Int, takt: Int {
    if other != number or takt < @takt {
      is_held(@holds, other, takt) == is_held(old @holds, other, takt)
    }
  }

  // The hold that's shown is now an open one, and a car whose hold was timed still lacks that part.
  claim holds.longest(@holds, number, @takt) is some(now)
    and now.is_open()
    and if holds.longest(old @holds, number, @takt) is some(was) {
      was.is_open() or now.part == was.part
    }

  claim identical(self, Shift { ..old self, holds: @holds })

  part = holds.longest(@holds, number, @takt)?.part else unnamed_part
  @holds.push(Hold { number, part, from: @takt, until: none })
}

// Ends a car's hold, since its parts have come.
pub fn Shift.lift_hold(edit self, number: Int) {
  claim not is_held(@holds, number, @takt)

  // Other cars stay held, and the past doesn't change.
  claim every other: Int, takt: Int {
    if other != number or takt < @takt {
      is_held(@holds, other, takt) == is_held(old @holds, other, takt)
    }
  }

  // A shortage that's still to come isn't called off, even for this car.
  claim every it in old @holds { it.from <= @takt or @holds.has(it) }
  claim identical(self, Shift { ..old self, holds: @holds })

  @holds = holds.lifted(@holds, number, @takt)
}
