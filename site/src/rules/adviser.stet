// Looks a few takts ahead, and recommends where to park and what to release.
import ./costs
import ./moves { Move }
import ./outlook
import ./parking { Delay }
import ./shift { Release, Shift }

pub const takts_ahead = 6

// How many of the most promising attempts are followed further after each move.
const beam_width = 32

// How many of those may release the same cars in the same order.
const most_alike = 4

pub data Advice {
  // The lane for the arriving car, if there's one that should be parked.
  park: Size? = none,
  // Why the arriving car should stay at the gate, if there's room for it and it should.
  delay: Delay? = none,
  // The cars to send, in order, once the arriving ones have been parked. There are none for the
  // takts in which the line has to wait.
  releases: List<Release> = [],
  // What to do first. It's none once the shift is over, or while a hold has to be lifted.
  next: Move? = none,
}

// The moves for the next few takts, and the releases that they come to. `delay` says why the
// arriving car is left at the gate, if that's how they begin.
type Plan { moves: List<Move> = [], releases: List<Release> = [], delay: Delay? = none }

pub fn advise(shift: Shift) -> Advice {
  plan = decide(shift)
  next = copy plan.moves.first() else return Advice {}
  match next {
    // Planning afresh from after the parking gives the same release as the next advice will, unless
    // several cars are at the gate and that advice parks the others differently.
    :park(lane) => Advice {
      park: lane,
      releases: best_plan(once_parked(shift, plan)).releases,
      next,
    }
    :wait => Advice { releases: best_plan(shift).releases, next }
    else => Advice { delay: plan.delay, releases: plan.releases, next }
  }
}

// Makes the move that `advise` puts first. Returns false if there's none.
pub fn take_turn(edit shift: Shift) -> ignorable Bool {
  plan = decide(shift)
  make(plan.moves.first() else return false, edit shift)
  true
}

// A plan that begins with the move to make now. It only looks ahead if there's a choice, since a
// search would find no move while the only cars left haven't been announced.
fn decide(shift: Shift) -> Plan {
  if shift.needs_lift() { return Plan {} }
  if shift.must_wait() { Plan { moves: [:wait] } } else { best_plan(shift) }
}

// What's known of the shift, after the parking that the plan begins with.
fn once_parked(shift: Shift, plan: Plan) -> Shift {
  var seen = outlook.known(shift)
  for move in plan.moves {
    if move is not :park(_) { break }
    make(move, edit seen)
  }

  seen
}

fn best_plan(shift: Shift) -> Plan {
  seen = outlook.nearby(shift)
  straight_through(seen) else search(seen)
}

// Passes the cars through one lane in the order that they come, if that does no harm to any that's
// in view. Another order might look as good, and then clash with the cars that can't be seen yet.
fn straight_through(take shift: Shift) -> Plan? {
  if shift.lanes.count(lane => not lane.is_empty()) > 1 { return none }

  // A car at the gate waits for the one in the lane to go.
  is_delayed = shift.has_car_to_release()
    and any lane in 0..shift.lanes.size { shift.can_park(lane) }
  end = shift.takt + takts_ahead
  var moves = List<Move>()
  while not shift.is_over() {
    var move: Move = if shift.must_wait() { :wait } else { :park(0) }
    if shift.lanes.find_where(lane => not lane.is_empty()) is some(at) {
      is_late = shift.lanes[at].cars()[0].lateness(shift.takt) > 0
      if is_late or not shift.can_release_cleanly(at) { return none }
      move = :release(at, [])
    }

    if shift.takt < end { moves.push(move) }
    make(move, edit shift)
  }

  Plan {
    moves,
    releases: shift.releases.filter(it => it.takt < end),
    delay: if is_delayed { :good_order } else { none },
  }
}

// One way that the search has tried, with the shift that it leads to.
type Attempt { shift: Shift, moves: List<Move> = [], cost: Int = 0 }

// A beam search. In each takt it parks all that it should, and then releases or waits.
fn search(shift: Shift) -> Plan {
  var beam: List<Attempt> = [Attempt { shift }]
  for _ in 0..takts_ahead {
    while beam.any(attempt => not parks(attempt.shift).is_empty()) {
      beam = extend(beam, shift.takt, parks)
    }

    beam = extend(beam, shift.takt, departures)
  }

  Plan {
    moves: beam[0].moves,
    releases: beam[0].shift.releases,
    delay: if parking.for_arriving(shift) is :delayed(delay) { delay } else { none },
  }
}

// Follows each attempt with each of its choices, and keeps the cheapest, best first.
fn extend(beam: [Attempt], start: Int, choices: fn(Shift) -> List<Move>) -> List<Attempt> {
  var longer = List<Attempt>()
  for attempt in beam {
    moves = choices(attempt.shift)
    if moves.is_empty() { longer.push(attempt) }
    for move in moves {
      var shift = copy attempt.shift
      make(move, edit shift)
      longer.push(Attempt { cost: costs.cost(shift, start), shift, moves: attempt.moves + [move] })
    }
  }

  most_promising(longer)
}

// Without a limit on look-alikes, the beam would fill up with one order of releases, parked for in
// slightly different ways.
fn most_promising(take attempts: List<Attempt>) -> List<Attempt> {
  attempts.sort_by(attempt => attempt.cost)
  var kept = List<Attempt>(), alike = Map<List<Int>, Int>()
  for attempt in take attempts {
    if kept.size == beam_width { break }
    edit count = alike.get_or_insert(attempt.shift.releases.map(it => it.car.number), 0)
    count += 1
    if count <= most_alike { kept.push(attempt) }
  }

  kept
}

fn parks(shift: Shift) -> List<Move> {
  :in_one_of(lanes) = parking.for_arriving(shift) else return []
  lanes.map(lane => :park(lane))
}

// A breach is only considered if no front car can leave without one.
fn departures(shift: Shift) -> List<Move> {
  if shift.must_wait() { return [:wait] }

  var found = List<Move>()
  for lane in 0..shift.lanes.size {
    if shift.can_release_cleanly(lane) { found.push(:release(lane, [])) }
  }

  if not found.is_empty() { return found }
  for at, lane in shift.lanes {
    if shift.can_release(at) { found.push(:release(at, shift.breaches(lane.cars()[0]))) }
  }

  found
}

fn make(move: Move, edit shift: Shift) {
  move.make(edit shift) catch _ { panic("the adviser chose a move that the rules refuse") }
}
