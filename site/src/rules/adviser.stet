// Looks a few takts ahead, and recommends where to park and what to release.
import ./costs
import ./moves { Move }
import ./outlook
import ./shift { Release, Shift }

pub const takts_ahead = 6

// How many of the most promising plans are followed further after each move.
const beam_width = 32

// How many of those may release the same cars in the same order.
const most_alike = 4

pub data Advice {
  // The lane for the arriving car, if there's one that should be parked.
  park: Size? = none,
  // The cars to send, in order, once the arriving ones have been parked. There are none for the
  // takts in which the line has to wait.
  releases: List<Release> = [],
  // What to do first. It's none once the shift is over, or while a hold has to be lifted.
  next: Move? = none,
}

type Plan { shift: Shift, moves: List<Move> = [], cost: Int = 0 }

pub fn advise(shift: Shift) -> Advice {
  if shift.needs_lift() { return Advice {} }

  var seen = outlook.known(shift)
  plan = best_plan(seen)

  // There's no plan while the only cars left haven't been announced.
  next: Move? = if shift.must_wait() { :wait } else { copy plan.moves.first() }
  some(:park(lane)) = next else return Advice { releases: plan.shift.releases, next }

  // Planning afresh from after the parking gives the same release as the next advice will, unless
  // several cars are at the gate and that advice parks the others differently.
  for move in plan.moves {
    if move is not :park(_) { break }
    make(move, edit seen)
  }

  Advice { park: lane, releases: best_plan(seen).shift.releases, next }
}

// Makes the move that `advise` puts first. Returns false if there's none.
pub fn take_turn(edit shift: Shift) -> ignorable Bool {
  if shift.needs_lift() { return false }

  next: Move? = if shift.must_wait() { :wait } else { copy best_plan(shift).moves.first() }
  make(next else return false, edit shift)
  true
}

fn best_plan(shift: Shift) -> Plan {
  seen = outlook.nearby(shift)
  straight_through(seen) else search(seen)
}

// Passes the cars through one lane in the order that they come, if that does no harm to any that's
// in view. Another order might look as good, and then clash with the cars that can't be seen yet.
fn straight_through(take shift: Shift) -> Plan? {
  if shift.lanes.count(lane => not lane.is_empty()) > 1 { return none }

  var plan = Plan { shift }
  end = shift.takt + takts_ahead
  while not shift.is_over() {
    var move: Move = if shift.must_wait() { :wait } else { :park(0) }
    if shift.lanes.find_where(lane => not lane.is_empty()) is some(at) {
      is_late = shift.lanes[at].cars()[0].lateness(shift.takt) > 0
      if is_late or not shift.can_release_cleanly(at) { return none }
      move = :release(at, [])
    }

    if shift.takt < end {
      make(move, edit plan.shift)
      plan.moves.push(move)
    }

    make(move, edit shift)
  }

  plan
}

// A beam search. In each takt it parks all that it should, and then releases or waits.
fn search(shift: Shift) -> Plan {
  var beam: List<Plan> = [Plan { shift }]
  for _ in 0..takts_ahead {
    while beam.any(plan => not parks(plan.shift).is_empty()) {
      beam = extend(beam, shift.takt, parks)
    }

    beam = extend(beam, shift.takt, departures)
  }

  beam[0]
}

// Follows each plan with each of its choices, and keeps the cheapest, best first.
fn extend(beam: [Plan], start: Int, choices: fn(Shift) -> List<Move>) -> List<Plan> {
  var longer = List<Plan>()
  for plan in beam {
    moves = choices(plan.shift)
    if moves.is_empty() { longer.push(plan) }
    for move in moves {
      var shift = copy plan.shift
      make(move, edit shift)
      longer.push(Plan { cost: costs.cost(shift, start), shift, moves: plan.moves + [move] })
    }
  }

  most_promising(longer)
}

// Without a limit on look-alikes, the beam would fill up with one order of releases, parked for in
// slightly different ways.
fn most_promising(take plans: List<Plan>) -> List<Plan> {
  plans.sort_by(plan => plan.cost)
  var kept = List<Plan>(), alike = Map<List<Int>, Int>()
  for plan in take plans {
    if kept.size == beam_width { break }
    edit count = alike.get_or_insert(plan.shift.releases.map(it => it.car.number), 0)
    count += 1
    if count <= most_alike { kept.push(plan) }
  }

  kept
}

fn parks(shift: Shift) -> List<Move> {
  // Empty lanes are all alike, so one stands for the rest.
  first_empty = shift.lanes.find_where(lane => lane.is_empty())
  var clear = List<Move>(), blocked = List<Move>(), has_free_lane = false
  for at, lane in shift.lanes {
    if not shift.can_park(at) or (lane.is_empty() and at != first_empty) { continue }
    if lane.cars().any(car => shift.has_open_hold(car)) {
      blocked.push(:park(at))
    } else {
      clear.push(:park(at))
      has_free_lane = has_free_lane or not lane.cars().any(car => shift.is_held(car))
    }
  }

  // An open hold may never end. So cars that have one are kept together, and any other car only
  // goes behind one if the rules leave no other move.
  if not blocked.is_empty() and shift.has_open_hold(shift.coming[0]) { return blocked }

  // Parking behind a hold brings no car to a front. It can still be done after a release, which may
  // have made better room.
  if not has_free_lane and shift.has_car_to_release() { return [] }
  if clear.is_empty() { blocked } else { clear }
}

// A breach is only considered if no front car can leave without one.
fn departures(shift: Shift) -> List<Move> {
  if shift.must_wait() { return [:wait] }

  var found = List<Move>()
  for lane in 0..shift.lanes.size {
    if shift.can_release_cleanly(lane) { found.push(:release(lane, [])) }
  }

  if not found.is_empty() { return found }
  for at, lane in shift.lanes {
    if shift.can_release(at) { found.push(:release(at, shift.breaches(lane.cars()[0]))) }
  }

  found
}

fn make(move: Move, edit shift: Shift) {
  move.make(edit shift) catch _ { panic("the adviser chose a move that the rules refuse") }
}
