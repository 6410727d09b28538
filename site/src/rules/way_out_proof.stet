// Proves that `exists` is right about the real moves. The page never calls these functions. The
// first two make those moves, which a claim can't, and are proved to return true on every board.
part of way_out

// No way out is missed. If there's said to be none, then wherever the arriving cars are parked, and
// however many, the rules refuse a release with no breach.
pub fn none_is_missed(take shift: Shift, parkings: [Size], released: Size) -> Bool {
  claim result

  if exists(shift) { return true }
  for lane in parkings {
    invariant not has_way_out(shift)

    spec before = shift
    shift.park(lane) catch _ { continue }
    proof parking_makes_none(before, shift, lane)
  }

  shift.release(released, []) catch _ { return true }
  false
}

// Each way out is real. Parking like this leads to a release that the rules allow with no breach.
pub fn each_is_real(take shift: Shift) -> Bool {
  claim succeeds and result
  claim terminates

  if not exists(shift) { return true }
  loop {
    invariant has_way_out(shift)
    decreases shift.coming.size

    for at, lane in shift.lanes {
      if shift.can_release(at) and shift.breaches(lane.cars()[0]).is_empty() {
        return is_released_cleanly(shift, at)
      }
    }

    prove not has_clean_front(shift)
    empty = shift.lanes.find_where(lane => lane.is_empty()) else return false
    car = shift.coming.first() else return false
    var chosen = empty
    if not shift.is_fit_to_go(car) {
      prove shift.free_places() > shift.lanes[empty].places
      chosen = other_lane_with_room(shift, empty) else return false
    }

    spec before = shift
    shift.park(chosen)
    proof parking_keeps_it(before, shift, chosen, empty)
  }
}

fn is_released_cleanly(take shift: Shift, lane: Size) -> Bool {
  shift.release(lane, []) catch _ { return false }
  true
}

fn other_lane_with_room(shift: Shift, kept: Size) -> Size? {
  require kept < shift.lanes.size
  claim if result is some(lane) {
    lane != kept and lane < shift.lanes.size and shift.lanes[lane].free_places() > 0
  }

  claim if result is none { shift.free_places() == shift.lanes[kept].free_places() }

  for at, lane in shift.lanes {
    if at != kept and lane.free_places() > 0 { return at }
  }

  none
}

// What `Shift.park` does.
spec fn is_parking(before: Shift, after: Shift, lane: Size) -> Bool {
  before.can_park(lane)
    and after.lanes.size == before.lanes.size
    and after.lanes[lane].cars() == before.lanes[lane].cars() + [before.coming[0]]
    and (every at, other in before.lanes { at == lane or after.lanes[at] == other })
    and after.coming == before.coming[1..]
    and after.free_places() == before.free_places() - 1
    and (after.line, after.limits, after.holds, after.takt)
      == (before.line, before.limits, before.holds, before.takt)
}

proof fn parking_makes_none(before: Shift, after: Shift, lane: Size) {
  require is_parking(before, after, lane)
  claim if has_way_out(after) { has_way_out(before) }

  // A car that can get through now could before, from one place further back at the gate.
  prove every at in 0..after.coming.size {
    if can_get_through(after, at) { can_get_through(before, at + 1) }
  }

  // A new front car was first at the gate, and needed no room in another lane.
  prove before.lanes[lane].free_places() <= before.free_places()
}

// A car that's fit to go gets the empty lane. Any other goes elsewhere, which uses up one place and
// brings the fit car one place nearer.
proof fn parking_keeps_it(before: Shift, after: Shift, lane: Size, empty: Size) {
  require is_parking(before, after, lane)
  require has_way_out(before) and not has_clean_front(before)
  require empty < before.lanes.size and before.lanes[empty].is_empty()
  require (lane == empty) == before.is_fit_to_go(before.coming[0])
  claim has_way_out(after)
}
