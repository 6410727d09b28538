// The helpers and lemmas behind the claims in way_out.stet.
part of way_out

fn is_released_cleanly(take shift: Shift, lane: Size) -> Bool {
  shift.release(lane, []) catch _ { return false }
  true
}

fn other_lane_with_room(shift: Shift, kept: Size) -> Size? {
  require kept < shift.lanes.size
  claim if result is some(lane) {
    lane != kept and lane < shift.lanes.size and shift.lanes[lane].free_places() > 0
  }

  claim if result is none { shift.free_places() == shift.lanes[kept].free_places() }

  for at, lane in shift.lanes {
    if at != kept and lane.free_places() > 0 { return at }
  }

  none
}

// What `Shift.park` does.
spec fn is_parking(before: Shift, after: Shift, lane: Size) -> Bool {
  before.can_park(lane)
    and after.lanes.size == before.lanes.size
    and after.lanes[lane].cars() == before.lanes[lane].cars() + [before.coming[0]]
    and (every at, other in before.lanes { at == lane or after.lanes[at] == other })
    and after.coming == before.coming[1..]
    and after.free_places() == before.free_places() - 1
    and (after.line, after.limits, after.holds, after.takt)
      == (before.line, before.limits, before.holds, before.takt)
}

proof fn parking_makes_none(before: Shift, after: Shift, lane: Size) {
  require is_parking(before, after, lane)
  claim if has_way_out(after) { has_way_out(before) }

  // A car that can get through now could before, from one place further back at the gate.
  prove every at in 0..after.coming.size {
    if can_get_through(after, at) { can_get_through(before, at + 1) }
  }

  // A new front car was first at the gate, and needed no room in another lane.
  prove before.lanes[lane].free_places() <= before.free_places()
}

// A car that's fit to go gets the empty lane. Any other goes elsewhere, which uses up one place and
// brings the fit car one place nearer.
proof fn parking_keeps_it(before: Shift, after: Shift, lane: Size, empty: Size) {
  require is_parking(before, after, lane)
  require has_way_out(before) and not has_clean_front(before)
  require empty < before.lanes.size and before.lanes[empty].is_empty()
  require (lane == empty) == is_fit_to_go(before, before.coming[0])
  claim has_way_out(after)
}
