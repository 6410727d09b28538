// Whether some car could leave in this takt within every limit, with the right parking first.
import ./cars { Car }
import ./shift { Shift }

part way_out_proof

pub fn exists(shift: Shift) -> Bool {
  claim result == has_way_out(shift)

  clean_lane(shift) is not none or within_reach(shift).any(car => shift.is_fit_to_go(car))
}

// The first lane whose front car can leave within every limit.
pub fn clean_lane(shift: Shift) -> Size? {
  for lane in 0..shift.lanes.size {
    if shift.can_release_cleanly(lane) { return lane }
  }

  none
}

// A car at the gate can get to the front of an empty lane, as long as the other lanes have room for
// those that are ahead of it.
fn within_reach(shift: Shift) -> [Car] {
  empty = shift.lanes.first_where(lane => lane.is_empty()) else return []
  room_elsewhere = shift.lanes.sum(lane => lane.free_places()) - empty.places
  at_gate = shift.coming.find_where(car => car.ready > shift.takt) else shift.coming.size
  shift.coming[..min(room_elsewhere + 1, at_gate)]
}

spec fn has_clean_front(shift: Shift) -> Bool {
  any at, lane in shift.lanes {
    shift.can_release(at) and shift.breaches(lane.cars()[0]).is_empty()
  }
}

spec fn can_get_through(shift: Shift, at: Int) -> Bool {
  0 <= at < shift.coming.size
    and not shift.is_held(shift.coming[at])
    and shift.breaches(shift.coming[at]).is_empty()
    and (every ahead in 0..=at { shift.coming[ahead].ready <= shift.takt })
    and any lane in shift.lanes { lane.is_empty() and at <= shift.free_places() - lane.places }
}

spec fn has_way_out(shift: Shift) -> Bool {
  has_clean_front(shift) or any at in 0..shift.coming.size { can_get_through(shift, at) }
}
