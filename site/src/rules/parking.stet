// Which lanes the adviser considers for the arriving car, and when it leaves the car at the gate.
import ./lanes { Lane }
import ./shift { Shift }

// Why the arriving car should stay at the gate, though there's room for it.
pub type Delay = good_order | behind_timed_hold | behind_open_hold

// The kinds of room that a lane can have for the arriving car, best first. An open hold may never
// end, so cars that have one are kept together, and for any other car that's the worst room.
//
// Parking behind a hold brings no car to a front. It can still be done after a release, which may
// have made better room, so that's a reason to delay.
table Room          | delay: Delay? {
  with_open_holds   | none
  unblocked         | none
  behind_timed_hold | :behind_timed_hold
  behind_open_hold  | :behind_open_hold
}

fn room_in(lane: Lane, shift: Shift) -> Room {
  if lane.cars().any(car => shift.has_open_hold(car)) {
    if shift.has_open_hold(shift.coming[0]) { :with_open_holds } else { :behind_open_hold }
  } else if lane.cars().any(car => shift.is_held(car)) {
    :behind_timed_hold
  } else {
    :unblocked
  }
}

data Choice { lane: Size, room: Room }

fn choices(shift: Shift) -> List<Choice> {
  // Empty lanes are all alike, so one stands for the rest.
  first_empty = shift.lanes.find_where(lane => lane.is_empty())
  var found = List<Choice>()
  for at, lane in shift.lanes {
    if not shift.can_park(at) or (lane.is_empty() and at != first_empty) { continue }
    found.push(Choice { lane: at, room: room_in(lane, shift) })
  }

  found
}

// A timed hold may be over before the car is wanted, so the search weighs it against a free lane.
table is_worth_trying(room: Room, best: Room) -> Bool {
  :behind_timed_hold | :unblocked => true
  _                  | _          => room == best
}

pub type Parking = no_car_or_room | delayed(Delay) | in_one_of(lanes: List<Size>)

pub fn for_arriving(shift: Shift) -> Parking {
  found = choices(shift)
  best = found.min_by(it => Int(it.room))?.room else return :no_car_or_room
  if best.delay is some(delay) and shift.has_car_to_release() { return :delayed(delay) }
  :in_one_of(found.filter(it => is_worth_trying(it.room, best)).map(it => it.lane))
}
