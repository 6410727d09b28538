// What can be known of a shift from the controller's desk.
import ./cars { Car }
import ./holds { Hold }
import ./shift { StartingBoard, Shift }
import ./spacing

// The paint shop announces its cars this many takts ahead.
pub const notice_takts = 6

// A plan or a forecast can't reach more coming cars than the largest buffer has places, and one for
// each takt that it looks ahead. This covers those, and every car of a made-up shift.
const cars_in_view = 48

pub fn is_announced(shift: Shift, car: Car) -> Bool { car.ready <= shift.takt + notice_takts }

// The shift without the cars and shortages that haven't been announced, so that advice can't cheat.
pub fn known(shift: Shift) -> Shift {
  // It has the same cars in the lanes, and the same ones are held or would breach a limit.
  claim result.takt == shift.takt and result.limits == shift.limits
  claim result.lanes.size == shift.lanes.size
  claim every at, lane in result.lanes { lane.cars() == shift.lanes[at].cars() }
  claim every car: Car { result.is_held(car) == shift.is_held(car) }
  claim every car: Car { result.breaches(car) == shift.breaches(car) }

  claim every car in result.coming { car.ready <= shift.takt + notice_takts }
  claim every hold in result.holds { hold.from <= shift.takt }

  coming = shift.coming.filter(car => is_announced(shift, car))
  in_force = shift.holds.filter(hold => hold.covers(hold.number, shift.takt))
  Shift(board_with(shift, coming, in_force))
}

// What's known, without the far end of a long queue, so that a search is as quick with 600 cars.
pub fn nearby(shift: Shift) -> Shift {
  seen = known(shift)
  coming = seen.coming[..min(seen.coming.size, cars_in_view)]
  numbers = Set.of((seen.lanes.flat_map(lane => lane.cars()) + coming).map(car => car.number))
  Shift(board_with(seen, coming, seen.holds.filter(hold => numbers.has(hold.number))))
}

// The same cars and holds in a later takt, if the line stands still until then.
pub fn later(take shift: Shift, takt: Int) -> Shift {
  Shift(StartingBoard { ..board_with(shift, shift.coming, shift.holds), takt })
}

// The shift as it stands, but with these cars to come and these holds. It drops the history that no
// limit reaches back to, which makes it quick to copy.
fn board_with(shift: Shift, take coming: List<Car>, take holds: List<Hold>) -> StartingBoard {
  StartingBoard {
    limits: shift.limits,
    places: shift.lanes.first()?.places else 1,
    lanes: shift.lanes.map(lane => lane.cars()),
    coming,
    line: spacing.recent(shift.line),
    holds,
    takt: shift.takt,
  }
}
