// What can be known of a shift from the controller's desk.
import ./cars { Car }
import ./shift { StartingBoard, Shift }
import ./spacing { longest_run }

// The paint shop announces its cars this many takts ahead.
pub const notice_takts = 6

// A plan or a forecast can't reach more coming cars than the largest buffer has places, and one for
// each takt that it looks ahead. This covers those, and every car of a made-up shift.
const cars_in_view = 48

// The shift without the cars and shortages that haven't been announced, so that advice can't cheat.
// It also drops the history that no limit reaches back to, which makes it quick to copy.
pub fn known(shift: Shift) -> Shift {
  // It has the same cars in the lanes, and the same ones are held or would breach a limit.
  claim result.takt == shift.takt and result.limits == shift.limits
  claim result.lanes.size == shift.lanes.size
  claim every at, lane in result.lanes { lane.cars() == shift.lanes[at].cars() }
  claim every car: Car { result.is_held(car) == shift.is_held(car) }
  claim every car: Car { result.breaches(car) == shift.breaches(car) }

  claim every car in result.coming { car.ready <= shift.takt + notice_takts }
  claim every hold in result.holds { hold.from <= shift.takt }

  Shift(StartingBoard {
    limits: shift.limits,
    places: shift.lanes.first()?.places else 1,
    lanes: shift.lanes.map(lane => lane.cars()),
    coming: shift.coming.filter(car => car.ready <= shift.takt + notice_takts),
    line: shift.line[max(shift.line.size - longest_run, 0)..],
    holds: shift.holds.filter(hold => hold.covers(hold.number, shift.takt)),
    takt: shift.takt,
  })
}

// What's known, without the far end of a long queue, so that a search is as quick with 600 cars.
pub fn nearby(shift: Shift) -> Shift {
  var view = as_it_stands(known(shift))
  view.coming.truncate(cars_in_view)
  numbers = Set.of((view.lanes.flat_map(cars => cars) + view.coming).map(car => car.number))
  view.holds.retain(hold => numbers.has(hold.number))
  Shift(view)
}

// The same cars and holds in a later takt, if the line stands still until then.
pub fn later(take shift: Shift, takt: Int) -> Shift {
  Shift(StartingBoard { ..as_it_stands(shift), takt })
}

fn as_it_stands(shift: Shift) -> StartingBoard {
  StartingBoard {
    limits: shift.limits,
    places: shift.lanes.first()?.places else 1,
    lanes: shift.lanes.map(lane => lane.cars()),
    coming: shift.coming,
    line: shift.line,
    holds: shift.holds,
    takt: shift.takt,
  }
}
