// What can be known of a shift from the controller's desk.
import ./cars { Car }
import ./shift { Handover, Shift }
import ./spacing { longest_run }

// The paint shop announces its cars this many takts ahead.
pub const notice_takts = 6

// The shift without the cars and shortages that haven't been announced, so that advice can't cheat.
// It also drops the history that no limit reaches back to, which makes it quick to copy.
pub fn known(shift: Shift) -> Shift {
  // It has the same cars in the lanes, and the same ones are held or would breach a limit.
  claim result.takt == shift.takt and result.limits == shift.limits
  claim result.lanes.size == shift.lanes.size
  claim every at, lane in result.lanes { lane.cars() == shift.lanes[at].cars() }
  claim every car: Car { result.is_held(car) == shift.is_held(car) }
  claim every car: Car { result.breaches(car) == shift.breaches(car) }

  claim every car in result.coming { car.ready <= shift.takt + notice_takts }
  claim every hold in result.holds { hold.from <= shift.takt }

  Shift(Handover {
    limits: shift.limits,
    places: shift.lanes.first()?.places else 1,
    lanes: shift.lanes.map(lane => lane.cars()),
    coming: shift.coming.filter(car => car.ready <= shift.takt + notice_takts),
    line: shift.line[max(shift.line.size - longest_run, 0)..],
    holds: shift.holds.filter(hold => hold.covers(hold.number, shift.takt)),
    takt: shift.takt,
  })
}
