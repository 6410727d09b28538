fn all_cars(shift: Shift) -> List<Car> {
  shift.line + shift.lanes.flat_map(lane => lane.cars()) + shift.coming
}

test "every setup has each of its cars once, and leaves room in the buffer" (setup: Setup) {
  shift = begin_shift(setup)
  numbers = all_cars(shift).map(car => car.number).sorted()
  expect numbers == List.filled_by(7 + setup.roster.cars, at => 101 + at)
  expect shift.lanes.size == setup.lanes
  expect shift.arriving() is not none and shift.lanes.any(lane => lane.free_places() > 0)
}

test "the planned order keeps the usual limits" (setup: Setup) {
  planned = all_cars(begin_shift(setup)).sorted_by(car => car.number)
  for at, car in planned {
    expect spacing.breaches(planned[..at], car, usual_limits) == []
  }
}

test "the layout and the limits don't change the cars or the shortages" (setup: Setup) {
  chosen = begin_shift(setup)
  usual = begin_shift(Setup { roster: setup.roster, book: setup.book })
  expect all_cars(chosen).map(car => Car { ..car, ready: 0 }).sorted_by(car => car.number)
    == all_cars(usual).map(car => Car { ..car, ready: 0 }).sorted_by(car => car.number)
  expect chosen.holds == usual.holds
}

test "the lanes were filled in turn as the cars were painted, and the rest come one in each takt" (
  setup: Setup,
) {
  shift = begin_shift(setup)
  var arrivals = List<Car>()
  for place in 0..setup.places {
    for lane in shift.lanes {
      if lane.cars().get(place) is some(car) { arrivals.push(car) }
    }
  }

  painted = order_book(setup).painted
  expect (arrivals + shift.coming).map(car => car.number) == painted.map(car => car.number)
  for at, car in shift.coming { expect car.ready == at + 1 }
}

test "the last shift's cars fill the longest run, and each shortage holds one of this shift's" (
  setup: Setup,
) {
  shift = begin_shift(setup)
  expect shift.line.size >= spacing.longest_run - 1
  expect shift.holds.size == setup.roster.shortages
  for hold in shift.holds {
    expect hold.until is some(end) and 1 <= hold.from < end
    expect all_cars(shift)[shift.line.size..].any(car => car.number == hold.number)
  }
}
