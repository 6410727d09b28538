fn all_cars(shift: Shift) -> List<Car> {
  shift.line + shift.lanes.flat_map(lane => lane.cars()) + shift.coming
}

test "every setup has each of its cars once, and leaves room in the buffer" (setup: Setup) {
  shift = begin_shift(setup)
  numbers = all_cars(shift).map(car => car.number).sorted()
  expect numbers == List.filled_by(7 + setup.roster.cars, at => 101 + at)
  expect shift.lanes.size == setup.lanes
  expect shift.arriving() is not none and shift.lanes.any(lane => lane.free_places() > 0)
}

test "the planned order keeps the usual limits" (setup: Setup) {
  planned = all_cars(begin_shift(setup)).sorted_by(car => car.number)
  for at, car in planned {
    expect spacing.breaches(planned[..at], car, usual_limits) == []
  }
}

test "the layout and the limits don't change the cars or the shortages" (setup: Setup) {
  chosen = begin_shift(setup)
  usual = begin_shift(Setup { roster: setup.roster, book: setup.book })
  expect all_cars(chosen).map(car => Car { ..car, ready: 0 }).sorted_by(car => car.number)
    == all_cars(usual).map(car => Car { ..car, ready: 0 }).sorted_by(car => car.number)
  expect chosen.holds == usual.holds
}
