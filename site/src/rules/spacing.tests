import ./samples { car, cars, limits }

test "a sunroof needs two other cars after the last one" {
  expect breaches(cars("s"), car(9, "s"), limits) == [:sunroof]
  expect breaches(cars("s -"), car(9, "s"), limits) == [:sunroof]
  expect breaches(cars("s - -"), car(9, "s"), limits) == []
}

test "a limit of two in five is counted over a sliding run, and not in blocks" {
  expect breaches(cars("- - - h - h -"), car(9, "h"), limits) == [:hybrid]
  expect breaches(cars("- - - h - h - -"), car(9, "h"), limits) == []
}

test "a car can breach several limits, but only for options that it has" {
  expect breaches(cars("stl"), car(9, "sth"), limits) == [:sunroof, :tow_bar]
  expect breaches(cars("s s"), car(9), limits) == []
}

test "nothing is a breach on an empty line" { expect breaches([], car(9, "sthl"), limits) == [] }
