import ./samples { cars, limits }

fn hybrids(line: Str) -> (Strain, Int, Int) {
  found = station(cars(line), :hybrid, limits.hybrid)
  (found.strain(), found.load, found.rest)
}

test "a station fills up, overloads and recovers" {
  expect hybrids("") == (:free, 0, 0)
  expect hybrids("h - h") == (:full, 2, 2)
  expect hybrids("h - h - -") == (:free, 2, 0)
  expect hybrids("h - h h") == (:overloaded, 3, 3)
  expect hybrids("h - h h -") == (:overloaded, 3, 2)
  expect hybrids("h - h h - -") == (:full, 2, 1)
}

test "a station that can take every car is never full" {
  expect station(cars("h h h"), :hybrid, Limit { most: 1, run: 1 }).strain() == :free
  expect station(cars("h h h"), :hybrid, Limit { most: 2, run: 2 }).strain() == :free
}

test "only the cars that are too close together are marked" {
  marks = crowded(cars("s - - s - s - - s s"), :sunroof, limits.sunroof)
  expect marks.map(is_marked => if is_marked { "x" } else { "." }).join("") == "...xxx..xx"
}
