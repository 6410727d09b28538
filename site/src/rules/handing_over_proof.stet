// Proves that the rows of a handover give the same board.
part of handing_over

// The next shift, if it's begun from those rows with the same buffer and limits. The page never
// calls this, since it gets there by way of the sheet's text.
pub fn taken_over(shift: Shift) -> Shift {
  require shift.lanes.size > 0

  // No car is lost, doubled or reordered, and each is as late.
  claim result.lanes.size == shift.lanes.size and result.takt == 1
  claim every at, lane in shift.lanes {
    are_same_cars(lane.cars(), result.lanes[at].cars(), :lane(at), shift)
  }

  claim are_same_cars(shift.coming, result.coming, :paint, shift)

  // None is freed. Each hold that's in force has as long to run, and there's no other.
  claim every number: Int, takt: Int {
    takt < 1
      or is_held(result.holds, number, takt)
        == (is_waiting(shift, number) and stays_held(shift, number, takt))
  }

  // Any car would breach the same limits.
  claim every car: Car { result.breaches(car) == shift.breaches(car) }

  next = sheet.begin_shift(rows(shift), shift.lanes.size, shift.lanes[0].places, shift.limits)
  prove every option: Option {
    spacing.is_full(next.line, option, shift.limits.of(option))
      == spacing.is_full(shift.line, option, shift.limits.of(option))
  } by {
    loads_are_same(shift.line, next.line, option, shift.limits.of(option).run - 1)
  }

  next
}

// It's as late as it was, unless that's more than a sheet can say, and as far from the gate.
spec fn is_same_car(was: Car, now: Car, place: Place, shift: Shift) -> Bool {
  (now.number, now.options, now.paint) == (was.number, was.options, was.paint)
    and (place == :sent or 1 - now.due == min(shift.takt - was.due, 1 + last_takt))
    and (place != :paint or now.ready - 1 == max(was.ready - shift.takt, 0))
}

spec fn are_same_cars(was: [Car], now: [Car], place: Place, shift: Shift) -> Bool {
  now.size == was.size and every at, car in was { is_same_car(car, now[at], place, shift) }
}

spec fn lists(rows: [Row], place: Place, cars: [Car], shift: Shift) -> Bool {
  are_same_cars(cars, listed_in(rows, place), place, shift)
}

spec fn has_car(cars: [Car], number: Int) -> Bool {
  any car in cars { car.number == number }
}

spec fn is_waiting(shift: Shift, number: Int) -> Bool {
  has_car(shift.coming, number) or any lane in shift.lanes { has_car(lane.cars(), number) }
}

// Whether a hold that's in force lasts into this takt, where the present one is 1.
spec fn stays_held(shift: Shift, number: Int, takt: Int) -> Bool {
  any hold in shift.holds {
    hold.covers(number, shift.takt) and (if hold.until is some(end) { takt - 1 < end - shift.takt })
  }
}

// The rows so far have the line and the first `count` lanes, and nothing else.
spec fn has_first_lanes(found: [Row], count: Int, shift: Shift) -> Bool {
  lists(found, :sent, recent(shift.line), shift)
    and listed_in(found, :paint).is_empty()
    and (every at, lane in shift.lanes {
      if at < count {
        lists(found, :lane(at), lane.cars(), shift)
      } else {
        listed_in(found, :lane(at)).is_empty()
      }
    })
    and every number: Int, takt: Int {
      takt < 1
        or has_hold(found, number, takt)
          == (stays_held(shift, number, takt)
            and any at, lane in shift.lanes { at < count and has_car(lane.cars(), number) })
    }
}

proof fn joining_adds_up(first: [Row], second: [Row]) {
  claim every place: Place {
    listed_in(first + second, place) == listed_in(first, place) + listed_in(second, place)
  }

  claim every number: Int, takt: Int {
    has_hold(first + second, number, takt)
      == (has_hold(first, number, takt) or has_hold(second, number, takt))
  }
}

proof fn loads_are_same(line: [Car], kept: [Car], option: Option, length: Size) {
  require length <= longest_run and kept.size == min(line.size, longest_run)
  require every at, car in kept { car.options == line[line.size - kept.size + at].options }
  claim spacing.load(kept, option, length) == spacing.load(line, option, length)

  if length > 0 { loads_are_same(line, kept, option, length - 1) }
}
