// Proves what no sequence of moves can do. The page never calls these functions. They make real
// moves, which a claim can't, and are proved to return true on every board.
part of moves

// Whatever else is done, a car on an open hold leaves only after a lift.
pub fn stays_until_lifted(take shift: Shift, car: Car, moves: [Move]) -> Bool {
  claim result

  if not shift.has_open_hold(car) { return true }
  (start, sent_before) = (shift.takt, shift.releases.size)
  for move in moves {
    invariant every takt: Int { takt < start or is_held(shift.holds, car.number, takt) }
    invariant shift.takt >= start and shift.releases.size >= sent_before
    invariant every it in shift.releases[sent_before..] { it.takt >= start }

    if move == :lift_hold(car.number) { break }
    move.make(edit shift) catch _ { continue }
  }

  shift.releases[sent_before..].all(it => it.car.number != car.number)
}

// Whatever is done after a repaint, that car is in no lane and hasn't been released until its six
// takts are up.
pub fn stays_in_paint(take shift: Shift, number: Int, moves: [Move]) -> Bool {
  proved require shift.copies_of(number) == 1
  claim result

  start = shift.takt
  shift.repaint(number) catch _ { return true }
  for move in moves {
    // There's only one such car, so while it's in the paint shop it can't be anywhere else.
    invariant shift.copies_of(number) == 1
    invariant shift.takt >= start + 6
      or any car in shift.coming { car.number == number and car.ready == start + 6 }

    move.make(edit shift) catch _ { continue }
  }

  proof has_one_place(shift, number)
  shift.takt - start >= 6
    or (shift.lanes.all(lane => lane.cars().all(car => car.number != number))
      and shift.releases.all(it => it.car.number != number))
}

proof fn has_one_place(shift: Shift, number: Int) {
  require shift.copies_of(number) == 1

  spec is_in_paint = any car in shift.coming { car.number == number }
  claim if is_in_paint {
    every lane in shift.lanes {
      every car in lane.cars() { car.number != number }
    }
  }

  claim if is_in_paint {
    every it in shift.releases { it.car.number != number }
  }
}
