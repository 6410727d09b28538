import ./logbook { Logbook }
import ./samples { numbers, with_sheet }

const headings = "car,place,options,due,ready,held\n"

fn takts(shift: Shift) -> List<(Int, Int)> { shift.releases.map(it => (it.car.number, it.takt)) }

test "with no buffer, the parked cars go in row order, and then the paint shop's" {
  setup = with_sheet(headings + "4,paint,,9,9\n1,B,,9\n9,sent\n2,A,,9,,5\n3,B,,9")
  expect takts(work_without_buffer(setup, [])) == [(1, 1), (2, 5), (3, 6), (4, 9)]
}

test "an open hold ends when it was first lifted, and any other when the sheet says" {
  setup = with_sheet(headings + "1,A,,9,,open\n2,B,,9,,open\n3,C,,9,,20")
  moves: List<Move> = [
    :lift_hold(2), :release(1, []), :wait, :wait, :lift_hold(1), :hold_open(1), :lift_hold(3),
    :release(2, []), :lift_hold(1), :release(0, []),
  ]
  found = lifts(setup, Logbook { setup, moves }.replay())
  expect found == [Lift { number: 1, takt: 4 }, Lift { number: 2, takt: 1 }]
  expect takts(work_without_buffer(setup, found)) == [(1, 4), (2, 5), (3, 20)]

  var rival = Rerun(opening.begin_shift(setup), found)
  while rival.take_turn() {}
  expect takts(rival.shift) == [(2, 1), (1, 4), (3, 20)]

  expect not changes_holds(moves[..5], found)
  expect changes_holds([:hold_open(1)], found) and changes_holds([:lift_hold(3)], found)
}

test "a rerun stops at an open hold that was never lifted" {
  setup = with_sheet(headings + "1,A,,9\n2,A,,9,,open\n3,B,,9")
  expect numbers(work_without_buffer(setup, []).line) == [1]
}

test "made-up cars go with no buffer just as the adviser would send them" (setup: Setup) {
  var advised = opening.begin_without_buffer(Setup { ..setup, sheet: none })
  while adviser.take_turn(edit advised) {}
  expect work_without_buffer(Setup { ..setup, sheet: none }, []).releases == advised.releases
}
