import ./cars { Car }
import ./samples { board, car, held }

test "a reason for parking names the car that it will wait for" {
  shift = board(["", "- -", "- -"], coming: "-", holds: [held(21, until: 7)])
  expect for_parking(shift, 0) == "The lane is empty, so it will be at the front."
  expect for_parking(shift, 1) == "It queues behind 21, whose parts come in takt 7."
  expect for_parking(shift, 2) == "It queues behind 32, which is due sooner."
}

fn reason(car: Car, breaches: List<Option> = []) -> Text {
  for_release(board(["-"]), Release { car, lane: 0, takt: 5, breaches })
}

test "a reason for a release puts a breach first, and then lateness" {
  late = Car { ..car(1, "shl"), due: 4 }
  expect reason(late, breaches: [:sunroof]) == "It breaches the spacing for sunroof."
  expect reason(late) == "It fits, and is 1 takt late."
  expect reason(Car { ..late, due: 5 }) == "It fits, and is due now."
  expect reason(Car { ..late, due: 6 })
    == "It fits, since there's room for sunroof, hybrid and leather now."
  expect reason(car(1)) == "It has no options, so every station gets a rest."
}

test "a reason for parking behind an open hold names no takt" {
  shift = board(["- -"], coming: "-", holds: [held(11, until: none), held(12)])
  expect for_parking(shift, 0) == "It queues behind 11, whose hold has to be lifted."
}
