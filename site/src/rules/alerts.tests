import ./samples { board, held }
import ./shift { StartingBoard }

test "a held car traps those behind it, but not those ahead or in other lanes" {
  shift = board(["- - -", "- -"], coming: "- -", holds: [held(12), held(21), held(91)])
  expect blockages(shift).map(it => (it.hold.number, it.lane, it.trapped))
    == [(12, 0, [13]), (21, 1, [22]), (91, none, [])]
}

test "a hold that hasn't begun, or has ended, traps nobody" {
  expect blockages(board(["- -"], holds: [held(11, from: 2), held(11, until: 1)])) == []
}

test "a car is overdue once its takt has gone by, wherever it's waiting" {
  shift = Shift(StartingBoard {
    limits: samples.limits,
    places: 2,
    lanes: [[Car { number: 1, due: 5 }, Car { number: 2, due: 4 }]],
    coming: [Car { number: 3, due: 2 }],
    takt: 5,
  })

  expect overdue(shift).map(it => (it.car.number, it.lateness)) == [(3, 3), (2, 1)]
}
