import ./samples { board, held, numbers }

test "cars leave a lane in the order that they entered it" {
  var shift = board(["-", "-"], coming: "- -")
  shift.park(0)
  shift.release(0, [])
  shift.park(0)
  for lane in [1, 0, 0] { shift.release(lane, []) }
  expect numbers(shift.line) == [11, 21, 91, 92]
  expect shift.is_over() and not shift.must_wait()
}

test "a car can't be parked in a full lane, or before it's painted" {
  var shift = board(["- - -"], coming: "-")
  expect shift.park(0) fails Refusal.lane_full
  expect shift.park(1) fails Refusal.no_such_lane

  var early = Shift(Handover {
    limits: samples.limits,
    places: 3,
    lanes: [[]],
    coming: [Car { number: 1, ready: 2 }],
  })

  expect early.park(0) fails Refusal.no_car_arrived
  early.wait()
  early.park(0)
}

test "a held car stays until its parts come, and the line waits only when it must" {
  var shift = board(["- -", "-"], holds: [held(11, until: 3)])
  expect shift.release(0, []) fails Refusal.car_held
  expect shift.wait() fails Refusal.can_still_move
  shift.release(1, [])
  expect shift.release(1, []) fails Refusal.lane_empty
  shift.wait()
  shift.release(0, [])
  expect shift.releases.map(it => (it.car.number, it.takt)) == [(21, 1), (11, 3)]
}

test "a breach counts the last shift's cars, and has to be named" {
  var shift = board(["st"], line: "t s -")
  expect shift.release(0, []) fails Refusal.breach_not_accepted
  expect shift.release(0, [:sunroof]) fails Refusal.breach_not_accepted
  shift.release(0, [:sunroof, :tow_bar])
  expect shift.releases[0].breaches == [:sunroof, :tow_bar]
}

test "standing still doesn't space cars apart" {
  var shift = board(["s"], line: "s", holds: [held(11, until: 6)])
  while shift.must_wait() { shift.wait() }
  expect shift.release(0, []) fails Refusal.breach_not_accepted
}

test "a controller can hold a car, and lift the hold" {
  var shift = board(["-"])
  shift.hold(11, 4)
  expect shift.release(0, []) fails Refusal.car_held
  shift.lift_hold(11)
  shift.release(0, [])
}

test "placing or lifting one car's hold leaves the others held" {
  var shift = board(["-", "-", "-"], holds: [held(31)])
  shift.hold(11, 4)
  shift.hold(21, 4)
  for lane in 0..3 { expect shift.release(lane, []) fails Refusal.car_held }

  shift.lift_hold(21)
  for lane in [0, 2] { expect shift.release(lane, []) fails Refusal.car_held }
  shift.release(1, [])
}

test "a short hold doesn't cut a longer one short" {
  var shift = board(["-"], holds: [held(11, until: 9)])
  shift.hold(11, 2)
  while shift.must_wait() { shift.wait() }
  expect shift.takt == 9
}

test "lifting ends all of a car's holds, but not a shortage that's still to come" {
  var shift = board(["- -"], holds: [held(12), held(12, from: 2, until: 4)])
  shift.hold(12, 6)
  shift.lift_hold(12)
  shift.release(0, [])
  while shift.must_wait() { shift.wait() }
  expect shift.takt == 4
}

test "an open hold outlasts any wait, and any other hold on its car" {
  var shift = board(["-"], holds: [held(11, from: 3, until: 5)])
  shift.hold_open(11)
  for _ in 0..20_000 { shift.wait() }
  expect shift.release(0, []) fails Refusal.car_held
  shift.lift_hold(11)
  shift.release(0, [])
}

test "a lift is needed only once no wait could let a car move" {
  open = [held(11, until: none)]
  expect board(["- -", ""], holds: open).needs_lift()
  expect board(["- - -"], coming: "-", holds: open).needs_lift()
  expect not board(["- -"], coming: "-", holds: open).needs_lift()
  expect not board(["-", "-"], holds: open + [held(21, until: 9999)]).needs_lift()
  expect not board(["", ""]).needs_lift()
}
