import ./samples { board, held, numbers }

test "cars leave a lane in the order that they entered it" {
  var shift = board(["-", "-"], coming: "- -")
  shift.park(0)
  shift.release(0, [])
  shift.park(0)
  for lane in [1, 0, 0] { shift.release(lane, []) }
  expect numbers(shift.line) == [11, 21, 91, 92]
  expect shift.is_over() and not shift.must_wait()
}

test "a car can't be parked in a full lane, or before it's painted" {
  var shift = board(["- - -"], coming: "-")
  expect shift.park(0) fails Refusal.lane_full
  expect shift.park(1) fails Refusal.no_such_lane

  var early = board([""], coming: "-@2")
  expect early.park(0) fails Refusal.no_car_arrived
  early.wait()
  early.park(0)
}

test "a held car stays until its parts come, and the line waits only when it must" {
  var shift = board(["- -", "-"], holds: [held(11, until: 3)])
  expect shift.release(0, []) fails Refusal.car_held
  expect shift.wait() fails Refusal.can_still_move
  shift.release(1, [])
  expect shift.release(1, []) fails Refusal.lane_empty
  shift.wait()
  shift.release(0, [])
  expect shift.releases.map(it => (it.car.number, it.takt)) == [(21, 1), (11, 3)]
}

test "a breach counts the last shift's cars, and has to be named" {
  var shift = board(["st"], line: "t s -")
  expect shift.release(0, []) fails Refusal.breach_not_accepted
  expect shift.release(0, [:sunroof]) fails Refusal.breach_not_accepted
  shift.release(0, [:sunroof, :tow_bar])
  expect shift.releases[0].breaches == [:sunroof, :tow_bar]
}

test "standing still doesn't space cars apart" {
  var shift = board(["s"], line: "s", holds: [held(11, until: 6)])
  while shift.must_wait() { shift.wait() }
  expect shift.release(0, []) fails Refusal.breach_not_accepted
}

test "a controller can hold a car, and lift the hold" {
  var shift = board(["-"])
  shift.hold(11, 4)
  expect shift.release(0, []) fails Refusal.car_held
  shift.lift_hold(11)
  shift.release(0, [])
}

test "placing or lifting one car's hold leaves the others held" {
  var shift = board(["-", "-", "-"], holds: [held(31)])
  shift.hold(11, 4)
  shift.hold(21, 4)
  for lane in 0..3 { expect shift.release(lane, []) fails Refusal.car_held }

  shift.lift_hold(21)
  for lane in [0, 2] { expect shift.release(lane, []) fails Refusal.car_held }
  shift.release(1, [])
}

test "a short hold doesn't cut a longer one short" {
  var shift = board(["-"], holds: [held(11, until: 9)])
  shift.hold(11, 2)
  while shift.must_wait() { shift.wait() }
  expect shift.takt == 9
}

test "lifting ends all of a car's holds, but not a shortage that's still to come" {
  var shift = board(["- -"], holds: [held(12), held(12, from: 2, until: 4)])
  shift.hold(12, 6)
  shift.lift_hold(12)
  shift.release(0, [])
  while shift.must_wait() { shift.wait() }
  expect shift.takt == 4
}

test "an open hold outlasts any wait, and any other hold on its car" {
  var shift = board(["-"], holds: [held(11, from: 3, until: 5)])
  shift.hold_open(11)
  for _ in 0..20_000 { shift.wait() }
  expect shift.release(0, []) fails Refusal.car_held
  shift.lift_hold(11)
  shift.release(0, [])
}

test "a lift is needed only once no wait could let a car move" {
  open = [held(11, until: none)]
  expect board(["- -", ""], holds: open).needs_lift()
  expect board(["- - -"], coming: "-", holds: open).needs_lift()
  expect not board(["- -"], coming: "-", holds: open).needs_lift()
  expect not board(["-", "-"], holds: open + [held(21, until: 9999)]).needs_lift()
  expect not board(["", ""]).needs_lift()
}

test "a repainted car frees its place at once, and can be parked again after six takts" {
  var shift = board(["s - -"], line: "-")
  was = copy shift.lanes[0].cars()[0]
  shift.repaint(11)
  expect numbers(shift.lanes[0].cars()) == [12, 13] and shift.lanes[0].free_places() == 1
  expect shift.coming == [Car { ..was, ready: 7 }]
  expect shift.takt == 1 and numbers(shift.line) == [1] and shift.releases.is_empty()

  while shift.takt < 7 {
    expect shift.park(0) fails Refusal.no_car_arrived
    if shift.can_release(0) { shift.release(0, []) } else { shift.wait() }
  }

  shift.park(0)
  shift.repaint(11)
  expect shift.coming == [Car { ..was, ready: 13 }] and not shift.is_over()
}

test "a repainted car goes behind every car that's ready by then, and ahead of the rest" {
  (readies, order) =
    each(("1 7 7 8", "91 92 93 11 21 94"), ("8 8", "11 21 91 92"), ("1 6", "91 92 11 21"))
  var shift = board(["-", "-"], coming: readies.words().map(it => "-@{it}").join(" "), places: 1)
  shift.repaint(11)
  shift.repaint(21)
  expect shift.coming.map(car => "{car.number}").join(" ") == order
  expect shift.coming.filter(car => car.number > 90).map(car => "{car.ready}").join(" ") == readies
}

test "only a front car can be repainted, so none leaves ahead of one that entered first" {
  var shift = board(["- - -", "-"], line: "-", coming: "-")
  shift.release(1, [])
  for number in [12, 13, 21, 91, 1, 404] { expect shift.repaint(number) fails Refusal.not_at_front }

  shift.repaint(11)
  expect shift.repaint(11) fails Refusal.not_at_front
  shift.repaint(12)
  expect numbers(shift.coming) == [91, 11, 12]
}

test "a repainted car is held for as long as it would have been" {
  var shift = board(["-", "-"], holds: [held(11, until: none), held(21, until: 9)])
  shift.repaint(11)
  shift.repaint(21)
  while shift.must_wait() { shift.wait() }
  for lane in 0..2 {
    shift.park(lane)
    expect shift.release(lane, []) fails Refusal.car_held
  }

  while shift.must_wait() { shift.wait() }
  shift.release(1, [])
  expect shift.releases[0].takt == 9 and shift.needs_lift()
}
