import random
import ./holds { Hold }
import ./moves { Move }
import ./samples { board, held, random_board, varied_board }
import ./shift { StartingBoard }
import ./spacing { Limit, Limits }

test "a breach is unavoidable when every car that can leave would cause one" {
  expect cars_until_breach(board(["s", "t"], line: "st")) == 1
  expect cars_until_breach(board(["s", "-"], line: "st", holds: [held(21)])) == 1
  expect cars_until_breach(board(["s", "- - -"], line: "st")) is none
}

test "an arriving car is a way out only if it can get to a front" {
  expect not is_breach_unavoidable(board(["s", ""], line: "s", coming: "-"))
  expect not is_breach_unavoidable(board(["s", ""], line: "s", coming: "s s -"))
  expect is_breach_unavoidable(board(["s", ""], line: "s", coming: "s s s -"))
  expect is_breach_unavoidable(board(["s", "s"], line: "s", coming: "-"))
}

test "a breach is unavoidable before the car that will cause it has been parked" {
  expect cars_until_breach(board(["", ""], line: "s", coming: "s s")) == 1
  expect cars_until_breach(board(["- - -", ""], line: "s", coming: "s", holds: [held(11)])) == 1
  expect not is_breach_unavoidable(board(["", ""], line: "s", coming: "s -"))
}

test "it isn't if that car can be parked behind a held one, until a better car is free" {
  expect not is_breach_unavoidable(board(["-", ""], line: "s", coming: "s", holds: [held(11)]))
  expect is_breach_unavoidable(board(["s", ""], line: "s", coming: "s", holds: [held(11)]))

  // The line can only wait until the first of them is free.
  expect is_breach_unavoidable(board(["-", "s"], line: "s", holds: [held(11), held(21, until: 5)]))
  expect not is_breach_unavoidable(board(["-", "s"], line: "s", holds: [held(11), held(21)]))
}

test "waiting for an open hold isn't a way out, and a car that can never leave isn't a breach" {
  open = [held(11, until: none)]
  expect is_breach_unavoidable(board(["-", ""], line: "s", coming: "s", holds: open))
  expect is_breach_unavoidable(board(["-", "s"], line: "s", holds: open + [held(21)]))
  expect cars_until_breach(board(["s", ""], line: "s", holds: open)) is none
  expect cars_until_breach(board(["s"], line: "s", coming: "s", holds: open)) is none
}

test "nothing is unavoidable once the shift is over, or for a car that hasn't been announced" {
  expect cars_until_breach(board(["", ""], line: "s")) is none
  for ready in [7, 8] {
    shift = board([""], line: "s", coming: "s@{ready}", places: 2)
    expect is_breach_unavoidable(shift) == (ready == 7)
  }
}

test "in the largest buffer, a car can get to a front from behind as many as the other lanes can take" {
  for ahead in [25, 26] {
    coming = "s ".repeat(ahead) + "-"
    shift = board(["s", "s", "s", "s", "s", ""], line: "s", coming: coming, places: 6)
    expect is_breach_unavoidable(shift) == (ahead == 26)
  }
}

// The largest buffer is empty, and a sunroof has just been sent.
fn all_at_the_gate(coming: Str, holds: [Hold]) -> Shift {
  board(["", "", "", "", "", ""], line: "s", coming: coming, holds: holds, places: 6)
}

test "the search through waits stays small in the largest buffer, with a whole shift at the gate" {
  holds = List.filled_by(6, at => held(91 + 3 * at, until: 20 + at))
  expect is_breach_unavoidable(all_at_the_gate("s ".repeat(48), holds))
}

test "it stays small with 600 cars at the gate that are all held for thousands of takts" {
  holds = List.filled_by(600, at => held(91 + at, until: 9999 - at))
  expect is_breach_unavoidable(all_at_the_gate("s ".repeat(600), holds))

  // Each car is free before those ahead of it, so a plain one goes first if it can get to a front.
  for (ahead, is_reached) in [(31, false), (30, true)] {
    coming = "s ".repeat(ahead) + "- " + "s ".repeat(599 - ahead)
    expect is_breach_unavoidable(all_at_the_gate(coming, holds)) == not is_reached
  }
}

test "a breach is seen four cars ahead with 600 cars at the gate" {
  limits = Limits { ..samples.limits, hybrid: Limit { most: 3, run: 8 } }
  shift = board(["h h h h", ""], coming: "h hs ht hl ".repeat(150), places: 6, judged_by: limits)
  expect cars_until_breach(shift) == 4
}

test "the forecast counts back over the longest run" {
  limits = Limits { ..samples.limits, sunroof: Limit { most: 1, run: 8 } }
  for (line, forecast) in [("- - - s - - - - -", some(2)), ("- - s - - - - - -", none)] {
    expect cars_until_breach(board(["- s"], line: line, places: 2, judged_by: limits)) == forecast
  }
}

test "the forecast takes the holds as they stand, though a new one could stop the line in time" {
  shift = board(["- s", "- -"], line: "s", holds: [held(21, until: 3), held(12, from: 2)])
  expect cars_until_breach(shift) == 2
  expect can_stay_clean(shift, 2)
}

test "a controller can get round an unavoidable breach by holding its car until a better one is free" {
  var shift = board(["s", "-"], line: "s", holds: [held(21, until: 3)])
  expect is_breach_unavoidable(shift)
  for move in [Move.hold(11), :wait, :wait] { move.make(edit shift) }
  expect shift.release(1, []) succeeds
}

test "a breach is seen coming several cars ahead" {
  expect cars_until_breach(board(["- s", "s"], line: "s")) == 2
  expect cars_until_breach(board(["- t", "- t"], line: "t")) == 3
  expect cars_until_breach(board(["t - t", "- t"])) == 4
}

// Tries every legal move by the real rules, parking included. Anything may happen after
// `last_takt`.
fn can_stay_clean(shift: Shift, count: Int, last_takt: Int = 999) -> Bool {
  if count == 0 or shift.is_over() or shift.takt > last_takt { return true }
  if shift.needs_lift() { return false }

  var choices: List<Move> = [:wait]
  for lane in 0..shift.lanes.size { choices += [:park(lane), :release(lane, [])] }
  for move in choices {
    var after = copy shift
    move.make(edit after) catch _ { continue }
    if can_stay_clean(after, count - (after.line.size - shift.line.size), last_takt: last_takt) {
      return true
    }
  }

  false
}

test "no sequence of moves escapes a forecast breach, and an immediate one is never missed" {
  set_time_limit(120s)
  var forecasts = Set<Int>()
  for seed in 0..1500 {
    shift = random_board(seed)
    if cars_until_breach(shift) is some(count) {
      expect not can_stay_clean(shift, count)
      forecasts.add(count)
    }

    expect is_breach_unavoidable(shift) == not can_stay_clean(shift, 1)
  }

  expect forecasts.size == horizon
}

fn without_later_holds(shift: Shift) -> Shift {
  Shift(StartingBoard {
    limits: shift.limits,
    places: shift.lanes[0].places,
    lanes: shift.lanes.map(lane => lane.cars()),
    coming: shift.coming,
    line: shift.line,
    holds: shift.holds.filter(hold => hold.from <= shift.takt),
  })
}

fn has_clean_front(shift: Shift) -> Bool {
  any at, lane in shift.lanes {
    shift.can_release(at) and shift.breaches(lane.cars()[0]).is_empty()
  }
}

test "the forecast is as sound for any buffer and limits, and ignores holds that haven't begun" {
  set_time_limit(120s)
  var seen = Map<Text, Int>()
  for seed in 0..4000 {
    shift = varied_board(seed)
    announced = without_later_holds(shift)
    forecast = cars_until_breach(shift)
    expect forecast == cars_until_breach(announced)
    if forecast is some(count) {
      expect not can_stay_clean(announced, count)
      seen.get_or_insert("breach in {count}", 0) += 1
    }

    // The paint shop has announced the cars that are ready by takt 7.
    last_takt = if shift.coming.any(car => car.ready > 7) { 7 } else { 999 }
    is_unavoidable = is_breach_unavoidable(shift)
    expect is_unavoidable == not can_stay_clean(announced, 1, last_takt: last_takt)
    expect is_unavoidable == (forecast == 1)
    if shift.lanes.any(lane => lane.is_empty()) and not has_clean_front(shift) {
      seen.get_or_insert("empty lane: {shift.has_car_to_release()}, {is_unavoidable}", 0) += 1
    }

    if shift.must_wait() {
      seen.get_or_insert("standing still: {is_unavoidable}", 0) += 1
    }

    // The line can't wait now, so no later hold could make a difference.
    if shift.has_car_to_release() { expect is_unavoidable == not can_stay_clean(shift, 1) }
  }

  // The boards reach each kind of answer often enough to mean something.
  expect seen.size == horizon + 6 and seen.all((_, count) => count >= 50)
}

// Whether any car could ever leave, with or without a breach, if no hold is lifted.
fn can_any_leave(shift: Shift, last_takt: Int) -> Bool {
  if shift.has_car_to_release() { return true }
  if shift.takt > last_takt { return false }

  for move in [Move.wait] + List.filled_by(shift.lanes.size, lane => Move.park(lane)) {
    var after = copy shift
    move.make(edit after) catch _ { continue }
    if can_any_leave(after, last_takt) { return true }
  }

  false
}

test "with open holds, a forecast is just what trying every move but a lift finds" {
  set_time_limit(120s)
  var seen = Map<Text, Int>()
  for seed in 0..3000 {
    var shift = random_board(seed)
    for at, number in [11, 21, 31, 91, 92] {
      if (seed >> at) & 1 == 1 { shift.hold_open(number) }
    }

    // On these boards, every car has come and every other hold has ended by takt 6.
    can_leave = can_any_leave(shift, 6)
    is_unavoidable = is_breach_unavoidable(shift)
    expect is_unavoidable == (can_leave and not can_stay_clean(shift, 1))
    if cars_until_breach(shift) is some(count) { expect not can_stay_clean(shift, count) }
    if not shift.has_car_to_release() { seen.get_or_insert("{can_leave} {is_unavoidable}", 0) += 1 }
  }

  expect seen.size == 3 and seen.all((_, count) => count >= 50)
}

test "with nearly every car held, the search through waits finds just what trying every move does" {
  set_time_limit(120s)
  var seen = Map<Text, Int>()
  for seed in 0..1500 {
    var rng = random.new(seed), shift = without_later_holds(varied_board(seed))
    if shift.coming.any(car => car.ready > 7) { continue }
    for car in shift.lanes.flat_map(lane => lane.cars()) + shift.coming {
      if rng.chance(0.3) {
        shift.hold_open(car.number)
      } else {
        shift.hold(car.number, rng.below(9))
      }
    }

    can_leave = can_any_leave(shift, 11)
    is_unavoidable = is_breach_unavoidable(shift)
    expect is_unavoidable == (can_leave and not can_stay_clean(shift, 1))
    if not shift.has_car_to_release() { seen.get_or_insert("{can_leave} {is_unavoidable}", 0) += 1 }
  }

  expect seen.size == 3 and seen.all((_, count) => count >= 20)
}

test "a car that hasn't been announced is a way past open holds only if a lane is empty" {
  holds = [held(11, until: none)]
  for places in [1, 2] {
    shift = board(["-", ""], line: "s", coming: "s -@50", holds: holds, places: places)
    expect is_breach_unavoidable(shift) == (places == 1)
  }
}
