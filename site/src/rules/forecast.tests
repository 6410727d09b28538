import ./moves { Move }
import ./samples { board, held, random_board }

test "a breach is unavoidable when every car that can leave would cause one" {
  expect cars_until_breach(board(["s", "t"], line: "st")) == 1
  expect cars_until_breach(board(["s", "-"], line: "st", holds: [held(21)])) == 1
  expect cars_until_breach(board(["s", "- - -"], line: "st")) is none
}

test "an arriving car is a way out only if it can get to a front" {
  expect not is_breach_unavoidable(board(["s", ""], line: "s", coming: "-"))
  expect not is_breach_unavoidable(board(["s", ""], line: "s", coming: "s s -"))
  expect is_breach_unavoidable(board(["s", ""], line: "s", coming: "s s s -"))
  expect is_breach_unavoidable(board(["s", "s"], line: "s", coming: "-"))
}

test "a breach is seen coming several cars ahead" {
  expect cars_until_breach(board(["- s", "s"], line: "s")) == 2
  expect cars_until_breach(board(["- t", "- t"], line: "t")) == 3
  expect cars_until_breach(board(["t - t", "- t"])) == 4
}

// Tries every legal move by the real rules, parking included.
fn can_stay_clean(shift: Shift, count: Int) -> Bool {
  if count == 0 or shift.is_over() { return true }

  var choices: List<Move> = [:wait]
  for lane in 0..shift.lanes.size { choices += [:park(lane), :release(lane, [])] }
  for move in choices {
    var after = copy shift
    move.make(edit after) catch _ { continue }
    if can_stay_clean(after, count - (after.line.size - shift.line.size)) { return true }
  }

  false
}

test "no sequence of moves escapes a forecast breach, and an immediate one is never missed" {
  set_time_limit(120s)
  var forecasts = Set<Int>()
  for seed in 0..1500 {
    shift = random_board(seed)
    if cars_until_breach(shift) is some(count) {
      expect not can_stay_clean(shift, count)
      forecasts.add(count)
    }

    if shift.can_release(0) or shift.can_release(1) or shift.can_release(2) {
      expect is_breach_unavoidable(shift) == not can_stay_clean(shift, 1)
    }
  }

  expect forecasts.size == horizon
}
