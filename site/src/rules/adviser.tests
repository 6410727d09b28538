import random { Rng }
import ./alerts
import ./cars { Car, Option }
import ./holds { Hold }
import ./opening
import ./orders
import ./rerun
import ./samples {
  board, held, long_hold_sheet, long_sheet, numbers, random_board, random_move, well_spaced_sheet,
  with_sheet,
}
import ./score
import ./setup { Roster, Setup }
import ./sheet { Row }
import ./shift { StartingBoard }
import ./spacing
import ./way_out

fn planned(shift: Shift) -> List<Int> { advise(shift).releases.map(it => it.car.number) }

// The shift once the advice has been followed for as long as there is any.
fn worked(take shift: Shift) -> Shift {
  while take_turn(edit shift) {}
  shift
}

// The breaches, late cars and takts standing still of a shift whose cars are all sent as advised.
fn followed(shift: Shift) -> (Int, Int, Int) {
  found = score.of(worked(shift))
  expect found.sent == found.cars == score.of(shift).cars
  (found.breaches, found.late_cars, found.idle_takts)
}

test "it looks past the next car" {
  // Both fronts can go now, but sending the plain car first would leave two leather ones in a row.
  expect planned(board(["-", "l", "l"]))[1] == 11
  expect planned(board(["- -", "s", "s"])) == [21, 11, 12, 31]
}

test "it doesn't park behind a held car, or put one in the way" {
  expect advise(board(["-", "-"], coming: "-", holds: [held(11)])).park == 1
  expect advise(board(["-", "-"], coming: "- - - -", holds: [held(21), held(91)])).park == 1
}

test "it parks a car where it can get round a breach" {
  advice = advise(board(["l", ""], line: "l", coming: "-"))
  expect advice.park == 1 and advice.releases.map(it => it.car.number) == [91, 11]
}

test "of two cars that can go, it sends the one that's due" {
  lanes: List<List<Car>> = [[Car { number: 1, due: 9 }], [Car { number: 2, due: 1 }]]
  expect planned(Shift(StartingBoard { limits: samples.limits, places: 2, lanes })) == [2, 1]
}

test "it knows nothing of shortages that haven't been announced" (seed: Int) {
  shift = random_board(seed)
  var troubled = StartingBoard {
    limits: shift.limits,
    places: 2,
    lanes: shift.lanes.map(lane => lane.cars()),
    coming: shift.coming + [Car { number: 99, ready: 8 }],
    line: shift.line,
    holds: shift.holds + [held(11, from: 2), held(21, from: 3)],
  }

  // It does know that the shift isn't over while a car is still in paint.
  expect advise(Shift(troubled))
    == if shift.is_over() { Advice { next: :wait } } else { advise(shift) }
}

test "following the advice finishes any shift, with no breach that another lane would have avoided" (
  setup: Setup,
) {
  set_time_limit(120s)
  var shift = orders.begin_shift(Setup { ..setup, roster: :early })
  for _ in 0..200 {
    move = advise(shift).next else break
    if move is :release(_, accepted) and not accepted.is_empty() {
      for lane in 0..shift.lanes.size {
        var other = copy shift
        expect other.release(lane, []) fails _
      }
    }

    move.make(edit shift)
  }

  expect shift.is_over() and shift.releases.size == 24
}

test "after any repaints, the adviser repaints nothing and sends each car once" (seed: Int) {
  set_time_limit(120s)
  var rng = random.new(seed)
  var shift = orders.begin_shift(Setup { book: rng.between(1, 9999), lanes: 2, places: 3 })
  cars = alerts.waiting(shift).map(it => Car { ..it.car, ready: 0 })
  for _ in 0..150 {
    random_move(edit rng, shift).make(edit shift) catch _ { continue }
  }

  expect shift.coming == shift.coming.sorted_by(car => car.ready)
  for car in cars { shift.lift_hold(car.number) }
  while advise(shift).next is some(move) {
    expect move is not :repaint(_)
    move.make(edit shift)
  }

  expect shift.releases.map(it => Car { ..it.car, ready: 0 }).sorted_by(car => car.number)
    == cars.sorted_by(car => car.number)
}

test "the recommended release stays the same once the recommended parking is done" {
  var shift = orders.begin_shift(Setup {})
  while not shift.is_over() {
    before = advise(shift)
    take_turn(edit shift)
    if before.park is not none { expect advise(shift).releases == before.releases }
  }
}

test "it avoids at least three quarters of the breaches that there would be with no buffer" {
  set_time_limit(120s)
  var advised = 0, unbuffered = 0
  for book in 1..=5 {
    setup = Setup { roster: :late, book }
    advised += followed(orders.begin_shift(setup)).0
    unbuffered += score.of(rerun.work_without_buffer(setup, [])).breaches
  }

  expect advised * 4 <= unbuffered
}

test "it may give up a way round the next breach, by parking a car in the empty lane" {
  var shift = orders.begin_shift(Setup { roster: :night, book: 10, lanes: 2, places: 2 })
  shift.release(1, [])
  expect way_out.exists(shift)
  expect not advise(shift).releases[0].breaches.is_empty()
}

test "it leaves a car at the gate rather than behind an open hold, while any other move is allowed" {
  open = [held(11, until: none)]
  expect advise(board(["-", "- -"], coming: "-", holds: open)).park == 1
  expect advise(board(["-", "- - -"], coming: "-", holds: open)).next == :release(1, [])
  expect planned(board(["-", "- - -"], coming: "- -", holds: open)) == [21, 22, 23, 91, 92]
  expect advise(board(["-", "- - -"], coming: "-", holds: open + [held(21)])).park == 0
}

test "it says why it leaves a car at the gate, just when there's room for that car" {
  (open, timed) = (held(11, until: none), held(21))
  expect advise(board(["-", ""], coming: "-")).delay == :good_order
  expect advise(board(["-", "-", "- - -"], coming: "-", holds: [open, timed])).delay
    == :behind_timed_hold
  expect advise(board(["-", "- - -"], coming: "-", holds: [open])).delay == :behind_open_hold

  for shift in [
    board(["", ""], coming: "-"),
    board(["-", ""]),
    board(["- - -", "- - -"], coming: "-"),
  ] {
    expect advise(shift).delay is none
  }
}

test "it keeps the cars on open holds in one lane, and has no move once they're all that's left" {
  open = [held(21, until: none), held(91, until: none)]
  shift = worked(board(["", "-"], coming: "- -", holds: open))
  expect numbers(shift.line) == [92] and numbers(shift.lanes[1].cars()) == [21, 91]
  expect advise(shift) == Advice {}
}

test "following the advice sends 600 cars with no breach, late car or takt standing still" {
  set_time_limit(300s)
  shift = opening.begin_shift(with_sheet(long_sheet(600), lanes: 5, places: 4))
  expect shift.coming.size == 600 and followed(shift) == (0, 0, 0)
}

test "it makes room for an urgent car, rather than park it behind a long hold" {
  shift = opening.begin_shift(with_sheet(long_hold_sheet, lanes: 2))
  advice = advise(shift)
  expect advice.park is none and advice.next == :release(1, [])
  expect followed(shift) == (0, 0, 26)
}

test "it parks a held car behind the hold, and keeps the other lane moving" {
  text = long_hold_sheet.replace("1,A,,40,,30", "1,A,,70,,60")
    + "\n5,paint,,70,1,60\n"
    + List.filled_by(20, at => "{at + 6},paint,,{at + 4}\n").join("")
  expect followed(opening.begin_shift(with_sheet(text, lanes: 2))) == (0, 0, 36)
}

// A shift with any buffer, in which some lanes are held until after the last free car could go. The
// free cars are numbered from 1 in an order that works, and each is due `slack` takts after its
// turn. There's room behind the holds for the held cars that are among them at the gate.
fn with_long_holds(edit rng: Rng, free_cars: Int, until: Int, slack: Int) -> Shift {
  (count, places) = (rng.between(2, 6), rng.between(2, 6))
  blocked = rng.between(1, count - 1)
  var lanes = List.filled(count, List<Car>()), coming = List<Car>(), holds = List<Hold>(), room = 0
  for at in 0..blocked {
    size = rng.between(1, places - 1)
    lanes[at] = List.filled_by(size, place => Car { number: 100 + 10 * at + place })
    holds.push(held(100 + 10 * at, until: until))
    room += places - size
  }

  for number in 1..=free_cars {
    car = Car { number, due: number + slack }
    with_room =
      List.filled_by(count - blocked, at => blocked + at).filter(at => lanes[at].size < places)
    if coming.is_empty() and rng.chance(0.95) and rng.choice(with_room) is some(at) {
      lanes[at].push(car)
      continue
    }

    if room > 0 and rng.chance(0.1) {
      coming.push(Car { number: 200 + number })
      holds.push(held(200 + number, until: until))
      room -= 1
    }

    coming.push(car)
  }

  rng.shuffle(edit lanes)
  Shift(StartingBoard { limits: samples.limits, places, lanes, coming, holds })
}

test "with any buffer, a long hold delays no car that could have gone round it" (seed: Int) {
  set_time_limit(120s)
  var rng = random.new(seed)
  (free_cars, idle_takts) = (rng.between(3, 40), rng.between(1, 60))
  slack = [0, 3, 999, -70][rng.below(4)]
  shift = with_long_holds(edit rng, free_cars, free_cars + idle_takts + 1, slack)
  expect followed(shift) == (0, if slack < 0 { free_cars } else { 0 }, idle_takts)
}

test "it doesn't spoil cars that are already well spaced" {
  set_time_limit(120s)
  (count, lanes, places) = each((60, 5, 4), (24, 5, 4), (200, 6, 6))
  setup = with_sheet(well_spaced_sheet(count), lanes: lanes, places: places)
  expect followed(opening.begin_shift(setup)) == (0, 0, 0)
}

// Sent cars and then paint cars, in an order that keeps the limits and has each car on time. Some
// come together and some after a gap, so that many aren't announced until the shift is under way.
fn good_order(edit rng: Rng, setup: Setup) -> List<Row> {
  (demand, slack) = ([0.4, 0.8, 1.0][rng.below(3)], [0, 4, 30][rng.below(3)])
  gap_chance = [0.0, 0.05, 0.3][rng.below(3)]
  sent = rng.below(9)
  var rows = List<Row>(), line = List<Car>(), ready = 1, takt = 0
  for number in 1..=sent + rng.between(1, 120) {
    options = Option.all.filter(
      it => rng.chance(demand) and not spacing.is_full(line, it, setup.limits.of(it))
    )
    line.push(Car { number, options })
    if number <= sent {
      rows.push(Row { car: line[number - 1], place: :sent })
      continue
    }

    if rng.chance(gap_chance) { ready += rng.between(1, 12) }
    takt = max(takt + 1, ready)
    rows.push(Row {
      car: Car { number, options, ready, due: takt + rng.between(0, slack) },
      place: :paint,
    })
  }

  rows
}

test "from empty lanes, it does as well as no buffer whenever that has no breach and no late car" (
  form: Setup,
  seed: Int,
) {
  set_time_limit(120s)
  var rng = random.new(seed)
  setup = Setup { ..form, sheet: good_order(edit rng, form) }
  unbuffered = score.of(rerun.work_without_buffer(setup, []))
  expect unbuffered.breaches == 0 and unbuffered.late_cars == 0
  expect followed(opening.begin_shift(setup)) == (0, 0, unbuffered.idle_takts)
}

test "its scores on the made-up shifts don't get worse" {
  set_time_limit(300s)
  var totals = (0, 0, 0)
  for roster in Roster.all {
    for book in 1..=20 {
      (breaches, late_cars, idle_takts) = followed(orders.begin_shift(Setup { roster, book }))
      totals = (totals.0 + breaches, totals.1 + late_cars, totals.2 + idle_takts)
    }
  }

  expect totals.0 <= 68 and totals.1 <= 397 and totals.2 <= 19
}
