import random
import ./adviser
import ./alerts
import ./cars { Option }
import ./forecast
import ./lanes { letter }
import ./logbook { Logbook, read_logbook }
import ./moves { Move }
import ./opening
import ./samples {
  every_column_sheet, long_sheet, numbers, random_move, takt_2_handover, until_stuck, with_sheet,
}
import ./setup { Roster, Setup }
import ./sheet_reader
import ./stations

fn by_text(shift: Shift, setup: Setup) -> Shift {
  sheet = sheet_reader.read(text(shift), setup.lanes, setup.places)
  opening.begin_shift(Setup { ..setup, sheet })
}

test "a handover has all eight columns, with the takts renumbered" {
  expect text(Logbook { setup: with_sheet(every_column_sheet), moves: until_stuck[..2] }.replay())
    == takt_2_handover
}

test "made-up cars are handed over with the holds in force, and no shortage that's still to come" {
  found = rows(opening.begin_shift(Setup {}))
  expect found.size == 31
  expect numbers(sheet.cars_in(found, :sent)) == [101, 102, 103, 104, 105, 106, 107]
  expect numbers(sheet.cars_in(found, :lane(0))) == [108, 115, 125] and found[7].car.due == 5
  expect found.filter(it => it.lack is not none).map(it => (it.car.number, it.lack))
    == [(108, Lack { part: "control unit", until: 5 })]

  painted = sheet.cars_in(found, :paint)
  expect painted.size == 12 and (painted[0].number, painted[0].ready) == (123, 1)
}

test "each car has its longest hold, cars at the gate are ready at 1, and due stops at -9999" {
  setup = with_sheet(
    "car,place,options,due,held,part\n1,A,,-9998,9,x\n2,A,,1,3,y\n3,B,,1\n4,B,,1\n5,paint,,1"
  )
  moves: List<Move> = [:hold(1), :hold(2), :release(1, []), :release(1, [])]
  expect text(Logbook { setup, moves }.replay()).lines()[3..]
    == ["1,A,,-9999,,7,x,silver", "2,A,,-1,,5,parts,silver", "5,paint,,-1,1,,,silver"]
}

test "the fullest sheet can be handed over at any point" {
  setup = with_sheet(long_sheet(600))
  var shift = opening.begin_shift(setup)
  for sent in 0..12 {
    expect rows(by_text(shift, setup)).size == 600 - sent + min(sent, 8)
    shift.park(0)
    shift.release(0, [])
  }
}

type Piece = comma | semicolon | tab | quote | line_break | space | car | place | equals | umlaut

test "any part that can be read is handed over as it was written" (pieces: List<Piece>) {
  spelled = [",", ";", "\t", "\"", "\n", " ", "car", "place", "=", "ü"]
  part = pieces[..min(pieces.size, 6)].map(piece => spelled[Int(piece)]).join("")
  written = "car,place,options,due,held,part\n1,A,,1,open,\"{part.replace("\"", "\"\"")}\"\n2,A,,1"
  if part.has('\n') {
    expect with_sheet(written) fails _
    return
  }

  setup = with_sheet(written)
  shift = opening.begin_shift(setup)
  expect shift.holds[0].part == if part.is_blank() { "parts" } else { part.trim() }
  expect rows(by_text(shift, setup)) == rows(shift) and rows(shift).size == 2
}

test "a shift that was saved with a line break in a part opens, and is handed over with a space" {
  saved = `{"setup":{"sheet":[{"car":{"number":1,"due":5},"place":{"lane":0},"lack":{"part":"axle\n2,B,,5,3,rim 17","until":null}}]},"moves":["wait"]}`
  logbook = read_logbook(saved) else panic("it can't be read")
  shift = logbook.replay()
  expect shift.holds[0].part == "axle\n2,B,,5,3,rim 17"
  expect text(shift).lines()[1..] == [`1,A,,4,,open,"axle 2,B,,5,3,rim 17",silver`]
  expect numbers(by_text(shift, logbook.setup).lanes[0].cars()) == [1]
}

// All that the board shows or warns of, with each takt counted from the present one.
fn board(shift: Shift) -> List<Text> {
  cars = alerts.waiting(shift).map(it => {
    hold = it.hold.map(hold => "{hold.part} {hold.until.map(end => end - shift.takt) else 0}")
    arrival = if it.lane is some(lane) {
      letter(lane)
    } else {
      "{max(it.car.ready - shift.takt, 0)}"
    }

    "{it.car.number} {arrival} {it.car.paint.name} {it.car.due - shift.takt} {hold else ""} {it.is_trapped}"
      + Option.all
        .map(option => " {it.car.has(option)} {shift.breaches(it.car).has(option)}")
        .join("")
  })

  loads = Option.all.map(option => stations.station(shift.line, option, shift.limits.of(option)))
  cars
    + loads.map(it => "{it.load} {it.rest}")
    + ["{forecast.cars_until_breach(shift) else 0} {shift.needs_lift()}"]
}

test "a handover gives the same board and the same advice, at any point of a shift" (
  setup: Setup,
  seed: Int,
) {
  set_time_limit(120s)
  var rng = random.new(seed), shift = opening.begin_shift(setup)
  for step in 0..120 {
    if shift.is_over() { break }

    next = by_text(shift, setup)
    expect board(next) == board(shift)
    if step % 40 == 39 {
      expect adviser.advise(next).next == adviser.advise(shift).next
    }

    // Some shifts are passed on again and again.
    if rng.chance(0.02) { shift = next }
    random_move(edit rng, shift).make(edit shift) catch _ { continue }
  }
}
