// A saved shift is only its setup and its moves, so it depends on the order books staying as they
// are. If one of these tests fails, the shifts that people have saved will change or be set aside.
import ./orders
import ./samples { every_column_sheet, with_sheet }
import ./setup { Roster }

const oldest_save = `{"setup":{"roster":"early","book":1,"lanes":2,"places":2,"limits":{"sunroof":{"most":1,"run":3},"tow_bar":{"most":1,"run":4},"hybrid":{"most":2,"run":5},"leather":{"most":1,"run":2}}},"moves":[{"hold":112},{"park":0},"wait",{"lift_hold":112},{"park":1},{"release":[1,[]]},{"release":[1,[]]},{"lift_hold":108},{"release":[0,[]]},{"release":[0,["sunroof","hybrid"]]}]}`

test "a logbook reads back, unless one of its moves is impossible" {
  fair = Logbook { moves: [:park(4), :hold(110), :lift_hold(110)] }
  expect read_logbook(json.encode(fair)) == fair
  expect read_logbook(json.encode(Logbook { moves: [:park(4), :park(4)] })) is none
  expect read_logbook(`{"setup":{"lanes":0}}`) is none
}

test "a shift that was saved before there were sheets, open holds or repaints reads back" {
  shift = (read_logbook(oldest_save) else panic("it can't be read")).replay()
  expect shift.releases.map(it => (it.takt, it.car.number, it.breaches.size))
    == [(2, 112, 0), (3, 110, 0), (4, 108, 0), (5, 113, 2)]
}

test "a shift that was saved with every kind of move reads back" {
  saved = `{"setup":{"lanes":2,"places":2},"moves":[{"hold":112},{"park":0},"wait",{"hold_open":112},{"repaint":108},{"lift_hold":112},{"release":[1,[]]}]}`
  shift = (read_logbook(saved) else panic("it can't be read")).replay()
  expect shift.releases.map(it => (it.takt, it.car.number)) == [(2, 112)]
  expect shift.lanes[0].cars().map(car => car.number) == [113]
  expect shift.coming.any(car => car.number == 108 and car.ready == 8)
}

test "a saved repaint reads back, unless its car wasn't at a front" {
  shift = (read_logbook(`{"moves":[{"repaint":112}]}`) else panic("it can't be read")).replay()
  expect shift.lanes[1].cars().map(car => car.number) == [109, 122]
  expect read_logbook(`{"moves":[{"repaint":109}]}`) is none
}

// A checksum of all that a replay depends on, in a roster's first hundred order books.
fn fingerprint(roster: Roster) -> Int {
  var numbers = List<Int>()
  for book in 1..=100 {
    shift =
      orders.begin_shift(Setup { roster, book, lanes: 2 + book % 5, places: 2 + book / 5 % 5 })
    for car in shift.line + shift.lanes.flat_map(lane => lane.cars()) + shift.coming {
      numbers += [car.number, car.ready, car.due] + car.options.map(option => Int(option))
    }

    for hold in shift.holds {
      numbers += [hold.number, hold.from, hold.until else panic("a shortage ends")]
    }
  }

  var sum = 0
  for number in numbers { sum = (sum * 31 + number).floor_mod(1_000_000_007) }
  sum
}

test "the order books bring the cars and shortages that shifts were saved with" {
  expect Roster.all.map(fingerprint) == [702337865, 894630649, 276431661]
}

test "a saved sheet reads back, unless it was edited into one that the reader would refuse" {
  logbook = Logbook { setup: with_sheet(every_column_sheet), moves: [:hold_open(612), :park(2)] }
  text = json.encode(logbook)
  expect read_logbook(text) == logbook

  (was, now) = each(
    (`"number":612`, `"number":611`),
    (`"number":612`, `"number":0`),
    (`{"lane":2}`, `{"lane":1}`),
    (`{"lane":2}`, `{"lane":3}`),
    (`"ready":5`, `"ready":3`),
    (`"until":3`, `"until":1`),
    (`"due":8`, `"due":-10000`),
    (`"seats"`, `""`),
    (`"seats"`, `" "`),
  )
  expect text.contains(was) and read_logbook(text.replace(was, now)) is none
}
