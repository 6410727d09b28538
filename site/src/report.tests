import test_tabs { BrowserTab, css, wait }
import ./desk { lane, open_shift, release, report, score }
import ./rules/adviser
import ./rules/shift { Release }
import ./rules/moves { Move }
import ./rules/orders
import ./rules/samples { every_column_sheet, until_stuck, with_sheet }
import ./rules/setup { Setup }

with test_tabs

const rough = "You changed holds by hand, so the comparison is rough."

// A controller who parks only when no car can leave, and always picks the first lane that will do.
fn careless_moves(setup: Setup) -> List<Move> {
  var shift = orders.begin_shift(setup), made = List<Move>()
  while not shift.is_over() {
    lanes = List.filled_by(setup.lanes, at => at)
    move: Move = if lanes.find_where(at => shift.can_release(at)) is some(at) {
      :release(at, shift.breaches(shift.lanes[at].cars()[0]))
    } else if lanes.find_where(at => shift.can_park(at)) is some(at) {
      :park(at)
    } else {
      :wait
    }

    move.make(edit shift)
    made.push(move)
  }

  made
}

fn advised_releases() -> List<Release> {
  var shift = orders.begin_shift(Setup {})
  while adviser.advise(shift).next is some(move) { move.make(edit shift) }
  shift.releases
}

// Yours, the adviser's, and the count with no buffer.
fn measure(tab: BrowserTab, position: Int) -> List<Text> {
  tab.texts(css(".measure:nth-child({position}) dd"))
}

fn log_column(tab: BrowserTab, position: Int) -> List<Text> {
  tab.texts(css(".log tbody td:nth-child({position})"))
}

test "the report compares a shift with the adviser's, and with no buffer" {
  set_time_limit(120s)
  tab = open_shift(Setup {}, careless_moves(Setup {}))
  wait(5s)
  expect tab.is_visible("24 cars built, with 10 breaches")
  expect tab.is_visible("The adviser did better with the same cars.")
  advised = advised_releases()
  expect measure(tab, 1) == ["10", "{advised.sum(it => it.breaches.size)}", "9"]
  expect measure(tab, 2) == ["5", "{advised.count(it => it.takt > it.car.due)}", "13"]
  expect measure(tab, 3) == ["0", "{advised[23].takt - 24}", "6"]
  expect not tab.is_visible(rough)

  bar_width = tab.bounding_box(css(".measure:nth-child(2) .yours .bar")).width
  longest = tab.bounding_box(css(".measure:nth-child(2) div:last-child > dd > .bar")).width
  expect (bar_width / longest * 13.0).round() == 5.0

  tab.click("Work it again")
  expect lane(tab, "A") == "108 115 125"
}

test "the report's comparisons end an open hold when the controller lifted it" {
  tab = open_shift(with_sheet(every_column_sheet), until_stuck)
  tab.click("Autoplay")
  wait(5s)
  tab.reload()
  expect tab.is_visible("A hold has to be lifted.") and score(tab)[..2] == ["7", "6 of 8"]

  tab.click("Lift the hold on 621")
  release(tab, "B B")
  wait(1s)
  expect tab.is_visible("8 cars built, with 1 breach")
  expect report(tab, "You") == ["1", "3", "0"]
  expect report(tab, "Adviser") == ["1", "3", "0"]
  expect report(tab, "No buffer") == ["1", "7", "4"]
  expect tab.count(css(".report hgroup p")) == 1  // It isn't called rough.

  tab.click("Work it again")
  expect lane(tab, "B") == "621 622" and tab.is_disabled("Release from lane B")
}

test "lifting a timed hold early can beat the adviser, and the comparison is called rough" {
  set_time_limit(120s)
  tab = open_shift(with_sheet("car,place,options,due,held,part\n1,A,,5,3,axle", lanes: 2))
  tab.click("Lift the hold on 1")
  release(tab, "A")
  wait(1s)
  expect tab.is_visible("You beat the adviser.") and tab.is_visible(rough)
  expect measure(tab, 3) == ["0", "2", "2"]
}

test "the log shows that a lane's cars left in the order that they entered" {
  tab = open_shift(Setup {}, careless_moves(Setup {}))
  tab.click("Filter by Lane")
  tab.click(css("[role^=menuitem], [role=option], label", showing: "A"))
  expect log_column(tab, 2) == ["108", "115", "125", "123", "119", "120", "121", "124", "128"]
  expect log_column(tab, 1) == ["5", "6", "7", "13", "20", "21", "22", "23", "24"]
  expect log_column(tab, 5) == ["", "Tow bar, Hybrid", "Hybrid", "", "Sunroof", "", "", "", ""]
  expect log_column(tab, 6) == ["0", "0", "0", "0", "4", "4", "4", "2", "0"]
}

test "autoplay works a whole shift, and matches the adviser" {
  set_time_limit(120s)
  tab = open_shift(Setup {}, [:hold(112), :lift_hold(112)])
  tab.click("Autoplay")
  wait(1m)
  expect tab.is_visible("You matched the adviser.") and tab.is_visible(rough)

  // The next shift doesn't start playing by itself.
  tab.click("Next shift")
  tab.click("Start shift")
  wait(5s)
  expect score(tab)[1] == "0 of 24"
}

test "autoplay stops when the shift ends, even if the last car was sent by hand" {
  set_time_limit(120s)
  moves = careless_moves(Setup {})
  tab = open_shift(Setup {}, moves[..moves.size - 1])
  tab.click("Autoplay")
  tab.click("Release from lane A")
  tab.click("Work it again")
  wait(5s)
  expect score(tab)[1] == "0 of 24"
}
