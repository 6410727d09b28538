// Holds that last until they're lifted.
import test_tabs { css, open_tab, wait }
import ./desk { handover, lane, open_shift, release, report, score }
import ./rules/samples { every_column_sheet, with_sheet }
import ./rules/setup { Setup }

with test_tabs

const stuck = "A hold has to be lifted. No car can move until one is."

test "a parked car can be held until its hold is lifted" {
  tab = open_tab("/")
  tab.click(css("#car-112"))
  tab.click("Hold it until it's lifted")
  expect tab.texts(css("#held p"))[2..]
    == ["112 in lane B is held for parts until it's lifted.", "Trapped behind it: 109, 122"]
  expect tab.texts(css(".held .flag")) == ["Held 4", "Held"]

  tab.reload()
  release(tab, "B")
  expect lane(tab, "B") == "112 109 122"
  tab.click(css("#car-112"))
  tab.click("The parts have come")
  release(tab, "B")
  expect lane(tab, "B") == "109 122"
}

test "a car on an open hold in the paint shop can be parked, and stays held" {
  set_time_limit(120s)
  tab = open_shift(with_sheet(every_column_sheet.replace("leather,6,,", "leather,6,,open")))
  expect tab.is_visible("701 in the paint shop is held for parts until it's lifted.")
  tab.click("Park in lane C")
  release(tab, "A")
  tab.click("Release 611 anyway")
  tab.click("Autoplay")
  wait(20s)
  expect lane(tab, "C") == "701"

  for _ in 0..20 { tab.click("Wait a takt") }
  release(tab, "C")
  expect lane(tab, "C") == "701" and tab.is_disabled("Release from lane C")
  expect score(tab)[..2] == ["26", "5 of 8"]
}

test "autoplay stops when only a lift could move a car, and the page says so" {
  tab = open_shift(Setup { lanes: 2, places: 2 }, [:hold_open(108), :hold_open(112)])
  expect not tab.is_visible(stuck)
  tab.click("Autoplay")
  wait(20s)
  expect tab.is_visible(stuck) and tab.is_visible("Autoplay")
  expect score(tab)[..2] == ["2", "0 of 24"]
  expect tab.texts(css(".step p"))
    == ["The next car comes in the next takt.", "A hold has to be lifted first."]

  // The controller can still let takts go by, and lifting doesn't start autoplay again.
  tab.click("Wait a takt")
  tab.click("Lift the hold on 112")
  wait(5s)
  expect not tab.is_visible(stuck) and score(tab)[..2] == ["3", "0 of 24"]
}

test "with both kinds of hold, the advice keeps the open ones together and sends the other cars" {
  set_time_limit(120s)
  rows = "car,place,options,due,held\n1,A,,9,open\n2,B,,9,4\n3,paint,,9,open\n4,paint,,9"
  tab = open_shift(with_sheet(rows, lanes: 2))

  // The takt, lane A and lane B after each move.
  var boards = List<Text>()
  for _ in 0..7 {
    expect not tab.is_visible(stuck)
    tab.click("Follow advice")
    boards.push("{score(tab)[0]}: {lane(tab, "A")} | {lane(tab, "B")}")
  }

  expect boards == [
    "1: 1 3 | 2", "2: 1 3 | 2", "2: 1 3 | 2 4", "3: 1 3 | 2 4", "4: 1 3 | 2 4", "5: 1 3 | 4",
    "6: 1 3 | ",
  ]
  expect tab.texts(css(".sent b")) == ["2", "4"] and tab.is_visible(stuck)
}

test "a timed hold can be made open, and the car keeps its part until one lift frees it" {
  set_time_limit(120s)
  tab = open_shift(with_sheet("car,place,options,due,held,part\n1,A,,5,3,axle", lanes: 2))
  tab.click(css("#car-1"))
  tab.click("Hold it until it's lifted")
  for _ in 0..3 { tab.click("Wait a takt") }
  tab.reload()
  expect score(tab)[0] == "4"
  expect tab.texts(css("#held p")) == ["1 in lane A is held for axle until it's lifted."]

  tab.click(css("#car-1"))
  expect tab.texts(css(".details button")) == ["The parts have come", "Repaint it"]
  tab.press("escape")
  expect handover(tab).lines().last() == "1,A,,2,,open,axle,silver"

  tab.click("Lift the hold on 1")
  release(tab, "A")
  expect report(tab, "You") == ["0", "0", "3"]
  expect tab.is_visible("You changed holds by hand, so the comparison is rough.")
}
