import test_tabs { css, open_tab }
import ./desk { lane, open_shift, release }
import ./rules/setup { Setup, usual_limits }
import ./rules/spacing { Limit, Limits }

with test_tabs

test "a held car is listed with those that it traps, and they're marked in their lane" {
  tab = open_tab("/")
  tab.click("Park in lane A")
  expect tab.texts(css("#held p"))
    == ["108 in lane A has no control unit until takt 5.", "Trapped behind it: 115, 125, 123"]
  expect tab.texts(css(".car.trapped b")) == ["115", "125", "123"]

  tab.click("Lift the hold on 108")
  expect tab.texts(css("#held .all-clear")) == ["None"] and tab.count(css(".car.trapped")) == 0
  release(tab, "A")
  expect lane(tab, "A") == "115 125 123"
}

test "a controller can hold a car in the middle of a lane" {
  tab = open_tab("/")
  tab.click(css("#car-109"))
  expect tab.is_visible("Green, due by takt 6")
  tab.click("Hold it for 6 takts")
  expect tab.texts(css("#held p"))[2..]
    == ["109 in lane B has no parts until takt 7.", "Trapped behind it: 122"]

  release(tab, "B")
  expect tab.is_disabled("Release from lane B")
  tab.click(css("#car-109"))
  tab.click("The parts have come")
  expect not tab.is_disabled("Release from lane B")
}

test "holding a second car, or lifting its hold, leaves the first one held" {
  tab = open_shift(Setup {}, [:hold(112)])
  tab.click(css("#car-114"))
  tab.click("Hold it for 6 takts")
  expect tab.texts(css(".car.held b")) == ["108", "112", "114"]

  tab.click("Lift the hold on 114")
  expect tab.texts(css(".car.held b")) == ["108", "112"]
  expect tab.is_disabled("Release from lane B") and not tab.is_disabled("Release from lane E")
}

test "overdue cars are listed from the takt after they're due, latest first" {
  tab = open_tab("/")
  release(tab, "B E E C")
  expect tab.texts(css("#car-108 .due")) == ["due now"] and tab.count(css("#overdue li")) == 0

  release(tab, "C")
  expect tab.texts(css("#overdue li")) == ["108 in lane A 1 late"]
  tab.click("Park in lane C")
  release(tab, "D")
  tab.click("Release 110 anyway")
  expect tab.texts(css("#overdue li")) == ["108 in lane A 2 late", "109 in lane B 1 late"]
  expect tab.texts(css("#car-108 .due.late")) == ["2 late"]
}

test "an overloaded station is listed with its load" {
  tab = open_tab("/")
  expect tab.count(css("#overloaded li")) == 0
  release(tab, "C")
  tab.click("Release 113 anyway")
  expect tab.texts(css("#overloaded li"))
    == ["Sunroof 2 of the last 3 cars", "Leather 2 of the last 2 cars"]
}

test "a tighter limit can find a station overloaded by the last shift's cars alone" {
  tab = open_shift(Setup { limits: Limits { ..usual_limits, leather: Limit { most: 2, run: 8 } } })
  expect tab.texts(css("#overloaded li")) == ["Leather 3 of the last 7 cars"]
}
