// Working a shift from a sheet.
import test_tabs { css, open_tab, wait }
import ./desk { lane, open_shift, release, report, score, start_sheet }
import ./rules/samples { every_column_sheet, long_sheet, with_sheet }

with test_tabs

test "a sheet's cars, holds and line are on the board" {
  tab = open_shift(with_sheet(every_column_sheet))
  expect tab.is_visible("Our own cars") and score(tab)[..2] == ["1", "0 of 8"]
  expect ["A", "B", "C"].map(it => lane(tab, it)) == ["611 612", "621 622", "631"]
  expect tab.texts(css(".arriving b")) == ["701"] and tab.texts(css(".sent b")) == ["501", "502"]
  expect tab.texts(css("#overdue li")) == ["612 in lane A 1 late"]
  expect tab.texts(css("#held p")) == [
    "621 in lane B is held for axle, rear until it's lifted.",
    "Trapped behind it: 622",
    "631 in lane C has no seats until takt 3.",
  ]

  release(tab, "A")
  expect tab.is_visible("A breach can't be avoided")
  expect tab.texts(css("dialog figcaption")) == ["Sunroof: 2 in a run of 3. The limit is 1 in 3."]
}

test "a shift of 600 cars can be worked, undone and reloaded" {
  set_time_limit(180s)
  tab = open_shift(with_sheet(long_sheet(600), lanes: 5, places: 4))
  expect tab.is_visible("600 at the gate, 0 still in paint")
  for key in ["a", "shift+a", "b", "shift+b", "ctrl+z"] { tab.press(key) }
  tab.reload()
  expect score(tab) == ["2", "1 of 600", "0", "0"] and lane(tab, "B") == "2"
}

test "the README's example runs as it's shown" {
  set_time_limit(120s)
  sheet = """
    car,place,options,due
    501,sent,sunroof,
    611,A,sunroof,4
    621,B,,5
    701,paint,leather,6
    702,paint,,7
    """
  tab = open_tab("/")
  start_sheet(tab, sheet, lanes: 2)
  expect tab.texts(css("#verdict-A")) == ["Breaches"]

  for _ in 0..6 { tab.click("Follow advice") }
  wait(1s)
  expect tab.texts(css(".log tbody td:nth-child(2)")) == ["621", "701", "611", "702"]
  expect report(tab, "You") == ["0", "0", "0"] and tab.is_visible("You matched the adviser.")
  expect report(tab, "No buffer")[0] == "1"
}
