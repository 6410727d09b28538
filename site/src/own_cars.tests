// Working a shift from a sheet.
import test_tabs { css }
import ./desk { lane, open_shift, release, score }
import ./rules/samples { every_column_sheet, long_sheet, with_sheet }

with test_tabs

test "a sheet's cars, holds and line are on the board" {
  tab = open_shift(with_sheet(every_column_sheet))
  expect tab.is_visible("Our own cars") and score(tab)[..2] == ["1", "0 of 8"]
  expect ["A", "B", "C"].map(it => lane(tab, it)) == ["611 612", "621 622", "631"]
  expect tab.texts(css(".arriving b")) == ["701"] and tab.texts(css(".sent b")) == ["501", "502"]
  expect tab.texts(css("#overdue li")) == ["612 in lane A 1 late"]
  expect tab.texts(css("#held p")) == [
    "621 in lane B is held for axle, rear until it's lifted.",
    "Trapped behind it: 622",
    "631 in lane C has no seats until takt 3.",
  ]

  release(tab, "A")
  expect tab.is_visible("A breach can't be avoided")
  expect tab.texts(css("dialog figcaption")) == ["Sunroof: 2 in a run of 3. The limit is 1 in 3."]
}

test "a shift of 600 cars can be worked, undone and reloaded" {
  set_time_limit(180s)
  tab = open_shift(with_sheet(long_sheet(600), lanes: 5, places: 4))
  expect tab.is_visible("600 at the gate, 0 still in paint")
  for key in ["a", "shift+a", "b", "shift+b", "ctrl+z"] { tab.press(key) }
  tab.reload()
  expect score(tab) == ["2", "1 of 600", "0", "0"] and lane(tab, "B") == "2"
}
