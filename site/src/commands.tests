import test_tabs { BrowserTab, css, open_tab, wait }
import ./desk { lane, open_shift, release, score, toasts_say }
import ./rules/samples { with_sheet }
import ./rules/setup { Setup }

with test_tabs

test "the score counts each limit that's breached, and each car that's sent late" {
  tab = open_tab("/")
  expect score(tab) == ["1", "0 of 24", "0", "0"]
  release(tab, "C")
  tab.click("Release 113 anyway")
  release(tab, "B E E C B A")
  expect score(tab) == ["8", "7 of 24", "2", "1"]
}

test "a move can be undone and redone, but a refused one isn't a step" {
  tab = open_tab("/")
  tab.press("shift+a")
  expect tab.is_disabled("Undo")
  tab.press("c")
  tab.press("shift+b")
  expect lane(tab, "C") == "113 111 123" and lane(tab, "B") == "109 122"

  tab.click("Undo")
  expect lane(tab, "B") == "112 109 122" and score(tab)[0] == "1"
  tab.press("ctrl+z")
  tab.click("Redo")
  expect lane(tab, "C") == "113 111 123" and lane(tab, "B") == "112 109 122"
}

test "a key whose move is refused says why, and changes nothing" {
  tab = open_shift(with_sheet("car,place,options,due\n1,A,,5", lanes: 2))
  for (key, reason) in [
    ("b", "No car is at the gate."),
    ("shift+b", "Lane B is empty."),
    ("w", "The line only waits when no car can move."),
  ] {
    expect not toasts_say(tab, reason)
    tab.press(key)
    expect toasts_say(tab, reason)
  }

  expect score(tab)[..2] == ["1", "0 of 1"]
}

test "undo can't erase another tab's move" {
  tab = open_tab("/")
  release(tab, "B")
  release(open_tab("/"), "E")
  expect tab.is_disabled("Undo") and score(tab)[1] == "2 of 24"
}

test "keys do nothing to the board while a dialog is open" {
  tab = open_tab("/")
  tab.click("How it works")
  tab.press("c")
  tab.click("Close")
  release(tab, "C")
  tab.press("shift+b")
  tab.click("Keep it back")
  expect lane(tab, "C") == "113 111" and lane(tab, "B") == "112 109 122"
}

test "a car that's parked by a key during a drag doesn't make the next one drop" {
  tab = open_shift(Setup {}, [:release(1, [])])
  tab.point_at(css(".arriving"), 50.0, 20.0)
  tab.pointer_down()
  tab.point_at(css("#lane-C"), 100.0, 10.0)
  expect tab.is_visible(css("#lane-C.target"))
  tab.press("d")
  tab.pointer_up()
  expect lane(tab, "D") == "110 116 123" and lane(tab, "C") == "113 111"
}

test "autoplay follows the advice until it's paused, or a move is undone" {
  tab = open_tab("/")
  tab.click("Autoplay")
  wait(1500ms)
  tab.click("Pause")
  wait(5s)
  expect lane(tab, "B") == "109 122 123" and score(tab)[1] == "1 of 24"

  tab.click("Autoplay")
  tab.click("Undo")
  wait(5s)
  expect score(tab)[1] == "0 of 24"
}

test "autoplay asks before a breach, and stops if the answer is no" {
  tab = open_shift(Setup { lanes: 2, places: 2 }, [:release(1, []), :park(1), :park(1)])
  tab.click("Autoplay")
  wait(30s)
  expect tab.is_visible("A breach can't be avoided") and score(tab)[2] == "0"
  tab.click("Keep it back")
  wait(30s)
  expect not tab.is_visible(css("dialog")) and score(tab)[1] == "2 of 24"

  tab.click("Autoplay")
  wait(1s)
  tab.click("Release 110 anyway")
  expect tab.is_visible("Pause") and score(tab)[2] == "2"
}
