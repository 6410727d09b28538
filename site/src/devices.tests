import test_tabs { BrowserTab, becomes_true, css, open_blank_tab, open_tab }
import ./desk { lane, open_shift, release }
import ./rules/moves { Move }
import ./rules/orders
import ./rules/samples { every_column_sheet, with_sheet }
import ./rules/setup { Setup }
import ./rules/spacing { Limit, Limits }

with test_tabs

// The last shift's cars alone overload every station.
const tight = Limit { most: 1, run: 8 }
const tightest = Limits { sunroof: tight, tow_bar: tight, hybrid: tight, leather: tight }

test "the largest buffer fits a phone, a tablet and a laptop" {
  tab = open_shift(Setup { roster: :night, lanes: 6, places: 6 })
  for width in [360, 780, 1120] {
    tab.resize(width, 800)
    expect not tab.overflows_horizontally(css("html"))
  }
}

test "a finger can drag a car into a phone's upright lane" {
  tab = open_blank_tab()
  tab.add_touch_screen()
  tab.resize(390, 800)
  tab.visit("/")
  tab.finger_down(css(".arriving"), 40.0, 20.0)
  tab.finger_move(css(".arriving"), 60.0, 50.0)
  tab.finger_move(css("#lane-D"), 30.0, 100.0)
  tab.finger_up()
  expect lane(tab, "D") == "110 116 123"
}

test "clicking about at random breaks nothing" {
  set_time_limit(120s)
  tab = open_shift(Setup { lanes: 3, places: 2 })
  expect tab.run_random_steps(60) succeeds
}

test "a phone on its side shows a warning from its heading" {
  tab = open_tab("/")
  tab.resize(844, 390)
  release(tab, "C")
  expect tab.bounding_box(css("dialog h2")).y >= tab.bounding_box(css("dialog")).y
}

test "every dialog opens at its top, with the focus inside it, however short the window is" {
  set_time_limit(120s)
  tab = open_shift(Setup { limits: tightest })
  for (width, height) in [(568, 320), (320, 480), (1280, 500)] {
    tab.resize(width, height)
    for button in [
      "Release from lane C",
      "Release from lane D",
      "How it works",
      "New shift",
      "Hand over",
    ] {
      tab.click(button)
      expect tab.bounding_box(css("dialog h2")).y >= tab.bounding_box(css("dialog")).y >= 0.0
      expect tab.count(css("dialog :focus")) == 1
      tab.press("escape")
    }
  }
}

// Returns false if the Tab key never gets to the element, or to anything in it.
fn tab_to(tab: BrowserTab, selector: Str) -> Bool {
  for _ in 0..40 {
    tab.press("tab")
    if tab.count(css("{selector}:focus-within")) > 0 { return true }
  }

  false
}

// The smallest buffer leaves the least room for alerts. No car is held, and 108 is overdue.
fn open_with_many_alerts() -> BrowserTab {
  setup = Setup { lanes: 2, places: 2, limits: tightest }
  var shift = orders.begin_shift(setup), moves = List<Move>()
  for _ in 0..6 {
    sending = Move.release(1, shift.breaches(shift.lanes[1].cars()[0]))
    for move in [:park(1), sending] {
      move.make(edit shift)
      moves.push(move)
    }
  }

  open_shift(setup, moves)
}

fn bottom(tab: BrowserTab, selector: Str) -> F64 {
  box = tab.bounding_box(css(selector))
  box.y + box.height
}

test "the keyboard can scroll down to the overdue cars while no car is held" {
  tab = open_with_many_alerts()
  expect bottom(tab, "#overdue") > bottom(tab, ".attention")
  expect tab_to(tab, ".attention")
  tab.press("end")
  expect becomes_true(2s, () => bottom(tab, "#overdue") <= bottom(tab, ".attention"))
}

// Only some browsers make a part that overflows a stop by themselves, so here none overflows.
test "every part of the board that can scroll is a stop for the Tab key" {
  tab = open_shift(Setup {}, [:lift_hold(108)])
  tab.resize(1560, 1000)
  expect [".queue", ".scroller", ".attention"].filter(part => not tab_to(tab, part)) == []
}

test "the longest numbers and parts that a sheet can have stay in their places" {
  set_time_limit(120s)
  sent = List.filled_by(12, at => "{999_900 + at},sent,sunroof\n").join("")
  rows = "888881,A,,-9999,open,{"W".repeat(30)}\n888882,B,sunroof,1"
  setup = with_sheet("car,place,options,due,held,part\n{sent}{rows}", lanes: 6)
  tab = open_shift(Setup { ..setup, limits: tightest })
  for width in [360, 1120] {
    tab.resize(width, 800)
    for part in ["html", "#lane-A .signal", ".blockage", ".latest"] {
      expect not tab.overflows_horizontally(css(part))
    }

    release(tab, "B")
    expect not tab.overflows_horizontally(css("dialog"))
    tab.press("escape")
  }
}

test "in a short window, the form opens at its top after our own cars, and a refusal is in sight" {
  set_time_limit(120s)
  tab = open_shift(with_sheet(every_column_sheet))
  tab.resize(568, 320)
  tab.click("New shift")
  expect tab.bounding_box(css("dialog h2")).y >= tab.bounding_box(css("dialog")).y
  for _ in 0..2 {
    tab.click("Start shift")
    expect 0.0 < tab.bounding_box(css(".faults")).y and bottom(tab, ".faults") < 320.0
  }
}
