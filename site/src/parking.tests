import test_tabs { BrowserTab, css, open_tab, wait }
import ./desk { lane, open_shift, toasts_say }
import ./rules/setup { Setup }

with test_tabs

fn carry_over(tab: BrowserTab, target: Str) {
  tab.point_at(css(".arriving"), 50.0, 20.0)
  tab.pointer_down()
  tab.point_at(css(".arriving"), 70.0, 30.0)
  tab.point_at(css(target), 100.0, 10.0)
}

test "the first visit takes over a shift that's under way" {
  tab = open_tab("/")
  expect ["A", "B", "C", "D", "E"].map(letter => lane(tab, letter))
    == ["108 115 125", "112 109 122", "113 111", "110 116", "114 117"]
  expect tab.texts(css(".queue .tag b")) == ["123", "119", "120", "121", "124", "118", "126"]
  expect tab.is_visible("1 at the gate, 11 still in paint")
}

test "each car shows its options and when it's due, and a lane's front is nearest its signal" {
  tab = open_tab("/")
  expect tab.texts(css(".track .car:has([data-option=tow_bar]) b")) == ["115", "122", "111"]
  expect tab.texts(css("#lane-B .due")) == ["due in 8", "due in 5", "due in 18"]
  wait(1s)
  expect tab.bounding_box(css("#car-112")).x > tab.bounding_box(css("#car-109")).x
}

test "a dragged car joins the back of the lane, and is still there after a reload" {
  tab = open_tab("/")
  tab.drag(css(".arriving"), css("#lane-C"))
  expect lane(tab, "C") == "113 111 123"
  tab.reload()
  expect lane(tab, "C") == "113 111 123"
  expect tab.is_visible("0 at the gate, 11 still in paint")
}

test "a second click doesn't park a car that's still in paint" {
  tab = open_tab("/")
  tab.double_click("Park in lane D")
  expect lane(tab, "D") == "110 116 123"
}

test "a car that's dropped on a full lane stays at the gate" {
  tab = open_shift(Setup { lanes: 5, places: 2 })
  tab.drag(css(".arriving"), css("#lane-A"))
  expect lane(tab, "A") == "108 115" and toasts_say(tab, "Lane A is full.")
  expect tab.is_visible(css(".arriving"))
}

test "a drag that's canceled, or ends outside the lanes, parks nothing" {
  tab = open_tab("/")
  carry_over(tab, "#lane-C")
  expect tab.is_visible(css("#lane-C.target")) and tab.is_visible(css(".carried"))
  tab.press("escape")
  tab.pointer_up()
  carry_over(tab, ".paint-shop header")
  tab.pointer_up()
  expect not tab.is_visible(css(".carried"))
  expect tab.is_visible("1 at the gate, 11 still in paint")
}
