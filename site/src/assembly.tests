import test_tabs { BrowserTab, css, open_tab }
import ./desk { release }

with test_tabs

// The cars whose cell in a station's row matches the selector.
fn cars_with(tab: BrowserTab, option: Str, selector: Str) -> Text {
  tab.texts(css(".sent:has(.cell[data-option={option}]{selector}) b")).join(" ")
}

test "the line starts with the last shift's cars, which already load the stations" {
  tab = open_tab("/")
  expect tab.texts(css(".sent b")).join(" ") == "101 102 103 104 105 106 107"
  expect cars_with(tab, "sunroof", " .option") == "102 106"
  expect cars_with(tab, "leather", " .option") == "101 105 107"
  expect tab.texts(css(".station .limit")) == ["1 in 3", "1 in 4", "2 in 5", "1 in 2"]
  expect tab.texts(css(".strain")) == ["Full, wait 1", "Full, wait 2", "Has room", "Full, wait 1"]
}

test "a breach overloads its stations until its run has gone by, and stays marked" {
  tab = open_tab("/")
  release(tab, "C")
  tab.click("Release 113 anyway")
  expect tab.texts(css(".strain")) == ["Overloaded", "Full, wait 1", "Full, wait 1", "Overloaded"]

  release(tab, "B")
  expect tab.texts(css(".strain")) == ["Full, wait 1", "Has room", "Has room", "Has room"]
  expect cars_with(tab, "sunroof", ".crowded") == "106 107 113"
  expect cars_with(tab, "leather", ".crowded") == "107 113"
  expect cars_with(tab, "hybrid", ".crowded") == ""
}
