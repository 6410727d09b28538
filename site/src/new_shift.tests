import test_tabs { css, open_tab }
import ./desk { lane, release, score, start_sheet }
import ./rules/samples { every_column_sheet, two_sunroofs_sheet, long_sheet }

with test_tabs

test "a new shift has the chosen cars, buffer and limits" {
  tab = open_tab("/")
  tab.click("New shift")
  tab.click("Night shift")
  tab.type("Lanes", "3")
  tab.type("Places in each", "6")
  tab.type("Sunroof: most cars", "2")
  tab.type("Hybrid: length of run", "1")
  tab.click("Start shift")

  expect tab.is_visible("Night shift, order book 2")
  expect score(tab)[1] == "0 of 48"
  expect tab.count(css(".lane")) == 3 and tab.count(css(".track .car")) == 10
  expect tab.texts(css(".station .limit")) == ["2 in 3", "1 in 4", "1 in 1", "1 in 2"]
}

test "the chosen limits are the ones that a release is judged by" {
  tab = open_tab("/")
  tab.click("New shift")
  tab.type("Order book", "1")
  tab.type("Sunroof: most cars", "2")
  tab.type("Leather: most cars", "2")
  tab.type("Hybrid: length of run", "8")
  tab.click("Start shift")
  release(tab, "C")
  expect tab.texts(css("dialog figcaption")) == ["Hybrid: 3 in a run of 8. The limit is 2 in 8."]
}

test "a bad order book starts nothing, and a canceled form leaves nothing behind" {
  tab = open_tab("/")
  tab.click("New shift")
  tab.type("Lanes", "2")
  for book in ["", "0", "10000", "two"] {
    tab.type("Order book", book)
    expect tab.is_visible("The order book has to be a number from 1 to 9999.")
    expect tab.is_disabled("Start shift")
  }

  tab.click("Cancel")
  tab.click("New shift")
  expect tab.value("Lanes") == "5" and tab.value("Order book") == "2"
}

test "undo brings back a shift that was abandoned by mistake" {
  tab = open_tab("/")
  release(tab, "B")
  tab.click("New shift")
  tab.type("Lanes", "2")
  tab.click("Start shift")
  tab.click("Undo")
  expect lane(tab, "B") == "109 122" and lane(tab, "E") == "114 117"
}

test "a pasted sheet starts a shift with the form's buffer and limits, in every tab" {
  set_time_limit(120s)
  (tab, other) = (open_tab("/"), open_tab("/"))
  tab.click("New shift")
  tab.type("Order book", "")
  tab.click("Our own cars")
  tab.type("Lanes", "4")
  tab.type("Sunroof: most cars", "2")
  tab.type("Sheet", every_column_sheet.replace(",", "\t"))
  tab.click("Start shift")

  for it in [tab, other] {
    expect ["A", "B", "C", "D"].map(letter => lane(it, letter)) == ["611 612", "621 622", "631", ""]
    expect it.count(css(".lane")) == 4 and it.texts(css(".station .limit"))[0] == "2 in 3"
  }
}

test "a faulty sheet starts nothing, and keeps its text beside the list of faults" {
  set_time_limit(120s)
  tab = open_tab("/")
  release(tab, "B")
  saved = tab.stored(:local, "shift")
  text = every_column_sheet
    .replace("612", "611")
    .replace("631,C", "631,D")
    .replace("702,paint,", "702,paint,sunrof")
  start_sheet(tab, text)
  expect tab.texts(css(".faults b")) == ["Line 5:", "Line 8:", "Line 10:"]
  expect tab.texts(css(".faults li"))[0] == "Line 5: Car 611 is already on line 4."
  expect tab.value("Sheet") == text and tab.stored(:local, "shift") == saved

  // The buffer in the form is the one that the sheet has to fit.
  tab.type("Lanes", "4")
  tab.click("Start shift")
  expect tab.texts(css(".faults b")) == ["Line 5:", "Line 10:"]
  tab.click("Cancel")
  expect lane(tab, "B") == "109 122"

  start_sheet(tab, long_sheet(601))
  expect tab.texts(css(".faults li")) == ["Line 602: A sheet can have only 600 cars."]
}

test "a refused sheet lists all of a line's faults together" {
  set_time_limit(120s)
  sheet = """
    car,place,options,due,held,part,color
    1,A,,5,1,,pink
    2,B,,5,3,front left wiring harness cover
    """
  tab = open_tab("/")
  start_sheet(tab, sheet, lanes: 2)
  expect tab.texts(css(".faults li")) == [
    `Line 2: The held column is "1", and has to be a takt from 2 to 9999, "open" or blank. The color column is "pink", and has to be one of silver, white, graphite, blue, red, green.`,
    "Line 3: The part has more than 30 characters.",
  ]
}

test "a row that's a comma short is refused if it puts an open hold under ready" {
  set_time_limit(120s)
  tab = open_tab("/")
  start_sheet(tab, two_sunroofs_sheet.replace("621,B,sunroof,4,,,,blue", "621,B,sunroof,4,open"))
  expect tab.texts(css(".faults li"))
    == [`Line 5: The ready column is "open", and has to be a whole number or blank.`]

  tab.type("Sheet", two_sunroofs_sheet.replace("621,B,sunroof,4,,,,blue", "621,B,sunroof,4,3"))
  tab.click("Start shift")
  expect lane(tab, "B") == "621" and tab.count(css(".car.held")) == 0
}

test "a sheet can be opened from a file, if that's text" {
  set_time_limit(120s)
  tab = open_tab("/")
  tab.click("New shift")
  tab.click("Our own cars")
  tab.add_file("cars.csv", "text/csv", concat([
    "\u{feff}",
    every_column_sheet.replace("\n", "\r\n"),
  ]))
  tab.add_file("cars.xlsx", "application/zip", [0x50, 0x4b, 0xff, 0xfe])
  tab.type(css("input[type=file]"), "cars.csv")
  tab.type(css("input[type=file]"), "cars.xlsx")
  expect tab.has_text(css(".faults"), "That file isn't UTF-8 text.")
  tab.click("Start shift")
  expect lane(tab, "B") == "621 622"
}

test "made-up cars can be chosen again after our own" {
  set_time_limit(120s)
  tab = open_tab("/")
  start_sheet(tab, every_column_sheet)
  tab.click("New shift")
  expect tab.is_checked("Our own cars") and tab.value("Sheet") == ""
  tab.click("Early shift")
  tab.click("Start shift")
  expect tab.is_visible("Early shift, order book 2") and score(tab)[1] == "0 of 24"
}

test "the keyboard can leave the sheet without closing the form" {
  set_time_limit(120s)
  tab = open_tab("/")
  start_sheet(tab, "car")
  tab.press_in("Sheet", "escape")
  tab.press("tab")
  expect tab.is_focused(css(".faults")) and tab.value("Sheet") == "car"
}
