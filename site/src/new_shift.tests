import test_tabs { css, open_tab }
import ./desk { lane, release }

with test_tabs

test "a new shift has the chosen cars, buffer and limits" {
  tab = open_tab("/")
  tab.click("New shift")
  tab.click("Night shift")
  tab.type("Lanes", "3")
  tab.type("Places in each", "6")
  tab.type("Sunroof: most cars", "2")
  tab.type("Hybrid: length of run", "1")
  tab.click("Start shift")

  expect tab.is_visible("Night shift, order book 2")
  expect tab.texts(css("header dd"))[1] == "0 of 48"
  expect tab.count(css(".lane")) == 3 and tab.count(css(".track .car")) == 10
  expect tab.texts(css(".station .limit")) == ["2 in 3", "1 in 4", "1 in 1", "1 in 2"]
}

test "the chosen limits are the ones that a release is judged by" {
  tab = open_tab("/")
  tab.click("New shift")
  tab.type("Order book", "1")
  tab.type("Sunroof: most cars", "2")
  tab.type("Leather: most cars", "2")
  tab.type("Hybrid: length of run", "8")
  tab.click("Start shift")
  release(tab, "C")
  expect tab.texts(css("dialog figcaption")) == ["Hybrid: 3 in a run of 8. The limit is 2 in 8."]
}

test "a bad order book starts nothing, and a canceled form leaves nothing behind" {
  tab = open_tab("/")
  tab.click("New shift")
  tab.type("Lanes", "2")
  for book in ["", "0", "10000", "two"] {
    tab.type("Order book", book)
    expect tab.is_visible("The order book has to be a number from 1 to 9999.")
    expect tab.is_disabled("Start shift")
  }

  tab.click("Cancel")
  tab.click("New shift")
  expect tab.value("Lanes") == "5" and tab.value("Order book") == "2"
}

test "undo brings back a shift that was abandoned by mistake" {
  tab = open_tab("/")
  release(tab, "B")
  tab.click("New shift")
  tab.type("Lanes", "2")
  tab.click("Start shift")
  tab.click("Undo")
  expect lane(tab, "B") == "109 122" and lane(tab, "E") == "114 117"
}
