// Working a shift from a sheet. The first sheet and its answers come from the ticket's cases.
import test_tabs { BrowserTab, css, wait }
import ./desk { handover, lane, open_shift, release, repaint, report, score }
import ./rules/samples {
  first_sheet, long_hold_sheet, long_sheet, until_stuck, well_spaced_sheet, with_sheet,
}

with test_tabs

test "a sheet's cars, holds and line are on the board" {
  tab = open_shift(with_sheet(first_sheet))
  expect tab.is_visible("Our own cars") and score(tab)[..2] == ["1", "0 of 8"]
  expect ["A", "B", "C"].map(it => lane(tab, it)) == ["611 612", "621 622", "631"]
  expect tab.texts(css(".arriving b")) == ["701"] and tab.texts(css(".sent b")) == ["501", "502"]
  expect tab.texts(css("#overdue li")) == ["612 in lane A 1 late"]
  expect tab.texts(css("#held p")) == [
    "621 in lane B is held for axle, rear until it's lifted.",
    "Trapped behind it: 622",
    "631 in lane C has no seats until takt 3.",
  ]

  release(tab, "A")
  expect tab.is_visible("A breach can't be avoided")
  expect tab.texts(css("dialog figcaption")) == ["Sunroof: 2 in a run of 3. The limit is 1 in 3."]
}

test "a car on an open hold in the paint shop can be parked, and stays held" {
  set_time_limit(120s)
  tab = open_shift(with_sheet(first_sheet.replace("leather,6,,", "leather,6,,open")))
  expect tab.is_visible("701 in the paint shop is held for parts until it's lifted.")
  tab.click("Park in lane C")
  release(tab, "A")
  tab.click("Release 611 anyway")
  tab.click("Autoplay")
  wait(20s)
  expect lane(tab, "C") == "701"

  for _ in 0..20 { tab.click("Wait a takt") }
  release(tab, "C")
  expect lane(tab, "C") == "701" and tab.is_disabled("Release from lane C")
  expect score(tab)[..2] == ["26", "5 of 8"]
}

test "autoplay waits for a car that hasn't been announced" {
  tab = open_shift(with_sheet("car,place,options,due,ready\n1,paint,,12,10\n2,paint,,99,99"))
  expect tab.texts(css(".step p"))
    == ["The next car comes in takt 10.", "The line will have to wait a takt."]
  tab.click("Autoplay")
  wait(7500ms)
  expect score(tab) == ["11", "1 of 2", "0", "0"]
}

test "the adviser says why it leaves a car at the gate" {
  rows = "car,place,options,due,held\n1,A,,1,open\n2,B,,1\n3,B,,2\n4,paint,,3"
  tab = open_shift(with_sheet(rows, lanes: 2))
  expect tab.texts(css(".step b")) == ["Don't park yet", "Release 2 from lane B"]
  expect tab.texts(css(".step p"))[0] == "The only room is behind an open hold."
}

test "the adviser leaves a car at the gate when the only room is behind a timed hold" {
  tab = open_shift(with_sheet(long_hold_sheet, lanes: 2))
  expect tab.texts(css(".step b")) == ["Don't park yet", "Release 2 from lane B"]
  expect tab.texts(css(".step p"))[0] == "The only room is behind a held car."
  tab.click("Autoplay")
  wait(30s)
  expect report(tab, "You") == ["0", "0", "26"]
}

test "the adviser passes well-spaced cars through one at a time, and says why" {
  set_time_limit(120s)
  tab = open_shift(with_sheet(well_spaced_sheet(24), lanes: 5, places: 4))
  expect tab.texts(css(".step b")) == ["Park 1 in lane A", "Release 1 from lane A"]
  expect tab.texts(css(".planned b")) == ["1", "2", "3", "4", "5", "6"]
  tab.click("Follow advice")
  expect tab.texts(css(".step b")) == ["Don't park yet", "Release 1 from lane A"]
  expect tab.texts(css(".step p"))[0] == "The cars are already in a good order."
  tab.click("Autoplay")
  wait(40s)
  expect tab.texts(css(".measure dd")) == List<Text>.filled(9, "0")
}

test "the report's comparisons end an open hold when the controller lifted it" {
  tab = open_shift(with_sheet(first_sheet), until_stuck)
  tab.click("Autoplay")
  wait(5s)
  tab.reload()
  expect tab.is_visible("A hold has to be lifted.") and score(tab)[..2] == ["7", "6 of 8"]

  tab.click("Lift the hold on 621")
  release(tab, "B B")
  wait(1s)
  expect tab.is_visible("8 cars built, with 1 breach")
  expect report(tab, "You") == ["1", "3", "0"]
  expect report(tab, "Adviser") == ["1", "3", "0"]
  expect report(tab, "No buffer") == ["1", "7", "4"]
  expect tab.count(css(".report hgroup p")) == 1  // It isn't called rough.

  tab.click("Work it again")
  expect lane(tab, "B") == "621 622" and tab.is_disabled("Release from lane B")
}

test "a shift of 600 cars can be worked, undone and reloaded" {
  set_time_limit(180s)
  tab = open_shift(with_sheet(long_sheet(600), lanes: 5, places: 4))
  expect tab.is_visible("600 at the gate, 0 still in paint")
  for key in ["a", "shift+a", "b", "shift+b", "ctrl+z"] { tab.press(key) }
  tab.reload()
  expect score(tab) == ["2", "1 of 600", "0", "0"] and lane(tab, "B") == "2"
}

test "a repainted car goes to the back of 600, and the handover still has them all" {
  set_time_limit(180s)
  tab = open_shift(with_sheet(long_sheet(600), lanes: 5, places: 4), [:park(0)])
  repaint(tab, 1)
  expect tab.is_visible("599 at the gate, 1 still in paint") and score(tab)[1] == "0 of 600"
  rows = handover(tab).lines()
  expect rows.size == 601 and rows[600] == "1,paint,,1,7,,,silver"
}
