// Sending a parked car back to the paint shop.
import test_tabs { BrowserTab, css, open_tab, wait }
import ./desk { handover, lane, open_shift, release, repaint, report, score, start_sheet }
import ./rules/samples { two_sunroofs_sheet, long_sheet, with_sheet }

with test_tabs

const rough = "A car was repainted, so the comparison is rough."

const handed_over = """
  car,place,options,due,ready,held,part,color
  501,sent,,,,,,silver
  612,A,,2,,,,silver
  621,B,sunroof,4,,,,blue
  701,paint,,5,1,,,silver
  702,paint,leather,9,7,,,silver
  611,paint,sunroof,3,7,,,red
  703,paint,,10,8,,,silver

  """

fn queue(tab: BrowserTab) -> Text { tab.texts(css(".queue .tag b")).join(" ") }

fn board(tab: BrowserTab) -> List<Text> {
  score(tab) + tab.texts(css(".track .car, .paint-shop header, .queue .car, .assembly .station"))
}

test "a repaint takes no takt, and is undone, redone, reloaded and shared like any move" {
  tab = open_shift(with_sheet(two_sunroofs_sheet))
  other = open_tab("/")
  repaint(tab, 611)
  expect score(tab)[..2] == ["1", "0 of 6"] and lane(tab, "A") == "612"
  expect tab.texts(css(".arriving b")) == ["701"] and queue(tab) == "701 702 611"
  repainted = board(tab)
  expect board(other) == repainted

  // The keys still work, though the button that had the focus has gone.
  tab.press("ctrl+z")
  expect lane(tab, "A") == "611 612" and queue(tab) == "701 702"
  tab.click("Redo")
  expect board(tab) == repainted
  tab.reload()
  expect board(tab) == repainted
}

test "a handover lists a repainted car among the paint shop's, and gives the same board" {
  set_time_limit(120s)
  tab = open_shift(with_sheet(two_sunroofs_sheet), [:repaint(611)])
  before = board(tab)
  expect handover(tab) == handed_over
  start_sheet(tab, handed_over)
  expect not tab.is_visible(css("dialog")) and board(tab) == before
}

test "a repainted car falls overdue, comes back, and is sent once" {
  set_time_limit(120s)
  tab = open_shift(with_sheet(two_sunroofs_sheet), [:repaint(611)])
  release(tab, "A B")
  tab.click("Park in lane A")
  release(tab, "A")
  expect score(tab) == ["4", "3 of 6", "0", "0"] and tab.is_visible("No car can move.")
  expect tab.texts(css("#overdue li")) == ["611 in the paint shop 1 late"]
  for _ in 0..3 { tab.click("Wait a takt") }
  expect tab.texts(css(".arriving b")) == ["702"] and queue(tab) == "702 611 703"

  tab.click("Park in lane A")
  tab.click("Park in lane B")
  release(tab, "B")
  expect tab.is_visible("This breach can be avoided for now")
  expect tab.texts(css("dialog figcaption")) == ["Sunroof: 2 in a run of 3. The limit is 1 in 3."]
  tab.click("Keep it back")
  release(tab, "A B")
  tab.click("Park in lane A")
  release(tab, "A")

  wait(1s)
  expect tab.is_visible("6 cars built, with 0 breaches")
  expect report(tab, "You") == ["0", "1", "3"]
  expect tab.texts(css(".report hgroup p"))[1..] == [rough]
  expect tab.texts(css(".log tbody td:nth-child(2)")) == ["612", "621", "701", "702", "611", "703"]
  expect tab.texts(css(".log tbody tr:nth-child(5) td")) == ["8", "611", "B", "Sunroof", "", "5"]

  // With no buffer and no repaint, 611 goes first and 621 is the second sunroof in three.
  expect report(tab, "No buffer") == ["1", "0", "2"]
}

test "a made-up car can be repainted" {
  set_time_limit(120s)
  tab = open_tab("/")
  repaint(tab, 112)
  expect lane(tab, "B") == "109 122" and score(tab)[..2] == ["1", "0 of 24"]
  expect tab.is_visible("1 at the gate, 12 still in paint")
  expect queue(tab).ends_with("126 112")
  release(tab, "B")
  expect queue(tab).ends_with("126 112 130")
}

test "a shift's only car can be repainted twice, and autoplay then sends it" {
  set_time_limit(120s)
  tab = open_shift(with_sheet("car,place,options,due\n1,A,,9"))
  repaint(tab, 1)
  expect not tab.is_visible("Shift over") and score(tab)[..2] == ["1", "0 of 1"]
  for _ in 0..6 {
    tab.press("b")
    expect lane(tab, "B") == ""
    tab.click("Wait a takt")
  }

  tab.click("Park in lane B")
  repaint(tab, 1)
  tab.click("Autoplay")
  wait(10s)
  expect tab.texts(css(".log tbody td:first-child")) == ["13"]
  expect tab.is_visible("1 car built, with 0 breaches") and tab.is_visible(rough)
  expect report(tab, "You") == ["0", "1", "12"]
  expect report(tab, "Adviser") == ["0", "0", "0"]
}

test "a car that's behind another can't be repainted until it's at the front" {
  tab = open_shift(with_sheet(two_sunroofs_sheet))
  reason = "A car can be repainted only from the front of its lane."
  tab.click(css("#car-612"))
  expect tab.is_disabled("Repaint it") and tab.is_visible(reason)
  tab.press("escape")

  release(tab, "A")
  tab.click(css("#car-612"))
  expect not tab.is_visible(reason)
  tab.click("Repaint it")
  expect lane(tab, "A") == "" and queue(tab) == "701 702 703 612"
}

test "a lift is asked for though a repaint would do, and a repainted car keeps its hold" {
  set_time_limit(120s)
  tab = open_shift(with_sheet("car,place,options,due,held\n1,A,,9,open\n2,A,,9"))
  tab.click("Autoplay")
  wait(2s)
  expect tab.is_visible("A hold has to be lifted.") and lane(tab, "A") == "1 2"

  repaint(tab, 1)
  expect tab.texts(css("#held p")) == ["1 in the paint shop is held for parts until it's lifted."]
  expect handover(tab).ends_with("\n1,paint,,9,7,open,parts,silver\n")
  tab.click("Autoplay")
  wait(10s)
  expect tab.is_visible("A hold has to be lifted.") and score(tab)[..2] == ["7", "1 of 2"]
}

test "a repaint that was undone doesn't make the comparison rough" {
  set_time_limit(120s)
  tab = open_shift(with_sheet("car,place,options,due\n1,A,,9"))
  repaint(tab, 1)
  tab.click("Undo")
  release(tab, "A")
  expect tab.is_visible("Shift over") and not tab.is_visible(rough)
}

test "a repainted car goes to the back of 600, and the handover still has them all" {
  set_time_limit(180s)
  tab = open_shift(with_sheet(long_sheet(600), lanes: 5, places: 4), [:park(0)])
  repaint(tab, 1)
  expect tab.is_visible("599 at the gate, 1 still in paint") and score(tab)[1] == "0 of 600"
  rows = handover(tab).lines()
  expect rows.size == 601 and rows[600] == "1,paint,,1,7,,,silver"
}
