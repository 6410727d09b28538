// Passing a shift on.
import test_tabs { BrowserTab, css, open_tab, wait }
import ./desk { handover, lane, open_shift, release, score, start_sheet }
import ./rules/samples { every_column_sheet, takt_2_handover, until_stuck, with_sheet }

with test_tabs

fn download(tab: BrowserTab, button: Str) -> Text {
  tab.click(button)
  (tab.downloads().last() else panic("nothing was downloaded")).text()
}

test "a handover can be copied or downloaded, and starting it carries on from the same board" {
  set_time_limit(120s)
  tab = open_tab("/")
  start_sheet(tab, every_column_sheet)
  tab.click("Park in lane C")
  release(tab, "A")
  tab.click("Release 611 anyway")
  expect handover(tab) == takt_2_handover
  tab.click("Hand over")
  expect tab.has_text(css("dialog"), `621,B,tow bar+leather,4,,open,"axle, rear",blue`)
  expect download(tab, "Download sheet") == takt_2_handover
  tab.click("Close")

  start_sheet(tab, takt_2_handover)
  expect score(tab)[..2] == ["1", "0 of 7"]
  expect tab.texts(css("#overdue li")) == ["612 in lane A 2 late"]
  expect tab.is_visible("631 in lane C has no seats until takt 2.")
  expect tab.texts(css("#overloaded b")) == ["Sunroof"]

  tab.click("Undo")
  expect score(tab)[..2] == ["2", "1 of 8"]
}

test "a handover says which buffer it's for" {
  set_time_limit(120s)
  (lanes, places) = each((2, 2), (3, 5))
  tab = open_shift(with_sheet("car,place,options,due\n1,A,,5", lanes: lanes, places: places))
  tab.click("Hand over")
  expect tab.has_text(css("dialog"), "with {lanes} lanes of {places} places and the same limits")
}

test "the releases are downloaded in order, and the next shift follows on from the same line" {
  set_time_limit(120s)
  moves = until_stuck + [:lift_hold(621), :release(1, []), :release(1, [])]
  tab = open_shift(with_sheet(every_column_sheet), moves)
  tab.click("Hand over")
  expect download(tab, "Download releases").lines() == [
    tab.texts(css(".log th")).join(","),
    "1,611,A,Sunroof,Sunroof,0",
    "2,612,A,,,2",
    "3,631,C,Hybrid,,0",
    "4,701,C,Leather,,0",
    "5,702,A,,,0",
    "6,703,C,Sunroof,,0",
    `7,621,B,"Tow bar, Leather",,2`,
    "8,622,B,,,6",
  ]

  tab.click("Close")
  tab.click("Next shift")
  filled = tab.value("Sheet")
  expect filled.lines()[1..].map(line => copy line.first_bytes(8))
    == [611, 612, 631, 701, 702, 703, 621, 622].map(number => "{number},sent")
  tab.click("Start shift")
  expect tab.texts(css(".faults li")) == ["The sheet has no car that's still to be sent."]

  tab.type("Sheet", filled + "Due;Car;Place;Options\n2;801;a;Tow bar")
  tab.click("Start shift")
  release(tab, "A")
  expect tab.texts(css("dialog figcaption")) == ["Tow bar: 2 in a run of 4. The limit is 1 in 4."]
}

test "made-up cars can be handed over too, which pauses autoplay" {
  set_time_limit(120s)
  parts = css(".track .car, .queue .car, #held li, .assembly .station")
  tab = open_tab("/")
  before = tab.texts(parts)
  tab.click("Autoplay")
  tab.click("Hand over")
  wait(3s)
  sheet = download(tab, "Download sheet")
  expect sheet.lines().size == 32 and sheet.contains("\n108,A,hybrid,5,,5,control unit,")
  expect download(tab, "Download releases").lines().size == 1

  tab.click("Close")
  start_sheet(tab, sheet, lanes: 5, places: 4)
  expect tab.is_visible("Our own cars") and tab.texts(parts) == before
  expect lane(tab, "A") == "108 115 125"
}
