import test_tabs { BrowserTab, css, open_tab, wait }
import ./desk { lane, open_shift, release, report, score }
import ./rules/samples { long_hold_sheet, well_spaced_sheet, with_sheet }
import ./rules/setup { Setup }

with test_tabs

// This starts with the held 108 in lane A and 112 in lane B. Then come 113 and 110, which both have
// a sunroof and leather.
const cramped = Setup { lanes: 2, places: 2 }

fn notice(tab: BrowserTab) -> Text { tab.texts(css(".notice span")).join("") }

test "the panel, the lanes and the line all show the same advice, and the button follows it" {
  tab = open_tab("/")
  expect tab.texts(css(".step b")) == ["Park 123 in lane B", "Release 112 from lane B"]
  expect tab.count(css("#lane-B .advised")) == 2 and tab.count(css(".advised")) == 2
  expect tab.texts(css(".planned b"))[0] == "112" and tab.count(css(".planned")) == 6

  tab.click("Follow advice")
  expect lane(tab, "B") == "112 109 122 123"
  expect tab.texts(css(".step b")) == ["Nothing to park", "Release 112 from lane B"]
  tab.click("Follow advice")
  expect tab.texts(css(".latest b")) == ["112"]
}

test "the advised lanes are marked separately for parking and for releasing" {
  tab = open_shift(cramped)
  expect tab.texts(css(".step b")) == ["Park 113 in lane A", "Release 112 from lane B"]
  expect tab.is_visible(css("#lane-A .entry.advised"))
    and tab.is_visible(css("#lane-B .signal.advised"))
  expect tab.count(css(".advised")) == 2
}

test "an unavoidable breach is forecast, then announced, and still asked about" {
  tab = open_shift(cramped, [:release(1, []), :park(1), :park(1)])
  expect notice(tab)
    == "Breach ahead. As things stand, one of the next 2 cars has to go over a limit."
  expect tab.texts(css("li:has([data-option=leather].foreseen) b"))[..2] == ["113", "110"]
  expect tab.count(css(".crowded")) == 0

  release(tab, "B")
  expect notice(tab) == "Unavoidable breach. Every car that can leave now is over a limit."
  for _ in 0..2 { tab.click("Follow advice") }
  expect tab.is_visible("A breach can't be avoided")
  expect tab.texts(css(".latest b")) == ["113"]
}

test "an unavoidable breach is announced while its car is still at the gate" {
  // Lane A is full behind the held 109, lane B is empty, and 114 is one hybrid too many.
  tab = open_shift(Setup { ..cramped, book: 3 }, [:release(1, []), :park(0)])
  expect lane(tab, "A") == "109 110" and lane(tab, "B") == ""
  expect notice(tab) == "Unavoidable breach. Whichever car leaves next will be over a limit."

  tab.click("Park in lane B")
  expect notice(tab) == "Unavoidable breach. Every car that can leave now is over a limit."
  release(tab, "B")
  expect tab.is_visible("A breach can't be avoided") and tab.is_visible("Release 114 anyway")
}

test "the line can wait only when every front is held and the gate is clear" {
  tab = open_shift(cramped, [:hold(112)])
  expect not tab.is_visible("Wait a takt")
  tab.click("Park in lane A")
  expect tab.texts(css(".step b")) == ["Nothing to park", "Nothing to release"]
  tab.click("Wait a takt")
  expect tab.texts(css(".held .flag")) == ["Held 3", "Held 5"]
}

test "advice can be switched off, but the warnings stay" {
  tab = open_shift(cramped, [:release(1, []), :park(1), :park(1)])
  tab.click("Show advice")
  tab.reload()
  expect tab.count(css(".advised, .planned, .step")) == 0
  expect notice(tab).starts_with("Breach ahead.")
}

test "a breach that's only in the adviser's plan isn't called certain" {
  tab = open_shift(cramped)
  expect tab.texts(css(".planned b")) == ["112", "110", "114", "115", "109", "108"]
  expect notice(tab) == "Tight spot. The adviser's plan breaches the spacing for hybrid at car 108."
}

test "a breach that can only be put off isn't simply called avoidable" {
  tab = open_shift(Setup { book: 3, lanes: 3, places: 3 }, [:park(2), :release(1, [])])
  expect notice(tab)
    == "Breach ahead. As things stand, one of the next 4 cars has to go over a limit."
  release(tab, "B")
  expect tab.texts(css("dialog h2")) == ["This breach can be avoided for now"]
  expect tab.texts(css("dialog .ahead"))
    == ["But as things stand, one of the next 4 cars has to go over a limit."]
}

test "the adviser says when every lane is full, and which car a release uncovers" {
  rows = "car,place,options,due\n1,A,,5\n2,A,,2\n3,B,,8\n4,B,,9\n5,paint,,9"
  tab = open_shift(with_sheet(rows, lanes: 2))
  expect tab.texts(css(".step b")) == ["Nowhere to park", "Release 1 from lane A"]
  expect tab.texts(css(".step p"))
    == ["Every lane is full.", "It fits, and uncovers 2, which is due sooner."]
}

test "the adviser admits it when it parks a car behind one that's due later" {
  tab = open_shift(
    with_sheet("car,place,options,due\n1,A,,7\n2,B,,8\n3,B,,9\n4,paint,,6", lanes: 2)
  )
  expect tab.texts(css(".step b"))[0] == "Park 4 in lane A"
  expect tab.texts(css(".step p"))[0]
    == "It queues behind 1, which is due later. No better lane was found."
}

test "the adviser says why it leaves a car at the gate" {
  rows = "car,place,options,due,held\n1,A,,1,open\n2,B,,1\n3,B,,2\n4,paint,,3"
  tab = open_shift(with_sheet(rows, lanes: 2))
  expect tab.texts(css(".step b")) == ["Don't park yet", "Release 2 from lane B"]
  expect tab.texts(css(".step p"))[0] == "The only room is behind an open hold."
}

test "the adviser leaves a car at the gate when the only room is behind a timed hold" {
  tab = open_shift(with_sheet(long_hold_sheet, lanes: 2))
  expect tab.texts(css(".step b")) == ["Don't park yet", "Release 2 from lane B"]
  expect tab.texts(css(".step p"))[0] == "The only room is behind a held car."
  tab.click("Autoplay")
  wait(30s)
  expect report(tab, "You") == ["0", "0", "26"]
}

test "the adviser passes well-spaced cars through one at a time, and says why" {
  set_time_limit(120s)
  tab = open_shift(with_sheet(well_spaced_sheet(24), lanes: 5, places: 4))
  expect tab.texts(css(".step b")) == ["Park 1 in lane A", "Release 1 from lane A"]
  expect tab.texts(css(".planned b")) == ["1", "2", "3", "4", "5", "6"]
  tab.click("Follow advice")
  expect tab.texts(css(".step b")) == ["Don't park yet", "Release 1 from lane A"]
  expect tab.texts(css(".step p"))[0] == "The cars are already in a good order."
  tab.click("Autoplay")
  wait(40s)
  expect tab.texts(css(".measure dd")) == List<Text>.filled(9, "0")
}

test "autoplay waits for a car that hasn't been announced" {
  tab = open_shift(with_sheet("car,place,options,due,ready\n1,paint,,12,10\n2,paint,,99,99"))
  expect tab.texts(css(".step p"))
    == ["The next car comes in takt 10.", "The line will have to wait a takt."]
  tab.click("Autoplay")
  wait(7500ms)
  expect score(tab) == ["11", "1 of 2", "0", "0"]
}
