// Steps and readings that the page tests share. Most of them work the first shift, which starts
// like this, with each car's options as initials. Their answers were worked out by hand from it.
//
//     line      101 l, 102 sth, 103, 104, 105 hl, 106 st, 107 l
//     lane A    108 h (held until takt 5), 115 th, 125 h
//     lane B    112, 109, 122 tl
//     lane C    113 shl, 111 t
//     lane D    110 shl, 116 l
//     lane E    114, 117
//     coming    123 s, 119 s (held in takts 10 to 19), 120 h, 121, 124, 118 l, 126 tl, and five more
//
// A car is due in the takt that's 103 less than its number.
import json
import test_tabs { BrowserTab, css, open_tab }
import ./rules/logbook { Logbook }
import ./rules/moves { Move }
import ./rules/setup { Setup }

// Opens the page partway through a shift.
pub fn open_shift(setup: Setup, moves: [Move] = []) -> BrowserTab {
  tab = open_tab("/")
  tab.store(:local, "shift", json.encode(Logbook { setup, moves }))
  tab.reload()
  tab
}

// The numbers of a lane's cars, front first.
pub fn lane(tab: BrowserTab, letter: Str) -> Text {
  tab.texts(css("#lane-{letter} .track .tag b")).join(" ")
}

// The takt, the cars sent, the breaches and the late cars, as the top bar shows them.
pub fn score(tab: BrowserTab) -> List<Text> { tab.texts(css("header dd")) }

// The breaches, late cars and takts standing still that the report gives under this label.
pub fn report(tab: BrowserTab, label: Str) -> List<Text> {
  (labels, counts) = (tab.texts(css(".measure dt")), tab.texts(css(".measure dd")))
  var found = List<Text>()
  for at, count in counts {
    if labels[at] == label { found.push(count) }
  }

  found
}

// Copies the board's sheet from Hand over, and closes that again.
pub fn handover(tab: BrowserTab) -> Text {
  tab.click("Hand over")
  tab.click("Copy sheet")
  tab.click("Close")
  tab.copied() else panic("nothing was copied")
}

pub fn toasts_say(tab: BrowserTab, words: Str) -> Bool { tab.has_text(css(".toasts"), words) }

pub fn release(tab: BrowserTab, letters: Str) {
  for letter in letters.words() { tab.click("Release from lane {letter}") }
}

pub fn repaint(tab: BrowserTab, number: Int) {
  tab.click(css("#car-{number}"))
  tab.click("Repaint it")
}

// Pastes a sheet into the form, and tries to start it.
pub fn start_sheet(tab: BrowserTab, text: Str, lanes: Int = 3, places: Int = 2) {
  tab.click("New shift")
  tab.click("Our own cars")
  tab.type("Lanes", "{lanes}")
  tab.type("Places in each", "{places}")
  tab.type("Sheet", "")
  tab.paste("Sheet", text)
  tab.click("Start shift")
}
