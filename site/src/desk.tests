// Steps and readings that the page tests share.
import json
import test_tabs { BrowserTab, css, open_tab }
import ./rules/moves { Logbook, Move }
import ./rules/setup { Setup }

// Opens the page partway through a shift.
pub fn open_shift(setup: Setup, moves: [Move] = []) -> BrowserTab {
  tab = open_tab("/")
  tab.store(:local, "shift", json.encode(Logbook { setup, moves }))
  tab.reload()
  tab
}

// The numbers of a lane's cars, front first.
pub fn lane(tab: BrowserTab, letter: Str) -> Text {
  tab.texts(css("#lane-{letter} .track .tag b")).join(" ")
}

pub fn toasts_say(tab: BrowserTab, words: Str) -> Bool { tab.has_text(css(".toasts"), words) }
