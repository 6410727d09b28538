// Several tabs share the one saved shift.
import json
import test_tabs { BrowserTab, css, open_tab }
import ./desk { lane, release }
import ./rules/moves { Logbook }

with test_tabs

// A tab that's frozen, or busy, hasn't heard what another has saved.
fn save_unheard(tab: BrowserTab, logbook: Logbook) {
  tab.store(:local, "shift", json.encode(logbook), is_heard: false)
}

test "a car that another tab has just held isn't released" {
  tab = open_tab("/")
  save_unheard(tab, Logbook { moves: [:hold(112)] })
  release(tab, "B")
  expect lane(tab, "B") == "112 109 122"
  expect tab.texts(css(".car.held b")) == ["108", "112"]
}
