// Several tabs share the one saved shift.
import json
import test_tabs { BrowserTab, css, open_tab, wait }
import ./desk { lane, open_shift, release, score, toasts_say }
import ./rules/logbook { Logbook }
import ./rules/setup { Setup }

with test_tabs

// A tab that's frozen, or busy, hasn't heard what another has saved.
fn save_unheard(tab: BrowserTab, logbook: Logbook) {
  tab.store(:local, "shift", json.encode(logbook), is_heard: false)
}

test "a car that another tab has just held isn't released" {
  tab = open_tab("/")
  save_unheard(tab, Logbook { moves: [:hold(112)] })
  release(tab, "B")
  expect lane(tab, "B") == "112 109 122"
  expect tab.texts(css(".car.held b")) == ["108", "112"]
}

type Change =
  | park
  | release
  | breach
  | hold
  | lift
  | repaint
  | wait
  | advice
  | autoplay
  | undo
  | redo
  | begin

// Each change can be made on the board that this opens.
fn open_for(change: Change) -> BrowserTab {
  if change == :wait {
    return open_shift(Setup { lanes: 2, places: 2 }, [:hold(112), :park(0)])
  }

  tab = open_tab("/")
  for key in ["d", "shift+b", "ctrl+z"] { tab.press(key) }
  if change == :park { tab.press("ctrl+z") }
  tab
}

fn make(tab: BrowserTab, change: Change) {
  steps: List<Text> = match change {
    :park => ["Park in lane C"]
    :release => ["Release from lane B"]
    :breach => ["Release from lane C", "Release 113 anyway"]
    :hold => [css("#car-112"), "Hold it for 6 takts"]
    :lift => ["Lift the hold on 108"]
    :repaint => [css("#car-112"), "Repaint it"]
    :wait => ["Wait a takt"]
    :advice => ["Follow advice"]
    :autoplay => ["Autoplay"]
    :undo => ["Undo"]
    :redo => ["Redo"]
    :begin => ["New shift", "Start shift"]
  }

  for step in steps { tab.click(step) }
  wait(700ms)
}

test "no change is saved over a shift that this tab hasn't seen" {
  set_time_limit(120s)
  change = each(Change.all)
  tab = open_for(change)
  theirs = Logbook { setup: Setup { book: 7 }, moves: [:park(4)] }
  save_unheard(tab, theirs)
  make(tab, change)

  expect tab.stored(:local, "shift") == json.encode(theirs)
  expect tab.is_visible("Early shift, order book 7")
  expect tab.is_disabled("Undo") and tab.is_disabled("Redo")
  expect toasts_say(tab, "Another tab has changed the board, so that wasn't done.")
}

test "autoplay in a forgotten tab doesn't work a shift that's begun in another" {
  forgotten = open_tab("/")
  forgotten.click("Autoplay")
  wait(1500ms)
  forgotten.hide()

  tab = open_tab("/")
  make(tab, :begin)
  wait(5s)
  expect score(tab)[1] == "0 of 24"
  tab.click("Undo")
  expect lane(tab, "B") == "109 122 123"
}

test "autoplay stops at any change that's made by hand in another tab" {
  set_time_limit(120s)
  change = each(Change.all.filter(it => it != :autoplay))
  tab = open_for(change)
  playing = open_tab("/")
  playing.click("Autoplay")
  make(tab, change)

  saved = tab.stored(:local, "shift")
  wait(3s)
  expect tab.stored(:local, "shift") == saved
  expect playing.is_visible("Autoplay")
}

test "of several tabs that start autoplay at once, one carries on" {
  tabs = List.filled_by(3, _ => open_tab("/"))
  for tab in tabs { tab.click("Autoplay") }
  wait(1500ms)
  expect tabs.count(tab => tab.is_visible("Pause")) == 1
  for tab in tabs { expect lane(tab, "B") == "109 122 123" }
}
