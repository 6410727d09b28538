import test_tabs { BrowserTab, css, open_tab }
import ./desk { lane, release, toasts_say }

with test_tabs

fn breaches_shown(tab: BrowserTab, letter: Str) -> List<Text> {
  names: List<Text> = ["Sunroof", "Tow bar", "Hybrid", "Leather"]
  names.filter(name => {
    tab.is_visible(css("#verdict-{letter} [aria-label='{name}']"))
  })
}

test "each lane says what releasing its front car would do" {
  tab = open_tab("/")
  expect tab.texts(css(".signal small"))
    == ["No control unit", "Within limits", "Breaches", "Breaches", "Within limits"]
  expect breaches_shown(tab, "C") == ["Sunroof", "Leather"]

  release(tab, "B")
  expect lane(tab, "B") == "109 122"
  expect breaches_shown(tab, "C") == []
}

test "a held car isn't released until its parts have come" {
  tab = open_tab("/")
  release(tab, "B B E")
  tab.press_in("Release from lane A", "enter")
  expect lane(tab, "A") == "108 115 125"
  expect toasts_say(tab, "Lane A's front car is held for missing parts.")

  release(tab, "E A")
  expect lane(tab, "A") == "115 125"
}

test "a breach is shown before the release, which can be called off" {
  tab = open_tab("/")
  release(tab, "C")
  expect tab.is_visible("This breach can be avoided for now")
  expect tab.is_visible("Car 112 in lane B could leave within every limit.")
  expect tab.texts(css("dialog figcaption")) == [
    "Sunroof: 2 in a run of 3. The limit is 1 in 3.",
    "Leather: 2 in a run of 2. The limit is 1 in 2.",
  ]
  expect tab.texts(css("dialog li")) == ["106", "107", "113", "107", "113"]
  expect lane(tab, "C") == "113 111"

  tab.press("escape")
  release(tab, "C")
  tab.press("enter")
  expect lane(tab, "C") == "113 111" and not tab.is_visible(css("dialog"))

  release(tab, "C")
  tab.click("Release 113 anyway")
  expect lane(tab, "C") == "111"
}

test "a warning goes away when another tab changes the board under it" {
  tab = open_tab("/")
  other = open_tab("/")
  release(tab, "C")
  expect tab.is_visible(css("dialog"))
  release(other, "B")
  expect not tab.is_visible(css("dialog"))
  expect lane(tab, "B") == "109 122" and lane(tab, "C") == "113 111"
}

test "one answer accepts one breach, and the same car is asked about again after an undo" {
  tab = open_tab("/")
  release(tab, "C")
  tab.click("Release 113 anyway")
  release(tab, "D")
  expect tab.is_visible("Release 110 anyway") and lane(tab, "D") == "110 116"

  tab.click("Keep it back")
  tab.click("Undo")
  release(tab, "C")
  expect tab.is_visible("Release 113 anyway") and lane(tab, "C") == "113 111"
}

test "a reload doesn't answer a warning" {
  tab = open_tab("/")
  tab.press("shift+c")
  expect tab.is_visible("Release 113 anyway")
  tab.reload()
  expect lane(tab, "C") == "113 111" and not tab.is_visible(css("dialog"))
}

test "redo brings back a breach that was accepted, without asking again" {
  tab = open_tab("/")
  release(tab, "C")
  tab.click("Release 113 anyway")
  tab.click("Undo")
  tab.click("Redo")
  expect lane(tab, "C") == "111" and not tab.is_visible(css("dialog"))
}
