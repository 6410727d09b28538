// What becomes of a shift that can't be saved, or that the page can't read back.
import test_tabs { open_tab }
import ./desk { lane, open_shift, release, toasts_say }
import ./rules/setup { Setup }

with test_tabs

const apology = "The saved shift couldn't be read, so it has been set aside."

test "a shift can be worked in a browser that can't save it" {
  tab = open_tab("/")
  tab.set_storage_full(true)
  release(tab, "B B")
  expect lane(tab, "B") == "122"
}

test "the moves that couldn't be saved are saved with the next one that can" {
  tab = open_tab("/")
  release(tab, "B")
  tab.set_storage_full(true)
  release(tab, "E E")
  tab.click("Undo")
  tab.set_storage_full(false)
  release(tab, "B")
  tab.reload()
  expect lane(tab, "B") == "122" and lane(tab, "E") == "117"
}

test "a saved shift that breaks the rules is set aside" {
  tab = open_shift(Setup {}, [:park(2), :release(0, [])])
  expect lane(tab, "A") == "108 115 125" and lane(tab, "C") == "113 111"
  expect toasts_say(tab, apology)
}

test "any shift that can't be read is reported and kept, on opening or when another tab saves it" {
  set_time_limit(120s)
  text = each(
    `{"moves":[{"park":2},{"rel`,
    `{"setup":{"lanes":9}}`,
    `{"moves":[{"swap":[1,2]}]}`,
    `{"moves":[{"release":[0,[]]}]}`,
    `{"moves":[{"release":[2,[]]}]}`,
  )
  tab = open_tab("/")
  release(tab, "E")
  expect not toasts_say(tab, apology)

  // A tab that's already open keeps the board that it has.
  tab.store(:local, "shift", text)
  is_reloaded = each(false, true)
  if is_reloaded { tab.reload() }
  left_in_e = if is_reloaded { "114 117" } else { "117" }
  expect toasts_say(tab, apology) and lane(tab, "E") == left_in_e

  release(tab, "B")
  tab.reload()
  expect tab.stored(:local, "shift.unread") == text
  expect lane(tab, "B") == "109 122" and lane(tab, "E") == left_in_e
  expect not toasts_say(tab, apology)
}
