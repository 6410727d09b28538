// What becomes of a saved shift that the page can't read.
import test_tabs { open_tab }
import ./desk { lane, release, toasts_say }

with test_tabs

const apology = "The saved shift couldn't be read, so it has been set aside."

test "any shift that can't be read is reported and kept, on opening or when another tab saves it" {
  set_time_limit(120s)
  text = each(
    `{"moves":[{"park":2},{"rel`,
    `{"setup":{"lanes":9}}`,
    `{"moves":[{"swap":[1,2]}]}`,
    `{"moves":[{"release":[0,[]]}]}`,
    `{"moves":[{"release":[2,[]]}]}`,
  )
  tab = open_tab("/")
  release(tab, "E")
  expect not toasts_say(tab, apology)

  // A tab that's already open keeps the board that it has.
  tab.store(:local, "shift", text)
  is_reloaded = each(false, true)
  if is_reloaded { tab.reload() }
  left_in_e = if is_reloaded { "114 117" } else { "117" }
  expect toasts_say(tab, apology) and lane(tab, "E") == left_in_e

  release(tab, "B")
  tab.reload()
  expect tab.stored(:local, "shift.unread") == text
  expect lane(tab, "B") == "109 122" and lane(tab, "E") == left_in_e
  expect not toasts_say(tab, apology)
}
