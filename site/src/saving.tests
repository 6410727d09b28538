// What becomes of a saved shift that the page can't read.
import test_tabs { css, open_tab }
import ./desk { lane, release, toasts_say }

with test_tabs

const apology = "The saved shift couldn't be read, so the first shift has been opened."

test "any shift that can't be read is reported and kept, on opening or when another tab saves it" {
  text = each(
    `{"moves":[{"park":2},{"rel`,
    `{"setup":{"lanes":9}}`,
    `{"moves":[{"swap":[1,2]}]}`,
    `{"moves":[{"release":[0,[]]}]}`,
    `{"moves":[{"release":[2,[]]}]}`,
  )
  tab = open_tab("/")
  release(tab, "E")
  expect not toasts_say(tab, apology)

  tab.store(:local, "shift", text)
  if each(false, true) { tab.reload() }
  expect toasts_say(tab, apology) and lane(tab, "E") == "114 117"

  release(tab, "B")
  tab.reload()
  expect tab.stored(:local, "shift.unread") == text
  expect lane(tab, "B") == "109 122" and not toasts_say(tab, apology)
}
