import ./sheet_reader { read }

fn opened(filled: Str, file: Str) -> SheetDraft {
  var draft = SheetDraft(filled)
  draft.open(file)
  draft
}

test "a file replaces the filled-in cars just when it has a sent row, however it's written" {
  filled = "car,place,options,due,ready,held,part,color\n1,sent,sunroof,,,,,silver\n"
  (last_row, is_sent) = each(("\" Sent\"|3", true), ("SENT|1", true), ("B|3||5|2|sent", false))
  (mark, ending) = each(("", "\n"), ("\u{feff}", "\r\n"))
  file = "{mark}Place|car|options|due|held|part\nA|2||5\n{last_row}"
    .replace("|", each(",", ";", "\t"))
    .replace("\n", ending)
  draft = opened(filled, file)
  expect draft.is_filled_replaced == is_sent
  expect read(draft.text, 3, 2) == read(if is_sent { file } else { "{filled}\n{file}" }, 3, 2)

  // With nothing filled in, there's nothing to replace.
  expect opened("", file) == SheetDraft { filled: "", text: file, is_filled_replaced: false }
}

test "a file that's opened clears the faults, and one that isn't text leaves the sheet alone" {
  var draft = opened("", "car")
  draft.refuse_file()
  expect draft.text == "car" and draft.faults.size == 1
  draft.open("place")
  expect draft.text == "place" and draft.faults.is_empty()
}
