import random
import ./samples { every_column_sheet, long_sheet }

fn faults_of(text: Str) -> List<Text> {
  _ = read(text, 3, 2) catch faulty {
    return faulty.faults.map(it => "{it.line else 0}: {it.reason}")
  }

  []
}

fn faulty_lines(text: Str) -> List<Int> {
  _ = read(text, 3, 2) catch faulty { return faulty.faults.filter_map(it => it.line) }
  []
}

const headings = "car,place,options,due,ready,held,part,color\n"

test "every column is read, and a blank one has its meaning" {
  rows = read(every_column_sheet, 3, 2)
  expect rows.map(row => row.place)
    == [:sent, :sent, :lane(0), :lane(0), :lane(1), :lane(1), :lane(2), :paint, :paint, :paint]
  expect rows[4].car == Car { number: 621, options: [:tow_bar, :leather], paint: :blue, due: 5 }
  expect rows.filter_map(row => row.lack)
    == [Lack { part: "axle, rear", until: none }, Lack { part: "seats", until: 3 }]
  expect rows[7..].map(row => (row.car.ready, row.car.paint))
    == [(1, :silver), (4, :white), (5, :silver)]
}

test "tabs and semicolons give the same rows as commas" {
  separator = each(";", "\t")
  text =
    every_column_sheet.replace(",", separator).replace("\"axle{separator} rear\"", "axle, rear")
  expect read(text, 3, 2) == read(every_column_sheet, 3, 2)
}

test "case and spaces are ignored, except that a part stays as it's written" {
  rows = read(headings + " 7 , b , Leather + TOW BAR+leather , -3 ,, OPEN , Left  Tür , Red", 3, 2)
  car = Car { number: 7, options: [:tow_bar, :leather], paint: :red, due: -3 }
  expect rows == [Row { car, place: :lane(1), lack: Lack { part: "Left  Tür", until: none } }]
}

test "due is ignored for a sent car, ready outside the paint shop, and a part without a hold" {
  rows = read(headings + "1,sent,,soon,7\n2,A,,1,7,,seats\n3,A,,1,,2", 3, 2)
  expect rows.map(row => row.lack) == [none, none, Lack { part: "parts", until: 2 }]
}

test "outside the paint shop, a ready can be any whole number, and nothing else" {
  row = each("1,sent,,,?\n2,A,,1", "1,A,,1,?")
  for word in "3 0 -3 +3 007 10000 99999999999999999999".words() {
    expect read(headings + row.replace("?", word), 3, 2)
      == read(headings + row.replace("?", ""), 3, 2)
  }

  for word in "open x 3.0 1e3 - + -+3 3- 99999999999999999999x".words() {
    expect faults_of(headings + row.replace("?", word))
      == ["2: The ready column is \"{word}\", and has to be a whole number or blank."]
  }
}

test "every faulty line is listed, with all of its reasons" {
  text = every_column_sheet
    .replace("612", "611")
    .replace("631,C", "631,D")
    .replace("702,paint,", "702,paint,sunrof")
  expect faults_of(text) == [
    "5: Car 611 is already on line 4.",
    `8: The place column is "D", and has to be "sent", "paint" or a lane from A to C.`,
    `10: The options column is "sunrof", and has to be any of sunroof, tow bar, hybrid, leather, joined by "+".`,
  ]
  expect faults_of(headings + "1,sent,,,,open,,,x\n\n1,sent")
    == ["2: A cell has no heading. A sent car can't be held.", "4: Car 1 is already on line 2."]
}

test "one fault is enough to refuse a sheet" {
  (was, now, fault) = each(
    ("held", "hold", `1: "hold" isn't a heading.`),
    ("701,paint", "701,A", "9: Lane A has only 2 places."),
    ("502,sent,,,,", "502,sent,,,,4", "3: A sent car can't be held."),
    (
      "sunroof,8,",
      "sunroof,8,3",
      "11: It has to be ready in a takt from 4 to 9999, since the paint car before it is ready at 4.",
    ),
    (
      "sunroof,3",
      "sunroof,",
      "4: The due column is blank, and has to be a takt from -9999 to 9999.",
    ),
  )
  expect faults_of(every_column_sheet.replace(was, now)) == [fault]
}

test "a missing column is reported once, and not in every row" {
  expect faults_of("car,place,options\n1,A,\n2,paint,") == [`1: The heading "due" is missing.`]
}

test "each range takes its ends, and nothing beyond them" {
  (row, good, bad) = each(
    ("?,A,,1", "1 999999", "0 1000000 -1 1.5 x 99999999999999999999"),
    ("1,A,,?", "-9999 0 9999", "-10000 10000 1e3"),
    ("1,paint,,1,?", "1 9999", "0 10000 x open"),
    ("1,A,,1,,?", "2 9999 open", "1 10000 yes"),
    ("1,?,,1", "a C paint", "D AB 1"),
    ("1,A,?,1", "hybrid", "hybrid+ + tow_bar"),
    ("1,A,,1,,,,?", "graphite", "pink"),
    ("1,A,,1,,2,?", "ü".repeat(30), "x".repeat(31)),
  )
  for word in good.words() { expect faulty_lines(headings + row.replace("?", word)) == [] }
  for word in bad.words() {
    expect faulty_lines(headings + row.replace("?", word)) == [2]
  }
}

test "a blank ready can't go past the last takt" {
  expect faulty_lines(headings + "1,paint,,1,9998\n2,paint,,1\n3,paint,,1\n4,paint,,1,9999") == [4]
}

test "a sheet has up to 600 cars, of which one is still to be sent" {
  expect read(long_sheet(600), 5, 4).size == 600
  expect faults_of(long_sheet(601)) == ["602: A sheet can have only 600 cars."]
  expect faulty_lines(long_sheet(600) + "601,sent") == [602]
  for text in ["", headings, headings + "1,sent"] {
    expect faults_of(text) == ["0: The sheet has no car that's still to be sent."]
  }
}

test "a second sheet carries on from the first" {
  second = "\nDue;Car;Place;Options\n2;801;c;\n3;802;paint;\n"
  expect read(every_column_sheet + second, 3, 2)[11].car.ready == 6
  expect faulty_lines(every_column_sheet + second + "4;803;C;\n5;501;paint;") == [15, 16]
}

test "a damaged sheet is refused, or else all of it fits the buffer" (edits: List<(u16, u8)>) {
  marks = [
    "",
    ",",
    ";",
    "\t",
    "\"",
    "\n",
    "\r",
    " ",
    "\u{a0}",
    "0",
    "9",
    "-",
    "A",
    "open",
    headings,
  ]
  var text: Text = every_column_sheet
  for (at, mark) in edits[..min(edits.size, 3)] {
    start = text.first_bytes(Int(at) % text.size)
    rest = text.strip_prefix(start) else panic("that's how it starts")
    text = "{start}{marks[Int(mark) % marks.size]}{rest.strip_prefix(rest.first_bytes(Int(mark) % 2)) else rest}"
  }

  rows = read(text, 3, 2) catch faulty {
    expect faulty.faults.all(it => not it.reason.is_empty()) and not faulty.faults.is_empty()
    return
  }

  expect sheet.fits(rows, 3, 2)
}

const stray_quote = """
  car,place,options,due,held,part
  1,A,,5,open,"axle
  2,B,,5,3,rim 17"
  3,C,,5
  """

const ditto_marks = """
  car,place,options,due,held,part
  1,A,,5,open,axle
  2,B,,5,3,"
  3,C,,5,4,"
  4,A,,6
  """

test "a stray quote or a ditto mark that would swallow the next row is a fault where it stands" {
  line_break = "A cell has a line break in it. Look for a stray quote."
  expect faults_of(stray_quote) == ["2: {line_break}"]
  expect faults_of(ditto_marks) == ["3: {line_break}"]

  mended = read(stray_quote.replace(`"axle`, `"axle, rear"`), 3, 2)
  expect mended.map(row => (row.car.number, row.lack?.part else ""))
    == [(1, "axle, rear"), (2, `rim 17"`), (3, "")]
}

test "wherever quotes are typed, a sheet that's accepted starts the car on each of its lines" (
  seed: Int,
) {
  var rng = random.new(seed)
  parts = [`x`, `"`, `"x`, `x"`, `""`, `"x"`, ` "`, `"x""`, `"x|y"`]
  for _ in 0..20 {
    numbers = List.filled_by(rng.between(2, 4), at => at + 1)
    var text = "car|place|options|due|held|part"
    for number in numbers {
      var cells: List<Text> = ["{number}", "paint", "", "5", ["", "3"][rng.below(2)], ""]
      cells[if rng.chance(0.8) { 5 } else { rng.below(6) }] += parts[rng.below(parts.size)]
      text += ["\n", "\r\n", "\r", "\n\n"][rng.below(4)] + cells.join("|")
    }

    rows = read(text.replace("|", [",", ";", "\t"][rng.below(3)]), 3, 2) catch _ { continue }
    expect rows.map(row => row.car.number) == numbers
  }
}
