// Each record as its line, its car and its part, and then each fault.
fn read(text: Str) -> List<Text> {
  var faults = List<Fault>()
  found = split(text, edit faults)
  found.map(it => "{it.line} {it.cells.get(:car) else "?"} {it.cells.get(:part) else "?"}")
    + faults.map(it => "{it.line else 0}: {it.reason}")
}

const headings = "car,place,options,due,part\n"

test "headings come in any order and case, and set the separator" {
  separator = each(",", ";", "\t")
  ending = each("\n", "\r\n", "\r")
  text = "\u{feff} Part |DUE|\"car\"|place|options\n\n ||| \n Axle |3| \"7\" ||\n|4|8||"
  expect read(text.replace("|", separator).replace("\n", ending)) == ["4 7 Axle", "5 8 "]
}

const broken = "A cell has a line break in it. Look for a stray quote."

test "cells are quoted as spreadsheets do, but a line break in one is a fault" {
  rows = `1,,,,"a, ""b"""` + "\n2,,,,\"c\nd\"\n" + `3,,,,5" pipe` + "\n" + `"","",""`
  expect read(headings + rows) == [`2 1 a, "b"`, `5 3 5" pipe`, "3: {broken}"]
}

test "a line break is listed where its cell begins, even if it's all that the cell has" {
  rows = "1,\"\n\n\",,,\"x\n\"\n\"\n\"\n2,,,,y".replace("\n", each("\n", "\r\n", "\r"))
  expect read(headings + rows) == ["8 2 y", "2: {broken}", "4: {broken}", "6: {broken}"]
}

test "a later heading row sets the columns and the separator afresh" {
  expect read(
    headings + "1,,,,x\n\u{feff}\"Due\";Car;Place;Options\n2;801;;\n" + headings + "3,,,,y;z"
  ) == ["2 1 x", "4 801 ?", "6 3 y;z"]
}

test "a part that looks like headings doesn't start a new sheet" {
  part = each("car", ";car;place;options;due;", "\tcar\tplace\tdue\tx")
  found = read(headings + "1,,,,{part}\n2,,,,x")
  expect found.size == 2 and found[0].starts_with("2 1 ") and found[1].ends_with(" 2 x")
}

test "nor does one that has a line break too" {
  part = each("\"\tplace\tplace\nx\"", "\"a\ncar,place,options,due\"")
  expect read(headings + "1,,,,{part}\n2,,,,x") == ["4 2 x", "2: {broken}"]
}

test "blank cells can be added or left off, but a filled one needs a heading" {
  expect read("car,,place,options,due,\n1\n2,,,,,,,,\n3,x\n4,,,,,,x") == [
    "2 1 ?",
    "3 2 ?",
    "4 3 ?",
    "5 4 ?",
    "4: A cell has no heading.",
    "5: A cell has no heading.",
  ]
}

test "a heading that's unknown, repeated or missing is a fault, and the rows are still read" {
  expect read("car,hold,place,Place,due\n1,open") == [
    "2 1 ?",
    `1: "hold" isn't a heading.`,
    `1: The heading "place" is repeated.`,
    `1: The heading "options" is missing.`,
  ]
  expect read("Monday\n" + headings + "1") == ["3 1 ", "1: There's no row of headings above it."]
}

test "a bad quote costs only its own line" {
  bad = "A quote is out of place, or isn't closed."
  expect read(headings + "1,,,,\"a\n2,,,,\"b\"\n3,,,,\"c\"d\n4,,,,\"e\n5")
    == ["3 2 b", "6 5 ", "2: {bad}", "4: {bad}", "5: {bad}"]
}
