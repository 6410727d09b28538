// Splits a sheet's text into rows of cells, and finds which column each cell is in.
import csv { Separator }
import unicode

pub table Column | is_required: Bool {
  car            | true
  place          | true
  options        | true
  due            | true
  ready          | false
  held           | false
  part           | false
  color          | false
}

// One car's row, which begins on this line of the text. Lines are counted from 1.
pub data Record { line: Int, cells: Map<Column, Text> }

// It has no line if it's about the whole sheet.
pub data Fault { line: Int?, reason: Text }

// What a heading row sets. A column is none if its heading is blank or unknown.
type Layout { separator: Separator, headings: List<Text>, columns: List<Column?> }
  claim separators.has(@separator)

const separators: List<Separator> = [',', ';', '\t']
const line_break = "A cell has a line break in it. Look for a stray quote."

pub fn split(text: Str, edit faults: List<Fault>) -> List<Record> {
  // No line is passed over. Unless there's a fault, each that could have a car has its own record.
  claim if faults.is_empty() { covers(result, lines_of(text), lines_of(text).size) }

  lines = lines_of(text)
  var found = List<Record>(), layout: Layout? = none, next = 0
  while next < lines.size {
    invariant if faults.is_empty() { next <= lines.size and covers(found, lines, next) }

    rest = lines[next..]
    next += 1
    line = next
    if is_blank(rest[0]) { continue }

    if headings_in(rest, layout) is some(fresh) {
      for reason in fresh.mistakes() { faults.push(Fault { line, reason }) }
      layout = fresh
      continue
    }

    some(current) = layout else {
      faults.push(Fault { line, reason: "There's no row of headings above it." })
      continue
    }

    (cells, breaks) = first_row(rest, current.separator) else {
      faults.push(Fault { line, reason: "A quote is out of place, or isn't closed." })
      continue
    }

    // A broken cell may have swallowed other cars' rows. Each begins where the one before it ends.
    if not breaks.is_empty() {
      faults.append(List.filled_by(breaks.size, at => Fault {
        line: line + breaks[..at].sum(),
        reason: line_break,
      }))

      next += breaks.sum()
      continue
    }

    if cells.all(cell => cell.is_empty()) { continue }
    if current.has_stray(cells) {
      faults.push(Fault { line, reason: "A cell has no heading." })
    }

    found.push(Record { line, cells: current.by_column(cells) })
  }

  found
}

// Whether each of the first `count` lines has a record, unless it's blank or has headings.
spec fn covers(found: [Record], lines: [Text], count: Int) -> Bool {
  every at in 0..count {
    (any record in found { record.line == at + 1 }) or is_blank(lines[at]) or any it in separators {
      (first_row(lines[at..], it) is some((cells, _)) and cells.all(cell => cell.is_empty()))
        or (Layout.read(lines[at], it) is some(layout) and layout.known() >= 2)
    }
  }
}

fn lines_of(text: Str) -> List<Text> {
  text.replace("\r\n", "\n").replace("\r", "\n").replace("\u{feff}", "").lines().map(it => copy it)
}

fn is_blank(line: Str) -> Bool {
  unicode.trim(line.replace(",", "").replace(";", "")).is_empty()
}

// The first row's cells, and the number of line breaks in each one that has any.
fn first_row(lines: [Text], separator: Separator) -> (List<Text>, List<Int>)? {
  leniency = csv.Leniency { quotes: :allow_bare, trim_around_quotes: true }
  var reader = csv.line_reader_with(csv.Options { separator, leniency })
  for line in lines {
    match reader.add_line(line) {
      :row => {
        breaks =
          reader.row.map(cell => cell.bytes.count(it => it == '\n')).filter(count => count > 0)
        return (reader.row.map(cell => copy unicode.trim(cell)), breaks)
      }
      :invalid(_) => return none
      :need_input => {}
    }
  }

  none
}

// A part can be called anything, even "car;place". So a row that has a car's number where one is
// expected is never taken for headings, and nor is one with a single heading in it.
fn headings_in(lines: [Text], current: Layout?) -> Layout? {
  if current is some(layout) and layout.has_car_number(lines) { return none }

  best = try separators.filter_map(it => Layout.read(lines[0], it)).max_by(it => it.known())
  if best.known() >= 2 { best } else { none }
}

fn Layout.read(line: Str, separator: Separator) -> Layout? {
  require separators.has(separator)

  (headings, _) = try first_row([line], separator)
  Layout { separator, columns: headings.map(it => Column.from_name(it.lower_ascii())), headings }
}

fn Layout.known(self) -> Int { @columns.count(column => column is not none) }

fn Layout.has_car_number(self, lines: [Text]) -> Bool {
  (cells, _) = first_row(lines, @separator) else return false
  @by_column(cells).get(:car)?.to_int() is not none
}

fn Layout.mistakes(self) -> List<Text> {
  var found = List<Text>()
  for at, heading in @headings {
    if @columns[at] is none and not heading.is_empty() {
      found.push("\"{heading}\" isn't a heading.")
    }
  }

  for column in Column.all {
    count = @columns.count(it => it == column)
    if count > 1 { found.push("The heading \"{column.name}\" is repeated.") }
    if count == 0 and column.is_required { found.push("The heading \"{column.name}\" is missing.") }
  }

  found
}

// Spreadsheets pad rows with blank cells, and leave them off, so only a filled one can be stray.
fn Layout.has_stray(self, cells: [Text]) -> Bool {
  any at, cell in cells {
    not cell.is_empty() and (at >= @headings.size or @headings[at].is_empty())
  }
}

fn Layout.by_column(self, cells: [Text]) -> Map<Column, Text> {
  var found = Map<Column, Text>()
  for at, it in @columns {
    if it is some(column) { found[column] = copy cells.get(at) else "" }
  }

  found
}
