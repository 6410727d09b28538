// Splits a sheet's text into rows of cells, and finds which column each cell is in.
import csv { Separator }
import unicode

pub table Column | is_required: Bool {
  car            | true
  place          | true
  options        | true
  due            | true
  ready          | false
  held           | false
  part           | false
  color          | false
}

// One car's row, which begins on this line of the text. Lines are counted from 1.
pub data Record { line: Int, cells: Map<Column, Text> }

// It has no line if it's about the whole sheet.
pub data Fault { line: Int?, reason: Text }

// What a heading row sets. A column is none if its heading is blank or unknown.
type Layout { separator: Separator, headings: List<Text>, columns: List<Column?> }
  claim separators.has(@separator)

const separators: List<Separator> = [',', ';', '\t']
const line_break = "A cell has a line break in it. Look for a stray quote."

pub fn split(text: Str, edit faults: List<Fault>) -> List<Record> {
  // No line is passed over. Unless there's a fault, each that could have a car has its own record.
  claim if faults.is_empty() { covers(result, lines_of(text), lines_of(text).size) }

  lines = lines_of(text)
  var found = List<Record>(), layout: Layout? = none, next = 0
  while next < lines.size {
    invariant if faults.is_empty() { next <= lines.size and covers(found, lines, next) }

    row = read_row(lines[next..], next + 1, layout)
    match row.content {
      :nothing => {}
      :headings(fresh) => layout = fresh
      :car(record) => found.push(record)
    }

    faults.append(row.faults)
    next += row.lines
  }

  found
}

type Content = nothing | headings(Layout) | car(Record)

// What one row of the text turned out to be, and how many lines it took up.
type Reading { content: Content = :nothing, faults: List<Fault> = [], lines: Size = 1 }

// Reads the row that `lines` begin with, which is on this line of the text.
fn read_row(lines: [Text], line: Int, layout: Layout?) -> Reading {
  if is_blank(lines[0]) { return Reading {} }
  if headings_in(lines, layout) is some(fresh) {
    faults = fresh.mistakes().map(reason => Fault { line, reason })
    return Reading { content: :headings(fresh), faults }
  }

  some(current) = layout else return unreadable(line, "There's no row of headings above it.")
  current.read_car(lines, line)
}

fn Layout.read_car(self, lines: [Text], line: Int) -> Reading {
  row = first_row(lines, @separator)
    else return unreadable(line, "A quote is out of place, or isn't closed.")

  // A broken cell may have swallowed other cars' rows.
  if not row.broken_cells.is_empty() {
    faults = row.broken_cells.map(below => Fault { line: line + below, reason: line_break })
    return Reading { faults, lines: row.lines }
  }

  if row.cells.all(cell => cell.is_empty()) { return Reading {} }
  Reading {
    content: :car(Record { line, cells: @by_column(row.cells) }),
    faults: if @has_stray(row.cells) {
      [Fault { line, reason: "A cell has no heading." }]
    } else {
      []
    },
  }
}

fn unreadable(line: Int, reason: Str) -> Reading { Reading { faults: [Fault { line, reason }] } }

// Whether each of the first `count` lines has a record, unless it's blank or has headings.
spec fn covers(found: [Record], lines: [Text], count: Int) -> Bool {
  every at in 0..count {
    (any record in found { record.line == at + 1 }) or is_blank(lines[at]) or any it in separators {
      (first_row(lines[at..], it) is some(row) and row.cells.all(cell => cell.is_empty()))
        or (Layout.read(lines[at], it) is some(layout) and layout.known() >= 2)
    }
  }
}

fn lines_of(text: Str) -> List<Text> {
  text.replace("\r\n", "\n").replace("\r", "\n").replace("\u{feff}", "").lines().map(it => copy it)
}

fn is_blank(line: Str) -> Bool {
  unicode.trim(line.replace(",", "").replace(";", "")).is_empty()
}

// A row's cells, and how many lines they take up. For each cell that has a line break in it,
// `broken_cells` says how many lines below the row's first that cell begins.
type Row { cells: List<Text> = [], lines: Size = 1, broken_cells: List<Size> = [] }

fn Row.add(edit self, cell: Str) {
  if cell.has('\n') {
    @broken_cells.push(@lines - 1)
    @lines += cell.bytes.count(it => it == '\n')
  }

  @cells.push(unicode.trim(cell))
}

fn first_row(lines: [Text], separator: Separator) -> Row? {
  leniency = csv.Leniency { quotes: :allow_bare, trim_around_quotes: true }
  var reader = csv.line_reader_with(csv.Options { separator, leniency })
  for line in lines {
    match reader.add_line(line) {
      :row => {
        var row = Row {}
        for cell in reader.row { row.add(cell) }
        return row
      }
      :invalid(_) => return none
      :need_input => {}
    }
  }

  none
}

// A part can be called anything, even "car;place". So a row that has a car's number where one is
// expected is never taken for headings, and nor is one with a single heading in it.
fn headings_in(lines: [Text], current: Layout?) -> Layout? {
  if current is some(layout) and layout.has_car_number(lines) { return none }

  best = try separators.filter_map(it => Layout.read(lines[0], it)).max_by(it => it.known())
  if best.known() >= 2 { best } else { none }
}

fn Layout.read(line: Str, separator: Separator) -> Layout? {
  require separators.has(separator)

  headings = try first_row([line], separator)?.cells
  Layout { separator, columns: headings.map(it => Column.from_name(it.lower_ascii())), headings }
}

fn Layout.known(self) -> Int { @columns.count(column => column is not none) }

fn Layout.has_car_number(self, lines: [Text]) -> Bool {
  row = first_row(lines, @separator) else return false
  @by_column(row.cells).get(:car)?.to_int() is not none
}

fn Layout.mistakes(self) -> List<Text> {
  var found = List<Text>()
  for at, heading in @headings {
    if @columns[at] is none and not heading.is_empty() {
      found.push("\"{heading}\" isn't a heading.")
    }
  }

  for column in Column.all {
    count = @columns.count(it => it == column)
    if count > 1 { found.push("The heading \"{column.name}\" is repeated.") }
    if count == 0 and column.is_required { found.push("The heading \"{column.name}\" is missing.") }
  }

  found
}

// Spreadsheets pad rows with blank cells, and leave them off, so only a filled one can be stray.
fn Layout.has_stray(self, cells: [Text]) -> Bool {
  any at, cell in cells {
    not cell.is_empty() and (at >= @headings.size or @headings[at].is_empty())
  }
}

fn Layout.by_column(self, cells: [Text]) -> Map<Column, Text> {
  var found = Map<Column, Text>()
  for at, it in @columns {
    if it is some(column) { found[column] = copy cells.get(at) else "" }
  }

  found
}
