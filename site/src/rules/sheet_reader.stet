// Reads a sheet of our own cars, or else says what's wrong with each of its lines.
import unicode
import ./cars { Car, Option, Paint }
import ./holds { unnamed_part }
import ./lanes { letter }
import ./records { Column, Fault, Record }
import ./sheet { Lack, Place, Row, last_number, last_takt, longest_part, most_cars }
import ./spelling

// There's one fault for each faulty line, in order.
pub data Faulty { faults: List<Fault> }

pub fn read(text: Str, lanes: Size, places: Size) -> List<Row> {
  // A sheet is taken whole or not at all: no record is left out, and no fault is passed over.
  claim if succeeds {
    any records.split(given, early) returned split {
      given == text and early.is_empty() and result.size == split.size
    }
  }

  claim if succeeds { Reader.report never called }
  claim if succeeds {
    result.size <= most_cars and any row in result { row.place != :sent }
  }

  var faults = List<Fault>()
  found = records.split(text, edit faults)
  spec was_split_cleanly = faults.is_empty()
  var reader = Reader { lanes, places, faults }, rows = List<Row>()
  for record in found {
    invariant if reader.faults.is_empty() { was_split_cleanly and Reader.report never called }

    rows.push(reader.row(record))
  }

  if found.size > most_cars {
    reader.report(found[most_cars], "A sheet can have only {most_cars} cars.")
  }

  // Another fault could be hiding the car that's to be sent.
  if reader.faults.is_empty() and rows.all(row => row.place == :sent) {
    reader.faults.push(Fault {
      line: none,
      reason: "The sheet has no car that's still to be sent.",
    })
  }

  if not reader.faults.is_empty() { fail Faulty { faults: by_line(reader.faults) } }
  rows
}

// How many sent rows the text has. Any faults are left to be listed when the sheet is started.
pub fn sent_rows(text: Str) -> Int {
  var faults = List<Fault>()
  records.split(text, edit faults).count(record => is_in(record, :sent))
}

fn by_line(faults: [Fault]) -> List<Fault> {
  var merged = List<Fault>()
  for fault in faults.sorted_by(it => it.line else 0) {
    if merged.last() is some(last) and last.line == fault.line {
      merged[merged.size - 1].reason += " {fault.reason}"
    } else {
      merged.push(fault)
    }
  }

  merged
}

// What the rows so far have used up. A faulty cell is reported and gets a stand-in, so that the
// rest of the sheet can be checked too.
type Reader {
  lanes: Size,
  places: Size,
  faults: List<Fault>,
  line_of_car: Map<Int, Int> = Map(),
  cars_in_lane: Map<Int, Int> = Map(),
  last_ready: Int = 0,
}
  // A fault that has been reported is never dropped.
  claim every method except [report] {
    if @faults.is_empty() { old @faults.is_empty() and Reader.report never called }
  }

fn Reader.report(edit self, record: Record, reason: Str) {
  @faults.push(Fault { line: record.line, reason })
}

// A column that's missing has been reported at the headings, and isn't again in every row.
fn Reader.reject(edit self, record: Record, column: Column, wanted: Str) {
  cell = record.cells.get(column) else return
  written = if cell.is_empty() { "blank" } else { "\"{cell}\"" }
  @report(record, "The {column.name} column is {written}, and has to be {wanted}.")
}

fn cell(record: Record, column: Column) -> Str { record.cells.get(column) else "" }

fn is_in(record: Record, place: Place) -> Bool {
  cell(record, :place).equals_no_case_ascii(spelling.of_place(place))
}

fn number_in(record: Record, column: Column, low: Int, high: Int) -> Int? {
  number = try cell(record, column).to_int()
  if low <= number <= high { number } else { none }
}

fn Reader.row(edit self, record: Record) -> Row {
  number = @number(record)
  place = @place(record)
  options = @options(record)
  due = if place == :sent { 0 } else { @due(record, place) }
  if place != :paint { @check_unused_ready(record) }
  ready = if place == :paint { @ready(record) } else { 0 }
  lack = @lack(record)
  if place == :sent and lack is not none { @report(record, "A sent car can't be held.") }
  Row {
    car: Car { number, options, due, ready, paint: @paint(record) },
    place: place else :paint,
    lack,
  }
}

fn Reader.number(edit self, record: Record) -> Int {
  number = number_in(record, :car, 1, last_number) else {
    @reject(record, :car, "a number from 1 to {last_number}")
    return 0
  }

  first_line = copy @line_of_car.get_or_insert(number, record.line)
  if first_line != record.line {
    @report(record, "Car {number} is already on line {first_line}.")
  }

  number
}

fn Reader.place(edit self, record: Record) -> Place? {
  if is_in(record, :sent) { return :sent }
  if is_in(record, :paint) { return :paint }

  for lane in 0..@lanes {
    if not is_in(record, :lane(lane)) { continue }
    @cars_in_lane.get_or_insert(lane, 0) += 1
    if (@cars_in_lane.get(lane) else 0) > @places {
      @report(record, "Lane {letter(lane)} has only {@places} places.")
    }

    return :lane(lane)
  }

  (sent, paint) = (spelling.of_place(:sent), spelling.of_place(:paint))
  @reject(record, :place, "\"{sent}\", \"{paint}\" or a lane from A to {letter(@lanes - 1)}")
  none
}

fn Reader.options(edit self, record: Record) -> List<Option> {
  text = cell(record, :options).lower_ascii()
  if text.is_empty() { return [] }

  names = text.split_text(spelling.plus).map(name => unicode.trim(name))
  known = Option.all.map(spelling.of_option)
  if not names.all(name => known.has(name)) {
    @reject(record, :options, "any of {known.join(", ")}, joined by \"{spelling.plus}\"")
  }

  Option.all.filter(option => names.has(known[Int(option)]))
}

// A car whose place can't be read may have been meant as a sent one, which needs no takt.
fn Reader.due(edit self, record: Record, place: Place?) -> Int {
  number_in(record, :due, -last_takt, last_takt) else {
    if place is not none or not cell(record, :due).is_empty() {
      @reject(record, :due, "a takt from {-last_takt} to {last_takt}")
    }

    0
  }
}

fn Reader.ready(edit self, record: Record) -> Int {
  earliest = max(@last_ready, 1)
  if cell(record, :ready).is_empty() and @last_ready < last_takt {
    @last_ready += 1
  } else if number_in(record, :ready, earliest, last_takt) is some(takt) {
    @last_ready = takt
  } else {
    reason = if earliest > 1 {
      ", since the paint car before it is ready at {earliest}"
    } else {
      ""
    }

    @report(record, "It has to be ready in a takt from {earliest} to {last_takt}{reason}.")
  }

  @last_ready
}

// Only a paint car needs a ready. But in a row that's a comma short, this is where the hold lands.
fn Reader.check_unused_ready(edit self, record: Record) {
  written = cell(record, :ready)
  if not written.is_empty() and not is_whole_number(written) {
    @reject(record, :ready, "a whole number or blank")
  }
}

// It can be too long for an Int.
fn is_whole_number(text: Str) -> Bool {
  digits = text.strip_prefix("-") else text.strip_prefix("+") else text
  not digits.is_empty() and digits.bytes.all(it => it.is_digit())
}

fn Reader.lack(edit self, record: Record) -> Lack? {
  written = cell(record, :part)
  if written.char_count() > longest_part {
    @report(record, "The part has more than {longest_part} characters.")
  }

  held = cell(record, :held).lower_ascii()
  if held.is_empty() { return none }

  until = number_in(record, :held, 2, last_takt)
  if until is none and held != spelling.open_hold {
    @reject(record, :held, "a takt from 2 to {last_takt}, \"{spelling.open_hold}\" or blank")
  }

  Lack { part: if written.is_empty() { unnamed_part } else { written }, until }
}

fn Reader.paint(edit self, record: Record) -> Paint {
  name = cell(record, :color).lower_ascii()
  if name.is_empty() { return :silver }

  Paint.from_name(name) else {
    @reject(record, :color, "one of {Paint.all.map(it => it.name).join(", ")}")
    :silver
  }
}
