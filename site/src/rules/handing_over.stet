// The board as a sheet, from which the next controller can begin.
import csv
import ./cars { Car }
import ./lanes { letter }
import ./records { Column }
import ./sheet { Lack, Place, Row, last_takt }
import ./shift { Shift }
import ./spacing { longest_run }

pub fn rows(shift: Shift) -> List<Row> {
  var found = latest(shift).map(car => Row { car: Car { ..car, ready: 0, due: 0 }, place: :sent })
  for at, lane in shift.lanes { found += lane.cars().map(car => row(shift, car, :lane(at))) }
  found + shift.coming.map(car => row(shift, car, :paint))
}

// No limit reaches further back than these cars.
fn latest(shift: Shift) -> [Car] { shift.line[max(shift.line.size - longest_run, 0)..] }

// Takts are renumbered so that the present one is 1.
fn row(shift: Shift, car: Car, place: Place) -> Row {
  gone_by = shift.takt - 1
  ready = if place == :paint { max(car.ready - gone_by, 1) } else { 0 }
  due = max(car.due - gone_by, -last_takt)
  lack = shift.hold_on(car)
    .map(hold => Lack { part: hold.part, until: hold.until.map(end => end - gone_by) })
  Row { car: Car { ..car, ready, due }, place, lack }
}

// A part has to read back just as it was written, so this doesn't mark cells for a spreadsheet.
pub fn text(shift: Shift) -> Text {
  var writer = csv.Writer.for_programs(',', line_ending: :lf)
  writer.write_row(Column.all.map(column => copy column.name))
  for it in rows(shift) { writer.write_row(Column.all.map(column => cell(it, column))) }
  writer.take_text()
}

fn cell(row: Row, column: Column) -> Text {
  match column {
    :car => "{row.car.number}"
    :place => if row.place is :lane(lane) {
      letter(lane)
    } else if row.place == :sent {
      "sent"
    } else {
      "paint"
    }
    :options => row.car.options.map(option => option.label.lower_ascii()).join("+")
    :due => if row.place == :sent { "" } else { "{row.car.due}" }
    :ready => if row.place == :paint { "{row.car.ready}" } else { "" }
    :held => if row.lack?.until is some(end) {
      "{end}"
    } else if row.lack is none {
      ""
    } else {
      "open"
    }
    :part => row.lack?.part else ""
    :color => row.car.paint.name
  }
}
