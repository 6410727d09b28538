// The board as a sheet, from which the next controller can begin.
import csv
import ./cars { Car, Option }
import ./holds { is_held }
import ./records { Column }
import ./sheet { Lack, Place, Row, has_hold, last_takt, listed_in }
import ./shift { Shift }
import ./spacing { longest_run, recent }
import ./spelling

part handing_over_proof

pub fn rows(shift: Shift) -> List<Row> {
  claim lists(result, :sent, recent(shift.line), shift)
    and lists(result, :paint, shift.coming, shift)
  claim every at, lane in shift.lanes { lists(result, :lane(at), lane.cars(), shift) }
  claim every number: Int, takt: Int {
    takt < 1
      or has_hold(result, number, takt)
        == (is_waiting(shift, number) and stays_held(shift, number, takt))
  }

  var found = rows_at(shift, recent(shift.line), :sent)
  for at, lane in shift.lanes {
    invariant has_first_lanes(found, at, shift)

    more = rows_at(shift, lane.cars(), :lane(at))
    proof joining_adds_up(found, more)
    found = found + more
  }

  more = rows_at(shift, shift.coming, :paint)
  proof joining_adds_up(found, more)
  found + more
}

fn rows_at(shift: Shift, cars: [Car], place: Place) -> List<Row> {
  claim lists(result, place, cars, shift)
  claim every other: Place { other == place or listed_in(result, other).is_empty() }
  claim every number: Int, takt: Int {
    takt < 1
      or has_hold(result, number, takt)
        == (place != :sent and has_car(cars, number) and stays_held(shift, number, takt))
  }

  cars.map(car => row(shift, car, place))
}

// Takts are renumbered so that the present one is 1.
fn row(shift: Shift, car: Car, place: Place) -> Row {
  claim result.place == place and is_same_car(car, result.car, place, shift)
  claim every number: Int, takt: Int {
    takt < 1
      or result.holds(number, takt)
        == (place != :sent and number == car.number and stays_held(shift, number, takt))
  }

  if place == :sent { return Row { car: Car { ..car, ready: 0, due: 0 }, place } }

  gone_by = shift.takt - 1
  ready = if place == :paint { max(car.ready - gone_by, 1) } else { 0 }
  due = max(car.due - gone_by, -last_takt)
  lack = shift.hold_on(car)
    .map(hold => Lack { part: hold.part, until: hold.until.map(end => end - gone_by) })
  Row { car: Car { ..car, ready, due }, place, lack }
}

// A part has to read back just as it was written, so this doesn't mark cells for a spreadsheet.
pub fn text(shift: Shift) -> Text {
  var writer = csv.Writer.for_programs(',', line_ending: :lf)
  writer.write_row(Column.all.map(column => copy column.name))
  for it in rows(shift) { writer.write_row(Column.all.map(column => cell(it, column))) }
  writer.take_text()
}

fn cell(row: Row, column: Column) -> Text {
  match column {
    :car => "{row.car.number}"
    :place => spelling.of_place(row.place)
    :options => row.car.options.map(spelling.of_option).join(spelling.plus)
    :due => if row.place == :sent { "" } else { "{row.car.due}" }
    :ready => if row.place == :paint { "{row.car.ready}" } else { "" }
    :held => if row.lack is some(lack) { spelling.of_hold(lack) } else { "" }
    // A shift that was saved earlier can have a line break here, which a sheet can't.
    :part => (row.lack?.part else "").replace("\n", " ")
    :color => row.car.paint.name
  }
}
