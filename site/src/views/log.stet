// Every release of the shift, in a table that can be sorted and filtered.
import csv
import fields
import extra/data_table { DataTable, column }
import ../rules/lanes { letter }
import ../rules/shift { Release }
import ../session

data Row { takt: Int, car: Int, lane: Text, options: Text, breached: Text, late: Int }

pub Row is fields.Fields

fn row(release: Release) -> Row {
  Row {
    takt: release.takt,
    car: release.car.number,
    lane: letter(release.lane),
    options: release.car.options.map(option => option.label).join(", "),
    breached: release.breaches.map(option => option.label).join(", "),
    late: release.car.lateness(release.takt),
  }
}

live columns = [
  column("takt", "Takt"),
  column("car", "Car"),
  column("lane", "Lane", filter: true),
  column("options", "Options"),
  column("breached", "Limits breached", cell_class: "danger"),
  column("late", "Takts late", numeric: true),
]

// The releases so far, in order, for a spreadsheet.
pub fn as_text() -> Text {
  var writer = csv.Writer.for_people(',', line_ending: :lf)
  writer.write_row(@columns.map(it => copy it.label))
  for it in session.shift.releases.map(row) {
    writer.write_row(["{it.takt}", "{it.car}", it.lane, it.options, it.breached, "{it.late}"])
  }

  writer.take_text()
}

pub view Log() {
  live table = data_table.table(session.shift.releases.map(row), it => "{it.car}", @columns)

  <section class="panel log" aria-labelledby="log">
    <h2 id="log">"Release log"</h2>
    <DataTable table={@table} label="Releases"/>
  </section>
}
