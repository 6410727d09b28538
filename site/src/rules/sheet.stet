// A sheet of our own cars, with a row for each.
import json { Json }
import unicode
import ./cars { Car }
import ./holds { Hold, is_held }
import ./shift { StartingBoard, Shift }
import ./spacing { Limits }

pub const most_cars = 600
pub const last_number = 999_999
pub const last_takt = 9999
pub const longest_part = 30

pub type Place = sent | lane(Size) | paint

// What a held car lacks, and the takt when that comes. An open hold has no such takt.
pub data Lack { part: Text, until: Int? }

// Within each place, the oldest or front car's row comes first.
pub data Row { car: Car, place: Place, lack: Lack? = none }

pub Place is Json
pub Lack is Json
pub Row is Json

pub spec fn listed_in(rows: [Row], place: Place) -> [Car] {
  rows.filter(row => row.place == place).map(row => row.car)
}

pub fn cars_in(rows: [Row], place: Place) -> List<Car> {
  claim result == listed_in(rows, place)

  rows.filter(row => row.place == place).map(row => row.car)
}

// Whether a shift can begin with these rows, in this buffer. The reader says why not, and this
// keeps the rules for a sheet that comes from storage too.
pub fn fits(rows: [Row], lanes: Size, places: Size) -> Bool {
  painted = cars_in(rows, :paint)
  rows.size <= most_cars
    and rows.any(row => row.place != :sent)
    and rows.all(row => row.is_in_range(lanes))
    and Set.of(rows.map(row => row.car.number)).size == rows.size
    and (every lane in 0..lanes { cars_in(rows, :lane(lane)).size <= places })
    and every at in 1..painted.size { painted[at - 1].ready <= painted[at].ready }
}

fn Row.is_in_range(self, lanes: Size) -> Bool {
  is_placed = match @place {
    :sent => @lack is none
    :lane(lane) => lane < lanes and @car.ready == 0
    :paint => 1 <= @car.ready <= last_takt
  }

  is_placed
    and 1 <= @car.number <= last_number
    and -last_takt <= @car.due <= last_takt
    and not (@lack is some(lack) and not lack.is_in_range())
}

fn Lack.is_in_range(self) -> Bool {
  // The reader drops these characters, so a part that had them couldn't be handed over.
  @part == unicode.trim(@part)
    and not (@part.has('\r') or @part.contains("\u{feff}"))
    and 1 <= @part.char_count() <= longest_part
    and not (@until is some(end) and not 2 <= end <= last_takt)
}

pub spec fn Row.holds(self, number: Int, takt: Int) -> Bool {
  @car.number == number and @lack is some(lack) and (if lack.until is some(end) { takt < end })
}

pub spec fn has_hold(rows: [Row], number: Int, takt: Int) -> Bool {
  any row in rows { row.holds(number, takt) }
}

fn holds_of(rows: [Row]) -> List<Hold> {
  rows.filter_map(row => {
    lack = try row.lack
    Hold { number: row.car.number, part: lack.part, from: 1, until: lack.until }
  })
}

pub fn begin_shift(rows: [Row], lanes: Size, places: Size, limits: Limits) -> Shift {
  require places > 0
  require every lane in 0..lanes { cars_in(rows, :lane(lane)).size <= places }

  // Every row's car is in its place, in the order of the rows, and no other car is.
  claim result.lanes.size == lanes and result.limits == limits and result.takt == 1
  claim every at, lane in result.lanes {
    lane.cars() == listed_in(rows, :lane(at)) and lane.places == places
  }

  claim result.coming == listed_in(rows, :paint)
  claim result.line == listed_in(rows, :sent) and result.releases.is_empty()

  // A car is held for just as long as its row says.
  claim every number: Int, takt: Int {
    is_held(result.holds, number, takt) == (takt >= 1 and has_hold(rows, number, takt))
  }

  Shift(StartingBoard {
    limits,
    places,
    lanes: List.filled_by(lanes, lane => cars_in(rows, :lane(lane))),
    coming: cars_in(rows, :paint),
    line: cars_in(rows, :sent),
    holds: holds_of(rows),
  })
}

// The same cars with one place between paint and assembly. The parked ones come first.
pub fn begin_without_buffer(rows: [Row], limits: Limits) -> Shift {
  parked = rows.filter(row => row.place is :lane(_)).map(row => row.car)
  Shift(StartingBoard {
    limits,
    places: 1,
    lanes: [[]],
    coming: parked + cars_in(rows, :paint),
    line: cars_in(rows, :sent),
    holds: holds_of(rows),
  })
}
