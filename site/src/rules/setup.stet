// What a controller chooses before a shift begins.
import json { Json }
import ./sheet { Row, fits }
import ./spacing { Limit, Limits }

// The order books get harder through the day. `demand` is the chance that a car has an option where
// the plan has room for one, and `batch` is how many cars the paint shop sorts by color at a time.
pub table Roster | label: Str    | cars: Size | demand: F64 | batch: Size | shortages: Size {
  early          | "Early shift" | 24         | 0.5         | 9           | 2
  late           | "Late shift"  | 36         | 0.55        | 10          | 4
  night          | "Night shift" | 48         | 0.62        | 12          | 6
}

pub const smallest_side = 2
pub const largest_side = 6
pub const last_book = 9999

// The number of lanes, or of places in each.
pub type Side = Int where smallest_side <= it <= largest_side
pub type BookNumber = Int where 1 <= it <= last_book

pub const usual_limits = Limits {
  sunroof: Limit { most: 1, run: 3 },
  tow_bar: Limit { most: 1, run: 4 },
  hybrid: Limit { most: 2, run: 5 },
  leather: Limit { most: 1, run: 2 },
}

// The same roster and order book always bring the same cars, so layouts and limits can be compared.
pub data Setup {
  roster: Roster = :early,
  book: BookNumber = 1,
  lanes: Side = 5,
  places: Side = 4,
  limits: Limits = usual_limits,
  // Our own cars, which take the place of the roster and the order book.
  sheet: List<Row>? = none,
} where not (sheet is some(rows) and not fits(rows, lanes, places))

pub Roster is Json
pub Setup is Json

pub fn Setup.next_book(self) -> BookNumber { @book % last_book + 1 }
