// A sheet of our own cars, with a row for each.
import ./cars { Car }

pub const most_cars = 600
pub const last_number = 999_999
pub const last_takt = 9999
pub const longest_part = 30

pub type Place = sent | lane(Size) | paint

// What a held car lacks, and the takt when that comes. An open hold has no such takt.
pub data Lack { part: Text, until: Int? }

// Within each place, the oldest or front car's row comes first.
pub data Row { car: Car, place: Place, lack: Lack? = none }

pub fn cars_in(rows: [Row], place: Place) -> List<Car> {
  rows.filter(row => row.place == place).map(row => row.car)
}
