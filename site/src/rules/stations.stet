// How hard each station on the assembly line is being worked.
import ./cars { Car, Option }
import ./spacing { Limit, Limits }

pub type Strain = free | full | overloaded

pub data Station {
  key option: Option,
  limit: Limit,
  // How many cars of the latest run have the option.
  load: Int,
  // How many cars without the option have to go by before the station can take another.
  rest: Int,
}

pub fn station(line: [Car], option: Option, limit: Limit) -> Station {
  claim (result.rest > 0) == spacing.is_full(line, option, limit)

  // A station is overloaded just when the latest run is over its limit.
  claim (result.strain() == :overloaded)
    == spacing.is_over(line, max(line.size - limit.run, 0), line.size, option, limit)

  var rest = 0
  while rest < limit.run - 1 and spacing.load(line, option, limit.run - 1 - rest) >= limit.most {
    rest += 1
  }

  Station { option, limit, load: spacing.load(line, option, limit.run), rest }
}

pub fn Station.strain(self) -> Strain {
  if @load > @limit.most { :overloaded } else if @rest > 0 { :full } else { :free }
}

// For each car on the line, whether it's in a stretch that's over the limit. A stretch goes from
// the first of the cars that are too close together to the last of them.
fn crowded(line: [Car], option: Option, limit: Limit) -> List<Bool> {
  var marks = List.filled(line.size, false)
  for last, car in line {
    if not car.has(option) or not spacing.is_full(line[..last], option, limit) { continue }
    var first = max(last + 1 - limit.run, 0)
    while not line[first].has(option) { first += 1 }
    marks[first..last + 1].fill(true)
  }

  marks
}

// For each car on the line, the stations at which it's in such a stretch.
pub fn crowded_at(line: [Car], limits: Limits) -> List<List<Option>> {
  marks = Option.all.map(option => crowded(line, option, limits.of(option)))
  List.filled_by(line.size, at => Option.all.filter(option => marks[Int(option)][at]))
}
