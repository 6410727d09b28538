// Says in a sentence what a recommended move does. The search has no reasons beyond its costs, so
// these stick to facts that can be seen on the board.
import ./cars { Option }
import ./parking { Delay }
import ./shift { Release, Shift }

pub fn for_parking(shift: Shift, lane: Size) -> Text {
  cars = shift.lanes[lane].cars()
  last = cars.last() else return "The lane is empty, so it will be at the front."
  if cars.filter_map(car => shift.hold_on(car)).max_by(hold => hold.ending()) is some(hold) {
    end = hold.until else return "It queues behind {hold.number}, whose hold has to be lifted."
    return "It queues behind {hold.number}, whose parts come in takt {end}."
  }

  if last.due <= shift.coming[0].due {
    "It queues behind {last.number}, which is due sooner."
  } else {
    "It queues behind {last.number}, which is due later. No better lane was found."
  }
}

pub table for_not_parking(delay: Delay) -> Str {
  :good_order        => "The cars are already in a good order."
  :behind_timed_hold => "The only room is behind a held car."
  :behind_open_hold  => "The only room is behind an open hold."
}

pub fn for_release(shift: Shift, release: Release) -> Text {
  car = release.car
  if not release.breaches.is_empty() {
    return "It breaches the spacing for {listed(release.breaches)}."
  }

  lateness = car.lateness(release.takt)
  if lateness > 0 {
    return "It fits, and is {lateness.with_noun("takt", "takts")} late."
  }

  if car.due == release.takt { return "It fits, and is due now." }
  if shift.lanes[release.lane].cars().get(1) is some(behind) and behind.due < car.due {
    return "It fits, and uncovers {behind.number}, which is due sooner."
  }

  if car.options.is_empty() { return "It has no options, so every station gets a rest." }
  "It fits, since there's room for {listed(car.options)} now."
}

// Gives "sunroof", "sunroof and hybrid" or "sunroof, hybrid and leather".
pub fn listed(options: [Option]) -> Text {
  names = options.map(option => option.label.lower_ascii())
  if names.size < 2 { return names.join("") }
  "{names[..names.size - 1].join(", ")} and {names[names.size - 1]}"
}
