// Small cars and limits that the rules' tests share.
import random { Rng }
import ./alerts
import ./cars { Car, Option }
import ./holds { Hold }
import ./moves { Move }
import ./shift { StartingBoard, Shift }
import ./setup { Setup, largest_side, smallest_side }
import ./sheet_reader
import ./spacing { Limit, Limits, longest_run }

pub const limits = Limits {
  sunroof: Limit { most: 1, run: 3 },
  tow_bar: Limit { most: 1, run: 4 },
  hybrid: Limit { most: 2, run: 5 },
  leather: Limit { most: 1, run: 2 },
}

// A car is written as its options' initials, such as "st", or as "-" if it has none. One that's
// written "st@7" comes out of paint in takt 7.
pub fn car(number: Int, word: Str = "-") -> Car {
  (initials, takt) = word.cut('@')
  ready = (takt else "0").to_int() else panic("a takt is a number")
  Car { number, options: Option.all.filter(option => initials.has(option.name[0])), ready }
}

// Reads cars such as "s - th", and numbers them upward from `first`.
pub fn cars(words: Str, first: Int = 1) -> List<Car> {
  var found = List<Car>()
  for word in words.words() { found.push(car(first + found.size, word)) }
  found
}

// A shift in takt 1. The line's cars are numbered from 1, lane A's from 11, lane B's from 21 and so
// on, and those that are coming from 91.
pub fn board(
  lanes: [Str],
  line: Str = "",
  coming: Str = "",
  holds: [Hold] = [],
  places: Size = 3,
  judged_by: Limits = limits,
) -> Shift {
  Shift(StartingBoard {
    limits: judged_by,
    places,
    lanes: List.filled_by(lanes.size, at => cars(lanes[at], first: 11 + 10 * at)),
    line: cars(line),
    coming: cars(coming, first: 91),
    holds,
  })
}

pub fn held(number: Int, from: Int = 0, until: Int? = 99) -> Hold {
  Hold { number, part: "seats", from, until }
}

pub fn numbers(cars: [Car]) -> List<Int> { cars.map(car => car.number) }

// A small, crowded shift that's thick with options and holds.
pub fn random_board(seed: Int) -> Shift {
  var rng = random.new(seed)
  lanes = List.filled_by(rng.between(2, 3), at => random_cars(edit rng, rng.below(3), 11 + 10 * at))
  var coming = random_cars(edit rng, rng.below(5), 91)
  already_painted = rng.below(4)
  for at, edit car in coming { car.ready = at + 2 - already_painted }

  holds = rng.sample([11, 12, 21, 91, 92], 2).map(number => held(number, until: rng.below(5)))
  Shift(StartingBoard {
    limits,
    places: 2,
    lanes,
    coming,
    line: random_cars(edit rng, 4, 1),
    holds,
  })
}

// A board with any buffer and limits that a controller can choose. Some of its holds have ended and
// some haven't begun, and some of its cars haven't been announced.
pub fn varied_board(seed: Int) -> Shift {
  var rng = random.new(seed)
  places = rng.between(smallest_side, largest_side)
  demand = [0.25, 0.45, 0.7][rng.below(3)]
  lanes = List.filled_by(rng.between(smallest_side, largest_side), at => {
    size = [0, places, places, places - 1, rng.between(1, places)][rng.below(5)]
    random_cars(edit rng, size, 11 + 10 * at, demand)
  })

  // The more lanes have room, the fewer cars come, so that a test can try every way to park them.
  most_coming = [9, 9, 7, 5, 4, 3, 3][lanes.count(cars => cars.size < places)]
  var coming = random_cars(edit rng, rng.between(0, most_coming), 91, demand)
  already_painted = rng.between(0, coming.size)
  for at, edit car in coming { car.ready = at + 2 - already_painted }

  var holds = List<Hold>()
  scarcity = [0.1, 0.3, 0.9][rng.below(3)]
  for cars in lanes + [coming] {
    for at, car in cars {
      if not rng.chance(if at == 0 { scarcity } else { 0.15 }) { continue }
      from = if rng.chance(0.8) { rng.between(0, 1) } else { rng.between(2, 4) }
      holds.push(held(car.number, from: from, until: from + rng.between(1, 9)))
    }
  }

  chosen = Limits {
    sunroof: random_limit(edit rng),
    tow_bar: random_limit(edit rng),
    hybrid: random_limit(edit rng),
    leather: random_limit(edit rng),
  }

  line = random_cars(edit rng, rng.between(0, 10), 1, demand)
  Shift(StartingBoard { limits: chosen, places, lanes, coming, line, holds })
}

pub fn random_limit(edit rng: Rng) -> Limit {
  run = rng.between(1, longest_run)
  Limit { most: rng.between(1, run), run }
}

// The rules may refuse it.
pub fn random_move(edit rng: Rng, shift: Shift) -> Move {
  lane = rng.below(shift.lanes.size)
  number = rng.choice(alerts.waiting(shift))?.car.number else 0
  match rng.below(17) {
    0 => :hold(number)
    1 => :hold_open(number)
    2 | 3 => :lift_hold(number)
    4 | 5 => :wait
    6..=10 => :park(lane)
    11 => :repaint(shift.lanes[lane].front()?.number else number)
    else => :release(lane, shift.lanes[lane].front().map(car => shift.breaches(car)) else [])
  }
}

fn random_cars(edit rng: Rng, count: Size, first: Int, demand: F64 = 0.25) -> List<Car> {
  List.filled_by(count, at => Car {
    number: first + at,
    options: Option.all.filter(_ => rng.chance(demand)),
    due: rng.below(8),
  })
}

// Uses every column, place and kind of hold. Car 611 has to breach, 612 is already late, and 622 is
// trapped behind an open hold. It's for three lanes of two places.
pub const every_column_sheet = """
  car,place,options,due,ready,held,part,color
  501,sent,sunroof,,,,,
  502,sent,,,,,,
  611,A,sunroof,3,,,,red
  612,A,,0,,,,
  621,B,tow bar+leather,5,,open,"axle, rear",blue
  622,B,,2,,,,
  631,C,hybrid,4,,3,seats,
  701,paint,leather,6,,,,
  702,paint,,7,4,,,white
  703,paint,sunroof,8,,,,
  """

// Works that sheet until only 621 and 622 are left, and the hold has to be lifted.
pub const until_stuck: List<Move> = [
  :park(2), :release(0, [:sunroof]), :release(0, []), :release(2, []), :park(0), :release(2, []),
  :park(2), :release(0, []), :release(2, []),
]

// What's handed over after the first two of those moves.
pub const takt_2_handover = """
  car,place,options,due,ready,held,part,color
  501,sent,sunroof,,,,,silver
  502,sent,,,,,,silver
  611,sent,sunroof,,,,,red
  612,A,,-1,,,,silver
  621,B,tow bar+leather,4,,open,"axle, rear",blue
  622,B,,1,,,,silver
  631,C,hybrid,3,,2,seats,silver
  701,C,leather,5,,,,silver
  702,paint,,6,3,,,white
  703,paint,sunroof,7,4,,,silver

  """

// Both fronts have a sunroof, and the paint shop has cars that are ready before, with and after one
// that's repainted in takt 1. It's for three lanes of two places.
pub const two_sunroofs_sheet = """
  car,place,options,due,ready,held,part,color
  501,sent,,,,,,
  611,A,sunroof,3,,,,red
  612,A,,2,,,,
  621,B,sunroof,4,,,,blue
  701,paint,,5,1,,,
  702,paint,leather,9,7,,,
  703,paint,,10,8,,,
  """

// Lane B is full, and the only room for the urgent car 4 is behind a long hold. It's for two lanes
// of two places.
pub const long_hold_sheet = """
  car,place,options,due,ready,held
  1,A,,40,,30
  2,B,,1
  3,B,,2
  4,paint,,3
  """

// Paint cars with no options, which are all at the gate. Car n is due at n.
pub fn long_sheet(count: Size) -> Text {
  "car,place,options,due,ready\n"
    + List.filled_by(count, at => "{at + 1},paint,,{at + 1},1\n").join("")
}

// Paint cars that are all at the gate, and as close together as the usual limits allow. Car n is
// due at n + 4.
pub fn well_spaced_sheet(count: Size) -> Text {
  gaps = [("sunroof", 3), ("tow bar", 4), ("hybrid", 5), ("leather", 2)]
  var text = "car,place,options,due,ready\n"
  for number in 1..=count {
    options = gaps.filter(it => number % it.1 == 0).map(it => it.0).join("+")
    text += "{number},paint,{options},{number + 4},1\n"
  }

  text
}

pub fn with_sheet(text: Str, lanes: Size = 3, places: Size = 2) -> Setup {
  Setup { lanes, places, sheet: sheet_reader.read(text, lanes, places) }
}
