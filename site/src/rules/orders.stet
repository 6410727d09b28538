// Makes up a shift's cars. They're planned in an order that keeps the usual limits, and then the
// paint shop spoils it by grouping them by color.
import random { Rng }
import ./cars { Car, Option, Paint }
import ./holds { Hold }
import ./setup { Roster, Setup, usual_limits }
import ./shift { StartingBoard, Shift }
import ./spacing

const first_number = 101
const inherited_cars = 7

// A car is on time until this many takts after its place in the plan.
const slack = 4

// The share of the buffer's places that are in use when the shift begins.
const stock_percent = 60

// The last shift's cars, this shift's in the order that they're painted, and the parts that will be
// late.
data OrderBook { line: List<Car>, painted: List<Car>, holds: List<Hold> }

fn order_book(setup: Setup) -> OrderBook {
  var rng = random.stream(setup.book, Int(setup.roster))
  planned = plan(edit rng, setup.roster)
  painted = paint_order(edit rng, planned[inherited_cars..], setup.roster.batch)
  holds = shortages(edit rng, painted, setup.roster.shortages)
  OrderBook { line: planned[..inherited_cars], painted, holds }
}

// The same cars with one place between paint and assembly, so that their order can't change.
pub fn begin_without_buffer(setup: Setup) -> Shift {
  OrderBook { line, painted, holds } = order_book(setup)
  Shift(StartingBoard {
    limits: setup.limits,
    places: 1,
    lanes: [[]],
    coming: painted,
    line,
    holds,
  })
}

pub fn begin_shift(setup: Setup) -> Shift {
  // The shift has the chosen limits and buffer, all of the last shift's cars, and every shortage.
  claim result.limits == setup.limits and result.lanes.size == setup.lanes
  claim every lane in result.lanes { lane.places == setup.places }
  claim result.line == order_book(setup).line and result.releases.is_empty()
  claim result.holds == order_book(setup).holds

  OrderBook { line, painted, holds } = order_book(setup)
  stock = setup.lanes * setup.places * stock_percent / 100

  // The last shift filled the lanes in turn, and the other cars come one in each takt.
  var lanes = List.filled(setup.lanes, List<Car>()), coming = List<Car>()
  for at, car in painted {
    if at < stock {
      lanes[at % setup.lanes].push(car)
    } else {
      coming.push(Car { ..car, ready: at - stock + 1 })
    }
  }

  Shift(StartingBoard { limits: setup.limits, places: setup.places, lanes, coming, line, holds })
}

fn plan(edit rng: Rng, roster: Roster) -> List<Car> {
  var planned = List<Car>()
  for at in 0..inherited_cars + roster.cars {
    var options = List<Option>()
    for option in Option.all {
      has_room = not spacing.is_full(planned, option, usual_limits.of(option))
      if has_room and rng.chance(roster.demand) { options.push(option) }
    }

    paint = Paint.all[rng.below(Paint.all.size)]
    planned_takt = at - inherited_cars + 1
    planned.push(Car { number: first_number + at, options, paint, due: planned_takt + slack })
  }

  planned
}

fn paint_order(edit rng: Rng, planned: [Car], batch: Size) -> List<Car> {
  var painted = List<Car>()
  for cars in planned.chunks(batch) {
    var colors: List<Paint> = Paint.all
    rng.shuffle(edit colors)
    for color in colors { painted.extend(cars.filter(car => car.paint == color)) }
  }

  painted
}

// The shortages are spread over the shift, and each is announced a few takts before its car would
// have left. The first is already known when the shift begins.
fn shortages(edit rng: Rng, painted: [Car], count: Size) -> List<Hold> {
  parts = ["wiring harness", "seats", "control unit", "windscreen"]
  var holds = List<Hold>()
  for index in 0..count {
    at = index * painted.size / count + rng.below(4)
    from = if index == 0 { 1 } else { max(at - rng.between(3, 9), 2) }
    until = at + rng.between(4, 7)
    holds.push(Hold { number: painted[at].number, part: parts[rng.below(parts.size)], from, until })
  }

  holds
}
