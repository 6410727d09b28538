// Finds the waiting cars that need the controller's attention.
import ./cars { Car }
import ./holds { Hold }
import ./shift { Shift }

// How things stand with a car that hasn't been released. It has no lane while it's in the paint
// shop.
pub data Standing { car: Car, lane: Size?, lateness: Int, hold: Hold?, is_trapped: Bool }

fn standing(shift: Shift, car: Car, lane: Size?, is_trapped: Bool) -> Standing {
  Standing { car, lane, lateness: car.lateness(shift.takt), hold: shift.hold_on(car), is_trapped }
}

// The cars in a lane, front first.
pub fn in_lane(shift: Shift, lane: Size) -> List<Standing> {
  require lane < shift.lanes.size
  spec parked = shift.lanes[lane].cars()
  claim result.size == parked.size
  claim every at, it in result {
    it.car == parked[at]
      and (it.lateness > 0) == (shift.takt > it.car.due)
      and (it.hold is not none) == shift.is_held(it.car)
  }

  // A car is trapped just when there's a held car somewhere ahead of it.
  claim every at, it in result {
    it.is_trapped == any ahead in parked[..at] { shift.is_held(ahead) }
  }

  cars = shift.lanes[lane].cars()
  List.filled_by(cars.size, at => {
    standing(shift, cars[at], lane, cars[..at].any(ahead => shift.is_held(ahead)))
  })
}

pub fn in_paint_shop(shift: Shift) -> List<Standing> {
  shift.coming.map(car => standing(shift, car, none, false))
}

pub fn waiting(shift: Shift) -> List<Standing> {
  var found = List<Standing>()
  for lane in 0..shift.lanes.size { found.append(in_lane(shift, lane)) }
  found + in_paint_shop(shift)
}

// The latest car comes first.
pub fn overdue(shift: Shift) -> List<Standing> {
  waiting(shift).filter(it => it.lateness > 0).sorted_by(it => -it.lateness)
}

// A held car, and the numbers of the cars that are behind it in its lane.
pub data Blockage { hold: Hold, lane: Size?, trapped: List<Int> }

pub fn blockages(shift: Shift) -> List<Blockage> {
  cars = waiting(shift)
  var found = List<Blockage>()
  for at, it in cars {
    some(hold) = it.hold else continue
    behind = cars[at + 1..].filter(other => other.is_trapped and other.lane == it.lane)
    found.push(Blockage { hold, lane: it.lane, trapped: behind.map(other => other.car.number) })
  }

  found
}
