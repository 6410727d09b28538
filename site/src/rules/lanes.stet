// One first-in, first-out lane of the buffer.
import ./cars { Car }

// A lane remembers every car that has entered it. The first `gone` of them have left.
pub type Lane {
  pub readonly places: Size,
  pub readonly entered: List<Car>,
  pub readonly gone: Size,
  // The positions in `entered` of those that left for the paint shop, and not for assembly.
  pub readonly repainted: List<Size> = [],
}
  claim @gone <= @entered.size
  claim every at in @repainted { at < @gone }
  // A lane never holds more cars than it has places.
  claim @entered.size - @gone <= @places

pub fn Lane.new(places: Size, cars: [Car]) -> Lane {
  require cars.size <= places

  Lane { places, entered: cars, gone: 0 }
}

// The cars in the lane now, front first.
pub fn Lane.cars(self) -> [Car] { @entered[@gone..] }

// The cars that have left for assembly, in the order that they entered.
pub spec fn Lane.released(self) -> [Car] {
  range_list(0, @gone).filter(at => not @repainted.has(at)).map(at => @entered[at])
}

pub fn Lane.front(self) -> read Car? { @entered.get(@gone) }

pub fn Lane.is_empty(self) -> Bool { @gone == @entered.size }

pub fn Lane.free_places(self) -> Int { @places - (@entered.size - @gone) }

pub fn Lane.enter(edit self, take car: Car) {
  require @free_places() > 0
  claim @cars() == old @cars() + [car] and @released() == old @released()

  @entered.push(car)
}

pub fn Lane.leave(edit self) -> Car {
  require not @is_empty()
  claim [result] + @cars() == old @cars()
  claim @released() == old @released() + [result]

  @gone += 1
  @entered[@gone - 1]
}

pub fn Lane.leave_for_paint(edit self) -> Car {
  require not @is_empty()
  claim [result] + @cars() == old @cars()
  claim @released() == old @released()

  spec before = @repainted
  @gone += 1
  @repainted.push(@gone - 1)
  proof filter_same(
    range_list(0, @gone - 1),
    at => not before.has(at),
    at => not @repainted.has(at),
  )
  @entered[@gone - 1]
}

// Lanes are lettered from A.
pub fn letter(lane: Size) -> Text { "{Char(u8('A' + lane))}" }

expect letter(0) == "A" and letter(5) == "F"
