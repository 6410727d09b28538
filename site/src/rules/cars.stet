// What a car is, as far as sequencing cares.
import json { Json }

// Each option is fitted at a station of its own on the assembly line.
pub table Option | label: Str {
  sunroof        | "Sunroof"
  tow_bar        | "Tow bar"
  hybrid         | "Hybrid"
  leather        | "Leather"
}

pub Option is Json

pub table Paint | label: Str | color: Literal {
  silver        | "Silver"   | "#b9c0c9"
  white         | "White"    | "#f4f2ec"
  graphite      | "Graphite" | "#59616e"
  blue          | "Blue"     | "#2f5fa8"
  red           | "Red"      | "#b3302f"
  green         | "Green"    | "#4d7a66"
}

pub Paint is Json

// Time is counted in takts. A takt is one beat of the assembly line, in which it takes one car.
pub data Car {
  key number: Int,
  options: List<Option> = [],
  paint: Paint = :silver,
  // The takt in which the car comes out of the paint shop.
  ready: Int = 0,
  // The last takt in which it can be released on time.
  due: Int = 999,
}

pub Car is Json

pub fn Car.has(self, option: Option) -> Bool { @options.has(option) }

// How many takts late the car is if it's released in this one.
pub fn Car.lateness(self, takt: Int) -> Int {
  claim result >= 0
  claim (result > 0) == (takt > @due)

  max(takt - @due, 0)
}
