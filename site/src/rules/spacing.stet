// The spacing limits. A `line` here is every car that has been sent to assembly, oldest first.
import json { Json }
import ./cars { Car, Option }

part spacing_proof

pub const longest_run = 8

// A station can cope with `most` cars that need it in any run of `run` consecutive cars.
pub data Limit { most: Int, run: Int } where 1 <= most <= run <= longest_run
pub data Limits { sunroof: Limit, tow_bar: Limit, hybrid: Limit, leather: Limit }

pub Limit is Json
pub Limits is Json

pub fn Limits.of(self, option: Option) -> Limit {
  // The claims about spacing all find their limit here, so a mix-up would be in them too.
  claim if option == :sunroof { result == @sunroof }
  claim if option == :tow_bar { result == @tow_bar }
  claim if option == :hybrid { result == @hybrid }
  claim if option == :leather { result == @leather }

  match option {
    :sunroof => @sunroof
    :tow_bar => @tow_bar
    :hybrid => @hybrid
    :leather => @leather
  }
}

// The line's last `count` cars, or all of them if it has fewer.
pub fn last_cars(line: [Car], count: Size) -> [Car] {
  claim result.size == min(count, line.size) and result == line[line.size - result.size..]

  line[max(line.size - count, 0)..]
}

// The part of the line that still matters, since no limit reaches further back.
pub fn recent(line: [Car]) -> [Car] { last_cars(line, longest_run) }

// How many of the line's last `length` cars have the option.
pub fn load(line: [Car], option: Option, length: Size) -> Int {
  last_cars(line, length).count(car => car.has(option))
}

// Whether one more car with this option would be too many.
pub fn is_full(line: [Car], option: Option, limit: Limit) -> Bool {
  load(line, option, limit.run - 1) >= limit.most
}

// The limits that this car would breach if it were sent next.
pub fn breaches(line: [Car], car: Car, limits: Limits) -> List<Option> {
  claim every option: Option {
    result.has(option) == (car.has(option) and is_full(line, option, limits.of(option)))
  }

  Option.all.filter(option => car.has(option) and is_full(line, option, limits.of(option)))
}

// The rule in the brief's own terms: the cars in `from..to` are a run that's over the limit.
pub spec fn is_over(line: [Car], from: Int, to: Int, option: Option, limit: Limit) -> Bool {
  0 <= from <= to <= line.size
    and to - from <= limit.run
    and line[from..to].count(car => car.options.has(option)) > limit.most
}
