// Holds on cars whose parts are missing.

// What a car is said to lack if nobody has named the part.
pub const unnamed_part = "parts"

// The car with this number is held in the takts `from..until`. Nobody knows of it before `from`.
// An open hold has no `until`, and lasts until it's lifted.
pub data Hold { number: Int, part: Text, from: Int, until: Int? }

pub fn Hold.is_open(self) -> Bool { @until is none }

// A key that puts holds in the order that they end, with the open ones last.
pub fn Hold.ending(self) -> (Bool, Int) { (@is_open(), @until else 0) }

pub fn Hold.covers(self, number: Int, takt: Int) -> Bool {
  @number == number and @from <= takt and not (@until is some(end) and end <= takt)
}

pub fn is_held(holds: [Hold], number: Int, takt: Int) -> Bool {
  claim result == any hold in holds {
    hold.number == number and hold.from <= takt and (if hold.until is some(end) { takt < end })
  }

  holds.any(hold => hold.covers(number, takt))
}

// The hold that keeps this car back for longest, of those that are in force.
pub fn longest(holds: [Hold], number: Int, takt: Int) -> Hold? {
  claim (result is not none) == is_held(holds, number, takt)
  claim if result is some(found) {
    holds.has(found) and found.covers(number, takt) and every hold in holds {
      if hold.covers(number, takt) and found.until is some(end) {
        hold.until is some(other) and other <= end
      }
    }
  }

  holds.filter(hold => hold.covers(number, takt)).max_by(hold => hold.ending())
}

// The holds as they are once this car's parts have come, in this takt.
pub fn lifted(holds: [Hold], number: Int, takt: Int) -> List<Hold> {
  claim not is_held(result, number, takt)

  // Other cars stay held, and the past doesn't change.
  claim every other: Int, at: Int {
    if other != number or at < takt { is_held(result, other, at) == is_held(holds, other, at) }
  }

  holds.map(hold => if hold.covers(number, takt) { Hold { ..hold, until: takt } } else { hold })
}

test "a hold covers its first takt and not its last" {
  holds = [Hold { number: 7, part: "seats", from: 3, until: 5 }]
  expect [2, 3, 4, 5].map(takt => is_held(holds, 7, takt)) == [false, true, true, false]
  expect not is_held(holds, 8, 3)
}

test "of two holds at once, the longer one counts" {
  seats = Hold { number: 7, part: "seats", from: 1, until: 9 }
  glass = Hold { number: 7, part: "glass", from: 3, until: 5 }
  expect longest([seats, glass], 7, 4) == seats

  open = Hold { ..glass, until: none }
  expect longest([open, seats], 7, 4) == open and longest([seats, open], 7, 4) == open
}
