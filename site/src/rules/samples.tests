// Small cars and limits that the rules' tests share.
import ./cars { Car, Option }
import ./spacing { Limit, Limits }

pub const limits = Limits {
  sunroof: Limit { most: 1, run: 3 },
  tow_bar: Limit { most: 1, run: 4 },
  hybrid: Limit { most: 2, run: 5 },
  leather: Limit { most: 1, run: 2 },
}

// A car is written as its options' initials, such as "st", or as "-" if it has none.
pub fn car(number: Int, initials: Str = "-") -> Car {
  Car { number, options: Option.all.filter(option => initials.has(option.name[0])) }
}

// Reads cars such as "s - th", and numbers them upward from `first`.
pub fn cars(words: Str, first: Int = 1) -> List<Car> {
  var found = List<Car>()
  for initials in words.words() { found.push(car(first + found.size, initials)) }
  found
}
