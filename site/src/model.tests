// Works shifts at random on the page, and compares what it shows with a plain model of the brief.
// The model takes its opening board from the rules, and shares nothing else with them.
import random { Rng }
import test_tabs { BrowserTab, css }
import ./desk { open_shift, score }
import ./rules/cars { Car, Option }
import ./rules/holds { Hold }
import ./rules/opening
import ./rules/samples { every_column_sheet, random_limit, with_sheet }
import ./rules/setup { Setup }
import ./rules/spacing { Limit, Limits }

with test_tabs

const letters = ["A", "B", "C", "D", "E", "F"]
const for_now = "This breach can be avoided for now"
const no_way_out = "Every car that can leave now would breach a limit."

const through_empty_lane =
  "A car at the gate could go through an empty lane, and leave within every limit."

type Model {
  limits: List<(Option, Limit)>,
  places: Int,
  lanes: List<List<Car>>,
  coming: List<Car>,
  line: List<Car>,
  holds: List<Hold>,
  takt: Int = 1,
  breaches: Int = 0,
  most_breaches_at_once: Int = 0,
  breaches_put_off: Int = 0,
  parts_held_open: List<Text> = [],
}

fn Model.new(setup: Setup) -> Model {
  shift = opening.begin_shift(setup)
  Limits { sunroof, tow_bar, hybrid, leather } = setup.limits
  Model {
    limits: [(:sunroof, sunroof), (:tow_bar, tow_bar), (:hybrid, hybrid), (:leather, leather)],
    places: setup.places,
    lanes: shift.lanes.map(lane => lane.cars()),
    coming: shift.coming,
    line: shift.line,
    holds: shift.holds,
  }
}

fn Model.is_held(self, car: Car) -> Bool {
  @holds.any(hold => hold.number == car.number and hold.from <= @takt < (hold.until else 999_999))
}

// Of the holds in force on a car, the one that ends last.
fn Model.hold_on(self, car: Car) -> Hold? {
  @holds
    .filter(hold => hold.number == car.number and hold.from <= @takt < (hold.until else 999_999))
    .max_by(hold => hold.until else 999_999)
}

// Whether nothing could move even long after every car has come, and every other hold has ended.
fn Model.needs_lift(self) -> Bool {
  later = Model { ..self, takt: 99_999 }
  @lanes.any(lane => not lane.is_empty())
    and every lane in 0..@lanes.size { not later.can_park(lane) and not later.can_release(lane) }
}

fn Model.can_park(self, lane: Size) -> Bool {
  @coming.first() is some(car) and car.ready <= @takt and @lanes[lane].size < @places
}

fn Model.can_release(self, lane: Size) -> Bool {
  @lanes[lane].first() is some(car) and not @is_held(car)
}

// What the dialog should say of each limit that this car would breach.
fn Model.warnings(self, car: Car) -> List<Text> {
  line = @line + [car]
  var found = List<Text>()
  for (option, limit) in @limits {
    run = line[max(line.size - limit.run, 0)..]
    count = run.count(it => it.options.has(option))
    if car.options.has(option) and count > limit.most {
      found.push(
        "{option.label}: {count} in a run of {run.size}. The limit is {limit.most} in {limit.run}."
      )
    }
  }

  found
}

// Tries every way of parking the cars at the gate.
fn Model.can_release_cleanly(self) -> Bool {
  for at, lane in @lanes {
    if @can_release(at) and @warnings(lane[0]).is_empty() { return true }
  }

  if not @lanes.any(lane => lane.is_empty()) { return false }
  for at in 0..@lanes.size {
    if not @can_park(at) { continue }
    var after = copy self
    after.lanes[at].push(after.coming.remove(0))
    if after.can_release_cleanly() { return true }
  }

  false
}

// A warning's heading, and its sentence about a way out.
fn Model.verdict(self) -> (Text, Text) {
  if not @can_release_cleanly() { return ("A breach can't be avoided", no_way_out) }
  for at, lane in @lanes {
    if @can_release(at) and @warnings(lane[0]).is_empty() {
      return (for_now, "Car {lane[0].number} in lane {letters[at]} could leave within every limit.")
    }
  }

  (for_now, through_empty_lane)
}

fn Model.park(edit self, tab: BrowserTab, lane: Size) {
  tab.press_in("Park in lane {letters[lane]}", "enter")
  if @can_park(lane) { @lanes[lane].push(@coming.remove(0)) }
}

// Returns what the warning said of a way out, if there was a warning.
fn Model.release(edit self, tab: BrowserTab, lane: Size, accepts: Bool) -> Text? {
  car = copy try @lanes[lane].first()
  tab.press_in("Release from lane {letters[lane]}", "enter")
  if @is_held(car) { return none }

  warnings = @warnings(car)
  expect tab.texts(css("dialog figcaption")) == warnings
  var said: Text? = none
  if not warnings.is_empty() {
    @expect_shown(tab)  // The car hasn't gone yet.
    (heading, advice) = @verdict()
    expect tab.texts(css("dialog h2, dialog .way-out")) == [heading, advice]
    said = advice

    // The forecast has tests of its own. The warning mustn't hide what it has found.
    ahead = tab.texts(css(".notice span"))
      .filter_map(it => it.strip_prefix("Breach ahead. As ").map(rest => "But as {rest}"))
    expect tab.texts(css("dialog .ahead")) == ahead
    @breaches_put_off += ahead.size
    tab.click(if accepts { "Release {car.number} anyway" } else { "Keep it back" })
    if not accepts { return said }
  }

  @line.push(@lanes[lane].remove(0))
  @breaches += warnings.size
  @most_breaches_at_once = max(@most_breaches_at_once, warnings.size)
  @takt += 1
  said
}

fn Model.hold_or_lift(edit self, tab: BrowserTab, car: Car) {
  tab.click(css("#car-{car.number}"))
  before = @hold_on(car)
  is_open = before is some(hold) and hold.until is none
  expect tab.is_visible("Hold it until it's lifted") == not is_open
  expect tab.is_visible("Hold it for 6 takts") == (before is none)
  expect tab.is_visible("The parts have come") == (before is not none)

  if not is_open and car.number % 2 == 0 {
    tab.click("Hold it until it's lifted")
    part = before?.part else "parts"
    @holds.push(Hold { number: car.number, part, from: @takt, until: none })
    @parts_held_open.push(part)
  } else if @is_held(car) {
    tab.click("The parts have come")
    takt = @takt
    @holds.retain(hold => hold.number != car.number or hold.from > takt)
  } else {
    tab.click("Hold it for 6 takts")
    @holds.push(Hold { number: car.number, part: "parts", from: @takt, until: @takt + 6 })
  }
}

// Returns false if the car would have to leave its lane ahead of another.
fn Model.repaint(edit self, tab: BrowserTab, lane: Size, place: Size) -> Bool {
  tab.click(css("#car-{@lanes[lane][place].number}"))
  if place > 0 {
    expect tab.is_disabled("Repaint it")
    tab.press("escape")
    return false
  }

  tab.click("Repaint it")
  car = Car { ..@lanes[lane].remove(0), ready: @takt + 6 }
  @coming = (@coming + [car]).sorted_by(it => it.ready)
  true
}

fn Model.wait(edit self, tab: BrowserTab) {
  tab.press("w")
  if every lane in 0..@lanes.size { not @can_park(lane) and not @can_release(lane) } { @takt += 1 }
}

fn numbers(cars: [Car]) -> List<Text> { cars.map(car => "{car.number}") }

fn Model.expect_shown(self, tab: BrowserTab) {
  var held = List<Car>(), trapped = List<Car>(), waiting = List<Car>()
  for at, lane in @lanes {
    expect tab.texts(css("#lane-{letters[at]} .track .tag b")) == numbers(lane)
    for place, car in lane {
      waiting.push(car)
      if @is_held(car) { held.push(car) }
      if lane[..place].any(ahead => @is_held(ahead)) { trapped.push(car) }
    }
  }

  expect tab.texts(css(".track .car.held b")) == numbers(held)
  expect tab.texts(css(".track .car.trapped b")) == numbers(trapped)
  expect tab.texts(css(".sent b")) == numbers(@line)
  expect tab.texts(css(".queue .tag b")) == numbers(@coming.filter(car => car.ready <= @takt + 6))
  expect tab.texts(css(".queue .wet b"))
    == numbers(@coming.filter(car => 0 < car.ready - @takt <= 6))
  expect tab.texts(css("#held .blockage b")) == numbers(held + @coming.filter(car => @is_held(car)))
  sentences = tab.texts(css("#held p:not(.trapped)"))
  for at, hold in (held + @coming).filter_map(car => @hold_on(car)) {
    end = hold.until.map(takt => "takt {takt}") else "it's lifted"
    expect sentences[at].ends_with(" {hold.part} until {end}.")
  }

  overdue = (waiting + @coming).filter(car => car.due < @takt).sorted_by(car => car.due)
  expect tab.texts(css("#overdue b")) == numbers(overdue)

  overloaded = @limits.filter(((option, limit)) => {
    @line[max(@line.size - limit.run, 0)..].count(car => car.options.has(option)) > limit.most
  })

  expect tab.texts(css("#overloaded b")) == overloaded.map(((option, _)) => copy option.label)

  expect tab.is_visible("A hold has to be lifted.") == @needs_lift()

  shown = score(tab)
  expect (shown[0], shown[2]) == ("{@takt}", "{@breaches}")
}

fn Model.step(
  edit self,
  tab: BrowserTab,
  edit rng: Rng,
  edit verdicts: Set<Text>,
  changes_holds: Bool = true,
) {
  lane = rng.below(@lanes.size)
  match rng.below(10) {
    0..=2 => @park(tab, lane)
    3..=7 => if @release(tab, lane, rng.chance(0.7)) is some(said) { verdicts.add(said) }
    8 if changes_holds => if rng.choice(@lanes[lane]) is some(car) { @hold_or_lift(tab, copy car) }
    else => @wait(tab)
  }

  expect not tab.is_visible(css("dialog"))
  @expect_shown(tab)
}

test "the page agrees with the model on a sheet's cars, until a hold has to be lifted and beyond" {
  set_time_limit(180s)
  setup = with_sheet(every_column_sheet)
  var model = Model(setup), rng = random.new(1), verdicts = Set<Text>(), was_stuck = false
  tab = open_shift(setup)
  for _ in 0..70 {
    model.step(tab, edit rng, edit verdicts, changes_holds: was_stuck)
    was_stuck = was_stuck or model.needs_lift()
    if model.line.size == 9 { break }
  }

  expect was_stuck
}

test "the page agrees with the model while timed holds are made open, and lifted" {
  set_time_limit(180s)
  rows = List.filled_by(6, at => "{at + 1},{letters[at / 2]},,9,{4 + 3 * at},part {at + 1}\n")
  setup = with_sheet("car,place,options,due,held,part\n" + rows.join(""))
  var model = Model(setup), rng = random.new(1), verdicts = Set<Text>()
  tab = open_shift(setup)
  while model.line.size < 5 {
    model.step(tab, edit rng, edit verdicts)
    if rng.chance(0.3) and rng.choice(model.lanes.flat_map(cars => cars)) is some(car) {
      model.hold_or_lift(tab, copy car)
      model.expect_shown(tab)
    }
  }

  expect model.parts_held_open.any(part => part != "parts")
}

test "the page agrees with the model while cars are repainted" {
  set_time_limit(180s)
  setup = Setup { lanes: 3, places: 3 }
  var model = Model(setup), rng = random.new(1), verdicts = Set<Text>()
  var repainted = List<Int>(), refusals = 0, was_held = false
  tab = open_shift(setup)
  tab.click("Show advice")
  for _ in 0..90 {
    model.step(tab, edit rng, edit verdicts)
    lane = rng.below(3)

    // Without more parking, the queue would grow too fast for a repainted car to get through it.
    model.park(tab, lane)
    if model.lanes[lane].is_empty() or not rng.chance(0.3) { continue }
    place = rng.below(model.lanes[lane].size)
    car = copy model.lanes[lane][place]
    if model.repaint(tab, lane, place) {
      repainted.push(car.number)
      was_held = was_held or model.is_held(car)
    } else {
      refusals += 1
    }

    model.expect_shown(tab)
  }

  // A car was refused, one went while it was held, and one came back and was sent.
  expect refusals > 0 and was_held and model.line.any(car => repainted.has(car.number))
}

test "the page agrees with a plain model, and shows every breach before its release" {
  set_time_limit(300s)
  var verdicts = Set<Text>(), most_at_once = 0, put_off = 0
  for book, (lanes, places) in [(2, 2), (3, 2), (2, 6), (6, 6)] {
    var rng = random.new(book)
    limits = Limits {
      sunroof: Limit { most: 1, run: 8 - 2 * book },
      tow_bar: random_limit(edit rng),
      hybrid: random_limit(edit rng),
      leather: Limit { most: 1, run: 2 + 2 * book },
    }

    setup = Setup { roster: :night, book: book + 1, lanes, places, limits }
    var model = Model(setup)
    tab = open_shift(setup)

    // The adviser's search would take most of the time.
    if tab.is_checked("Show advice") { tab.click("Show advice") }
    for _ in 0..70 { model.step(tab, edit rng, edit verdicts) }

    most_at_once = max(most_at_once, model.most_breaches_at_once)
    put_off += model.breaches_put_off
    tab.close()
  }

  // Each kind of warning came up.
  expect verdicts.has(no_way_out) and verdicts.has(through_empty_lane) and verdicts.size > 2
  expect most_at_once >= 2 and put_off > 0
}
