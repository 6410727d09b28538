// Shows a breach before the release that would cause it, and asks whether to go ahead.
import widgets/dialog
import ../advice
import ../rules/cars { Car, Option }
import ../rules/forecast
import ../rules/lanes { letter }
import ../rules/shift { Shift }
import ../rules/spacing
import ../rules/way_out
import ../session
import ./car { CarArt, OptionBadge }

pub view BreachDialog() {
  // The focus starts on a button at the foot, and in a short window that scrolls the warning away.
  task show_from_top {
    run while session.warning is not none

    Window.scroll("breach", 0, 0)
  }

  warning = session.warning else return
  cars_until_breach = forecast.cars_until_breach(session.shift)
  is_unavoidable = cars_until_breach == 1

  <dialog.AlertDialog id="breach" aria-labelledby="breach-title" on.close={keep_back()}>
    <h2 id="breach-title">
      if is_unavoidable {
        "A breach can't be avoided"
      } else {
        "This breach can be avoided for now"
      }
    </h2>
    <p class="way-out">
      if is_unavoidable {
        "Every car that can leave now would breach a limit."
      } else {
        {way_out_words(session.shift)}
      }
    </p>
    if cars_until_breach is some(count) and count > 1 {
      <p class="ahead">
        "But as things stand, one of the next {count} cars has to go over a limit."
      </p>
    }
    for option in warning.breaches { <CrowdedRun car={warning.car} option={option}/> }
    <footer>
      <button type="button" autofocus on.click={keep_back()}>"Keep it back"</button>
      <ReleaseAnyway car={warning.car}/>
    </footer>
  </dialog.AlertDialog>
}

// This is the only code that may accept a breach, so it's kept to the one button.
view ReleaseAnyway(car: Car) {
  // It can't put up a warning of its own, and answer that before it has been drawn.
  claim never uses session.ask_to_release
  claim never uses session.switch_to except [session.accept_breach]

  <button type="button" class="danger" on.click={session.accept_breach()}>
    "Release {car.number} anyway"
  </button>
}

// Autoplay would only ask again.
fn keep_back() {
  claim never uses session.switch_to

  advice.pause()
  session.keep_back()
}

fn way_out_words(shift: Shift) -> Text {
  lane = way_out.clean_lane(shift)
    else return "A car at the gate could go through an empty lane, and leave within every limit."

  car = shift.lanes[lane].cars()[0]
  "Car {car.number} in lane {letter(lane)} could leave within every limit."
}

// The run that this car would end, with the cars that need the station picked out.
view CrowdedRun(car: Car, option: Option) {
  live limit = session.shift.limits.of(option)
  live run: List<Car> = spacing.last_cars(session.shift.line, @limit.run - 1) + [car]

  <figure data-option={option.name}>
    <figcaption>
      <OptionBadge option={option}/>
      <b>"{option.label}: {@run.count(it => it.has(option))} in a run of {@run.size}. "</b>
      "The limit is {@limit.most} in {@limit.run}."
    </figcaption>
    <ol class="bare">
      for it in @run {
        <li class.needs={it.has(option)} class.long={it.number > 9999}>
          <CarArt car={it}/>
          <span>
            "{it.number}" if it.has(option) { <OptionBadge option={option}/> }
          </span>
        </li>
      }
    </ol>
  </figure>
}
