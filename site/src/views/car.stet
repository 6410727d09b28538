// A car as it's seen from above, with its options and its tag.
import icons { Icon }
import ../rules/alerts { Standing }
import ../rules/cars { Car, Option }
import ../rules/holds { Hold }

// The car faces right. A style sheet can turn it by setting `--heading`.
pub view CarArt(car: Car) {
  <svg class="art" viewBox="0 0 104 46" aria-hidden="true">
    if car.has(:tow_bar) {
      <path class="hitch" d="M10 23H3"/>
      <circle class="hitch" cx="3" cy="23" r="1.4"/>
    }
    <path class="tires" d="M21 4h13M73 4h13M21 42h13M73 42h13"/>
    <path fill={car.paint.color} d="M66 5l1-5h4l1 5zM66 41l1 5h4l1-5z"/>
    <path
      class="body"
      fill={car.paint.color}
      d="M19 4h62c15 0 21 7 21 19s-6 19-21 19H19C10 42 8 35 8 23S10 4 19 4z"
    />
    <path class="glass" d="M20 8h53c7 5 7 25 0 30H20c-5-5-5-25 0-30z"/>
    <path fill={car.paint.color} d="M26 10h37c3 5 3 21 0 26H26c-2-5-2-21 0-26z"/>
    <path class="crease" d="M82 13l14 3M82 33l14-3"/>
    <path class="headlights" d="M92 8q5 2 7 6M92 38q5-2 7-6"/>
    <path class="taillights" d="M13 8q-2 2-3 6M13 38q-2-2-3-6"/>
    if car.has(:sunroof) {
      <rect class="glass" x="47" y="14" width="13" height="18" rx="2"/>
    }
  </svg>
}

pub view OptionBadge(option: Option) {
  live drawing = match option {
    :sunroof => icons.sun
    :tow_bar => icons.caravan
    :hybrid => icons.zap
    :leather => icons.armchair
  }

  <span class="option" data-option={option.name} role="img" aria-label={option.label}>
    <Icon name={@drawing}/>
  </span>
}

pub view CarWithOptions(car: Car) {
  <span class="vehicle">
    <CarArt car={car}/>
    <span class="options">
      for option in car.options { <OptionBadge option={option}/> }
    </span>
  </span>
}

pub view WaitingCar(standing: Standing, takt: Int) {
  <span class="car" class.held={standing.hold is not none} class.trapped={standing.is_trapped}>
    <CarWithOptions car={standing.car}/>
    if standing.hold is some(hold) {
      <span class="flag">
        if hold.until is some(end) { "Held {end - takt}" } else { "Held" }
      </span>
    } else if standing.is_trapped {
      <span class="flag">"Trapped"</span>
    }
    <span class="tag">
      <b>"{standing.car.number}"</b>
      <span class="due" class.late={standing.lateness > 0}>{due_words(standing.car, takt)}</span>
    </span>
  </span>
}

pub fn due_words(car: Car, takt: Int) -> Text {
  if takt > car.due { return "{takt - car.due} late" }
  if takt == car.due { "due now" } else { "due in {car.due - takt}" }
}

// Ends a sentence about a held car.
pub fn hold_words(hold: Hold) -> Text {
  end = hold.until else return "is held for {hold.part} until it's lifted"
  "has no {hold.part} until takt {end}"
}
