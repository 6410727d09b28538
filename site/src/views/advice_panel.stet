// The two recommended moves, in words.
import icons { Icon }
import ../advice
import ../rules/adviser { takts_ahead }
import ../rules/cars { Car }
import ../rules/lanes { letter }
import ../rules/reasons
import ../session
import ./car { CarWithOptions }

pub view AdvicePanel() {
  <section class="panel adviser" aria-labelledby="adviser">
    <header>
      <h2 id="adviser">"Adviser"</h2>
      <input
        type="checkbox"
        role="switch"
        aria-label="Show advice"
        checked={advice.is_shown}
        on.change={advice.set_shown(checked)}
      />
    </header>
    if advice.is_shown {
      <div class="steps" aria-live="polite"><ParkStep/><ReleaseStep/></div>
      <div class="buttons">
        <button class="primary" on.click={advice.follow()}>"Follow advice"</button>
        <button on.click={advice.toggle_autoplay()}>
          if advice.is_autoplaying {
            <Icon name={icons.pause}/>"Pause"
          } else {
            <Icon name={icons.play}/>"Autoplay"
          }
        </button>
      </div>
    } else {
      <p class="off">"You're on your own. Switch it on to look {takts_ahead} takts ahead."</p>
    }
  </section>
}

view ParkStep() {
  shift = session.shift

  if advice.park is some(lane) and shift.arriving() is some(car) {
    <Step
      car={car}
      title="Park {car.number} in lane {letter(lane)}"
      reason={reasons.for_parking(shift, lane)}
    />
  } else if advice.delay is some(delay) {
    <Step title="Don't park yet" reason={reasons.for_not_parking(delay)}/>
  } else if shift.arriving() is not none {
    <Step title="Nowhere to park" reason="Every lane is full."/>
  } else if shift.coming.is_empty() {
    <Step title="Nothing to park" reason="The paint shop has sent its last car."/>
  } else if shift.coming[0].ready == shift.takt + 1 {
    <Step title="Nothing to park" reason="The next car comes in the next takt."/>
  } else {
    <Step title="Nothing to park" reason="The next car comes in takt {shift.coming[0].ready}."/>
  }
}

view ReleaseStep() {
  if advice.release is some(release) {
    <Step
      car={release.car}
      title="Release {release.car.number} from lane {letter(release.lane)}"
      reason={reasons.for_release(session.shift, release)}
    />
  } else if session.shift.needs_lift() {
    <Step title="Nothing to release" reason="A hold has to be lifted first."/>
  } else {
    <Step title="Nothing to release" reason="The line will have to wait a takt."/>
  }
}

view Step(title: Str, reason: Str, car: read Car? = none) {
  <div class="step" class.idle={car is none}>
    <span class="picture">
      if car is some(shown) { <CarWithOptions car={shown}/> }
    </span>
    <b>{title}</b>
    <p>{reason}</p>
  </div>
}
