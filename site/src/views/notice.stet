// Warns of a breach that can't be avoided, or of a line that has nothing to take.
import icons { Icon }
import ../advice
import ../rules/forecast
import ../rules/reasons
import ../session

pub view Notice() {
  live cars_until_breach = forecast.cars_until_breach(session.shift)

  <div class="notice" role="status">
    if session.shift.must_wait() {
      <p class="stopped">
        <Icon name={icons.octagon_pause}/>
        if session.shift.needs_lift() {
          <span><b>"A hold has to be lifted. "</b>"No car can move until one is."</span>
        } else {
          <span><b>"No car can move. "</b>"The line has to stand still for a takt."</span>
        }
        <button class="small" on.click={session.wait()}>"Wait a takt"</button>
      </p>
    } else if @cars_until_breach is some(count) {
      <p class.now={count == 1}>
        <Icon name={icons.triangle_alert}/>
        if count == 1 and not session.shift.has_car_to_release() {
          <span>
            <b>"Unavoidable breach. "</b>"Whichever car leaves next will be over a limit."
          </span>
        } else if count == 1 {
          <span><b>"Unavoidable breach. "</b>"Every car that can leave now is over a limit."</span>
        } else {
          <span>
            <b>"Breach ahead. "</b>
            "As things stand, one of the next {count} cars has to go over a limit."
          </span>
        }
      </p>
    } else if advice.plan.first_where(it => not it.breaches.is_empty()) is some(release) {
      <p>
        <Icon name={icons.triangle_alert}/>
        <span>
          <b>"Tight spot. "</b>
          "The adviser's plan breaches the spacing for {reasons.listed(release.breaches)} at car {release.car.number}."
        </span>
      </p>
    } else {
      <p class="calm">
        <Icon name={icons.route}/>
        <span>
          "Park the arriving car, then release a front car. Keep cars with the same option apart."
        </span>
      </p>
    }
  </div>
}
