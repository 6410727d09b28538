// A car in a lane. Pressing it opens its details, where it can be held or repainted.
import widgets/menus
import ../rules/alerts { Standing }
import ../rules/moves { reported_hold_takts }
import ../session
import ./car { OptionBadge, WaitingCar, hold_words }

pub view ParkedCar(standing: Standing) {
  car = standing.car

  <menus.Popover class="plain parked" id="car-{car.number}" popup_label="Car {car.number}">
    view label() {
      <WaitingCar standing={standing} takt={session.shift.takt}/>
    }
    <div class="details">
      <h3>"Car {car.number}"</h3>
      <p>"{car.paint.label}, due by takt {car.due}"</p>
      <ul class="bare">
        for option in car.options { <li><OptionBadge option={option}/>{option.label}</li> }
        if car.options.is_empty() { <li>"No demanding options"</li> }
      </ul>
      if standing.hold is some(hold) {
        <p>"It {hold_words(hold)}."</p>
        <button
          on.click={
            menus.close_popover()
            session.lift_hold(car.number)
          }
        >
          "The parts have come"
        </button>
      } else {
        <button
          on.click={
            menus.close_popover()
            session.hold(car.number)
          }
        >
          "Hold it for {reported_hold_takts} takts"
        </button>
      }
      if not session.shift.has_open_hold(car) {
        <button
          on.click={
            menus.close_popover()
            session.hold_open(car.number)
          }
        >
          "Hold it until it's lifted"
        </button>
      }
      <RepaintButton number={car.number}/>
    </div>
  </menus.Popover>
}

view RepaintButton(number: Int) {
  live is_at_front = session.shift.lane_led_by(number) is not none

  <button
    disabled={not @is_at_front}
    on.click={
      menus.close_popover()
      session.repaint(number)
    }
  >
    "Repaint it"
  </button>
  if not @is_at_front {
    <p>"A car can be repainted only from the front of its lane."</p>
  }
}
