// The button at the front of a lane, which says what releasing its car would do.
import icons { Icon }
import ../advice
import ../rules/cars { Option }
import ../rules/holds { Hold }
import ../rules/lanes { letter }
import ../session
import ./car { OptionBadge }

pub view Signal(lane: Size) {
  shift = session.shift

  if shift.lanes.get(lane)?.front() is some(car) {
    <ReleaseButton lane={lane} breaches={shift.breaches(car)} hold={shift.hold_on(car)}/>
  } else {
    <div class="signal idle"><small>"Empty"</small></div>
  }
}

view ReleaseButton(lane: Size, breaches: List<Option>, hold: Hold?) {
  <button
    class="plain signal"
    class.advised={hold is none and advice.release?.lane == lane}
    class.held={hold is not none}
    class.breach={hold is none and not breaches.is_empty()}
    aria-label="Release from lane {letter(lane)}"
    aria-describedby="verdict-{letter(lane)}"
    aria-disabled={hold is not none}
    on.click={session.ask_to_release(lane)}
  >
    if hold is some(reason) {
      <b><Icon name={icons.lock}/>"Held"</b>
      <small id="verdict-{letter(lane)}">"No {reason.part}"</small>
    } else if breaches.is_empty() {
      <b><Icon name={icons.circle_arrow_right}/>"Release"</b>
      <small id="verdict-{letter(lane)}">"Within limits"</small>
    } else {
      <b><Icon name={icons.triangle_alert}/>"Release"</b>
      <small id="verdict-{letter(lane)}">
        <span class="word">"Breaches "</span>
        for option in breaches { <OptionBadge option={option}/> }
      </small>
    }
  </button>
}
