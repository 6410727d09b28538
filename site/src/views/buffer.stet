// The waiting lanes. Cars drive in at one end, and are released from the other.
import ../rules/alerts
import ../rules/lanes { letter }
import ../session
import ./car { WaitingCar }

pub view Buffer() {
  <section class="panel buffer" aria-label="Lanes" style.--places={session.setup.places}>
    for lane in 0..session.shift.lanes.size { <LaneRow lane={lane}/> }
  </section>
}

view LaneRow(lane: Size) {
  <div class="lane" id="lane-{letter(lane)}">
    <span class="entry">{letter(lane)}</span>
    <ol class="bare track" aria-label="Lane {letter(lane)}, front first">
      for place, it in alerts.in_lane(session.shift, lane) key it.car.number {
        <li class.held={it.hold is not none} class.trapped={it.is_trapped} style.--place={place}>
          <WaitingCar standing={it} takt={session.shift.takt}/>
        </li>
      }
    </ol>
  </div>
}
