// The waiting lanes. Cars drive in at one end, and are released from the other.
import icons { Icon }
import ../advice
import ../rules/alerts
import ../rules/lanes { letter }
import ../session
import ./car { CarWithOptions }
import ./parked_car { ParkedCar }
import ./carrying
import ./signal { Signal }

pub view Buffer() {
  <section class="panel buffer" aria-label="Lanes" style.--places={session.setup.places}>
    for lane in 0..session.shift.lanes.size { <LaneRow lane={lane}/> }
  </section>
}

view LaneRow(lane: Size) {
  live can_park = session.shift.can_park(lane)

  <div
    class="lane"
    id="lane-{letter(lane)}"
    class.target={carrying.target == lane}
    class.closed={carrying.is_carrying and not @can_park}
  >
    <button
      class="plain entry"
      class.advised={advice.park == lane}
      aria-label="Park in lane {letter(lane)}"
      aria-disabled={not @can_park}
      on.click={session.park(lane)}
    >
      <b>{letter(lane)}</b>
      if session.shift.lanes.get(lane)?.free_places() == 0 {
        <small>"Full"</small>
      } else {
        <small>"Park" <Icon name={icons.chevron_right}/></small>
      }
    </button>
    <ol class="bare track" aria-label="Lane {letter(lane)}, front first">
      for place, it in alerts.in_lane(session.shift, lane) key it.car.number {
        <li class.held={it.hold is not none} class.trapped={it.is_trapped} style.--place={place}>
          <ParkedCar standing={it}/>
        </li>
      }
      // The car that has just been released is seen driving off.
      if session.shift.releases.last() is some(release) and release.lane == lane {
        <li class="leaving" key={release.car.number} aria-hidden="true">
          <CarWithOptions car={release.car}/>
        </li>
      }
    </ol>
    <Signal lane={lane}/>
  </div>
}
