// The assembly line, drawn with a column for each car and a row for each station.
import ../advice
import ../rules/cars { Car, Option }
import ../rules/stations { Station }
import ../session
import ./car { CarArt, OptionBadge }

pub view Assembly() {
  live line = session.shift.line
  live limits = session.shift.limits
  live with_plan = @line + advice.plan.map(it => it.car)
  live crowded = stations.crowded_at(@line, @limits)
  live crowded_by_plan = stations.crowded_at(@with_plan, @limits)

  <section class="panel assembly" aria-labelledby="assembly">
    <div class="stations">
      <h2 id="assembly">"Assembly line"</h2>
      for option in Option.all {
        <StationRow station={stations.station(@line, option, @limits.of(option))}/>
      }
    </div>
    <div class="scroller" tabindex="0" role="group" aria-label="Cars on the line, oldest first">
      <ol class="bare belt">
        for at, car in @with_plan {
          <li
            class={if at < @line.size { "sent" } else { "planned" }}
            class.inherited={at < session.shift.inherited}
            class.long={car.number > 9999}
            class.latest={at == @line.size - 1}
          >
            <Column car={car} crowded={@crowded.get(at) else []} foreseen={@crowded_by_plan[at]}/>
          </li>
        }
      </ol>
    </div>
  </section>
}

view StationRow(station: Station) {
  live verdict = match station.strain() {
    :free => "Has room"
    :full => "Full, wait {station.rest}"
    :overloaded => "Overloaded"
  }

  <div class="station" data-strain={station.strain().name}>
    <OptionBadge option={station.option}/>
    <b>{station.option.label}</b>
    <span class="limit">"{station.limit.most} in {station.limit.run}"</span>
    <span class="strain">{@verdict}</span>
  </div>
}

// `crowded` has the stations at which this car is in a stretch that's over the limit, and
// `foreseen` those at which it will be if the plan is followed.
view Column(car: Car, crowded: [Option], foreseen: [Option]) {
  <div class="head"><CarArt car={car}/><b>"{car.number}"</b></div>
  for option in Option.all {
    <div
      class="cell"
      data-option={option.name}
      class.crowded={crowded.has(option)}
      class.foreseen={foreseen.has(option)}
    >
      if car.has(option) { <OptionBadge option={option}/> }
    </div>
  }
}
