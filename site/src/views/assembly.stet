// The assembly line, drawn with a column for each car and a row for each station.
import ../rules/cars { Car, Option }
import ../rules/stations { Station }
import ../session
import ./car { CarArt, OptionBadge }

pub view Assembly() {
  live line = session.shift.line
  live limits = session.shift.limits
  live crowded = Option.all.map(option => stations.crowded(@line, option, @limits.of(option)))

  <section class="panel assembly" aria-labelledby="assembly">
    <div class="stations">
      <h2 id="assembly">"Assembly line"</h2>
      for option in Option.all {
        <StationRow station={stations.station(@line, option, @limits.of(option))}/>
      }
    </div>
    <div class="scroller" tabindex="0" role="group" aria-label="Cars on the line, oldest first">
      <ol class="bare belt">
        for at, car in @line {
          <li
            class="sent"
            class.inherited={at < session.shift.inherited}
            class.latest={at == @line.size - 1}
          >
            <Column car={car} crowded={Option.all.filter(option => @crowded[Int(option)][at])}/>
          </li>
        }
      </ol>
    </div>
  </section>
}

view StationRow(station: Station) {
  live verdict = match station.strain() {
    :free => "Has room"
    :full => "Full, wait {station.rest}"
    :overloaded => "Overloaded"
  }

  <div class="station" data-strain={station.strain().name}>
    <OptionBadge option={station.option}/>
    <b>{station.option.label}</b>
    <span class="limit">"{station.limit.most} in {station.limit.run}"</span>
    <span class="strain">{@verdict}</span>
  </div>
}

// `crowded` has the stations at which this car is in a stretch that's over the limit.
view Column(car: Car, crowded: List<Option>) {
  <div class="head"><CarArt car={car}/><b>"{car.number}"</b></div>
  for option in Option.all {
    <div class="cell" data-option={option.name} class.crowded={crowded.has(option)}>
      if car.has(option) { <OptionBadge option={option}/> }
    </div>
  }
}
