// Lists the overloaded stations, the overdue cars and the held ones with those that they trap.
import icons { Icon }
import ../rules/alerts { Blockage }
import ../rules/cars { Option }
import ../rules/lanes { letter }
import ../rules/stations
import ../session
import ./car { OptionBadge, hold_words }

pub view Attention() {
  live overloaded = Option.all
    .map(option => stations.station(session.shift.line, option, session.shift.limits.of(option)))
    .filter(station => station.strain() == :overloaded)
  live blockages = alerts.blockages(session.shift)
  live overdue = alerts.overdue(session.shift)

  <section class="panel attention" aria-label="Needs attention" tabindex="0">
    <Group id="overloaded" title="Overloaded stations" count={@overloaded.size}>
      for station in @overloaded {
        <li class="station">
          <OptionBadge option={station.option}/>
          <b>"{station.option.label} "</b>
          "{station.load} of the last {min(station.limit.run, session.shift.line.size)} cars"
        </li>
      }
    </Group>
    <Group id="held" title="Held and trapped" count={@blockages.size}>
      for blockage in @blockages key blockage.hold.number { <HeldCar blockage={blockage}/> }
    </Group>
    <Group id="overdue" title="Overdue cars" count={@overdue.size}>
      for it in @overdue key it.car.number {
        <li class="overdue">
          <b>"{it.car.number} "</b>
          <span>"{place(it.lane)} "</span>
          <em>"{it.lateness} late"</em>
        </li>
      }
    </Group>
  </section>
}

view Group(id: HtmlName, title: Str, count: Size, children: view()) {
  <div id={id}>
    <header>
      <h2>{title}</h2>
      if count == 0 {
        <span class="all-clear"><Icon name={icons.check}/>"None"</span>
      }
    </header>
    if count > 0 { <ul class="bare">children()</ul> }
  </div>
}

view HeldCar(blockage: Blockage) {
  hold = blockage.hold

  <li class="blockage">
    <p>
      <b>"{hold.number} "</b>
      "{place(blockage.lane)} {hold_words(hold)}."
    </p>
    if not blockage.trapped.is_empty() {
      <p class="trapped">
        "Trapped behind it: {blockage.trapped.map(number => "{number}").join(", ")}"
      </p>
    }
    <button
      class="link"
      aria-label="Lift the hold on {hold.number}"
      on.click={session.lift_hold(hold.number)}
    >
      "Lift the hold"
    </button>
  </li>
}

fn place(lane: Size?) -> Text {
  if lane is some(at) { "in lane {letter(at)}" } else { "in the paint shop" }
}
