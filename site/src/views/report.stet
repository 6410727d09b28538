// The end of a shift, set beside what the adviser would have done and what no buffer would.
import ../commands
import ../rules/opening
import ../rules/rerun { Rerun }
import ../rules/score { Score }
import ../session

pub view Report() {
  var advised: Score? = none
  live yours = score.of(session.shift)
  live lifts = rerun.lifts(session.setup, session.shift)
  live unbuffered = score.of(rerun.work_without_buffer(session.setup, @lifts))

  // A whole shift is too much work for one frame, so the page gets a turn between moves.
  task play_as_adviser {
    restart on session.setup, @lifts

    @advised = none
    var rival = Rerun(opening.begin_shift(session.setup), @lifts)
    while rival.take_turn() { await sleep(1ms) }
    @advised = score.of(rival.shift)
  }

  <section class="panel report" aria-labelledby="report">
    <header>
      <hgroup>
        <h2>"Shift over"</h2>
        <h3 id="report" tabindex="-1" autofocus>
          "{@yours.sent.with_noun("car", "cars")} built, with {@yours.breaches.with_noun("breach", "breaches")}"
        </h3>
        <p role="status">
          if @advised is some(rival) {
            {verdict(@yours, rival)}
          } else {
            "The adviser is working the same shift…"
          }
        </p>
        if rerun.changes_holds(session.moves_made, @lifts) {
          <p>"You changed holds by hand, so the comparison is rough."</p>
        }
        if session.moves_made.any(move => move is :repaint(_)) {
          <p>"A car was repainted, so the comparison is rough."</p>
        }
      </hgroup>
      <button on.click={session.begin(session.same_setup())}>"Work it again"</button>
      <button class="primary" on.click={commands.run(:open(:new_shift))}>"Next shift"</button>
    </header>
    <div class="measures">
      <Measure
        title="Breaches"
        yours={@yours.breaches}
        advised={@advised?.breaches}
        unbuffered={@unbuffered.breaches}
      />
      <Measure
        title="Cars sent late"
        yours={@yours.late_cars}
        advised={@advised?.late_cars}
        unbuffered={@unbuffered.late_cars}
      />
      <Measure
        title="Takts standing still"
        yours={@yours.idle_takts}
        advised={@advised?.idle_takts}
        unbuffered={@unbuffered.idle_takts}
      />
    </div>
  </section>
}

fn verdict(yours: Score, advised: Score) -> Text {
  if yours.beats(advised) { return "You beat the adviser." }
  if advised.beats(yours) {
    "The adviser did better with the same cars."
  } else {
    "You matched the adviser."
  }
}

view Measure(title: Str, yours: Int, advised: Int?, unbuffered: Int) {
  live longest = max(max(yours, advised else 0), max(unbuffered, 1))

  <div class="measure">
    <h4>{title}</h4>
    <dl>
      <Bar class="yours" label="You" count={yours} longest={@longest}/>
      <Bar class="by-adviser" label="Adviser" count={advised} longest={@longest}/>
      <Bar label="No buffer" count={unbuffered} longest={@longest}/>
    </dl>
  </div>
}

view Bar(label: Str, count: Int?, longest: Int, ...div) {
  <div ...>
    <dt>{label}</dt>
    <dd>
      <span class="bar" style.width="{(count else 0) * 85 / longest}%"></span>
      if count is some(known) { "{known}" } else { "…" }
    </dd>
  </div>
}
