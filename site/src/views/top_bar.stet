// The page's name, the running score and the tools.
import icons { Icon }
import ../commands
import ../rules/score
import ../session

pub view TopBar() {
  live so_far = score.of(session.shift)

  <header>
    <img src="/icon.svg" alt="" width="34" height="34"/>
    <hgroup>
      <h1>"Car Sequence Buffer"</h1>
      if session.setup.sheet is none {
        <p>"{session.setup.roster.label}, order book {session.setup.book}"</p>
      } else {
        <p>"Our own cars"</p>
      }
    </hgroup>
    <dl>
      <div><dt>"Takt"</dt><dd>"{session.shift.takt}"</dd></div>
      <div><dt>"Sent"</dt><dd>"{@so_far.sent}"<small>" of {@so_far.cars}"</small></dd></div>
      <div>
        <dt>"Breaches"</dt><dd class.breaches={@so_far.breaches > 0}>"{@so_far.breaches}"</dd>
      </div>
      <div>
        <dt>"Sent late"</dt><dd class.late={@so_far.late_cars > 0}>"{@so_far.late_cars}"</dd>
      </div>
    </dl>
    <div class="tools">
      <Tool
        label="Undo"
        icon={icons.undo_2}
        disabled={not session.can_undo}
        on.click={commands.run(:undo)}
      />
      <Tool
        label="Redo"
        icon={icons.redo_2}
        disabled={not session.can_redo}
        on.click={commands.run(:redo)}
      />
      <Tool
        label="How it works"
        icon={icons.circle_question_mark}
        on.click={commands.run(:open(:help))}
      />
      <button on.click={commands.run(:open(:hand_over))}>"Hand over"</button>
      <button on.click={commands.run(:open(:new_shift))}>"New shift"</button>
    </div>
  </header>
}

view Tool(label: Str, icon: icons.Drawing, ...button) {
  <button class="ghost icon" aria-label={label} data-tip={label} ...><Icon name={icon}/></button>
}
