// Explains the board, and lists the keys.
import widgets/dialog
import widgets/shortcuts
import ../commands
import ../rules/adviser { takts_ahead }
import ../rules/shift { repaint_takts }

pub view Help() {
  <dialog.Dialog class="help" aria-labelledby="help-title" on.close={commands.close_dialog()}>
    <h2 id="help-title" tabindex="-1" autofocus>"How it works"</h2>
    <p>
      "The paint shop groups cars by color, which spoils the order that assembly planned for. "
      "You have a few waiting lanes in which to put it right."
    </p>
    <ul>
      <li>
        <b>"Park "</b>"each arriving car by dragging it into a lane. A lane is first in, first out."
      </li>
      <li>
        <b>"Release "</b>
        "a lane's front car. That takes one takt, the beat of the line, and then another car arrives."
      </li>
      <li>
        <b>"Spacing. "</b>
        "A limit of 1 in 3 allows one such car in any three in a row, counting those already sent. You're asked before you breach one."
      </li>
      <li>
        <b>"The assembly line "</b>
        "has a row for each station. A red stretch went over its limit, and a hatched one will if you follow the plan."
      </li>
      <li>
        <b>"Holds. "</b>
        "A car with missing parts can't leave, and traps those behind it. Press a parked car to hold it yourself, for a few takts or until you lift the hold."
      </li>
      <li>
        <b>"Repainting. "</b>
        "Press a lane's front car to send it back to the paint shop. It reaches the gate again {repaint_takts} takts later."
      </li>
      <li>
        <b>"The adviser "</b>
        "looks {takts_ahead} takts ahead, and knows only what you do. It can be beaten."
      </li>
      <li>
        <b>"Our own cars. "</b>
        "New shift can take a sheet of real cars, and Hand over gives the board as such a sheet."
      </li>
    </ul>
    <h3>"Keys"</h3>
    <p>"Each lane has its own letter, as lane A does here."</p>
    <shortcuts.Sheet commands={commands.for_lane(0) + commands.general}/>
    <footer>
      <button type="button" class="primary" on.click={commands.close_dialog()}>"Close"</button>
    </footer>
  </dialog.Dialog>
}
