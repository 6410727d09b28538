// The form for starting a shift, with its cars, its buffer and its limits.
import widgets/dialog
import ../commands
import ../rules/cars { Option }
import ../rules/handing_over
import ../rules/setup { BookNumber, Roster, Setup, largest_side, last_book, smallest_side }
import ../rules/sheet { most_cars }
import ../rules/sheet_draft { SheetDraft }
import ../rules/sheet_reader
import ../rules/spacing { Limit, longest_run }
import ../session
import ./car { OptionBadge }
import ./sheet_field { SheetField }

pub view NewShift() {
  var draft = Setup { ..session.setup, sheet: none }
  var book: BookNumber? = session.setup.next_book()
  var is_own = session.setup.sheet is not none
  var sheet = SheetDraft(cars_just_sent())

  fn open_file(contents: Text?) {
    if contents is some(text) { @sheet.open(text) } else { @sheet.refuse_file() }
  }

  fn chosen() -> Setup? {
    if not @is_own { return Setup { ..@draft, book: try @book } }
    Setup { ..@draft, sheet: sheet_reader.read(@sheet.text, @draft.lanes, @draft.places) }
  }

  fn start() {
    setup = chosen() catch faulty {
      @sheet.refuse(faulty.faults)
      Window.focus("faults")
      return
    }

    session.begin(setup else return)
    commands.close_dialog()
  }

  <dialog.Dialog class="new-shift" aria-labelledby="new-shift" on.close={commands.close_dialog()}>
    <h2 id="new-shift">"New shift"</h2>
    <form on.submit={start()}>
      <div class="rosters" role="radiogroup" aria-label="Shift">
        for roster in Roster.all {
          <label>
            <input
              type="radio"
              name="roster"
              aria-label={roster.label}
              checked={not @is_own and @draft.roster == roster}
              autofocus={not @is_own and @draft.roster == roster}
              on.change={(@is_own, @draft.roster) = (false, roster)}
            />
            <b>{roster.label}</b>
            <small>"{roster.cars} cars, {roster.shortages} shortages"</small>
          </label>
        }
        <label class="own">
          <input
            type="radio"
            name="roster"
            aria-label="Our own cars"
            checked={@is_own}
            autofocus={@is_own}
            on.change={@is_own = true}
          />
          <b>"Our own cars"</b>
          <small>"A sheet of up to {most_cars} cars"</small>
        </label>
      </div>
      if @is_own {
        <SheetField
          text={edit @sheet.text}
          faults={@sheet.faults}
          is_filled_replaced={@sheet.is_filled_replaced}
          on.open={open_file(value)}
        />
      }
      <div class="fields">
        if not @is_own {
          <label>"Order book" <input inputmode="numeric" value={edit @book}/></label>
        }
        <label>
          "Lanes"
          <Choice
            low={smallest_side}
            high={largest_side}
            chosen={@draft.lanes}
            on.pick={@draft.lanes = value}
          />
        </label>
        <label>
          "Places in each"
          <Choice
            low={smallest_side}
            high={largest_side}
            chosen={@draft.places}
            on.pick={@draft.places = value}
          />
        </label>
      </div>
      if not @is_own and @book is none {
        <p class="danger" role="alert">
          "The order book has to be a number from 1 to {last_book}."
        </p>
      } else if not @is_own {
        <p>"The same shift and order book always bring the same cars."</p>
      }
      <div class="limits">
        <LimitField option={:sunroof} limit={edit @draft.limits.sunroof}/>
        <LimitField option={:tow_bar} limit={edit @draft.limits.tow_bar}/>
        <LimitField option={:hybrid} limit={edit @draft.limits.hybrid}/>
        <LimitField option={:leather} limit={edit @draft.limits.leather}/>
      </div>
      <footer>
        <button type="button" on.click={commands.close_dialog()}>"Cancel"</button>
        <button class="primary" disabled={not @is_own and @book is none}>"Start shift"</button>
      </footer>
    </form>
  </dialog.Dialog>
}

// After a finished shift of our own cars, the next sheet begins with its handover.
fn cars_just_sent() -> Text {
  if session.setup.sheet is none or not session.shift.is_over() { return "" }
  handing_over.text(session.shift)
}

// Only sensible limits can be picked, since shortening the run lowers the count with it.
view LimitField(option: Option, edit limit: Limit) {
  <div class="limit">
    <OptionBadge option={option}/>
    <b>{option.label}</b>
    "at most"
    <Choice
      aria-label="{option.label}: most cars"
      low={1}
      high={@limit.run}
      chosen={@limit.most}
      on.pick={@limit = Limit { most: value, run: @limit.run }}
    />
    "in any"
    <Choice
      aria-label="{option.label}: length of run"
      low={1}
      high={longest_run}
      chosen={@limit.run}
      on.pick={@limit = Limit { most: min(@limit.most, value), run: value }}
    />
  </div>
}

view Choice(low: Int, high: Int, chosen: Int, on.pick: Int, ...select) {
  <select value={chosen} on.change={on.pick(value)} ...>
    for number in low..=high { <option value="{number}">"{number}"</option> }
  </select>
}
