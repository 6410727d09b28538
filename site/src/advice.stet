// The adviser's view of the current shift. It can be hidden, to work a shift unaided.
import storage
import ./rules/adviser { Advice }
import ./rules/shift { Release }
import ./session

const autoplay_pace = 650ms

pub var is_autoplaying = false

live shown = storage.slot("shows-advice", true)

pub live is_shown = @shown.value
live current = if @is_shown { adviser.advise(session.shift) } else { Advice {} }

live has_next_move = @current.next is not none

pub live park = @current.park
pub live delay = @current.delay
pub live plan = @current.releases

// It's none if the line will have to wait first.
pub live release: Release? = @plan.first_where(it => it.takt == session.shift.takt)

pub fn set_shown(is_shown: Bool) {
  pause()
  @shown.set(is_shown)
}

pub fn follow() {
  match @current.next {
    some(:park(lane)) => session.park(lane)
    some(:release(lane, _)) => session.ask_to_release(lane)
    some(:wait) => session.wait()
    else => {}
  }
}

pub fn toggle_autoplay() { @is_autoplaying = @has_next_move and not @is_autoplaying }

pub fn pause() { @is_autoplaying = false }

// Even autoplay can't accept a breach. It waits while the controller is asked.
task autoplay {
  run while @is_autoplaying and session.warning is none

  loop {
    await sleep(autoplay_pace)
    follow()
  }
}

// Autoplay mustn't run on into the next shift, or play over what's done in another tab.
task stop_autoplay {
  restart on @has_next_move, session.changes_by_other_tabs

  pause()
}
