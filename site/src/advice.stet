// The adviser's view of the current shift. It can be hidden, to work a shift unaided.
import storage
import ./rules/adviser { Advice }
import ./rules/shift { Release }
import ./session

const autoplay_pace = 650ms

pub var is_autoplaying = false

live shown = storage.slot("shows-advice", true)

pub live is_shown = @shown.value
live current = if @is_shown { adviser.advise(session.shift) } else { Advice {} }

pub live park = @current.park
pub live plan = @current.releases

// It's none if the line will have to wait first.
pub live release: Release? = @plan.first_where(it => it.takt == session.shift.takt)

pub fn set_shown(is_shown: Bool) {
  pause()
  @shown.set(is_shown)
}

pub fn follow() {
  match @current.next {
    some(:park(lane)) => session.park(lane)
    some(:release(lane, _)) => session.ask_to_release(lane)
    some(:wait) => session.wait()
    else => {}
  }
}

pub fn toggle_autoplay() { @is_autoplaying = @is_shown and not @is_autoplaying }

pub fn pause() { @is_autoplaying = false }

// Even autoplay can't accept a breach. It waits while the controller is asked.
task autoplay {
  run while @is_autoplaying and session.warning is none

  while @current.next is not none {
    await sleep(autoplay_pace)
    follow()
  }

  pause()
}
