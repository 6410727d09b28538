// The adviser's view of the current shift. It can be hidden, to work a shift unaided.
import storage
import ./rules/adviser { Advice }
import ./rules/shift { Release }
import ./session

live shown = storage.slot("shows-advice", true)

pub live is_shown = @shown.value
live current = if @is_shown { adviser.advise(session.shift) } else { Advice {} }

pub live park = @current.park
pub live plan = @current.releases

// It's none if the line will have to wait first.
pub live release: Release? = @plan.first_where(it => it.takt == session.shift.takt)

pub fn set_shown(is_shown: Bool) { @shown.set(is_shown) }

pub fn follow() {
  match @current.next {
    some(:park(lane)) => session.park(lane)
    some(:release(lane, _)) => session.ask_to_release(lane)
    some(:wait) => session.wait()
    else => {}
  }
}
