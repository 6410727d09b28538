// What the buttons and the keyboard can ask for.
import widgets/shortcuts { Command }
import ./advice
import ./rules/lanes { letter }
import ./session
import ./views/carrying

pub type Action = park(Size) | release(Size) | wait | follow | autoplay | undo | redo | open(Dialog)

pub type Dialog = help | new_shift | hand_over

pub var dialog: Dialog? = none

var listener = shortcuts.Listener()

pub live general: List<Command<Action>> = [
  Command { id: :follow, label: "Follow the advice", keys: "n" },
  Command { id: :autoplay, label: "Start or pause autoplay", keys: "p" },
  Command { id: :wait, label: "Wait a takt", keys: "w" },
  Command { id: :undo, label: "Undo", keys: "mod+z" },
  Command { id: :redo, label: "Redo", keys: "mod+shift+z" },
  Command { id: :open(:help), label: "How it works", keys: "?" },
]

pub fn for_lane(lane: Size) -> List<Command<Action>> {
  key = letter(lane).lower_ascii()
  [
    Command { id: :park(lane), label: "Park in lane {letter(lane)}", keys: key },
    Command { id: :release(lane), label: "Release from lane {letter(lane)}", keys: "shift+{key}" },
  ]
}

pub fn press(key: KeyEvent) {
  if key.key == "Escape" { return carrying.let_go() }

  var all = copy @general
  for lane in 0..session.shift.lanes.size { all.append(for_lane(lane)) }
  if @listener.press(key, all) is some(action) { run(action) }
}

pub fn run(action: Action) {
  // Autoplay would play over an undo, or carry on unseen behind a dialog.
  if action is :undo | :redo | :open(_) { advice.pause() }
  match action {
    :park(lane) => session.park(lane)
    :release(lane) => session.ask_to_release(lane)
    :wait => session.wait()
    :follow => advice.follow()
    :autoplay => advice.toggle_autoplay()
    :undo => session.undo()
    :redo => session.redo()
    :open(dialog) => @dialog = dialog
  }
}

pub fn close_dialog() { @dialog = none }
