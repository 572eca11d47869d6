// The keyboard's shortcuts.
import vectors { vec2 }
import widgets/shortcuts { Command }
import ../plan/pointer
import ./arranging
import ./document
import ./session

pub type Action = tape | sight | undo | redo | cancel | turn | delete

pub const all: List<Command<Action>> = [
  Command { id: :tape, label: "Measure", keys: "m" },
  Command { id: :sight, label: "Test a line of sight", keys: "s" },
  Command { id: :turn, label: "Turn the selected object", keys: "r" },
  Command { id: :delete, label: "Delete the selected object", keys: "delete" },
  Command { id: :cancel, label: "Cancel", keys: "escape" },
  Command { id: :undo, label: "Undo", keys: "mod+z" },
  Command { id: :redo, label: "Redo", keys: "mod+shift+z" },
]

var listener = shortcuts.Listener()

pub fn press(event: KeyEvent) {
  if @listener.press(event, all) is some(chosen) { run(chosen) }
}

pub fn run(chosen: Action) {
  pointer.cancel()
  match chosen {
    :tape => session.use_tool(:tape)
    :sight => session.use_tool(:sight)
    :undo => document.step_back()
    :redo => document.step_forward()
    :cancel => session.start_over()
    :turn => arranging.nudge_selected(vec2(0.0, 0.0), degrees: 15.0)
    :delete => arranging.delete(session.selected?.id else return)
  }
}
