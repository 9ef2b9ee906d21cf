// What the keyboard can do.
import widgets/shortcuts { Command }
import ./diagram/stage
import ./state/focus
import ./state/library

pub type Action = undo | redo | fit | back_out

pub const all: List<Command<Action>> = [
  Command { id: Action.undo, label: "Undo", keys: "mod+z" },
  Command { id: Action.redo, label: "Redo", keys: "mod+shift+z" },
  Command { id: Action.fit, label: "Show the whole diagram", keys: "f" },
  Command { id: Action.back_out, label: "Cancel a drag, or go back", keys: "escape" },
]

pub fn run(chosen: Action) {
  match chosen {
    :undo => library.undo_change()
    :redo => library.redo_change()
    :fit => stage.fit()
    :back_out => if not stage.let_go() {
      focus.show_panel(if focus.contract is none { :problems } else { focus.panel })
    }
  }
}
