// What the keyboard can do.
import widgets/shortcuts { Command }
import ./diagram/stage
import ./state/dialogs
import ./state/focus
import ./state/library

pub type Action = add_party | add_contract | undo | redo | fit | back_out | help

// As a const, its keys would have to be parsed in the proof of app.stet's claim, which gets stuck.
pub live all: List<Command<Action>> = [
  Command { id: Action.add_party, label: "Add a party", keys: "p" },
  Command { id: Action.add_contract, label: "Write a contract", keys: "c" },
  Command { id: Action.undo, label: "Undo", keys: "mod+z" },
  Command { id: Action.redo, label: "Redo", keys: "mod+shift+z" },
  Command { id: Action.fit, label: "Show the whole diagram", keys: "f" },
  Command { id: Action.back_out, label: "Cancel a drag, or close a contract", keys: "escape" },
  Command { id: Action.help, label: "Help", keys: "?" },
]

// Any key puts back what's being dragged, since the work may be about to change under it.
pub fn run(chosen: Action) {
  was_dragging = stage.let_go()
  match chosen {
    :add_party => dialogs.open(:party(none))
    :add_contract => dialogs.write_contract(library.work.first_owner(), none)
    :undo => library.undo_change()
    :redo => library.redo_change()
    :fit => stage.fit()
    :back_out => if not was_dragging { focus.close_contract() }
    :help => dialogs.open(:help)
  }
}
