// What the buttons and the keyboard shortcuts do.
import widgets/shortcuts { Command }
import ./game
import ./undo_keys { undo_keys }

pub type Action = undo | redo | start_over | hint

pub const all: List<Command<Action>> = [
  Command { id: Action.undo, label: "Undo", keys: "z" },
  Command { id: Action.redo, label: "Redo", keys: "y" },
  Command { id: Action.start_over, label: "Start over", keys: "r" },
  Command { id: Action.hint, label: "Hint", keys: "h" },
]

// These work too, but the help doesn't list them.
pub const alternatives: List<Command<Action>> = undo_keys(Action.undo, Action.redo)

pub fn run(action: Action) {
  match action {
    :undo => game.undo()
    :redo => game.redo()
    :start_over => game.start_over()
    :hint => game.ask_for_hint()
  }
}
