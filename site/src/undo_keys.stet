// The usual keys for Undo and Redo, which work both in the game and in the workshop.
import widgets/shortcuts { Command }

pub fn undo_keys<T: Owned>(take undo: T, take redo: T) -> List<Command<T>> {
  [
    Command { id: undo, label: "Undo", keys: "mod+z" },
    Command { id: redo, label: "Redo", keys: "mod+shift+z" },
  ]
}
