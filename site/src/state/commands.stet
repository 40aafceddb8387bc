// The keyboard's shortcuts.
import widgets/shortcuts { Command }
import ./book
import ./dragging
import ./pencil
import ./wiring

pub type Action = undo | redo | remove | put_down

pub const all: List<Command<Action>> = [
  Command { id: :undo, label: "Undo", keys: "mod+z" },
  Command { id: :redo, label: "Redo", keys: "mod+shift+z" },
  Command { id: :remove, label: "Remove the picked box", keys: "delete" },
  Command { id: :remove, label: "Remove it, on a Mac", keys: "backspace" },
  Command { id: :put_down, label: "Let go of a box or a line", keys: "escape" },
]

var listener = shortcuts.Listener()

pub fn press(key: KeyEvent) {
  chosen = @listener.press(key, all) else return
  dragging.cancel()
  wiring.close()
  match chosen {
    :undo => book.undo_step()
    :redo => book.redo_step()
    :remove => pencil.remove_selected()
    :put_down => pencil.deselect()
  }
}
