// The keyboard's shortcuts.
import widgets/shortcuts { Command }
import ./book
import ./dragging
import ./pencil
import ./typing
import ./wiring

pub type Action = undo | redo | remove | put_down

pub const all: List<Command<Action>> = [
  Command { id: :undo, label: "Undo", keys: "mod+z" },
  Command { id: :redo, label: "Redo", keys: "mod+shift+z" },
  Command { id: :redo, label: "Redo, on Windows", keys: "mod+y" },
  Command { id: :remove, label: "Remove the picked box", keys: "delete" },
  Command { id: :remove, label: "Remove it, on a Mac", keys: "backspace" },
  Command { id: :put_down, label: "Let go of a box or a line", keys: "escape" },
]

var listener = shortcuts.Listener()

pub fn press(key: KeyEvent) {
  // The widget would leave Undo's and Redo's keys to a field.
  is_for_history = all.any(it => it.id is :undo | :redo and it.keys == shortcuts.keys_of(key))
  heard = KeyEvent { ..key, in_text_field: key.in_text_field and not is_for_history }
  chosen = @listener.press(heard, all) else return
  dragging.cancel()
  wiring.close()
  match chosen {
    :undo => if not typing.take_back() { book.undo_step() }
    :redo => if not typing.bring_back() { book.redo_step() }
    :remove => pencil.remove_selected()
    :put_down => pencil.deselect()
  }
}
