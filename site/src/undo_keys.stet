// The keys for Undo and Redo, and when they belong to the typing in a field instead.
import widgets/shortcuts { Command, Listener }
import ./workspace

type Shortcut = undo | redo

const commands: List<Command<Shortcut>> = [
  Command { id: :undo, label: "Undo", keys: "mod+z" },
  Command { id: :redo, label: "Redo", keys: "mod+shift+z" },
]

var listener = Listener()

// It leaves alone a key that's pressed in a text field.
pub fn press(key: KeyEvent) {
  match @listener.press(key, commands) else return {
    :undo => workspace.go_back()
    :redo => workspace.go_forward()
  }
}

// A field that holds nothing unsaved has no typing to undo.
pub fn press_in_saved_field(key: KeyEvent) { press(KeyEvent { ..key, in_text_field: false }) }

// The browser keeps one history of typing for the whole page. Its own Undo or Redo, from a menu or
// from another field, would leave a saved field showing something else.
pub fn keep_from_browser_history(change: TextEvent) {
  if change.input_type is "historyUndo" | "historyRedo" { change.prevent_default() }
}
