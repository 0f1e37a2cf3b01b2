// The keys for Undo and Redo, which the page and its fields both listen for.
import widgets/shortcuts { Command }
import ./studio

pub type Step = undo | redo

const commands = [
  Command { id: Step.undo, label: "Undo", keys: "mod+z" },
  Command { id: Step.redo, label: "Redo", keys: "mod+shift+z" },
  Command { id: Step.redo, label: "Redo", keys: "mod+y" },
]

var listener = shortcuts.Listener()

// If the key is one of them, the browser doesn't act on it, even in a field.
pub fn step_for(key: KeyEvent) -> Step? {
  @listener.press(KeyEvent { ..key, in_text_field: false }, commands)
}

pub fn apply(step: Step) {
  match step {
    :undo => studio.step_back()
    :redo => studio.step_forward()
  }
}
