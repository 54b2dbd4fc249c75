// The keyboard's shortcuts.
import widgets/shortcuts { Command }
import ./studio

pub type Action = undo | redo

pub const all: List<Command<Action>> = [
  Command { id: :undo, label: "Undo", keys: "mod+z" },
  Command { id: :redo, label: "Redo", keys: "mod+shift+z" },
]

pub fn run(action: Action) {
  match action {
    :undo => studio.go_back()
    :redo => studio.go_forward()
  }
}
