// The keyboard's shortcuts.
import widgets/shortcuts { Command }
import ./studio
import ./tools { Tool }

pub type Action = undo | redo | pick(Tool) | widen_brush

pub const history: List<Command<Action>> = [
  Command { id: :undo, label: "Undo", keys: "mod+z" },
  Command { id: :redo, label: "Redo", keys: "mod+shift+z" },
]

const editing: List<Command<Action>> =
  [Command { id: :widen_brush, label: "Change the brush's size", keys: "b" }] + history

pub const all: List<Command<Action>> = Tool.all.map(tool => Command {
  id: Action.pick(tool),
  label: tool.title,
  keys: tool.keys,
}) + editing

pub fn run(action: Action) {
  match action {
    :undo => studio.go_back()
    :redo => studio.go_forward()
    :pick(tool) => tools.pick(tool)
    :widen_brush => tools.widen_brush()
  }
}
