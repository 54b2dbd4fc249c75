// A field for one of the project's texts.
import extra/code_view
import widgets/shortcuts { Command }
import ../commands { Action }
import ../project { Document }
import ../studio

pub view ProjectField(document: Document, marks: [code_view.Mark], ...textarea) {
  // The field edits a var of its own, which is kept in step with the project.
  var draft = studio.text_of(document)
  live saved = studio.text_of(document)

  task follow_project {
    restart on @saved

    @draft = @saved
  }

  task update_project {
    restart on @draft

    studio.set_text(document, @draft, run: :typing(document))
  }

  <code_view.CodeField
    value={edit @draft}
    marks={marks}
    on.keydown={press_key(event)}
    on.beforeinput={replace_own_undo(event)}
    ...
  />
}

// A browser's field also redoes at Ctrl+Y.
const history_keys: List<Command<Action>> =
  commands.history + [Command { id: Action.redo, label: "Redo", keys: "mod+y" }]

fn press_key(event: KeyEvent) {
  // A code field indents at Tab and Enter, which in a sketch would add or remove cells.
  if event.key is "Tab" | "Enter" { event.stop_propagation() }

  // The page's shortcuts leave these keys to a field. But its own undo knows nothing of the text
  // that the page has put there, and would mix an old text into that.
  keys = shortcuts.keys_of(event) else return
  command = history_keys.first_where(command => command.keys == keys) else return
  event.prevent_default()
  commands.run(command.id)
}

// The browser's menus reach the field's own undo without those keys.
fn replace_own_undo(event: TextEvent) {
  match event.input_type {
    "historyUndo" => commands.run(:undo)
    "historyRedo" => commands.run(:redo)
    else => return
  }

  event.prevent_default()
}
