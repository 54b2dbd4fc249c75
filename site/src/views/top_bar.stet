// The page's title, and the buttons that act on the whole project.
import icons { Icon }
import ../studio
import ./export_dialog { ExportDialog }

pub view TopBar() {
  <header class="top">
    <h1><Icon name={icons.tree_pine}/>"Rough Terrain to Tiles"</h1>
    <button
      class="ghost icon"
      aria-label="Undo"
      data-tip="Undo"
      disabled={not studio.can_undo}
      on.click={studio.go_back()}
    >
      <Icon name={icons.undo_2}/>
    </button>
    <button
      class="ghost icon"
      aria-label="Redo"
      data-tip="Redo"
      disabled={not studio.can_redo}
      on.click={studio.go_forward()}
    >
      <Icon name={icons.redo_2}/>
    </button>
    <ExportButton/>
  </header>
}

view ExportButton() {
  var is_open = false

  <button class="primary" disabled={studio.conversion is none} on.click={@is_open = true}>
    <Icon name={icons.download}/>"Export"
  </button>
  if @is_open and studio.conversion is some(conversion) {
    <ExportDialog conversion={conversion} on.close={@is_open = false}/>
  }
}
