// The page's title, and the buttons that act on the whole project.
import icons { Icon }
import uploads
import widgets/menus
import ../opening
import ../rules/islands { rough_island }
import ../samples
import ../studio
import ./export_dialog { ExportDialog }

pub view TopBar() {
  <header class="top">
    <h1><Icon name={icons.tree_pine}/>"Rough Terrain to Tiles"</h1>
    <p class="muted">"Type an island, and get the edge and corner tiles that draw it."</p>
    <button
      class="ghost icon"
      aria-label="Undo"
      data-tip="Undo"
      disabled={not studio.can_undo}
      on.click={studio.go_back()}
    >
      <Icon name={icons.undo_2}/>
    </button>
    <button
      class="ghost icon"
      aria-label="Redo"
      data-tip="Redo"
      disabled={not studio.can_redo}
      on.click={studio.go_forward()}
    >
      <Icon name={icons.redo_2}/>
    </button>
    <Samples/>
    <uploads.FileButton
      accept=".txt,text/plain"
      multiple={false}
      on.files={opening.open_sketch(value)}
    >
      <Icon name={icons.folder_open}/>"Open"
    </uploads.FileButton>
    <ExportButton/>
  </header>
}

view Samples() {
  fn load(sample: Str) { studio.set_text(:sketch, sample) }

  <menus.Menu>
    view label() { <Icon name={icons.map}/>"Samples" }
    <menus.MenuItem on.click={load(samples.granholmen)}>"Granholmen"</menus.MenuItem>
    <menus.MenuItem on.click={load(samples.the_pass)}>"The narrow pass"</menus.MenuItem>
    <menus.MenuItem on.click={load(samples.napkin)}>"Typed in a hurry"</menus.MenuItem>
    <menus.MenuItem on.click={load(rough_island(Random.below(1_000_000), 44, 26))}>
      "A random island"
    </menus.MenuItem>
    <menus.MenuItem on.click={load(samples.open_sea())}>"Open sea, to paint on"</menus.MenuItem>
  </menus.Menu>
}

view ExportButton() {
  var is_open = false

  <button class="primary" disabled={studio.conversion is none} on.click={@is_open = true}>
    <Icon name={icons.download}/>"Export"
  </button>
  if @is_open and studio.conversion is some(conversion) {
    <ExportDialog conversion={conversion} on.close={@is_open = false}/>
  }
}
