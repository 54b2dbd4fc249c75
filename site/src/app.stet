// Turns a roughly typed terrain map into edge and corner tiles.
import icons { Icon }
import extra/panes { Pane, Panes }
import widgets/tooltips
import ./views/inputs { Inputs }
import ./views/map_panel { MapPanel }

const layout = [
  Pane { label: "Inputs", size: 380, least: 280, collapses: true },
  Pane { label: "Preview", least: 380 },
]

view Page() {
  <div class="app">
    <header class="top">
      <h1><Icon name={icons.tree_pine}/>"Rough Terrain to Tiles"</h1>
    </header>
    <main class="workspace">
      <Panes panes={layout}>
        view pane(index) {
          if index == 0 { <Inputs/> } else { <MapPanel/> }
        }
      </Panes>
    </main>
    <tooltips.Tooltips/>
  </div>
}
