// Turns a roughly typed terrain map into edge and corner tiles.
import icons { Icon }
import extra/panes { Pane, Panes }
import widgets/tooltips
import ./views/inputs { Inputs }
import ./views/map_panel { MapPanel }
import ./views/report_panel { ReportPanel }

const layout = [
  Pane { label: "Inputs", size: 380, least: 280, collapses: true },
  Pane { label: "Results", least: 380 },
]

const results_layout = [
  Pane { label: "Preview", least: 240 },
  Pane { label: "Report", size: 200, least: 100, collapses: true },
]

view Page() {
  <div class="app">
    <header class="top">
      <h1><Icon name={icons.tree_pine}/>"Rough Terrain to Tiles"</h1>
    </header>
    <main class="workspace">
      <Panes panes={layout}>
        view pane(index) {
          if index == 0 { <Inputs/> } else { <Results/> }
        }
      </Panes>
    </main>
    <tooltips.Tooltips/>
  </div>
}

view Results() {
  <Panes panes={results_layout} is_stacked>
    view pane(index) {
      if index == 0 { <MapPanel/> } else { <ReportPanel/> }
    }
  </Panes>
}
