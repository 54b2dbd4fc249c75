// Turns a roughly typed terrain map into edge and corner tiles.
import uploads
import extra/panes { Pane, Panes }
import widgets/shortcuts
import widgets/toasts
import widgets/tooltips
import ./commands
import ./opening
import ./views/top_bar { TopBar }
import ./views/inputs { Inputs }
import ./views/map_panel { MapPanel }
import ./views/report_panel { ReportPanel }

const layout = [
  Pane { label: "Inputs", size: 380, least: 280, collapses: true },
  Pane { label: "Results", least: 380 },
]

const results_layout = [
  Pane { label: "Preview", least: 240 },
  Pane { label: "Report", size: 200, least: 100, collapses: true },
]

view Page() {
  var listener = shortcuts.Listener()

  <div
    class="app"
    on.keydown={if @listener.press(event, commands.all) is some(command) { commands.run(command) }}
  >
    <TopBar/>
    <main class="workspace">
      <uploads.DropZone on.files={opening.open_sketch(value)}>
        <Panes panes={layout}>
          view pane(index) {
            if index == 0 { <Inputs/> } else { <Results/> }
          }
        </Panes>
      </uploads.DropZone>
    </main>
    <toasts.ToastList/>
    <tooltips.Tooltips/>
  </div>
}

view Results() {
  <Panes panes={results_layout} is_stacked>
    view pane(index) {
      if index == 0 { <MapPanel/> } else { <ReportPanel/> }
    }
  </Panes>
}
