// The preview, with a tab for each step of the conversion.
import extra/zoomable { Zoomable }
import widgets/tabs
import ../rules/convert { Conversion, Stage }
import ../rules/grid { longest_side }
import ../rules/sketch { Unreadable }
import ../studio
import ./map_picture { MapPicture, Step }
import ./sentences { explain_refusal, note_on_spaces }
import ./toolbar { Inspector, Toolbar }

const steps: List<Step> = [Step.sketch] + Stage.all.map(stage => Step.repair(stage)) + [Step.tiles]

var step = Step.tiles

pub view MapPanel() {
  <section class="map-panel" aria-label="Preview">
    if studio.conversion is some(conversion) {
      <tabs.Tabs
        id="steps"
        class="steps"
        aria-label="Steps"
        items={steps}
        selected={@step}
        on.select={@step = value}
      >
        view label(shown) {
          <strong>{shown.title()}</strong>
          <small>{summary_of(shown, conversion)}</small>
        }
      </tabs.Tabs>
      <tabs.Panel id="steps" class="easel">
        <Toolbar/>
        <div class="sea">
          <Zoomable label="Map" fills wheel_zooms most={12.0}>
            <MapPicture conversion={conversion} step={@step}/>
          </Zoomable>
        </div>
        <Inspector conversion={conversion} step={@step}/>
      </tabs.Panel>
    } else {
      <div class="empty" role="alert">
        if studio.attempt is :unreadable(problem) {
          <p>{explain(problem)}</p>
          if problem is :too_large(_, _, margin) and note_on_spaces(margin) is some(note) {
            <p>{note}</p>
          }
        }
        if studio.tile_set is :refused(refusal) {
          <p>"There are no tiles until the tile list is mended, under “Tile set”."</p>
          <p>{explain_refusal(refusal)}</p>
        }
      </div>
    }
  </section>
}

fn summary_of(shown: Step, conversion: Conversion) -> Text {
  match shown {
    :sketch => "{conversion.ground.width} × {conversion.ground.height}"
    :repair(stage) if not studio.settings.runs(stage) => "off"
    :repair(stage) => "{conversion.outcome(stage).changed.size} changed"
    :tiles => "{conversion.flagged().size} flagged"
  }
}

fn explain(problem: Unreadable) -> Text {
  match problem {
    :empty => "There's no map yet. Paste or type a sketch, or pick a sample."
    :too_large(width, height, _) =>
      "This sketch is {width} × {height} cells, and the most is {longest_side} × {longest_side}."
  }
}
