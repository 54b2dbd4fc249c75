// The preview, with a tab for each step of the conversion.
import extra/zoomable { Zoomable }
import widgets/tabs
import ../picture/outlines { tile_size }
import ../picture/scenery { Layer, draw_cells, draw_tiles, move_to }
import ../rules/convert { Conversion, Stage }
import ../rules/grid { Spot, longest_side }
import ../rules/sketch { Unreadable }
import ../studio
import ./layers { Layers }

type Step = sketch | repair(Stage) | tiles

const steps: List<Step> = [:sketch, :repair(:specks), :repair(:bands), :repair(:slivers), :tiles]

var step = Step.tiles

pub view MapPanel() {
  <section class="map-panel" aria-label="Preview">
    if studio.conversion is some(conversion) {
      <tabs.Tabs
        id="steps"
        class="steps"
        aria-label="Steps"
        items={steps}
        selected={@step}
        on.select={@step = value}
      >
        view label(shown) {
          <strong>{title_of(shown)}</strong>
          <small>{summary_of(shown, conversion)}</small>
        }
      </tabs.Tabs>
      <tabs.Panel id="steps" class="sea">
        <Zoomable label="Map" fills wheel_zooms most={12.0}>
          <MapPicture conversion={conversion}/>
        </Zoomable>
      </tabs.Panel>
    } else if studio.attempt is :unreadable(problem) {
      <p class="empty" role="alert">{explain(problem)}</p>
    }
  </section>
}

fn title_of(shown: Step) -> Str {
  match shown {
    :sketch => "As typed"
    :repair(stage) => stage.title
    :tiles => "Tiles"
  }
}

fn summary_of(shown: Step, conversion: Conversion) -> Text {
  match shown {
    :sketch => "{conversion.ground.width} × {conversion.ground.height}"
    :repair(stage) if studio.settings.skipped.has(stage) => "off"
    :repair(stage) => "{conversion.outcome(stage).changed.size} changed"
    :tiles => "{conversion.flagged().size} flagged"
  }
}

fn explain(problem: Unreadable) -> Text {
  match problem {
    :empty => "There's no map yet. Paste or type a sketch, or pick a sample."
    :too_large(width, height) =>
      "This sketch is {width} × {height} cells, and the most is {longest_side} × {longest_side}."
  }
}

fn layers_of(shown: Step, conversion: Conversion) -> List<Layer> {
  match shown {
    :sketch => draw_cells(conversion.sketch.ground)
    :repair(stage) => draw_cells(conversion.outcome(stage).ground)
    :tiles => draw_tiles(conversion.tiles.map(laid => laid.number))
  }
}

// One path with the same shape in each of these cells.
fn stamped(spots: [Spot], shape: Str) -> Text { spots.map(spot => move_to(spot) + shape).join("") }

const outline = "m1.5 1.5h17v17h-17z"
const diamond = "m10 5l5 5l-5 5l-5 -5z"
const padlock = "m6.5 9.5h7v5.5h-7zm1.5 0v-2a2 2 0 0 1 4 0v2"

view MapPicture(conversion: Conversion) {
  live width = conversion.ground.width * tile_size
  live height = conversion.ground.height * tile_size
  live layers = layers_of(@step, conversion)
  live locks = conversion.ground.spots().filter(spot => conversion.sketch.is_locked(spot))

  <svg
    class="map"
    viewBox="0 0 {@width} {@height}"
    role="img"
    aria-label="The map: {title_of(@step)}"
  >
    <Layers layers={@layers}/>
    match @step {
      :sketch => {}
      :repair(stage) => <path
        class="changed"
        d={stamped(conversion.outcome(stage).changed, diamond)}
      />
      :tiles => <path class="flags" d={stamped(conversion.flagged(), outline)}/>
    }
    <path class="locks" d={stamped(@locks, padlock)}/>
  </svg>
}
