// The drawing of the map at one step, with its locks, flags, routes and marks on top.
import ../picture/outlines { tile_size }
import ../picture/scenery { Layer, draw_cells, draw_tiles, move_to }
import ../rules/convert { Conversion, Stage }
import ../rules/grid { Grid, Spot }
import ../rules/sketch { Mark }
import ../rules/terrain { Terrain }
import ../spotlight
import ../tools
import ./layers { Layers }

pub type Step = sketch | repair(Stage) | tiles

pub fn Step.title(self) -> Str {
  match self {
    :sketch => "As typed"
    :repair(stage) => stage.title
    :tiles => "Tiles"
  }
}

const square = "h20v20h-20z"
const outline = "m1.5 1.5h17v17h-17z"
const diamond = "m10 5l5 5l-5 5l-5 -5z"
const padlock = "m7 9.5h6v5h-6zm1.2 0v-1.6a1.8 1.8 0 0 1 3.6 0v1.6"

pub view MapPicture(conversion: Conversion, step: Step) {
  live width = conversion.ground.width * tile_size
  live height = conversion.ground.height * tile_size
  live layers = layers_of(step, conversion)
  live locks = conversion.ground.spots().filter(spot => conversion.sketch.is_locked(spot))

  // A large map is drawn small, so its pins grow to stay readable.
  live pin_scale = max(1.0, F64(max(conversion.ground.width, conversion.ground.height)) / 44.0)

  <svg
    class="map"
    class.drawing={tools.held != :inspect}
    viewBox="0 0 {@width} {@height}"
    role="img"
    aria-label="The map: {step.title()}"
    on.pointerdown={
      if tools.press(spot_under(event, conversion.ground), event) { event.stop_propagation() }
    }
    on.pointermove={tools.move(spot_under(event, conversion.ground), event)}
    on.pointerup={tools.lift(event)}
    on.pointercancel={tools.lift(event)}
    on.pointerleave={tools.leave(event)}
    on.mount={tools.drop_stroke()}
  >
    <Layers layers={@layers}/>
    match step {
      :sketch => <path class="route" d={trails(spotlight.routes.map(route => route.before))}/>
      :repair(stage) => <path
        class="changed"
        d={stamped(conversion.outcome(stage).changed, diamond)}
      />
      :tiles => {
        <path class="route" d={trails(spotlight.routes.map(route => route.after))}/>
        <path class="flags" d={stamped(conversion.flagged(), outline)}/>
      }
    }
    <path class="locks" d={stamped(@locks, padlock)}/>
    if not spotlight.lit.is_empty() {
      <path class="veil" d="M0 0H{@width}V{@height}H0z{stamped(spotlight.lit, square)}"/>
    }
    for mark in conversion.sketch.marks { <Pin mark={mark} scale={@pin_scale}/> }
    <path class="aim" d={stamped(tools.aimed.filter(spot => conversion.ground.has(spot)), square)}/>
  </svg>
}

// The drawing is as large as fits in its element, and is in the middle of that. A stroke may stray
// off the map, and is followed far enough that the widest brush clears it.
fn spot_under(event: PointerEvent, ground: Grid<Terrain>) -> Spot {
  (columns, rows) = (F64(ground.width), F64(ground.height))
  cell_size = min(event.width / columns, event.height / rows)
  x = (event.x - event.width / 2.0) / cell_size + columns / 2.0
  y = (event.y - event.height / 2.0) / cell_size + rows / 2.0
  Spot {
    x: x.floor().to_int_clamped(-4, ground.width + 4),
    y: y.floor().to_int_clamped(-4, ground.height + 4),
  }
}

view Pin(mark: Mark, scale: F64) {
  <g class="mark" transform="translate({middle_of(mark.spot)}) scale({scale})">
    <circle r="8.5"/>
    <text y="4.2">"{mark.digit}"</text>
    <text class="name" y={if mark.spot.y == 0 { 23 } else { -14 }}>
      {mark.name}
    </text>
  </g>
}

fn layers_of(step: Step, conversion: Conversion) -> List<Layer> {
  match step {
    :sketch => draw_cells(conversion.sketch.ground)
    :repair(stage) => draw_cells(conversion.outcome(stage).ground)
    :tiles => draw_tiles(conversion.tiles.map(laid => laid.number))
  }
}

// One path with the same shape in each of these cells.
fn stamped(spots: [Spot], shape: Str) -> Text { spots.map(spot => move_to(spot) + shape).join("") }

fn trails(walks: [List<Spot>]) -> Text {
  walks.map(walk => "M" + walk.map(spot => middle_of(spot)).join("L")).join("")
}

fn middle_of(spot: Spot) -> Text {
  "{spot.x * tile_size + tile_size / 2} {spot.y * tile_size + tile_size / 2}"
}
