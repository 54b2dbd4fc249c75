// The drawing of the map at one step, with its locks, flags, routes and marks on top.
import ../picture/outlines { tile_size }
import ../picture/scenery { Layer, draw_cells, draw_tiles, move_to }
import ../rules/convert { Conversion, Stage }
import ../rules/grid { Spot }
import ../rules/sketch { Mark }
import ../spotlight
import ./layers { Layers }

pub type Step = sketch | repair(Stage) | tiles

pub fn Step.title(self) -> Str {
  match self {
    :sketch => "As typed"
    :repair(stage) => stage.title
    :tiles => "Tiles"
  }
}

const square = "h20v20h-20z"
const outline = "m1.5 1.5h17v17h-17z"
const diamond = "m10 5l5 5l-5 5l-5 -5z"
const padlock = "m7 9.5h6v5h-6zm1.2 0v-1.6a1.8 1.8 0 0 1 3.6 0v1.6"

pub view MapPicture(conversion: Conversion, step: Step) {
  live width = conversion.ground.width * tile_size
  live height = conversion.ground.height * tile_size
  live layers = layers_of(step, conversion)
  live locks = conversion.ground.spots().filter(spot => conversion.sketch.is_locked(spot))

  <svg class="map" viewBox="0 0 {@width} {@height}" role="img" aria-label="The map: {step.title()}">
    <Layers layers={@layers}/>
    match step {
      :sketch => <path class="route" d={trails(spotlight.routes.map(route => route.before))}/>
      :repair(stage) => <path
        class="changed"
        d={stamped(conversion.outcome(stage).changed, diamond)}
      />
      :tiles => {
        <path class="route" d={trails(spotlight.routes.map(route => route.after))}/>
        <path class="flags" d={stamped(conversion.flagged(), outline)}/>
      }
    }
    <path class="locks" d={stamped(@locks, padlock)}/>
    if not spotlight.lit.is_empty() {
      <path class="veil" d="M0 0H{@width}V{@height}H0z{stamped(spotlight.lit, square)}"/>
    }
    for mark in conversion.sketch.marks { <Pin mark={mark}/> }
  </svg>
}

view Pin(mark: Mark) {
  <g class="mark" transform="translate({middle_of(mark.spot)})">
    <circle r="8.5"/>
    <text y="4.2">"{mark.digit}"</text>
    <text class="name" y={if mark.spot.y == 0 { 23 } else { -14 }}>
      {mark.name}
    </text>
  </g>
}

fn layers_of(step: Step, conversion: Conversion) -> List<Layer> {
  match step {
    :sketch => draw_cells(conversion.sketch.ground)
    :repair(stage) => draw_cells(conversion.outcome(stage).ground)
    :tiles => draw_tiles(conversion.tiles.map(laid => laid.number))
  }
}

// One path with the same shape in each of these cells.
fn stamped(spots: [Spot], shape: Str) -> Text { spots.map(spot => move_to(spot) + shape).join("") }

fn trails(walks: [List<Spot>]) -> Text {
  walks.map(walk => "M" + walk.map(spot => middle_of(spot)).join("L")).join("")
}

fn middle_of(spot: Spot) -> Text {
  "{spot.x * tile_size + tile_size / 2} {spot.y * tile_size + tile_size / 2}"
}
