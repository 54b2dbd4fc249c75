// Draws a map as a few long paths, one for each color, which stays quick at any size. The tiles are
// drawn from their numbers alone, so the preview shows what a game would.
import ../rules/grid { Grid, Spot }
import ../rules/terrain { Terrain }
import ../rules/tile { Tile, TileNumber, look_of }
import ./outlines { Cover, areas, cover_of, full_cover, shores, tile_size }

// In the order that they're painted.
pub table Paint | fill: Literal | stroke: Literal | width: F64 {
  water         | "#3f7fa6"     | "none"          | 0.0
  waves         | "none"        | "#79b0cc"       | 1.2
  shallows      | "none"        | "#6aaac4"       | 11.0
  foam          | "none"        | "#e4f3f4"       | 3.0
  sand          | "#e9d6a0"     | "none"          | 0.0
  pebbles       | "none"        | "#c3a968"       | 1.6
  forest_rim    | "none"        | "#3c7048"       | 2.4
  forest        | "#5c9559"     | "none"          | 0.0
  rock_rim      | "none"        | "#5c5e66"       | 2.4
  rock          | "#9c9ba1"     | "none"          | 0.0
  trees         | "#2c5c3f"     | "none"          | 0.0
  crags         | "none"        | "#6a6b74"       | 1.3
}

pub data Layer { key paint: Paint, path: Text }

pub table ground_paint(terrain: Terrain) -> Paint {
  :water  => :water
  :sand   => :sand
  :forest => :forest
  :rock   => :rock
}

// The ground as it's typed, with a plain square for each cell.
pub fn draw_cells(ground: Grid<Terrain>) -> List<Layer> {
  Terrain.all.map(terrain => {
    covers = ground.map(cell => cover_of(Tile.plain(cell), terrain))
    Layer { paint: ground_paint(terrain), path: area_path(covers) }
  })
}

pub fn draw_tiles(numbers: Grid<TileNumber>) -> List<Layer> {
  tiles = numbers.map(number => Tile.numbered(number))
  var layers = List<Layer>()
  for terrain in Terrain.all {
    covers = tiles.map(tile => cover_of(tile, terrain))
    layers.push(Layer { paint: ground_paint(terrain), path: area_path(covers) })
    shore = path_over(covers, cover => shores[cover])
    for paint in rim_paints(terrain) { layers.push(Layer { paint, path: shore }) }
    path = path_over(numbers, number => ornament(number, terrain))
    layers.push(Layer { paint: ornament_paint(terrain), path })
  }

  layers.filter(layer => layer.path != "").sorted_by(layer => Int(layer.paint))
}

pub fn draw_tile(number: TileNumber) -> List<Layer> { draw_tiles(Grid.filled(1, 1, number)) }

table rim_paints(terrain: Terrain) -> List<Paint> {
  :water  => []
  :sand   => [:shallows, :foam]
  :forest => [:forest_rim]
  :rock   => [:rock_rim]
}

// Whole tiles that are side by side become one rectangle.
fn area_path(covers: Grid<Cover>) -> Text {
  var path = path_over(covers, cover => if cover == full_cover { "" } else { areas[cover] })
  for y, row in covers.rows {
    var run = 0
    for x in 0..=row.size {
      if row.get(x) == full_cover {
        run += 1
      } else if run > 0 {
        path.add(
          "{move_to(Spot { x: x - run, y })}h{run * tile_size}v{tile_size}h{-run * tile_size}z"
        )
        run = 0
      }
    }
  }

  path
}

fn path_over<T>(grid: Grid<T>, shape_of: fn(T) -> Text) -> Text {
  var path = ""
  for y, row in grid.rows {
    for x, cell in row {
      shape = shape_of(cell)
      if shape != "" { path.add("{move_to(Spot { x, y })}{shape}") }
    }
  }

  path
}

pub fn move_to(spot: Spot) -> Text { "M{spot.x * tile_size} {spot.y * tile_size}" }

table ornament_paint(terrain: Terrain) -> Paint {
  :water  => :waves
  :sand   => :pebbles
  :forest => :trees
  :rock   => :crags
}

const spruce = "l3 5h-1.5l3 5h-9l3 -5h-1.5z"
const sapling = "l3 7h-6z"

fn ornament(number: TileNumber, terrain: Terrain) -> Text {
  tile = Tile.numbered(number)
  if tile.top() != terrain { return "" }
  if tile.is_plain() { return plain_ornament(terrain, look_of(number)) }
  if terrain != :forest { return "" }

  // A tree at the forest's edge leans toward the corners that the forest has.
  cover = cover_of(tile, terrain)
  (east, south) = (lean(cover, 0b0110), lean(cover, 0b1100))
  "m{10 + 3 * east} {6 + 3 * south}{sapling}"
}

// Returns 1 if most of the cover is on this side of the tile, -1 if it's on the other, or else 0.
fn lean(cover: Cover, side: Cover) -> Int {
  ((cover & side).count_ones() - (cover & (full_cover - side)).count_ones()).clamp(-1, 1)
}

table plain_ornament(terrain: Terrain, look: Int) -> Text {
  :water  | 3 => "m5 10q2.5 -3 5 0t5 0"
  :sand   | 1 => "m6 7h1m6 6h1"
  :sand   | 2 => "m13 6h1m-8 8h1m2 -1h0.5"
  :sand   | 3 => "m10 11h1"
  :forest | 0 => "m10 4{spruce}"
  :forest | 1 => "m6 2{spruce}m9 9{sapling}"
  :forest | 2 => "m14 7{spruce}m-9 -4{sapling}"
  :forest | 3 => "m8 8{spruce}"
  :rock   | 0 => "m4 14l6 -9l6 9"
  :rock   | 1 => "m2 15l5 -7l3 4l3 -7l5 9"
  :rock   | 2 => "m8 12l3 -4l3 4"
  :rock   | 3 => "m4 7h4m3 7h5"
  _       | _ => ""
}
