// Chooses each cell's tile from its neighbors.
import ./chance { Seed, roll }
import ./grid { Grid, Spot }
import ./kit { Kit }
import ./terrain { Terrain, higher, lower }
import ./tile { Tile, TileNumber, plain_number }
import ./walking { can_stand, is_step }

// Why a cell has a plain stand-in. Rock at a pass counts as a sliver.
pub type Flag = sliver | missing_art(Tile)

pub data Laid { number: TileNumber, flag: Flag? }

pub fn Laid.tile(self) -> Tile { Tile.numbered(@number) }

// Each corner takes the lowest terrain of the four cells that meet there.
pub fn wanted_tile(ground: Grid<Terrain>, spot: Spot) -> Tile {
  Tile {
    north_west: corner_at(ground, spot.x, spot.y),
    north_east: corner_at(ground, spot.x + 1, spot.y),
    south_east: corner_at(ground, spot.x + 1, spot.y + 1),
    south_west: corner_at(ground, spot.x, spot.y + 1),
  }
}

// The ground is taken to carry on unchanged past the map's border.
fn corner_at(ground: Grid<Terrain>, x: Int, y: Int) -> Terrain {
  (west, east) = (max(x - 1, 0), min(x, ground.width - 1))
  north = ground.rows[max(y - 1, 0)]
  south = ground.rows[min(y, ground.height - 1)]
  lower(lower(north[west], north[east]), lower(south[west], south[east]))
}

// A cell is a sliver if its tile would lose it altogether, or would draw a gap between it and a
// neighbor, as at the kink in a narrow causeway.
pub fn is_sliver(ground: Grid<Terrain>, spot: Spot, wanted: Tile) -> Bool {
  terrain = ground.at(spot)
  wanted.top() != terrain
    or higher(wanted.north_west, wanted.north_east)
      != lower(terrain, ground.nearest(spot.moved(0, -1)))
    or higher(wanted.north_east, wanted.south_east)
      != lower(terrain, ground.nearest(spot.moved(1, 0)))
    or higher(wanted.south_east, wanted.south_west)
      != lower(terrain, ground.nearest(spot.moved(0, 1)))
    or higher(wanted.south_west, wanted.north_west)
      != lower(terrain, ground.nearest(spot.moved(-1, 0)))
}

pub fn flag_at(ground: Grid<Terrain>, kit: Kit, spot: Spot) -> Flag? {
  wanted = wanted_tile(ground, spot)
  if is_sliver(ground, spot, wanted) { return :sliver }
  if not kit.has(wanted) { return :missing_art(wanted) }
  none
}

pub spec fn agree_or_are_flagged(tiles: Grid<Laid>) -> Bool {
  every spot: Spot {
    if is_unflagged(tiles, spot) {
      (east, south) = (Spot { x: spot.x + 1, y: spot.y }, Spot { x: spot.x, y: spot.y + 1 })
      tile = tiles.at(spot).tile()
      (not is_unflagged(tiles, east) or tile.agrees_east(tiles.at(east).tile()))
        and (not is_unflagged(tiles, south) or tile.agrees_south(tiles.at(south).tile()))
    }
  }
}

spec fn is_unflagged(tiles: Grid<Laid>, spot: Spot) -> Bool {
  tiles.has(spot) and tiles.at(spot).flag is none
}

// Each cell's number is of a tile that's been made, and that has the cell's own terrain on top.
pub spec fn draw_ground(tiles: Grid<Laid>, ground: Grid<Terrain>, kit: Kit) -> Bool {
  tiles.width == ground.width and tiles.height == ground.height and every spot: Spot {
    if ground.has(spot) {
      kit.has_number(tiles.at(spot).number) and tiles.at(spot).tile().top() == ground.at(spot)
    }
  }
}

// Flagging every cell would make neighbors "agree", so this says just which cells are flagged. It
// speaks only of the cells, and mustn't call the code above, or a slip there would change both.
pub spec fn flags_are_true(
  tiles: Grid<Laid>,
  ground: Grid<Terrain>,
  at_passes: Set<Spot>,
  kit: Kit,
) -> Bool {
  every spot: Spot {
    if ground.has(spot) {
      flag_is_true(tiles.at(spot), ground, at_passes.has(spot), kit, spot)
    }
  }
}

spec fn flag_is_true(
  laid: Laid,
  ground: Grid<Terrain>,
  is_at_pass: Bool,
  kit: Kit,
  spot: Spot,
) -> Bool {
  match laid.flag {
    none => is_wide(ground, spot) and suits(laid.tile(), ground, spot) and not is_at_pass
    some(:sliver) => not is_wide(ground, spot)
      or (is_at_pass and every tile: Tile { not suits(tile, ground, spot) or kit.has(tile) })
    some(:missing_art(tile)) =>
      is_wide(ground, spot) and suits(tile, ground, spot) and not kit.has(tile)
  }
}

// Each corner of the tile has the lowest terrain of the cells that meet there.
spec fn suits(tile: Tile, ground: Grid<Terrain>, spot: Spot) -> Bool {
  Int(tile.north_west) == lowest_in_block(ground, spot.x - 1, spot.y - 1)
    and Int(tile.north_east) == lowest_in_block(ground, spot.x, spot.y - 1)
    and Int(tile.south_east) == lowest_in_block(ground, spot.x, spot.y)
    and Int(tile.south_west) == lowest_in_block(ground, spot.x - 1, spot.y)
}

// The cell's ground is two cells wide, and so is its join to each cell beside it.
spec fn is_wide(ground: Grid<Terrain>, spot: Spot) -> Bool {
  Spot { x, y } = spot
  share_a_block(ground, spot, x, y)
    and share_a_block(ground, spot, x, y - 1)
    and share_a_block(ground, spot, x + 1, y)
    and share_a_block(ground, spot, x, y + 1)
    and share_a_block(ground, spot, x - 1, y)
}

// Some block holds both cells, and nothing that's lower than both.
spec fn share_a_block(ground: Grid<Terrain>, spot: Spot, x: Int, y: Int) -> Bool {
  least = min(level_at(ground, spot.x, spot.y), level_at(ground, x, y))
  (west, east) = (max(spot.x, x) - 1, min(spot.x, x))
  (north, south) = (max(spot.y, y) - 1, min(spot.y, y))
  lowest_in_block(ground, west, north) >= least
    or lowest_in_block(ground, east, north) >= least
    or lowest_in_block(ground, east, south) >= least
    or lowest_in_block(ground, west, south) >= least
}

// A block is two cells by two, and is known by its north-west cell.
spec fn lowest_in_block(ground: Grid<Terrain>, x: Int, y: Int) -> Int {
  min(
    min(level_at(ground, x, y), level_at(ground, x + 1, y)),
    min(level_at(ground, x, y + 1), level_at(ground, x + 1, y + 1)),
  )
}

// Past the border, nothing is lower than the cells on the map.
spec fn level_at(ground: Grid<Terrain>, x: Int, y: Int) -> Int {
  if 0 <= x < ground.width and 0 <= y < ground.height { Int(ground.rows[y][x]) } else { 3 }
}

pub spec fn stand_ins_are_plain(tiles: Grid<Laid>) -> Bool {
  every spot: Spot {
    if tiles.has(spot) and tiles.at(spot).flag is not none { tiles.at(spot).tile().is_plain() }
  }
}

// Whatever counts as a sliver, a cell that touches no lower ground is never flagged.
pub spec fn flags_only_edges(tiles: Grid<Laid>, ground: Grid<Terrain>) -> Bool {
  every spot: Spot {
    if ground.has(spot) and tiles.at(spot).flag is not none { touches_lower_ground(ground, spot) }
  }
}

pub spec fn touches_lower_ground(ground: Grid<Terrain>, spot: Spot) -> Bool {
  [-1, 0, 1].any(east => [-1, 0, 1].any(south => {
    level_at(ground, spot.x + east, spot.y + south) < Int(ground.at(spot))
  }))
}

// Wherever someone can step from one cell to the next, both tiles show ground to step on.
pub spec fn show_each_step(tiles: Grid<Laid>, ground: Grid<Terrain>) -> Bool {
  every from: Spot {
    every to: Spot {
      if is_step(from, to) and can_stand(ground, from) and can_stand(ground, to) {
        (left, right) = side_toward(tiles.at(from).tile(), from, to)
        left.is_walkable or right.is_walkable
      }
    }
  }
}

spec fn side_toward(tile: Tile, from: Spot, to: Spot) -> (Terrain, Terrain) {
  if to.y < from.y { return (tile.north_west, tile.north_east) }
  if to.y > from.y { return (tile.south_east, tile.south_west) }
  if to.x > from.x {
    (tile.north_east, tile.south_east)
  } else {
    (tile.south_west, tile.north_west)
  }
}

// Rock at a pass is flagged as a sliver, unless it has a flag already.
pub fn lay_tiles(ground: Grid<Terrain>, at_passes: Set<Spot>, kit: Kit, seed: Seed) -> Grid<Laid> {
  proved require every spot in at_passes { ground.has(spot) and touches_lower_ground(ground, spot) }
  claim agree_or_are_flagged(result)
  claim draw_ground(result, ground, kit)
  claim flags_are_true(result, ground, at_passes, kit)
  claim every spot in at_passes { result.at(spot).flag is not none }
  claim flags_only_edges(result, ground)
  claim stand_ins_are_plain(result)
  claim show_each_step(result, ground)

  Grid.filled_by(
    ground.width,
    ground.height,
    spot => lay_tile(ground, at_passes.has(spot), kit, seed, spot),
  )
}

fn lay_tile(ground: Grid<Terrain>, is_at_pass: Bool, kit: Kit, seed: Seed, spot: Spot) -> Laid {
  wanted = wanted_tile(ground, spot)
  var flag = flag_at(ground, kit, spot)
  if flag is none and is_at_pass { flag = :sliver }
  if flag is none and not wanted.is_plain() { return Laid { number: wanted.code(), flag } }
  Laid { number: plain_number(ground.at(spot), roll(seed, spot, kit.looks)), flag }
}
