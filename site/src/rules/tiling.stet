// Chooses each cell's tile from its neighbors.
import ./chance { Seed, roll }
import ./grid { Grid, Spot }
import ./kit { Kit }
import ./terrain { Terrain, lower }
import ./tile { Tile, TileNumber, plain_number }

// Why a cell has a plain stand-in. A sliver is so thin that none of its tile's corners is left to
// it.
pub type Flag = sliver | missing_art(Tile)

pub data Laid { number: TileNumber, flag: Flag? }

pub fn Laid.tile(self) -> Tile { Tile.numbered(@number) }

// Each corner takes the lowest terrain of the four cells that meet there.
pub fn wanted_tile(ground: Grid<Terrain>, spot: Spot) -> Tile {
  Tile {
    north_west: corner_at(ground, spot.x, spot.y),
    north_east: corner_at(ground, spot.x + 1, spot.y),
    south_east: corner_at(ground, spot.x + 1, spot.y + 1),
    south_west: corner_at(ground, spot.x, spot.y + 1),
  }
}

// The ground is taken to carry on unchanged past the map's border.
fn corner_at(ground: Grid<Terrain>, x: Int, y: Int) -> Terrain {
  (west, east) = (max(x - 1, 0), min(x, ground.width - 1))
  north = ground.rows[max(y - 1, 0)]
  south = ground.rows[min(y, ground.height - 1)]
  lower(lower(north[west], north[east]), lower(south[west], south[east]))
}

pub fn flag_at(ground: Grid<Terrain>, kit: Kit, spot: Spot) -> Flag? {
  wanted = wanted_tile(ground, spot)
  if wanted.top() != ground.at(spot) { return :sliver }
  if not kit.has(wanted) { return :missing_art(wanted) }
  none
}

pub spec fn agree_or_are_flagged(tiles: Grid<Laid>) -> Bool {
  every spot: Spot {
    if is_unflagged(tiles, spot) {
      (east, south) = (Spot { x: spot.x + 1, y: spot.y }, Spot { x: spot.x, y: spot.y + 1 })
      tile = tiles.at(spot).tile()
      (not is_unflagged(tiles, east) or tile.agrees_east(tiles.at(east).tile()))
        and (not is_unflagged(tiles, south) or tile.agrees_south(tiles.at(south).tile()))
    }
  }
}

spec fn is_unflagged(tiles: Grid<Laid>, spot: Spot) -> Bool {
  tiles.has(spot) and tiles.at(spot).flag is none
}

// Each cell's number is of a tile that's been made, and that has the cell's own terrain on top.
pub spec fn draw_ground(tiles: Grid<Laid>, ground: Grid<Terrain>, kit: Kit) -> Bool {
  tiles.width == ground.width and tiles.height == ground.height and every spot: Spot {
    if ground.has(spot) {
      kit.has_number(tiles.at(spot).number) and tiles.at(spot).tile().top() == ground.at(spot)
    }
  }
}

// Flagging every cell would make neighbors "agree", so this rules out needless flags.
pub spec fn flags_are_true(tiles: Grid<Laid>, ground: Grid<Terrain>, kit: Kit) -> Bool {
  every spot: Spot {
    if ground.has(spot) {
      wanted = wanted_tile(ground, spot)
      match tiles.at(spot).flag {
        none => tiles.at(spot).tile() == wanted
        some(:sliver) => wanted.top() != ground.at(spot)
        some(:missing_art(tile)) => tile == wanted and not kit.has(tile)
      }
    }
  }
}

pub fn lay_tiles(ground: Grid<Terrain>, kit: Kit, seed: Seed) -> Grid<Laid> {
  claim agree_or_are_flagged(result)
  claim draw_ground(result, ground, kit)
  claim flags_are_true(result, ground, kit)

  Grid.filled_by(ground.width, ground.height, spot => lay_tile(ground, kit, seed, spot))
}

fn lay_tile(ground: Grid<Terrain>, kit: Kit, seed: Seed, spot: Spot) -> Laid {
  (wanted, flag) = (wanted_tile(ground, spot), flag_at(ground, kit, spot))
  if flag is none and not wanted.is_plain() { return Laid { number: wanted.code(), flag } }
  Laid { number: plain_number(ground.at(spot), roll(seed, spot, kit.looks)), flag }
}
