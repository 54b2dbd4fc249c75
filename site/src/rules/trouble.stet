// What's wrong with a cell, as the Slivers stage sees it.
import ./bands { Bands }
import ./grid { Grid, Spot }
import ./kit { Kit, Transition }
import ./passes { is_at_pass }
import ./terrain { Terrain }
import ./territories { Territories }
import ./tile { Tile }
import ./tiling { is_sliver, wanted_tile }

// A repair has to lower the weight of the trouble around it.
pub table Trouble | weight: Int | needs_repair: Bool {
  fine            | 0           | false
  // Three terrains meet here, and the tile for that isn't made.
  junction        | 1           | false
  // A strip's cell that can be drawn, but hangs by a corner, as in a row of boulders.
  loose           | 2           | true
  // A sliver, a pinch with no diagonal tile, or a cell that lacks a band.
  undrawable      | 3           | true
  // The same, in the middle of a strip, which trimming would cut in two.
  mid_strip       | 3           | true
  // Rock at a pass. A wall is better too thin than open.
  pass            | 30          | true
}

// What judging a cell takes. The diagonal strips are found once, at the start. Otherwise trimming a
// strip's end would make the next cell an end, and so on until nothing was left.
pub type Survey { strips: Grid<StripPart?>, trouble_by_code: List<Trouble> }

type StripPart = end | middle

pub fn Survey.new(ground: Grid<Terrain>, kit: Kit, bands: Bands) -> Survey {
  Survey {
    strips: Grid.filled_by(ground.width, ground.height, spot => strip_part(ground, spot)),
    trouble_by_code: List.filled_by(256, code => trouble_with(Tile.numbered(code), kit, bands)),
  }
}

pub fn Survey.trouble_at(
  self,
  ground: Grid<Terrain>,
  territories: Territories,
  spot: Spot,
) -> Trouble {
  if is_at_pass(ground, territories, spot) { return :pass }
  tile = wanted_tile(ground, spot)
  trouble = if is_sliver(ground, spot, tile) {
    Trouble.undrawable
  } else {
    @trouble_by_code[tile.code()]
  }

  part = @strips.at(spot) else return trouble
  if trouble == :undrawable {
    return if part == :middle { :mid_strip } else { trouble }
  }

  if hangs_by_a_corner(ground, spot) { :loose } else { trouble }
}

// A missing edge or corner is no trouble here. It's a job for the artists, and avoiding it would
// wear whole islands away.
fn trouble_with(tile: Tile, kit: Kit, bands: Bands) -> Trouble {
  if kit.has(tile) { return :fine }
  if tile.terrains().any(terrain => bands.between(tile.top(), terrain) is not none) {
    return :undrawable
  }

  match tile.shape() {
    :diagonal if kit.joins(Transition { upper: tile.top(), lower: tile.bottom() }) => :undrawable
    :junction => :junction
    else => :fine
  }
}

fn strip_part(ground: Grid<Terrain>, spot: Spot) -> StripPart? {
  if not hangs_by_a_corner(ground, spot) or not is_sliver(ground, spot, wanted_tile(ground, spot)) {
    return none
  }

  if is_link(ground, spot) { :middle } else { :end }
}

// Whether the cell touches its own terrain at a corner, with lower ground on both sides of that.
fn hangs_by_a_corner(ground: Grid<Terrain>, spot: Spot) -> Bool {
  terrain = ground.at(spot)
  ring = spot.around().map(near => ground.nearest(near))
  [1, 3, 5, 7].any(i => {
    ring[i] == terrain and ring[i - 1].is_below(terrain) and ring[(i + 1) % 8].is_below(terrain)
  })
}

// Whether a cell joins two parts of its own terrain, as one in a stream or a land bridge does.
pub fn is_link(ground: Grid<Terrain>, spot: Spot) -> Bool {
  ring = spot.around().map(near => ground.nearest(near) == ground.at(spot))
  List.filled_by(8, i => ring[i] and not ring[(i + 1) % 8]).count(ends_run => ends_run) > 1
}
