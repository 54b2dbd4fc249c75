// Makes up a rough island, with the kinds of slip that a hurried sketch has.
import ./chance { Seed, roll }
import ./grid { Grid, Side, Spot }
import ./terrain { Terrain }

pub fn rough_island(seed: Seed, width: Side, height: Side) -> Text {
  ground = Grid.filled_by(width, height, spot => {
    terrain_at(seed, spot, altitude(seed, spot, width, height))
  })

  var rows = ground.rows.map(row => row.map(terrain => "{terrain.symbol}"))
  beaches = ground.spots().filter(spot => ground.at(spot) == :sand)
  for i, spot in beaches.sorted_by(spot => roll(seed, spot, 10_000, draw: 9)) {
    if i < 3 { rows[spot.y][spot.x] = "{i + 1}" }
  }

  rows.map(row => row.join("")).join("\n")
}

fn terrain_at(seed: Seed, spot: Spot, altitude: F64) -> Terrain {
  if altitude > 0.3 and roll(seed, spot, 70, draw: 5) == 0 {
    return Terrain.all[roll(seed, spot, 4, draw: 6)]
  }

  if altitude < 0.42 { return :water }
  if altitude > 0.6 and hills(seed, spot, 6, draw: 3) > 0.64 { return :rock }
  if altitude < 0.3 + 0.5 * hills(seed, spot, 9, draw: 4) { :sand } else { :forest }
}

// This is from about 0 to 1, and falls away toward the border.
fn altitude(seed: Seed, spot: Spot, width: Int, height: Int) -> F64 {
  across = (2.0 * F64(spot.x) + 1.0) / F64(width) - 1.0
  down = (2.0 * F64(spot.y) + 1.0) / F64(height) - 1.0
  bumps = 0.55 * hills(seed, spot, 7, draw: 1) + 0.25 * hills(seed, spot, 3, draw: 2)
  0.45 + bumps - 0.72 * (across * across + down * down)
}

// A random height from 0 to 1 at every `spacing` cells, and slopes between those.
fn hills(seed: Seed, spot: Spot, spacing: Int, draw: Int = 0) -> F64 {
  post = Spot { x: spot.x / spacing, y: spot.y / spacing }
  heights = [post, post.moved(1, 0), post.moved(0, 1), post.moved(1, 1)].map(corner => {
    F64(roll(seed, corner, 1001, draw: draw)) / 1000.0
  })

  (across, down) = (F64(spot.x % spacing) / F64(spacing), F64(spot.y % spacing) / F64(spacing))
  blend(blend(heights[0], heights[1], across), blend(heights[2], heights[3], across), down)
}

fn blend(from: F64, to: F64, part: F64) -> F64 { from + (to - from) * part }
