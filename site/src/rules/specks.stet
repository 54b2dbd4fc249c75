// The second stage, which replaces stray patches with the ground around them.
import ./chance { Seed, roll }
import ./grid { Grid, Spot }
import ./repairs { Change, Holdup }
import ./terrain { Terrain }
import ./worksite { Worksite }

// A patch of this many cells or fewer is a speck.
pub type SpeckSize = Int where 1 <= it <= 6

pub fn remove_specks(edit site: Worksite, largest: SpeckSize, seed: Seed) -> List<Holdup> {
  claim site.follows(old site)

  var holdups = List<Holdup>()

  // The smallest go first, since a larger speck may stop being one when they've joined it.
  for size in 1..=largest {
    for spot in site.ground.spots() {
      speck = speck_from(site.ground, spot, size) else continue
      ways = surroundings(site.ground, speck, seed)
        .map(terrain => speck.map(cell => Change { spot: cell, terrain }))
      _ = site.repair_somehow(ways) catch refusal { holdups.push(Holdup { spot, refusal }) }
    }
  }

  holdups
}

// Returns the patch that starts at this cell in reading order, if it has just this many cells.
// Cells that touch at a corner are one patch, so that a slanting stream isn't taken for specks.
fn speck_from(ground: Grid<Terrain>, start: Spot, size: Int) -> List<Spot>? {
  var patch: List<Spot> = [start], done = 0
  while done < patch.size {
    for near in patch[done].around() {
      if not ground.has(near) or ground.at(near) != ground.at(start) or patch.has(near) { continue }
      if patch.size == size or (near.y, near.x) < (start.y, start.x) { return none }
      patch.push(near)
    }

    done += 1
  }

  if patch.size == size { patch } else { none }
}

// The other terrains that touch a speck, with the commonest first. The seed settles a tie.
fn surroundings(ground: Grid<Terrain>, speck: [Spot], seed: Seed) -> List<Terrain> {
  nearby = speck.flat_map(cell => ground.around(cell)).map(near => ground.at(near))
  Terrain.all
    .filter(terrain => terrain != ground.at(speck[0]) and nearby.has(terrain))
    .sorted_by(
      terrain => (
        -nearby.count(near => near == terrain),
        roll(seed, speck[0], 1000, draw: Int(terrain)),
      )
    )
}
