// The small changes that might mend a cell. The planner judges whether they do.
import ./bands { Bands }
import ./grid { Grid, Spot }
import ./repairs { Change }
import ./terrain { Terrain }
import ./walking { can_stand }

// Anything bigger is redrawing the map, and is left to the designer.
const most_changes = 12

pub type Remedy = widen | trim | plug

// The ways to apply a remedy at this cell, each with the bands that it takes along.
pub fn Remedy.ways(self, ground: Grid<Terrain>, bands: Bands, spot: Spot) -> List<List<Change>> {
  match self {
    :widen => widenings(ground, spot).filter_map(way => with_bands(ground, bands, way))
    :trim => trimmings(ground, spot).filter_map(way => with_bands(ground, bands, way))
    :plug => plugs(ground, spot)
  }
}

// Each of these raises a small block around the cell to the cell's own terrain.
fn widenings(ground: Grid<Terrain>, spot: Spot) -> List<List<Change>> {
  terrain = ground.at(spot)
  var ways = List<List<Change>>()
  for (west, east) in [(-1, 0), (0, 1), (-1, 1)] {
    for (north, south) in [(-1, 0), (0, 1), (-1, 1)] {
      changes = ground.spots_from(spot.moved(west, north), spot.moved(east, south))
        .filter(cell => ground.at(cell).is_below(terrain))
        .map(cell => Change { spot: cell, terrain })
      if not changes.is_empty() { ways.push(changes) }
    }
  }

  ways
}

// Each of these gives the cell up to a lower terrain that it touches.
fn trimmings(ground: Grid<Terrain>, spot: Spot) -> List<List<Change>> {
  nearby = ground.around(spot).map(near => ground.at(near))
  Terrain.all
    .filter(terrain => terrain.is_below(ground.at(spot)) and nearby.has(terrain))
    .map(terrain => [Change { spot, terrain }])
}

// Each of these puts one rock beside this one, with no bands.
fn plugs(ground: Grid<Terrain>, rock: Spot) -> List<List<Change>> {
  rock.beside()
    .filter(spot => can_stand(ground, spot))
    .map(spot => [Change { spot, terrain: :rock }])
}

// Adds the bands that the changed cells would need. Returns none if that grows too large.
fn with_bands(ground: Grid<Terrain>, bands: Bands, take changes: List<Change>) -> List<Change>? {
  var done = 0
  while done < changes.size {
    Change { spot, terrain } = changes[done]
    for near in ground.around(spot) {
      band = bands.between(terrain, ground.at(near)) else continue
      if changes.any(change => change.spot == near) { continue }
      if changes.size == most_changes { return none }
      changes.push(Change { spot: near, terrain: band })
    }

    done += 1
  }

  changes
}
