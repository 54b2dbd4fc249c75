// A repair is a list of changes, which a stage asks for, and which the site may refuse.
import ./grid { Grid, Spot }
import ./sketch { Mark }
import ./terrain { Terrain }

pub data Change { spot: Spot, terrain: Terrain }

pub fn changed(take ground: Grid<Terrain>, changes: [Change]) -> Grid<Terrain> {
  claim differ_only_at(old ground, result, changes.map(change => change.spot))

  // Where two changes name one cell, the later one stands.
  claim every i, change in changes {
    result.has(change.spot)
      and (result.at(change.spot) == change.terrain
        or any later in i + 1..changes.size { changes[later].spot == change.spot })
  }

  // So each cell that's named gets a terrain that was asked for.
  claim every change in changes {
    any last in changes {
      last.spot == change.spot and result.at(last.spot) == last.terrain
    }
  }

  for change in changes { ground.set(change.spot, change.terrain) }

  ground
}

pub spec fn differ_only_at(before: Grid<Terrain>, after: Grid<Terrain>, spots: [Spot]) -> Bool {
  after.width == before.width and after.height == before.height and every spot: Spot {
    if before.has(spot) and after.at(spot) != before.at(spot) { spots.has(spot) }
  }
}

pub type Refusal =
  | locked
  | cuts_route(from: Mark, to: Mark)
  | opens_route(from: Mark, to: Mark)
  | land_at_wall_end
  | land_on_border

// A repair that was wanted at this spot, and why it wasn't made.
pub data Holdup { spot: Spot, refusal: Refusal }
