// Nobody walks between two cells' corners. But where rock touches rock or water only at a corner,
// the tiles show a way through. These say what such a gap is, for the claims.
import ./grid { Grid, Spot }
import ./promises { joins_all_marks, keeps_apart }
import ./sketch { Sketch }
import ./terrain { Terrain }
import ./tiling { Laid }
import ./walking { Walk, can_stand, can_walk, is_step, walk_along, walk_back, walks_meet }

spec fn is_gap(ground: Grid<Terrain>, a: Spot, b: Spot) -> Bool {
  (a.x - b.x).abs() == 1
    and (a.y - b.y).abs() == 1
    and can_stand(ground, a)
    and can_stand(ground, b)
    and leave_gap(ground.rows[a.y][b.x], ground.rows[b.y][a.x])
}

spec fn leave_gap(one: Terrain, other: Terrain) -> Bool {
  (one, other) is (:rock, :rock) | (:rock, :water) | (:water, :rock)
}

// A pass is a gap that leads off a mark's land, in a sketch that keeps some marks apart.
spec fn is_pass(sketch: Sketch, ground: Grid<Terrain>, a: Spot, b: Spot) -> Bool {
  is_gap(ground, a, b) and not joins_all_marks(sketch) and any mark in sketch.marks {
    can_walk(ground, mark.spot, a) != can_walk(ground, mark.spot, b)
  }
}

// These are the cells of rock beside each pass, and no others.
pub spec fn are_at_passes(spots: Set<Spot>, sketch: Sketch, ground: Grid<Terrain>) -> Bool {
  every spot: Spot {
    spots.has(spot)
      == (ground.has(spot) and ground.at(spot) == :rock and flanks_pass(sketch, ground, spot))
  }
}

spec fn flanks_pass(sketch: Sketch, ground: Grid<Terrain>, spot: Spot) -> Bool {
  Spot { x, y } = spot
  is_pass(sketch, ground, Spot { x: x - 1, y }, Spot { x, y: y - 1 })
    or is_pass(sketch, ground, Spot { x: x + 1, y }, Spot { x, y: y - 1 })
    or is_pass(sketch, ground, Spot { x: x + 1, y }, Spot { x, y: y + 1 })
    or is_pass(sketch, ground, Spot { x: x - 1, y }, Spot { x, y: y + 1 })
}

// Wherever a player could get from one mark to another without passing a gap's flagged rock, the
// sketch joins them too.
pub spec fn flags_ways_through(sketch: Sketch, ground: Grid<Terrain>, tiles: Grid<Laid>) -> Bool {
  every a in sketch.marks {
    every b in sketch.marks {
      every way: Walk {
        if is_unflagged_way(ground, tiles, way.path, a.spot, b.spot) {
          can_walk(sketch.ground, a.spot, b.spot)
        }
      }
    }
  }
}

spec fn is_unflagged_way(
  ground: Grid<Terrain>,
  tiles: Grid<Laid>,
  path: [Spot],
  from: Spot,
  to: Spot,
) -> Bool {
  path.size > 0
    and path[0] == from
    and path[path.size - 1] == to
    and (every i in 0..path.size { can_stand(ground, path[i]) })
    and (every i in 1..path.size {
      is_step(path[i - 1], path[i]) or is_unflagged_gap(ground, tiles, path[i - 1], path[i])
    })
}

spec fn is_unflagged_gap(ground: Grid<Terrain>, tiles: Grid<Laid>, a: Spot, b: Spot) -> Bool {
  is_gap(ground, a, b)
    and not is_flagged_rock(ground, tiles, Spot { x: a.x, y: b.y })
    and not is_flagged_rock(ground, tiles, Spot { x: b.x, y: a.y })
}

spec fn is_flagged_rock(ground: Grid<Terrain>, tiles: Grid<Laid>, spot: Spot) -> Bool {
  ground.at(spot) == :rock and tiles.has(spot) and tiles.at(spot).flag is not none
}

pub proof fn flagged_passes_are_enough(
  sketch: Sketch,
  ground: Grid<Terrain>,
  tiles: Grid<Laid>,
  at_passes: Set<Spot>,
) {
  require keeps_apart(sketch, ground) and are_at_passes(at_passes, sketch, ground)
  require every spot in at_passes { is_flagged_rock(ground, tiles, spot) }
  claim flags_ways_through(sketch, ground, tiles)

  if joins_all_marks(sketch) { return }
  prove every i, a in sketch.marks {
    every b in sketch.marks {
      every way: Walk {
        if is_unflagged_way(ground, tiles, way.path, a.spot, b.spot) {
          can_walk(ground, a.spot, b.spot)
        }
      }
    }
  } by {
    if is_unflagged_way(ground, tiles, way.path, a.spot, b.spot) {
      stays_on_land(sketch, ground, tiles, at_passes, i, way.path, way.path.size - 1)
    }
  }
}

// An unflagged way from a mark never leaves the land that can be walked to from there.
proof fn stays_on_land(
  sketch: Sketch,
  ground: Grid<Terrain>,
  tiles: Grid<Laid>,
  at_passes: Set<Spot>,
  mark: Int,
  path: [Spot],
  at: Int,
) {
  require not joins_all_marks(sketch) and are_at_passes(at_passes, sketch, ground)
  require every spot in at_passes { is_flagged_rock(ground, tiles, spot) }
  require 0 <= mark < sketch.marks.size and 0 <= at < path.size
  require is_unflagged_way(ground, tiles, path, sketch.marks[mark].spot, path[path.size - 1])
  claim can_walk(ground, path[0], path[at])
  decreases at

  if at == 0 {
    walk_along(ground, Walk { path: [path[0]] }, path[0], path[0])
    return
  }

  stays_on_land(sketch, ground, tiles, at_passes, mark, path, at - 1)
  (last, here) = (path[at - 1], path[at])
  if is_step(last, here) {
    walk_along(ground, Walk { path: [here, last] }, here, last)
    walks_meet(ground, path[0], here, last)
  } else {
    prove not at_passes.has(Spot { x: last.x, y: here.y })
      and not at_passes.has(Spot { x: here.x, y: last.y })
    prove not is_pass(sketch, ground, last, here)
  }
}
