// Nobody walks between two cells' corners. But where rock touches rock or water only at a corner,
// the tiles show a way through. These say what such a gap is, for the claims.
import ./grid { Grid, Spot }
import ./sketch { Sketch }
import ./terrain { Terrain }
import ./tiling { Laid }
import ./walking { Walk, can_stand, can_walk, is_step }

pub spec fn is_gap(ground: Grid<Terrain>, a: Spot, b: Spot) -> Bool {
  (a.x - b.x).abs() == 1
    and (a.y - b.y).abs() == 1
    and can_stand(ground, a)
    and can_stand(ground, b)
    and (ground.rows[a.y][b.x], ground.rows[b.y][a.x]) is (:rock, :rock)
      | (:rock, :water)
      | (:water, :rock)
}

// Wherever a player could get from one mark to another without passing a gap's flagged rock, the
// sketch joins them too.
pub spec fn flags_ways_through(sketch: Sketch, ground: Grid<Terrain>, tiles: Grid<Laid>) -> Bool {
  every a in sketch.marks {
    every b in sketch.marks {
      every way: Walk {
        if is_unflagged_way(ground, tiles, way.path, a.spot, b.spot) {
          can_walk(sketch.ground, a.spot, b.spot)
        }
      }
    }
  }
}

spec fn is_unflagged_way(
  ground: Grid<Terrain>,
  tiles: Grid<Laid>,
  path: [Spot],
  from: Spot,
  to: Spot,
) -> Bool {
  path.size > 0
    and path[0] == from
    and path[path.size - 1] == to
    and (every i in 0..path.size { can_stand(ground, path[i]) })
    and (every i in 1..path.size {
      is_step(path[i - 1], path[i]) or is_unflagged_gap(ground, tiles, path[i - 1], path[i])
    })
}

spec fn is_unflagged_gap(ground: Grid<Terrain>, tiles: Grid<Laid>, a: Spot, b: Spot) -> Bool {
  is_gap(ground, a, b)
    and not is_flagged_rock(ground, tiles, Spot { x: a.x, y: b.y })
    and not is_flagged_rock(ground, tiles, Spot { x: b.x, y: a.y })
}

spec fn is_flagged_rock(ground: Grid<Terrain>, tiles: Grid<Laid>, spot: Spot) -> Bool {
  ground.at(spot) == :rock and tiles.has(spot) and tiles.at(spot).flag is not none
}
