// The first stage, which gives the map's border to the sea that the game puts around it.
import ./grid { Grid, Spot }
import ./promises { keeps_apart, keeps_routes, keeps_sketch }
import ./repairs { Change, Holdup, Refusal, changed }
import ./sketch { Sketch }
import ./terrain { Terrain }
import ./walking { Walk, can_stand, is_walk }
import ./worksite { Worksite }

// Only the border has changed, and only to water. Just its land that's still there is held back,
// and all of that is needed.
pub spec fn is_flooded(sketch: Sketch, ground: Grid<Terrain>, holdups: [Holdup]) -> Bool {
  floods_only_border(sketch.ground, ground)
    and (every spot: Spot {
      is_border_land(ground, spot) == holdups.any(holdup => holdup.spot == spot)
    })
    and every holdup in holdups { is_needed(sketch, ground, holdup.spot) }
}

spec fn floods_only_border(before: Grid<Terrain>, after: Grid<Terrain>) -> Bool {
  after.width == before.width and after.height == before.height and every spot: Spot {
    if before.has(spot) and after.at(spot) != before.at(spot) {
      before.is_on_border(spot) and after.at(spot) == :water
    }
  }
}

spec fn is_border_land(ground: Grid<Terrain>, spot: Spot) -> Bool {
  ground.is_on_border(spot) and ground.at(spot) != :water
}

// The cell is locked, or the rest of the land can't keep the routes without it.
spec fn is_needed(sketch: Sketch, ground: Grid<Terrain>, spot: Spot) -> Bool {
  sketch.is_locked(spot) or every rest: Grid<Terrain> {
    if stands_within(rest, ground) and not can_stand(rest, spot) { not keeps_routes(sketch, rest) }
  }
}

spec fn stands_within(less: Grid<Terrain>, more: Grid<Terrain>) -> Bool {
  every spot: Spot {
    if can_stand(less, spot) { can_stand(more, spot) }
  }
}

// Land that a lock or a route needs is held back. One sweep is enough, since more water never makes
// a way round.
pub fn flood_border(edit site: Worksite) -> List<Holdup> {
  proved require site.ground == site.sketch.ground
  claim site.follows(old site) and is_flooded(site.sketch, site.ground, result)

  // A route along the border is searched for again at each repair that moves it. So the cells go in
  // runs that double, and after a refusal start again from one.
  land = land_on_border(site.ground)
  var holdups = List<Holdup>(), done = 0, length = 1
  while done < land.size {
    invariant 0 <= done <= land.size and length >= 1 and site.follows(old site)
    invariant floods_only_border(site.sketch.ground, site.ground)
    invariant every spot: Spot {
      is_border_land(site.ground, spot)
        == (land[done..].has(spot) or holdups.any(holdup => holdup.spot == spot))
    }

    invariant every holdup in holdups {
      land[..done].has(holdup.spot) and is_needed(site.sketch, site.ground, holdup.spot)
    }

    run = land[done..min(done + length, land.size)]
    if flood(edit site, run) is some(refusal) {
      if run.size == 1 {
        holdups.push(Holdup { spot: land[done], refusal })
        done += 1
      }

      length = 1
    } else {
      done += run.size
      length *= 2
    }
  }

  holdups
}

// Floods all of these cells, or none.
fn flood(edit site: Worksite, run: [Spot]) -> Refusal? {
  proved require every spot in run { site.ground.has(spot) }
  claim site.follows(old site)
  claim if result is none {
    turns_to_water(old site.ground, site.ground, run)
  } else {
    site.ground == old site.ground
  }

  claim if result is not none and run.size == 1 { is_needed(site.sketch, site.ground, run[0]) }

  changes = run.map(spot => Change { spot, terrain: :water })
  site.repair(changes) catch refusal {
    spec wanted = changed(site.ground, changes)
    proof if run.size == 1 {
      refused_land_is_needed(site.sketch, site.ground, wanted, run[0])
    }

    return refusal
  }

  none
}

spec fn turns_to_water(before: Grid<Terrain>, after: Grid<Terrain>, spots: [Spot]) -> Bool {
  after.width == before.width and after.height == before.height and every spot: Spot {
    if before.has(spot) {
      after.at(spot) == if spots.has(spot) { :water } else { before.at(spot) }
    }
  }
}

// The two rows come first, and then each column, so that a run keeps to one side.
fn land_on_border(ground: Grid<Terrain>) -> List<Spot> {
  claim every spot: Spot { result.has(spot) == is_border_land(ground, spot) }
  claim result.all_distinct(spot => spot)

  ground.spots()
    .filter(spot => ground.is_on_border(spot) and ground.at(spot) != :water)
    .sorted_by(spot => if spot.y == 0 or spot.y == ground.height - 1 { -1 } else { spot.x })
}

proof fn refused_land_is_needed(
  sketch: Sketch,
  ground: Grid<Terrain>,
  wanted: Grid<Terrain>,
  spot: Spot,
) {
  require keeps_sketch(sketch, ground) and not keeps_sketch(sketch, wanted)
  require turns_to_water(ground, wanted, [spot])
  claim is_needed(sketch, ground, spot)

  less_land_has_no_more_routes(sketch, wanted, ground)
  prove every rest: Grid<Terrain> {
    if stands_within(rest, wanted) and keeps_routes(sketch, rest) { keeps_routes(sketch, wanted) }
  } by {
    if stands_within(rest, wanted) { less_land_has_no_more_routes(sketch, rest, wanted) }
  }
}

proof fn less_land_has_no_more_routes(sketch: Sketch, less: Grid<Terrain>, more: Grid<Terrain>) {
  require stands_within(less, more)
  claim if keeps_routes(sketch, less) { keeps_routes(sketch, more) }
  claim if keeps_apart(sketch, more) { keeps_apart(sketch, less) }

  prove every from: Spot {
    every to: Spot {
      every walk: Walk {
        if is_walk(less, walk.path, from, to) { is_walk(more, walk.path, from, to) }
      }
    }
  }
}
