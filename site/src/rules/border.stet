// The first stage, which gives the map's border to the sea that the game puts around it.
import ./grid { Grid, Spot }
import ./terrain { Terrain }
import ./worksite { Change, Holdup, Worksite }

// Land that a lock or a route needs is held back. One sweep is enough, since more water never makes
// a way round.
pub fn flood_border(edit site: Worksite) -> List<Holdup> {
  claim site.follows(old site)

  // A route along the border is searched for again at each repair that moves it. So the cells go in
  // runs that double, and after a refusal start again from one.
  land = land_on_border(site.ground)
  var holdups = List<Holdup>(), done = 0, length = 1
  while done < land.size {
    run = land[done..min(done + length, land.size)]
    if site.attempt(run.map(spot => Change { spot, terrain: :water })) is some(refusal) {
      if run.size == 1 {
        holdups.push(Holdup { spot: land[done], refusal })
        done += 1
      }

      length = 1
    } else {
      done += run.size
      length *= 2
    }
  }

  holdups
}

// The two rows come first, and then each column, so that a run keeps to one side.
fn land_on_border(ground: Grid<Terrain>) -> List<Spot> {
  ground.spots()
    .filter(spot => ground.is_on_border(spot) and ground.at(spot) != :water)
    .sorted_by(spot => if spot.y == 0 or spot.y == ground.height - 1 { -1 } else { spot.x })
}
