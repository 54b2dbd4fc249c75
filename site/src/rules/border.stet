// The first stage, which gives the map's border to the sea that the game puts around it.
import ./worksite { Change, Holdup, Worksite }

// Land that a lock or a route needs is held back. One sweep is enough, since more water never makes
// a way round.
pub fn flood_border(edit site: Worksite) -> List<Holdup> {
  claim site.follows(old site)

  var holdups = List<Holdup>()
  for spot in site.ground.spots() {
    if not site.ground.is_on_border(spot) or site.ground.at(spot) == :water { continue }
    if site.attempt([Change { spot, terrain: :water }]) is some(refusal) {
      holdups.push(Holdup { spot, refusal })
    }
  }

  holdups
}
