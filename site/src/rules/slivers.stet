// The fourth stage, which widens ground that's too thin for any tile to draw, and closes passes.
import ./bands { Bands }
import ./chance { Seed }
import ./grid { Spot }
import ./kit { Kit }
import ./planner { Planner }
import ./repairs { Holdup, Refusal }
import ./worksite { Worksite }

// One repair can make room for another that had no good plan before.
const most_sweeps = 4

// A repair takes along any of these bands that its cells need.
pub fn widen_slivers(edit site: Worksite, kit: Kit, bands: Bands, seed: Seed) -> List<Holdup> {
  claim site.follows(old site)

  var planner = Planner(site.ground, kit, bands, seed), holdups = List<Holdup>()
  for _ in 0..most_sweeps {
    before = copy site.ground
    holdups.clear()
    for spot in before.spots() {
      if not planner.needs_repair(site.territories, spot) { continue }
      if mend(edit site, edit planner, spot) is some(refusal) {
        holdups.push(Holdup { spot, refusal })
      }
    }

    if site.ground == before { break }
  }

  holdups.filter(holdup => planner.needs_repair(site.territories, holdup.spot))
}

// Makes the best repair that the site allows. If it allows none, returns why it refused that
// one, unless the border was all that stopped another.
fn mend(edit site: Worksite, edit planner: Planner, spot: Spot) -> Refusal? {
  claim site.follows(old site)

  var refusals = List<Refusal>()
  for changes in planner.plans_for(site.territories, spot) {
    if site.attempt(changes) is some(refusal) {
      refusals.push(refusal)
    } else {
      planner.apply(changes)
      return none
    }
  }

  if refusals.has(:land_on_border) { :land_on_border } else { refusals.first() }
}
