// The fourth stage, which widens ground that's too thin for any tile to draw, and closes passes.
import ./bands { Bands }
import ./chance { Seed }
import ./kit { Kit }
import ./planner { Planner }
import ./repairs { Holdup }
import ./worksite { Worksite }

// One repair can make room for another that had no good plan before.
const most_sweeps = 4

// A repair takes along any of these bands that its cells need.
pub fn widen_slivers(edit site: Worksite, kit: Kit, bands: Bands, seed: Seed) -> List<Holdup> {
  claim site.follows(old site)

  var planner = Planner(site.ground, kit, bands, seed), holdups = List<Holdup>()
  for _ in 0..most_sweeps {
    before = copy site.ground
    holdups.clear()
    for spot in before.spots() {
      if not planner.needs_repair(site, spot) { continue }
      plans = planner.plans_for(site, spot)
      made = site.repair_somehow(plans) catch refusal {
        holdups.push(Holdup { spot, refusal })
        continue
      }

      planner.match_site(site, made)
    }

    if site.ground == before { break }
  }

  holdups.filter(holdup => planner.needs_repair(site, holdup.spot))
}
