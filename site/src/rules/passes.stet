// Finds the gaps that lead out of a territory. gaps.stet says what those are.
import ./gaps { are_at_passes }
import ./grid { Grid, Spot }
import ./homes { homes_tell_lands_apart }
import ./terrain { Terrain }
import ./territories { Territories }
import ./tiling { touches_lower_ground }
import ./walking { can_stand }
import ./worksite { Worksite }

pub fn rock_at_passes(site: Worksite) -> Set<Spot> {
  claim are_at_passes(result, site.sketch, site.ground)
  claim every spot in result {
    site.ground.has(spot) and touches_lower_ground(site.ground, spot)
  }

  proof homes_tell_lands_apart(site.sketch, site.ground, site.territories)
  Set.of(site.ground.spots().filter(spot => is_at_pass(site.ground, site.territories, spot)))
}

pub fn is_at_pass(ground: Grid<Terrain>, territories: Territories, spot: Spot) -> Bool {
  ground.at(spot) == :rock
    and (has_pass(ground, territories, spot, -1, -1)
      or has_pass(ground, territories, spot, 1, -1)
      or has_pass(ground, territories, spot, 1, 1)
      or has_pass(ground, territories, spot, -1, 1))
}

// Looks at one corner of a rock.
fn has_pass(
  ground: Grid<Terrain>,
  territories: Territories,
  rock: Spot,
  east: Int,
  south: Int,
) -> Bool {
  (one, other) = (rock.moved(east, 0), rock.moved(0, south))
  can_stand(ground, one)
    and can_stand(ground, other)
    and not can_stand(ground, rock.moved(east, south))
    and territories.home_of(one) != territories.home_of(other)
}

// Whether clearing this cell would let two territories meet in it, though only through a gap.
pub fn would_leave_pass(site: Worksite, spot: Spot) -> Bool {
  past_rock = site.ground.around(spot).filter(near => {
    site.ground.rows[spot.y][near.x] == :rock or site.ground.rows[near.y][spot.x] == :rock
  })

  homes_in(site, spot.beside()).size <= 1 and homes_in(site, spot.beside() + past_rock).size > 1
}

fn homes_in(site: Worksite, cells: [Spot]) -> Set<Spot> {
  Set.of(cells.filter_map(cell => site.territories.home_of(cell)))
}
