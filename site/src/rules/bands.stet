// The third stage, which puts a band between two terrains that have no tiles for meeting.
import ./grid { Spot }
import ./kit { Kit, transitions }
import ./passes { would_leave_pass }
import ./repairs { Change, Holdup }
import ./terrain { Terrain }
import ./tiling { flag_at }
import ./worksite { Worksite }

// For each terrain and each other that it can't meet, the band that goes next to the first.
pub type Bands { next: List<List<Terrain?>> }

pub fn Bands.new(kit: Kit) -> Bands {
  joined = transitions.filter(transition => kit.joins(transition))
  can_meet = Set.of(joined.flat_map(pair => [(pair.upper, pair.lower), (pair.lower, pair.upper)]))
  Bands { next: Terrain.all.map(from => Terrain.all.map(to => first_band(can_meet, from, to))) }
}

// For when the designer has switched bands off. Any two terrains are then left to meet.
pub fn Bands.off() -> Bands {
  Bands { next: Terrain.all.map(_ => Terrain.all.map(_ => none)) }
}

// This is none if the two can meet as they are, or if no bands would join them.
pub fn Bands.between(self, from: Terrain, to: Terrain) -> Terrain? { @next[Int(from)][Int(to)] }

// With four terrains, no chain needs more than two bands.
fn first_band(can_meet: Set<(Terrain, Terrain)>, from: Terrain, to: Terrain) -> Terrain? {
  if from == to or can_meet.has((from, to)) { return none }
  firsts = Terrain.all.filter(band => can_meet.has((from, band)))
  if firsts.first_where(band => can_meet.has((band, to))) is some(band) { return band }
  firsts.first_where(
    band => Terrain.all.any(second => can_meet.has((band, second)) and can_meet.has((second, to)))
  )
}

// Two bands take two sweeps, and the rest are for those that a lock pushes outward.
const most_sweeps = 6

// A band is cut from the higher terrain, so that coasts stay where they were drawn. Where that's
// refused, or would leave a pass through a wall, it's laid over the lower terrain instead.
pub fn insert_bands(edit site: Worksite, kit: Kit) -> List<Holdup> {
  claim site.follows(old site)

  bands = Bands(kit)
  var work = Banding { laid_outward: Set(), holdups: [] }
  for _ in 0..most_sweeps {
    before = copy site.ground
    work.holdups.clear()

    // Rock goes first, so that the forest around it is there to be given a beach.
    for spot in before.spots().sorted_by(spot => -Int(before.at(spot))) {
      if flag_at(site.ground, kit, spot) is not none { work.separate(edit site, bands, spot) }
    }

    if site.ground == before { break }
  }

  work.holdups
}

// A band that was laid outward stays, or the next sweep would cut it back again.
type Banding { laid_outward: Set<Spot>, holdups: List<Holdup> }

fn Banding.separate(edit self, edit site: Worksite, bands: Bands, spot: Spot) {
  claim site.follows(old site)

  for near in site.ground.around(spot).sorted_by(near => Int(site.ground.at(near))) {
    (upper, lower) = (site.ground.at(spot), site.ground.at(near))
    if not lower.is_below(upper) { continue }
    (some(inward), some(outward)) =
      (bands.between(lower, upper), bands.between(upper, lower)) else continue
    if @lay(edit site, spot, inward) { continue }
    if @lay(edit site, near, outward) { @laid_outward.add(near) }
  }
}

fn Banding.lay(edit self, edit site: Worksite, spot: Spot, terrain: Terrain) -> Bool {
  claim site.follows(old site)

  if @laid_outward.has(spot) { return false }

  // A lock is left for the site to refuse, so that it's listed.
  clears = terrain.is_walkable and not site.ground.at(spot).is_walkable
  if clears and not site.sketch.is_locked(spot) and would_leave_pass(site, spot) { return false }
  site.repair([Change { spot, terrain }]) catch refusal {
    @holdups.push(Holdup { spot, refusal })
    return false
  }

  true
}
