// Thinks of small changes that would make a cell drawable, and tries them on a copy of the ground.
import ./bands { Bands }
import ./chance { Seed, roll }
import ./grid { Grid, Spot }
import ./kit { Kit }
import ./repairs { Change }
import ./terrain { Terrain }
import ./territories { Territories }
import ./trouble { Survey, Trouble, is_link }
import ./walking { can_stand }

// Anything bigger is redrawing the map, and is left to the designer.
const most_changes = 12

// These add to a plan's cost, in which each changed cell counts for 1.
const trimming_cost = 2
const severing_cost = 4
const side_effect_cost = 2

pub type Planner { ground: Grid<Terrain>, survey: Survey, bands: Bands, seed: Seed }

// Whatever they cost, plans are tried in this order. A boulder widens a strip's cell and leaves it
// loose. A breach trims the middle of a strip, or the rock at a pass. A plug fills a pass with one
// rock, though that can't be drawn.
type Kind = usual | boulder | breach | plug

data Plan { kind: Kind, changes: List<Change>, cost: Int = 0 }

pub fn Planner.new(ground: Grid<Terrain>, kit: Kit, bands: Bands, seed: Seed) -> Planner {
  Planner { ground, survey: Survey(ground, kit, bands), bands, seed }
}

fn Planner.trouble_at(self, territories: Territories, spot: Spot) -> Trouble {
  @survey.trouble_at(@ground, territories, spot)
}

pub fn Planner.needs_repair(self, territories: Territories, spot: Spot) -> Bool {
  @trouble_at(territories, spot).needs_repair
}

// Brings the planner's copy of the ground up to date.
pub fn Planner.apply(edit self, changes: [Change]) {
  for change in changes { @ground.set(change.spot, change.terrain) }
}

// The repairs that mend this cell and leave less trouble around it, with the best first.
pub fn Planner.plans_for(edit self, territories: Territories, spot: Spot) -> List<List<Change>> {
  var plans = List<Plan>()
  for idea in @ideas_for(spot, @trouble_at(territories, spot)) {
    (trouble_left, side_effects) = @try_out(territories, idea, spot) else continue
    kind = if idea.kind == :usual and trouble_left == :loose { Kind.boulder } else { idea.kind }
    severed = idea.changes.count(change => is_link(@ground, change.spot))
    cost = idea.changes.size + severing_cost * severed + side_effect_cost * side_effects
    plans.push(Plan { ..idea, kind, cost: idea.cost + cost })
  }

  plans.sorted_by(plan => @rank(plan)).map(plan => plan.changes)
}

fn Planner.ideas_for(self, spot: Spot, trouble: Trouble) -> List<Plan> {
  trimming = if trouble is :pass | :mid_strip { Kind.breach } else { :usual }
  var ideas = @widenings(spot)
  if trouble != :loose { ideas.append(@trimmings(spot, trimming)) }
  banded = ideas.filter_map(idea => Plan { ..idea, changes: try @with_bands(idea.changes) })
  if trouble == :pass { banded + @plugs(spot) } else { banded }
}

// Of two plans that cost the same, the one that leaves a smoother outline comes first. The seed
// settles what's still tied.
fn Planner.rank(self, plan: Plan) -> (Int, Int, Int, Int) {
  like_neighbors = plan.changes.sum(
    change => change.spot.around().count(near => @ground.nearest(near) == change.terrain)
  )
  lot = roll(@seed, plan.changes[0].spot, 1000, draw: plan.changes.size)
  (Int(plan.kind), plan.cost, -like_neighbors, lot)
}

// Each of these raises a small block around the cell to the cell's own terrain.
fn Planner.widenings(self, spot: Spot) -> List<Plan> {
  terrain = @ground.at(spot)
  var plans = List<Plan>()
  for (west, east) in [(-1, 0), (0, 1), (-1, 1)] {
    for (north, south) in [(-1, 0), (0, 1), (-1, 1)] {
      changes = @ground.spots_from(spot.moved(west, north), spot.moved(east, south))
        .filter(cell => @ground.at(cell).is_below(terrain))
        .map(cell => Change { spot: cell, terrain })
      if not changes.is_empty() { plans.push(Plan { kind: :usual, changes }) }
    }
  }

  plans
}

// Each of these gives the cell up to a lower terrain that it touches.
fn Planner.trimmings(self, spot: Spot, kind: Kind) -> List<Plan> {
  nearby = @ground.around(spot).map(near => @ground.at(near))
  Terrain.all
    .filter(terrain => terrain.is_below(@ground.at(spot)) and nearby.has(terrain))
    .map(terrain => Plan { kind, changes: [Change { spot, terrain }], cost: trimming_cost })
}

fn Planner.plugs(self, rock: Spot) -> List<Plan> {
  rock.beside()
    .filter(spot => can_stand(@ground, spot))
    .map(spot => Plan { kind: :plug, changes: [Change { spot, terrain: :rock }] })
}

// Adds the bands that the changed cells would need. Returns none if that grows too large.
fn Planner.with_bands(self, take changes: List<Change>) -> List<Change>? {
  var done = 0
  while done < changes.size {
    Change { spot, terrain } = changes[done]
    for near in @ground.around(spot) {
      band = @bands.between(terrain, @ground.at(near)) else continue
      if changes.any(change => change.spot == near) { continue }
      if changes.size == most_changes { return none }
      changes.push(Change { spot: near, terrain: band })
    }

    done += 1
  }

  changes
}

// Returns the trouble that the plan would leave at the target, and how many cells it would make
// worse, or none if it wouldn't be worth making. The territories are those from before it, so a gap
// between one and new land is taken for a pass.
fn Planner.try_out(
  edit self,
  territories: Territories,
  plan: Plan,
  target: Spot,
) -> (Trouble, Int)? {
  changes = plan.changes
  undoing = changes.map(change => Change { spot: change.spot, terrain: @ground.at(change.spot) })
  @apply(changes)

  // Most plans fail here, which is quicker than looking at all of the cells around them.
  trouble_left = @trouble_at(territories, target)
  if trouble_left == :pass or (plan.kind != :plug and trouble_left is :undrawable | :mid_strip) {
    @apply(undoing)
    return none
  }

  area = affected_by(@ground, changes, target)
  after = area.map(spot => @trouble_at(territories, spot).weight)
  @apply(undoing)
  before = area.map(spot => @trouble_at(territories, spot).weight)
  if after.sum() >= before.sum() { return none }
  (trouble_left, List.filled_by(area.size, i => after[i] > before[i]).count(is_worse => is_worse))
}

// A box that holds every cell whose tile the changes could alter.
fn affected_by(ground: Grid<Terrain>, changes: [Change], target: Spot) -> List<Spot> {
  var first = target, last = target
  for change in changes {
    first = Spot { x: min(first.x, change.spot.x), y: min(first.y, change.spot.y) }
    last = Spot { x: max(last.x, change.spot.x), y: max(last.y, change.spot.y) }
  }

  ground.spots_from(first.moved(-1, -1), last.moved(1, 1))
}
