// Thinks of small changes that would make a cell drawable, and tries them on a copy of the ground.
import ./bands { Bands }
import ./chance { Seed, roll }
import ./grid { Grid, Spot }
import ./kit { Kit, Transition }
import ./terrain { Terrain }
import ./tile { Tile }
import ./tiling { is_sliver, wanted_tile }
import ./worksite { Change }

// Anything bigger is redrawing the map, and is left to the designer.
const most_changes = 12

// The trouble that a sliver counts for. The planner is only asked about cells that are this bad.
const serious = 3

// These add to a plan's cost, in which each changed cell counts for 1.
const trimming_cost = 2
const severing_cost = 4
const side_effect_cost = 2

// The diagonal strips are found once, at the start. Otherwise trimming a strip's end would make the
// next cell an end, and so on until nothing was left.
pub type Planner {
  ground: Grid<Terrain>,
  strips: Grid<StripPart?>,
  bands: Bands,
  trouble_by_code: List<Int>,
  seed: Seed,
}

type StripPart = end | middle

data Plan { changes: List<Change>, cost: Int, is_last_resort: Bool = false }

pub fn Planner.new(ground: Grid<Terrain>, kit: Kit, bands: Bands, seed: Seed) -> Planner {
  trouble_by_code = List.filled_by(256, code => trouble_with(Tile.numbered(code), kit, bands))
  strips = Grid.filled_by(ground.width, ground.height, spot => strip_part(ground, spot))
  Planner { ground, strips, bands, trouble_by_code, seed }
}

fn strip_part(ground: Grid<Terrain>, spot: Spot) -> StripPart? {
  if not hangs_by_a_corner(ground, spot) or not is_sliver(ground, spot, wanted_tile(ground, spot)) {
    return none
  }

  if is_link(ground, spot) { :middle } else { :end }
}

// Whether the cell touches its own terrain at a corner, with lower ground on both sides of that.
fn hangs_by_a_corner(ground: Grid<Terrain>, spot: Spot) -> Bool {
  terrain = ground.at(spot)
  ring = spot.around().map(near => ground.nearest(near))
  [1, 3, 5, 7].any(i => {
    ring[i] == terrain and ring[i - 1].is_below(terrain) and ring[(i + 1) % 8].is_below(terrain)
  })
}

// A missing edge or corner is no trouble here. It's a job for the artists, and avoiding it would
// wear whole islands away.
fn trouble_with(tile: Tile, kit: Kit, bands: Bands) -> Int {
  if kit.has(tile) { return 0 }
  if tile.terrains().any(terrain => bands.between(tile.top(), terrain) is not none) {
    return serious
  }

  match tile.shape() {
    :diagonal if kit.joins(Transition { upper: tile.top(), lower: tile.bottom() }) => serious
    :junction => 1
    else => 0
  }
}

fn Planner.trouble_at(self, spot: Spot) -> Int {
  // Widened a block at a time, a strip would be drawn as a row of boulders.
  if @strips.at(spot) is not none and hangs_by_a_corner(@ground, spot) { return serious }
  tile = wanted_tile(@ground, spot)
  if is_sliver(@ground, spot, tile) { serious } else { @trouble_by_code[tile.code()] }
}

pub fn Planner.needs_repair(self, spot: Spot) -> Bool { @trouble_at(spot) >= serious }

// Brings the planner's copy of the ground up to date.
pub fn Planner.apply(edit self, changes: [Change]) {
  for change in changes { @ground.set(change.spot, change.terrain) }
}

// The repairs that mend this cell and leave less trouble around it, with the cheapest first.
pub fn Planner.plans_for(edit self, spot: Spot) -> List<List<Change>> {
  var plans = List<Plan>()
  for idea in @widenings(spot) + @trimmings(spot) {
    changes = @with_bands(idea.changes) else continue
    side_effects = @try_out(changes, spot) else continue
    severed = changes.count(change => is_link(@ground, change.spot))
    cost = idea.cost + changes.size + severing_cost * severed + side_effect_cost * side_effects
    plans.push(Plan { ..idea, changes, cost })
  }

  plans.sorted_by(plan => @rank(plan)).map(plan => plan.changes)
}

// Of two plans that cost the same, the one that leaves a smoother outline comes first. The seed
// settles what's still tied.
fn Planner.rank(self, plan: Plan) -> (Bool, Int, Int, Int) {
  like_neighbors = plan.changes.sum(
    change => change.spot.around().count(near => @ground.nearest(near) == change.terrain)
  )
  lot = roll(@seed, plan.changes[0].spot, 1000, draw: plan.changes.size)
  (plan.is_last_resort, plan.cost, -like_neighbors, lot)
}

// Each of these raises a small block around the cell to the cell's own terrain.
fn Planner.widenings(self, spot: Spot) -> List<Plan> {
  terrain = @ground.at(spot)
  var plans = List<Plan>()
  for (west, east) in [(-1, 0), (0, 1), (-1, 1)] {
    for (north, south) in [(-1, 0), (0, 1), (-1, 1)] {
      changes = @ground.spots_from(spot.moved(west, north), spot.moved(east, south))
        .filter(cell => @ground.at(cell).is_below(terrain))
        .map(cell => Change { spot: cell, terrain })
      if not changes.is_empty() { plans.push(Plan { changes, cost: 0 }) }
    }
  }

  plans
}

// Each of these gives the cell up to a lower terrain that it touches.
fn Planner.trimmings(self, spot: Spot) -> List<Plan> {
  nearby = @ground.around(spot).map(near => @ground.at(near))
  is_last_resort = @strips.at(spot) == :middle
  Terrain.all
    .filter(terrain => terrain.is_below(@ground.at(spot)) and nearby.has(terrain))
    .map(terrain => Change { spot, terrain })
    .map(change => Plan { changes: [change], cost: trimming_cost, is_last_resort })
}

// Adds the bands that the changed cells would need. Returns none if that grows too large.
fn Planner.with_bands(self, take changes: List<Change>) -> List<Change>? {
  var done = 0
  while done < changes.size {
    Change { spot, terrain } = changes[done]
    for near in @ground.around(spot) {
      band = @bands.between(terrain, @ground.at(near)) else continue
      if changes.any(change => change.spot == near) { continue }
      if changes.size == most_changes { return none }
      changes.push(Change { spot: near, terrain: band })
    }

    done += 1
  }

  changes
}

// Returns how many cells the changes would make worse, or none if they wouldn't be worth making.
fn Planner.try_out(edit self, changes: [Change], target: Spot) -> Int? {
  area = affected_by(@ground, changes, target)
  undoing = changes.map(change => Change { spot: change.spot, terrain: @ground.at(change.spot) })
  before = area.map(spot => @trouble_at(spot))
  @apply(changes)
  after = area.map(spot => @trouble_at(spot))
  is_mended = not @needs_repair(target)
  @apply(undoing)

  if not is_mended or after.sum() >= before.sum() { return none }
  List.filled_by(area.size, i => after[i] > before[i]).count(is_worse => is_worse)
}

// A box that holds every cell whose tile the changes could alter.
fn affected_by(ground: Grid<Terrain>, changes: [Change], target: Spot) -> List<Spot> {
  var first = target, last = target
  for change in changes {
    first = Spot { x: min(first.x, change.spot.x), y: min(first.y, change.spot.y) }
    last = Spot { x: max(last.x, change.spot.x), y: max(last.y, change.spot.y) }
  }

  ground.spots_from(first.moved(-1, -1), last.moved(1, 1))
}

// Whether a cell joins two parts of its own terrain, as one in a stream or a land bridge does.
fn is_link(ground: Grid<Terrain>, spot: Spot) -> Bool {
  ring = spot.around().map(near => ground.nearest(near) == ground.at(spot))
  List.filled_by(8, i => ring[i] and not ring[(i + 1) % 8]).count(ends_run => ends_run) > 1
}
