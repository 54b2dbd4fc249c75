// Tries the remedies for a cell's trouble on a copy of the ground, and ranks those that help. The
// two tables say all that's special about strips and passes.
import ./bands { Bands }
import ./chance { Seed, roll }
import ./grid { Grid, Spot }
import ./kit { Kit }
import ./remedies { Remedy }
import ./repairs { Change }
import ./terrain { Terrain }
import ./trouble { Survey, Trouble, is_link }
import ./worksite { Worksite }

table is_tried(remedy: Remedy, trouble: Trouble) -> Bool {
  :widen | _                                  => true
  :trim  | :undrawable or :mid_strip or :pass => true
  :plug  | :pass                              => true
  _      | _                                  => false
}

// Whatever they cost, plans are offered in this order. A boulder leaves a strip's cell loose. A
// breach cuts a strip in two, or opens a pass wide. A plug fills a pass, even if that can't be
// drawn.
type Kind = usual | boulder | breach | plug

// The kind of a plan, by the cell's trouble before and after it. It's none if the cell isn't
// mended.
table kind_of(remedy: Remedy, before: Trouble, after: Trouble) -> Kind? {
  _     | _                   | :pass                     => none
  :plug | _                   | _                         => :plug
  _     | _                   | :undrawable or :mid_strip => none
  :trim | :mid_strip or :pass | _                         => :breach
  _     | _                   | :loose                    => :boulder
  _     | _                   | _                         => :usual
}

// These add to a plan's cost, in which each changed cell counts for 1.
const trimming_cost = 2
const severing_cost = 4
const side_effect_cost = 2

data Plan { kind: Kind, cost: Int, changes: List<Change> }

// The draft is the same as the site's ground, except while a plan is being tried on it.
pub type Planner { draft: Grid<Terrain>, survey: Survey, bands: Bands, seed: Seed }

pub fn Planner.new(ground: Grid<Terrain>, kit: Kit, bands: Bands, seed: Seed) -> Planner {
  Planner { draft: ground, survey: Survey(ground, kit, bands), bands, seed }
}

pub fn Planner.needs_repair(self, site: Worksite, spot: Spot) -> Bool {
  @survey.trouble_at(site.ground, site.territories, spot).needs_repair
}

// Makes the draft like the site again, in the cells that these changes name.
pub fn Planner.match_site(edit self, site: Worksite, changes: [Change]) {
  for change in changes { @draft.set(change.spot, site.ground.at(change.spot)) }
}

// The repairs that mend this cell and leave less trouble around it, with the best first.
pub fn Planner.plans_for(edit self, site: Worksite, spot: Spot) -> List<List<Change>> {
  trouble = @survey.trouble_at(site.ground, site.territories, spot)
  var plans = List<Plan>()
  for remedy in Remedy.all.filter(remedy => is_tried(remedy, trouble)) {
    for changes in remedy.ways(site.ground, @bands, spot) {
      for change in changes { @draft.set(change.spot, change.terrain) }
      trial = Trial { site, survey: @survey, draft: @draft, target: spot, trouble }
      if trial.judge(remedy, changes) is some(plan) { plans.push(plan) }
      @match_site(site, changes)
    }
  }

  plans.sorted_by(plan => plan.rank(site.ground, @seed)).map(plan => plan.changes)
}

// Of two plans that cost the same, the one that leaves a smoother outline comes first. The seed
// settles what's still tied.
fn Plan.rank(self, ground: Grid<Terrain>, seed: Seed) -> (Int, Int, Int, Int) {
  like_neighbors = @changes.sum(
    change => change.spot.around().count(near => ground.nearest(near) == change.terrain)
  )
  lot = roll(seed, @changes[0].spot, 1000, draw: @changes.size)
  (Int(@kind), @cost, -like_neighbors, lot)
}

// The site as it is, beside a draft in which one plan for the target's trouble has been made.
type Trial {
  site: read Worksite,
  survey: read Survey,
  draft: read Grid<Terrain>,
  target: Spot,
  trouble: Trouble,
}

// Returns none unless the changes mend the target, and leave less trouble around it.
fn Trial.judge(self, remedy: Remedy, changes: [Change]) -> Plan? {
  // Most plans fail here, which is quicker than looking at all of the cells around them.
  kind = try kind_of(remedy, @trouble, @trouble_on(@draft, @target))

  growths = affected_by(@draft, changes, @target).map(spot => {
    @trouble_on(@draft, spot).weight - @trouble_on(@site.ground, spot).weight
  })

  if growths.sum() >= 0 { return none }
  cost = changes.size
    + (if remedy == :trim { trimming_cost } else { 0 })
    + severing_cost * changes.count(change => is_link(@site.ground, change.spot))
    + side_effect_cost * growths.count(growth => growth > 0)
  Plan { kind, cost, changes }
}

// The territories are the site's even on the draft, so a gap between one and new land is taken for
// a pass.
fn Trial.trouble_on(self, ground: Grid<Terrain>, spot: Spot) -> Trouble {
  @survey.trouble_at(ground, @site.territories, spot)
}

// A box that holds every cell whose tile the changes could alter.
fn affected_by(ground: Grid<Terrain>, changes: [Change], target: Spot) -> List<Spot> {
  var first = target, last = target
  for change in changes {
    first = Spot { x: min(first.x, change.spot.x), y: min(first.y, change.spot.y) }
    last = Spot { x: max(last.x, change.spot.x), y: max(last.y, change.spot.y) }
  }

  ground.spots_from(first.moved(-1, -1), last.moved(1, 1))
}
