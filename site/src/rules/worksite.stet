// A map under repair. Its ground can only be changed by `repair`, which refuses to touch a locked
// cell, to cut a route, to open one, or to fill in the sea at a wall's end or the border. So the
// stages may propose whatever they like.
import ./grid { Grid, Spot }
import ./homes {
  are_home_spots, are_homes, find_homes, home_spots, homes_have_ground, territories_keep_apart,
}
import ./promises {
  is_all_water, keeps_apart, keeps_locks, keeps_route, keeps_routes, keeps_sea, keeps_sketch,
  opens_route,
}
import ./repairs { Change, Refusal, changed }
import ./sketch { Sketch }
import ./terrain { Terrain }
import ./territories { Meeting, Territories }
import ./trails { Trail, are_trails, find_trails, has_each_pair, rerouted, trails_keep_routes }
import ./wall_ends { is_sea_at_walls, sea_at_wall_ends }
import ./walking { can_stand }

// The trails tell whether a repair would cut a route, and the territories whether it would open
// one.
pub type Worksite {
  pub readonly sketch: Sketch,
  pub readonly sea_at_border: Bool,
  pub readonly ground: Grid<Terrain>,
  pub readonly homes: List<Size>,
  pub readonly sea_at_walls: Set<Spot> = Set(),
  trails: List<Trail>,
  pub readonly territories: Territories,
}
  claim keeps_locks(@sketch, @ground) and keeps_routes(@sketch, @ground)
  claim keeps_apart(@sketch, @ground)
  claim are_trails(@sketch, @ground, @trails) and has_each_pair(@sketch, @trails)
  claim are_homes(@sketch, @homes) and are_home_spots(@sketch, @territories.homes)
  claim @territories.fit(@ground)
  claim is_all_water(@ground, @sea_at_walls)

pub fn Worksite.new(sketch: Sketch, sea_at_border: Bool = false) -> Worksite {
  claim result.sketch == sketch and result.ground == sketch.ground
  claim result.sea_at_border == sea_at_border and result.sea_at_walls.is_empty()

  homes = find_homes(sketch)
  territories = Territories(sketch.ground, home_spots(sketch, homes))
  trails = find_trails(sketch)
  Worksite { sketch, sea_at_border, ground: sketch.ground, homes, trails, territories }
}

// From here on, no repair takes the sea at the ends of the walls that there are now.
pub fn Worksite.keep_sea_at_walls(edit self) {
  claim is_sea_at_walls(@sea_at_walls, @sketch, @ground)
  claim identical(self, Worksite { ..old self, sea_at_walls: @sea_at_walls })

  @sea_at_walls = sea_at_wall_ends(@ground, @sketch.marks)
}

// What any run of repairs keeps, besides the site's own claims.
pub spec fn Worksite.follows(self, earlier: Worksite) -> Bool {
  @sketch == earlier.sketch
    and @sea_at_border == earlier.sea_at_border
    and identical(@sea_at_walls, earlier.sea_at_walls)
    and if @sea_at_border { keeps_sea(earlier.ground, @ground) }
}

// Makes all of the changes, or none.
pub fn Worksite.repair(edit self, changes: [Change]) fails Refusal {
  spec wanted = changed(old @ground, changes)
  spec fills_sea = (old @sea_at_border) and not keeps_sea(old @ground, wanted)
  spec keeps_the_rest =
    keeps_sketch(old @sketch, wanted) and is_all_water(wanted, old @sea_at_walls)
  claim succeeds == (keeps_the_rest and not fills_sea)
  claim (fails :land_on_border) == (keeps_the_rest and fills_sea)
  claim (fails :land_at_wall_end) == (keeps_sketch(@sketch, wanted) and not keeps_the_rest)
  claim if fails refusal {
    refusal is :land_on_border | :land_at_wall_end or is_reason(refusal, @sketch, wanted)
  }

  claim @ground == if succeeds { wanted } else { old @ground }
  claim @follows(old self)

  ground = changed(@ground, changes)
  if changes.any(change => breaks_lock(@sketch, ground, change.spot)) { fail Refusal.locked }
  var new_trails: List<Trail>? = none
  if changes.any(change => can_stand(@ground, change.spot) and not can_stand(ground, change.spot)) {
    new_trails = rerouted(@sketch, ground, @trails) catch cut {
      fail Refusal.cuts_route(cut.from, cut.to)
    }
  }

  proof trails_keep_routes(@sketch, ground, new_trails else @trails)
  proof homes_have_ground(@sketch, @ground, @territories.homes)
  proof homes_have_ground(@sketch, ground, @territories.homes)
  spots = changes.map(change => change.spot)
  @territories.follow(@ground, ground, spots) catch meeting { fail opened_by(meeting, @sketch) }
  proof territories_keep_apart(@sketch, ground, @territories)

  // These come last, so that the border is only blamed where nothing else is in the way.
  is_at_wall = spots.any(spot => @sea_at_walls.has(spot) and ground.at(spot) != :water)
  if is_at_wall or (@sea_at_border and spots.any(spot => fills_border(@ground, ground, spot))) {
    @territories.follow(ground, @ground, spots) catch _ { panic("the homes were apart") }
    fail if is_at_wall { Refusal.land_at_wall_end } else { Refusal.land_on_border }
  }

  if take new_trails is some(trails) { @trails = trails }
  @ground = ground
}

// Makes the first of these repairs that's allowed, and returns it. If all are refused, the reason
// is that of the first, which the stage wanted most. But it's the border if nothing else stopped
// some way, since the designer then only has to switch that off.
pub fn Worksite.repair_somehow(edit self, ways: [List<Change>]) -> [Change] fails Refusal {
  from ways
  claim @follows(old self)

  var reason: Refusal? = none
  for changes in ways {
    @repair(changes) catch refusal {
      if reason is none or refusal == :land_on_border { reason = refusal }
      continue
    }

    return changes
  }

  if reason is some(refusal) { fail refusal }
  []
}

// The wanted ground really would change a locked cell, or cut or open the named marks' route.
spec fn is_reason(refusal: Refusal, sketch: Sketch, wanted: Grid<Terrain>) -> Bool {
  match refusal {
    :locked => not keeps_locks(sketch, wanted)
    :cuts_route(from, to) => sketch.marks.has(from)
      and sketch.marks.has(to)
      and not keeps_route(sketch.ground, wanted, from.spot, to.spot)
    :opens_route(from, to) => sketch.marks.has(from)
      and sketch.marks.has(to)
      and from.digit <= to.digit
      and opens_route(sketch.ground, wanted, from.spot, to.spot)
    :land_at_wall_end | :land_on_border => false
  }
}

fn opened_by(meeting: Meeting, sketch: Sketch) -> Refusal {
  (some(one), some(other)) =
    (sketch.mark_at(meeting.one), sketch.mark_at(meeting.other)) else panic("each home has a mark")
  if one.digit < other.digit { :opens_route(one, other) } else { :opens_route(other, one) }
}

fn breaks_lock(sketch: Sketch, ground: Grid<Terrain>, spot: Spot) -> Bool {
  sketch.is_locked(spot) and ground.at(spot) != sketch.ground.at(spot)
}

fn fills_border(before: Grid<Terrain>, after: Grid<Terrain>, spot: Spot) -> Bool {
  before.is_on_border(spot) and before.at(spot) == :water and after.at(spot) != :water
}
