// A map under repair. Its ground can only be changed by `repair`, which refuses to touch a locked
// cell, to cut a route, to open one, or to fill in the sea at a wall's end or the border. So the
// stages may propose whatever they like.
import ./grid { Grid, Spot }
import ./homes {
  are_home_spots, are_homes, find_homes, home_spots, homes_have_ground, territories_keep_apart,
}
import ./kept_sea { KeptSea }
import ./promises {
  is_all_water, keeps_apart, keeps_locks, keeps_route, keeps_routes, keeps_sea, keeps_sketch,
  opens_route,
}
import ./repairs { Change, Refusal, changed }
import ./sketch { Sketch }
import ./terrain { Terrain }
import ./territories { Meeting, Territories }
import ./trails { Trail, are_trails, find_trails, has_each_pair, rerouted, trails_keep_routes }
import ./wall_ends { is_sea_at_walls, sea_at_wall_ends }
import ./walking { can_stand }

// The trails tell if a repair would cut a route, and the territories if it would open one.
pub type Worksite {
  pub readonly sketch: Sketch,
  pub readonly ground: Grid<Terrain>,
  pub readonly homes: List<Size>,
  trails: List<Trail>,
  pub readonly territories: Territories,
  pub readonly sea: KeptSea,
}
  claim keeps_locks(@sketch, @ground) and keeps_routes(@sketch, @ground)
  claim keeps_apart(@sketch, @ground)
  claim are_trails(@sketch, @ground, @trails) and has_each_pair(@sketch, @trails)
  claim are_homes(@sketch, @homes) and are_home_spots(@sketch, @territories.homes)
  claim @territories.fit(@ground)
  claim is_all_water(@ground, @sea.at_walls)

pub fn Worksite.new(sketch: Sketch, sea_at_border: Bool = false) -> Worksite {
  claim result.sketch == sketch and result.ground == sketch.ground
  claim result.sea.at_border == sea_at_border and result.sea.at_walls.is_empty()

  homes = find_homes(sketch)
  territories = Territories(sketch.ground, home_spots(sketch, homes))
  trails = find_trails(sketch)
  sea = KeptSea { at_border: sea_at_border }
  Worksite { sketch, ground: sketch.ground, homes, trails, territories, sea }
}

// From here on, no repair takes the sea at the ends of the walls that there are now.
pub fn Worksite.keep_sea_at_walls(edit self) {
  claim is_sea_at_walls(@sea.at_walls, @sketch, @ground)
  claim identical(self, Worksite { ..old self, sea: @sea })
  claim @sea.at_border == old @sea.at_border

  @sea.at_walls = sea_at_wall_ends(@ground, @sketch.marks)
}

// What any run of repairs keeps, besides the site's own claims.
pub spec fn Worksite.follows(self, earlier: Worksite) -> Bool {
  @sketch == earlier.sketch and identical(@sea, earlier.sea) and @sea.stays(earlier.ground, @ground)
}

// Makes all of the changes, or none. The rules are asked in turn, and the first to object is
// blamed.
pub fn Worksite.repair(edit self, changes: [Change]) fails Refusal {
  spec wanted = changed(old @ground, changes)
  claim succeeds == (keeps_sketch(@sketch, wanted) and @sea.stays(old @ground, wanted))
  claim if fails refusal { @is_reason(refusal, wanted) }
  claim @ground == if succeeds { wanted } else { old @ground }
  claim @follows(old self)

  ground = changed(@ground, changes)
  spots = changes.map(change => change.spot)
  if spots.any(spot => breaks_lock(@sketch, ground, spot)) { fail Refusal.locked }

  var new_trails: List<Trail>? = none
  if spots.any(spot => can_stand(@ground, spot) and not can_stand(ground, spot)) {
    new_trails = rerouted(@sketch, ground, @trails) catch cut {
      fail Refusal.cuts_route(cut.from, cut.to)
    }
  }

  proof trails_keep_routes(@sketch, ground, new_trails else @trails)
  proof homes_have_ground(@sketch, @ground, @territories.homes)
  proof homes_have_ground(@sketch, ground, @territories.homes)
  @territories.follow(@ground, ground, spots) catch meeting { fail opened_by(meeting, @sketch) }
  proof territories_keep_apart(@sketch, ground, @territories)

  @sea.check(@ground, ground, spots) catch refusal {
    @territories.follow(ground, @ground, spots) catch _ { panic("the homes were apart") }
    fail refusal
  }

  if take new_trails is some(trails) { @trails = trails }
  @ground = ground
}

// The wanted ground really would do what the refusal says. The sea is only blamed where no lock or
// route is in the way, and the border where nothing else is.
spec fn Worksite.is_reason(self, refusal: Refusal, wanted: Grid<Terrain>) -> Bool {
  match refusal {
    :locked => not keeps_locks(@sketch, wanted)
    :cuts_route(from, to) => @sketch.marks.has(from)
      and @sketch.marks.has(to)
      and not keeps_route(@sketch.ground, wanted, from.spot, to.spot)
    :opens_route(from, to) => @sketch.marks.has(from)
      and @sketch.marks.has(to)
      and from.digit <= to.digit
      and opens_route(@sketch.ground, wanted, from.spot, to.spot)
    :land_at_wall_end => keeps_sketch(@sketch, wanted) and not is_all_water(wanted, @sea.at_walls)
    :land_on_border => keeps_sketch(@sketch, wanted)
      and is_all_water(wanted, @sea.at_walls)
      and @sea.at_border
      and not keeps_sea(@ground, wanted)
  }
}

// Makes the first of these repairs that's allowed, and returns it. If all are refused, the reason
// is that of the first, which the stage wanted most. But it's the border if nothing else stopped
// some way, since the designer then only has to switch that off.
pub fn Worksite.repair_somehow(edit self, ways: [List<Change>]) -> [Change] fails Refusal {
  from ways
  claim @follows(old self)

  var reason: Refusal? = none
  for changes in ways {
    @repair(changes) catch refusal {
      if reason is none or refusal == :land_on_border { reason = refusal }
      continue
    }

    return changes
  }

  if reason is some(refusal) { fail refusal }
  []
}

fn opened_by(meeting: Meeting, sketch: Sketch) -> Refusal {
  (some(one), some(other)) =
    (sketch.mark_at(meeting.one), sketch.mark_at(meeting.other)) else panic("each home has a mark")
  if one.digit < other.digit { :opens_route(one, other) } else { :opens_route(other, one) }
}

fn breaks_lock(sketch: Sketch, ground: Grid<Terrain>, spot: Spot) -> Bool {
  sketch.is_locked(spot) and ground.at(spot) != sketch.ground.at(spot)
}
