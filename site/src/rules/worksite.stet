// A map under repair. Its ground can only be changed by `repair`, which refuses to touch a locked
// cell or to cut a route. So the stages may propose whatever they like.
import ./grid { Grid, Spot }
import ./sketch { Mark, Sketch }
import ./terrain { Terrain }
import ./walking {
  Walk, can_stand, can_walk, can_walk_within, find_walk, is_walk, walk_along, walk_back, walks_meet,
}

pub spec fn keeps_locks(sketch: Sketch, ground: Grid<Terrain>) -> Bool {
  ground.width == sketch.ground.width
    and ground.height == sketch.ground.height
    and every spot: Spot {
      if ground.has(spot) and sketch.is_locked(spot) { ground.at(spot) == sketch.ground.at(spot) }
    }
}

// This pairs each mark with itself too, so a lone mark keeps ground to stand on.
pub spec fn keeps_routes(sketch: Sketch, ground: Grid<Terrain>) -> Bool {
  every a in sketch.marks {
    every b in sketch.marks { keeps_route(sketch.ground, ground, a.spot, b.spot) }
  }
}

// A route may be moved. But if there's only a longer way round, it has been cut.
spec fn keeps_route(before: Grid<Terrain>, after: Grid<Terrain>, from: Spot, to: Spot) -> Bool {
  every walk: Walk {
    if is_walk(before, walk.path, from, to) { can_walk_within(after, from, to, walk.path.size) }
  }
}

pub data Change { spot: Spot, terrain: Terrain }

pub type Refusal = locked | cuts_route(from: Mark, to: Mark)

// A repair that was wanted at this spot, and why it wasn't made.
pub data Holdup { spot: Spot, refusal: Refusal }

// Marks that are joined in the sketch have the same hub, which is the first of them. So one trail
// from each mark to its hub stands for all of the routes, and few repairs need a new search.
pub type Worksite {
  pub readonly sketch: Sketch,
  pub readonly ground: Grid<Terrain>,
  pub readonly hubs: List<Size>,
  trails: List<List<Spot>>,
}
  claim keeps_locks(@sketch, @ground) and keeps_routes(@sketch, @ground)
  claim are_hubs(@sketch, @hubs) and are_trails(@ground, @sketch.marks, @hubs, @trails)

pub fn Worksite.new(sketch: Sketch) -> Worksite {
  claim result.sketch == sketch and result.ground == sketch.ground

  var hubs = List<Size>(), trails = List<List<Spot>>()
  for i, mark in sketch.marks {
    invariant hubs.size == i and trails.size == i

    (hub, trail) = find_hub(sketch, mark)
    hubs.push(hub)
    trails.push(trail)
  }

  Worksite { sketch, ground: sketch.ground, hubs, trails }
}

// Makes all of the changes, or none.
pub fn Worksite.repair(edit self, changes: [Change]) fails Refusal {
  spec wanted = changed(old @ground, changes)
  claim succeeds == (keeps_locks(@sketch, wanted) and keeps_routes(@sketch, wanted))
  claim if fails refusal { is_reason(refusal, @sketch, wanted) }
  claim @ground == if succeeds { wanted } else { old @ground }
  claim @sketch == old @sketch

  ground = changed(@ground, changes)
  if changes.any(change => breaks_lock(@sketch, ground, change.spot)) { fail Refusal.locked }
  trails = rerouted(ground, @sketch.marks, @hubs, @trails)
  proof trails_keep_routes(@sketch, ground, @hubs, trails)
  (@ground, @trails) = (ground, trails)
}

// The same, for a caller that has something else to try. Returns why the repair was refused.
pub fn Worksite.attempt(edit self, changes: [Change]) -> Refusal? {
  spec wanted = changed(old @ground, changes)
  claim match result {
    none => @ground == wanted
    some(refusal) => @ground == old @ground and is_reason(refusal, @sketch, wanted)
  }

  claim @sketch == old @sketch

  @repair(changes) catch refusal { return refusal }
  none
}

// The wanted ground really would change a locked cell, or part the two marks that are named.
spec fn is_reason(refusal: Refusal, sketch: Sketch, wanted: Grid<Terrain>) -> Bool {
  match refusal {
    :locked => not keeps_locks(sketch, wanted)
    :cuts_route(from, to) => sketch.marks.has(from)
      and sketch.marks.has(to)
      and can_walk(sketch.ground, to.spot, from.spot)
      and not can_walk(wanted, to.spot, from.spot)
  }
}

fn changed(take ground: Grid<Terrain>, changes: [Change]) -> Grid<Terrain> {
  claim differs_only_at(result, old ground, changes)

  // Where two changes name one cell, the later one stands.
  claim every i, change in changes {
    result.has(change.spot)
      and (result.at(change.spot) == change.terrain
        or any later in i + 1..changes.size { changes[later].spot == change.spot })
  }

  for change in changes { ground.set(change.spot, change.terrain) }

  ground
}

spec fn differs_only_at(after: Grid<Terrain>, before: Grid<Terrain>, changes: [Change]) -> Bool {
  after.width == before.width and after.height == before.height and every spot: Spot {
    if before.has(spot) and after.at(spot) != before.at(spot) {
      changes.any(change => change.spot == spot)
    }
  }
}

fn breaks_lock(sketch: Sketch, ground: Grid<Terrain>, spot: Spot) -> Bool {
  sketch.is_locked(spot) and ground.at(spot) != sketch.ground.at(spot)
}

// Keeps each trail that's still clear, and looks for another way where one isn't.
fn rerouted(
  ground: Grid<Terrain>,
  marks: [Mark],
  hubs: [Size],
  trails: [List<Spot>],
) -> List<List<Spot>> fails Refusal {
  proved require any before: Grid<Terrain> { are_trails(before, marks, hubs, trails) }
  claim if succeeds { are_trails(ground, marks, hubs, result) }
  claim if fails refusal {
    any i in 0..marks.size {
      refusal == :cuts_route(marks[hubs[i]], marks[i])
        and not can_walk(ground, marks[i].spot, marks[hubs[i]].spot)
    }
  }

  var found = List<List<Spot>>()
  for i, trail in trails {
    invariant found.size == i
    invariant every j in 0..i {
      is_walk(ground, found[j], marks[j].spot, marks[hubs[j]].spot)
    }

    if trail.all(spot => can_stand(ground, spot)) {
      found.push(trail)
    } else {
      (mark, hub) = (marks[i], marks[hubs[i]])
      found.push(find_walk(ground, mark.spot, hub.spot) else fail Refusal.cuts_route(hub, mark))
    }
  }

  found
}

fn find_hub(sketch: Sketch, mark: Mark) -> (Size, List<Spot>) {
  claim is_hub(sketch, mark, result.0)
  claim is_walk(sketch.ground, result.1, mark.spot, sketch.marks[result.0].spot)

  for hub, other in sketch.marks {
    if find_walk(sketch.ground, mark.spot, other.spot) is some(trail) { return (hub, trail) }
  }

  panic("a mark can always walk to itself")
}

spec fn is_hub(sketch: Sketch, mark: Mark, hub: Size) -> Bool {
  hub < sketch.marks.size
    and can_walk(sketch.ground, mark.spot, sketch.marks[hub].spot)
    and every earlier in 0..hub {
      not can_walk(sketch.ground, mark.spot, sketch.marks[earlier].spot)
    }
}

pub spec fn are_hubs(sketch: Sketch, hubs: [Size]) -> Bool {
  hubs.size == sketch.marks.size
    and every i in 0..hubs.size { is_hub(sketch, sketch.marks[i], hubs[i]) }
}

spec fn are_trails(
  ground: Grid<Terrain>,
  marks: [Mark],
  hubs: [Size],
  trails: [List<Spot>],
) -> Bool {
  trails.size == marks.size and hubs.size == marks.size and every i in 0..marks.size {
    hubs[i] < marks.size and is_walk(ground, trails[i], marks[i].spot, marks[hubs[i]].spot)
  }
}

proof fn trails_keep_routes(
  sketch: Sketch,
  ground: Grid<Terrain>,
  hubs: [Size],
  trails: [List<Spot>],
) {
  require are_hubs(sketch, hubs) and are_trails(ground, sketch.marks, hubs, trails)
  claim keeps_routes(sketch, ground)

  // Each mark can still walk to its hub, along its trail.
  prove every i in 0..hubs.size {
    can_walk(ground, sketch.marks[i].spot, sketch.marks[hubs[i]].spot)
  } by {
    // The trail is the walk.
    walk_along(ground, Walk { path: trails[i] }, sketch.marks[i].spot, sketch.marks[hubs[i]].spot)
  }

  // Two marks that were joined have the same hub, so they can meet there.
  prove every i in 0..hubs.size {
    every j in 0..hubs.size {
      if can_walk(sketch.ground, sketch.marks[i].spot, sketch.marks[j].spot) {
        can_walk(ground, sketch.marks[i].spot, sketch.marks[j].spot)
      }
    }
  } by {
    (a, b) = (sketch.marks[i], sketch.marks[j])
    if can_walk(sketch.ground, a.spot, b.spot) {
      joined_marks_share_hub(sketch, a, b, hubs[i], hubs[j])
      walks_meet(ground, a.spot, b.spot, sketch.marks[hubs[i]].spot)
    }
  }
}

proof fn joined_marks_share_hub(sketch: Sketch, a: Mark, b: Mark, a_hub: Size, b_hub: Size) {
  require is_hub(sketch, a, a_hub)
    and is_hub(sketch, b, b_hub)
    and can_walk(sketch.ground, a.spot, b.spot)
  claim a_hub == b_hub

  walk_back(sketch.ground, a.spot, b.spot)
  walks_meet(sketch.ground, a.spot, sketch.marks[b_hub].spot, b.spot)
  walks_meet(sketch.ground, b.spot, sketch.marks[a_hub].spot, a.spot)
}

// Two marks have the same hub just if they're joined in the sketch, and a hub is its own hub.
pub proof fn hubs_tell_who_is_joined(sketch: Sketch, hubs: [Size]) {
  require are_hubs(sketch, hubs)
  claim every i in 0..hubs.size { hubs[i] <= i and hubs[hubs[i]] == hubs[i] }
  claim every i in 0..hubs.size {
    every j in 0..hubs.size {
      can_walk(sketch.ground, sketch.marks[i].spot, sketch.marks[j].spot) == (hubs[i] == hubs[j])
    }
  }

  prove every i in 0..hubs.size {
    every j in 0..hubs.size {
      can_walk(sketch.ground, sketch.marks[i].spot, sketch.marks[j].spot) == (hubs[i] == hubs[j])
    }
  } by {
    (a, b) = (sketch.marks[i], sketch.marks[j])

    // Marks with one hub can meet there.
    if hubs[i] == hubs[j] {
      walks_meet(sketch.ground, a.spot, b.spot, sketch.marks[hubs[i]].spot)
    }

    // And marks that are joined find the same first mark.
    if can_walk(sketch.ground, a.spot, b.spot) {
      joined_marks_share_hub(sketch, a, b, hubs[i], hubs[j])
    }
  }
}
