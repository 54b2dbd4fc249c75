// What it means to walk from one cell to another, and a search for the shortest way.
import ./grid { Grid, Spot }
import ./terrain { Terrain }

pub fn can_stand(ground: Grid<Terrain>, spot: Spot) -> Bool {
  ground.has(spot) and ground.at(spot).is_walkable
}

// The claims about routes call `can_stand` just as the search does.
pub proof fn stands_on_sand_or_forest(ground: Grid<Terrain>, spot: Spot) {
  claim can_stand(ground, spot) == (ground.has(spot) and ground.at(spot) is :sand | :forest)
}

// A step goes north, east, south or west. Nobody squeezes between two cells' corners.
pub spec fn is_step(a: Spot, b: Spot) -> Bool {
  (a.x == b.x and (a.y == b.y + 1 or b.y == a.y + 1))
    or (a.y == b.y and (a.x == b.x + 1 or b.x == a.x + 1))
}

pub spec fn is_walk(ground: Grid<Terrain>, path: [Spot], from: Spot, to: Spot) -> Bool {
  path.size > 0
    and path[0] == from
    and path[path.size - 1] == to
    and (every i in 0..path.size { can_stand(ground, path[i]) })
    and (every i in 1..path.size { is_step(path[i - 1], path[i]) })
}

// This lets a claim speak of walks of any length, where a plain List has a limit.
pub spec data Walk { path: List<Spot> }

pub spec fn can_walk(ground: Grid<Terrain>, from: Spot, to: Spot) -> Bool {
  any walk: Walk { is_walk(ground, walk.path, from, to) }
}

// The same, over no more than this many cells, counting both ends.
pub spec fn can_walk_within(ground: Grid<Terrain>, from: Spot, to: Spot, cells: Int) -> Bool {
  any walk: Walk {
    is_walk(ground, walk.path, from, to) and walk.path.size <= cells
  }
}

pub proof fn walk_along(ground: Grid<Terrain>, walk: Walk, from: Spot, to: Spot) {
  require is_walk(ground, walk.path, from, to)
  claim can_walk(ground, from, to) and can_walk_within(ground, from, to, walk.path.size)
}

pub proof fn walk_back(ground: Grid<Terrain>, a: Spot, b: Spot) {
  require can_walk(ground, a, b)
  claim can_walk(ground, b, a)

  prove every there: Walk {
    if is_walk(ground, there.path, a, b) { can_walk(ground, b, a) }
  } by {
    walk_along(ground, Walk { path: there.path.reversed() }, b, a)
  }
}

pub proof fn walk_back_within(ground: Grid<Terrain>, a: Spot, b: Spot, cells: Int) {
  require can_walk_within(ground, a, b, cells)
  claim can_walk_within(ground, b, a, cells)

  prove every there: Walk {
    if is_walk(ground, there.path, a, b) and there.path.size <= cells {
      can_walk_within(ground, b, a, cells)
    }
  } by {
    walk_along(ground, Walk { path: there.path.reversed() }, b, a)
  }
}

// Two cells that can both walk to a third can walk to each other.
pub proof fn walks_meet(ground: Grid<Terrain>, a: Spot, b: Spot, middle: Spot) {
  require can_walk(ground, a, middle) and can_walk(ground, b, middle)
  claim can_walk(ground, a, b)

  walk_back(ground, b, middle)
  prove every first: Walk {
    every second: Walk {
      if is_walk(ground, first.path, a, middle) and is_walk(ground, second.path, middle, b) {
        can_walk(ground, a, b)
      }
    }
  } by {
    walk_along(ground, Walk { path: first.path + second.path[1..] }, a, b)
  }
}

// No walk between the two cells is over fewer cells than this.
pub spec fn takes_at_least(ground: Grid<Terrain>, from: Spot, to: Spot, cells: Int) -> Bool {
  every walk: Walk {
    if is_walk(ground, walk.path, from, to) { walk.path.size >= cells }
  }
}

// Returns a shortest walk, with both of its ends.
pub fn find_walk(ground: Grid<Terrain>, from: Spot, to: Spot) -> List<Spot>? {
  claim if result is some(path) { is_walk(ground, path, from, to) }
  claim if result is some(path) { takes_at_least(ground, from, to, path.size) }
  claim (result is not none) == can_walk(ground, from, to)

  if not can_stand(ground, to) { return none }
  onward = flood(ground, to)
  prove every walk: Walk {
    if is_walk(ground, walk.path, from, to) {
      is_reached(onward, from) and steps_left(onward, from) < walk.path.size
    }
  } by {
    if is_walk(ground, walk.path, from, to) { flood_covers_walk(ground, onward, walk.path, 0) }
  }

  if not is_reached(onward, from) { return none }
  var path: List<Spot> = [from], here = from
  while here != to {
    invariant is_reached(onward, here) and is_walk(ground, path, from, here)
    invariant path.size + steps_left(onward, here) == steps_left(onward, from) + 1

    here = onward.at(here)?.next else panic("the flood left a gap")
    path.push(here)
  }

  path
}

// For each cell that a flood has reached, the next step toward its goal, and how far off that is.
data Signpost { next: Spot, steps: Int }
type Onward = Grid<Signpost?>

fn is_reached(onward: Onward, spot: Spot) -> Bool {
  onward.has(spot) and onward.at(spot) is not none
}

spec fn steps_left(onward: Onward, spot: Spot) -> Int {
  if onward.has(spot) and onward.at(spot) is some(sign) { sign.steps } else { 0 }
}

fn flood(ground: Grid<Terrain>, goal: Spot) -> Onward {
  proved require can_stand(ground, goal)
  claim is_reached(result, goal)
    and steps_left(result, goal) == 0
    and leads_on(ground, result, goal)
  claim every spot: Spot {
    if is_reached(result, spot) { has_spread(ground, result, spot) }
  }

  var onward = Onward.filled(ground.width, ground.height, none)
  var ring: List<Spot> = [goal], steps = 0
  onward.set(goal, Signpost { next: goal, steps })
  while not ring.is_empty() {
    // The flood has spread from every cell that's nearer than the ring.
    invariant onward.width == ground.width and onward.height == ground.height
    invariant leads_on(ground, onward, goal) and is_ring(ring, onward, steps)
    invariant every spot: Spot {
      if is_reached(onward, spot) and steps_left(onward, spot) < steps {
        has_spread(ground, onward, spot)
      }
    }

    var next_ring = List<Spot>()
    for done, here in ring {
      invariant is_reached(onward, goal) and steps_left(onward, goal) == 0
      invariant leads_on(ground, onward, goal) and is_ring(next_ring, onward, steps + 1)
      invariant every spot: Spot {
        ring.has(spot) == (is_reached(onward, spot) and steps_left(onward, spot) == steps)
      }

      invariant every spot: Spot {
        if is_reached(onward, spot)
            and (steps_left(onward, spot) < steps or ring[..done].has(spot)) {
          has_spread(ground, onward, spot)
        }
      }

      spread(ground, edit onward, edit next_ring, Signpost { next: here, steps: steps + 1 })
    }

    (ring, steps) = (next_ring, steps + 1)
  }

  onward
}

// Puts up the sign in each new cell that's beside the one that it points to.
fn spread(ground: Grid<Terrain>, edit onward: Onward, edit found: List<Spot>, sign: Signpost) {
  proved require onward.width == ground.width and onward.height == ground.height
  claim onward.width == ground.width and onward.height == ground.height
  claim every spot: Spot {
    is_new =
      is_step(sign.next, spot) and can_stand(ground, spot) and not is_reached(old onward, spot)
    found.has(spot) == (is_new or old found.has(spot))
      and if onward.has(spot) {
        onward.at(spot) == if is_new { sign } else { old onward.at(spot) }
      }
  }

  for spot in sign.next.beside() {
    if can_stand(ground, spot) and not is_reached(onward, spot) {
      onward.set(spot, sign)
      found.push(spot)
    }
  }
}

// These are the cells that are this many steps from the goal, and none that's reached is further.
spec fn is_ring(ring: [Spot], onward: Onward, steps: Int) -> Bool {
  every spot: Spot {
    ring.has(spot) == (is_reached(onward, spot) and steps_left(onward, spot) == steps)
      and if is_reached(onward, spot) { steps_left(onward, spot) <= steps }
  }
}

// Each reached cell can be stood on, and unless it's the goal, points to one that's a step nearer.
spec fn leads_on(ground: Grid<Terrain>, onward: Onward, goal: Spot) -> Bool {
  every spot: Spot {
    if onward.has(spot) and onward.at(spot) is some(Signpost { next, steps }) {
      can_stand(ground, spot)
        and (spot == goal
          or (is_step(spot, next)
            and is_reached(onward, next)
            and steps == steps_left(onward, next) + 1))
    }
  }
}

spec fn has_spread(ground: Grid<Terrain>, onward: Onward, spot: Spot) -> Bool {
  every next: Spot {
    if is_step(spot, next) and can_stand(ground, next) {
      is_reached(onward, next) and steps_left(onward, next) <= steps_left(onward, spot) + 1
    }
  }
}

// A finished flood from the end of a walk has reached all of it, and by no longer a way.
proof fn flood_covers_walk(ground: Grid<Terrain>, onward: Onward, path: [Spot], at: Int) {
  require 0 <= at < path.size and is_walk(ground, path, path[0], path[path.size - 1])
  require is_reached(onward, path[path.size - 1]) and steps_left(onward, path[path.size - 1]) == 0
  require every spot: Spot {
    if is_reached(onward, spot) { has_spread(ground, onward, spot) }
  }

  claim is_reached(onward, path[at]) and steps_left(onward, path[at]) < path.size - at
  decreases path.size - at

  if at + 1 < path.size { flood_covers_walk(ground, onward, path, at + 1) }
}
