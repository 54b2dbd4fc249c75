// What it means to walk from one cell to another, and a search for the shortest way.
import ./grid { Grid, Spot }
import ./terrain { Terrain }

pub fn can_stand(ground: Grid<Terrain>, spot: Spot) -> Bool {
  ground.has(spot) and ground.at(spot).is_walkable
}

// The claims about routes call `can_stand` just as the search does.
pub proof fn stands_on_sand_or_forest(ground: Grid<Terrain>, spot: Spot) {
  claim can_stand(ground, spot) == (ground.has(spot) and ground.at(spot) is :sand | :forest)
}

// A step goes north, east, south or west. Nobody squeezes between two cells' corners.
pub spec fn is_step(a: Spot, b: Spot) -> Bool {
  (a.x == b.x and (a.y == b.y + 1 or b.y == a.y + 1))
    or (a.y == b.y and (a.x == b.x + 1 or b.x == a.x + 1))
}

pub spec fn is_walk(ground: Grid<Terrain>, path: [Spot], from: Spot, to: Spot) -> Bool {
  path.size > 0
    and path[0] == from
    and path[path.size - 1] == to
    and (every i in 0..path.size { can_stand(ground, path[i]) })
    and (every i in 1..path.size { is_step(path[i - 1], path[i]) })
}

// This lets a claim speak of walks of any length, where a plain List has a limit.
pub spec data Walk { path: List<Spot> }

pub spec fn can_walk(ground: Grid<Terrain>, from: Spot, to: Spot) -> Bool {
  any walk: Walk { is_walk(ground, walk.path, from, to) }
}

// The same, over no more than this many cells, counting both ends.
pub spec fn can_walk_within(ground: Grid<Terrain>, from: Spot, to: Spot, cells: Int) -> Bool {
  any walk: Walk { is_walk(ground, walk.path, from, to) and walk.path.size <= cells }
}

pub proof fn walk_along(ground: Grid<Terrain>, walk: Walk, from: Spot, to: Spot) {
  require is_walk(ground, walk.path, from, to)
  claim can_walk(ground, from, to)
}

pub proof fn walk_back(ground: Grid<Terrain>, a: Spot, b: Spot) {
  require can_walk(ground, a, b)
  claim can_walk(ground, b, a)

  prove every there: Walk {
    if is_walk(ground, there.path, a, b) { can_walk(ground, b, a) }
  } by {
    walk_along(ground, Walk { path: there.path.reversed() }, b, a)
  }
}

// Two cells that can both walk to a third can walk to each other.
pub proof fn walks_meet(ground: Grid<Terrain>, a: Spot, b: Spot, middle: Spot) {
  require can_walk(ground, a, middle) and can_walk(ground, b, middle)
  claim can_walk(ground, a, b)

  walk_back(ground, b, middle)
  prove every first: Walk {
    every second: Walk {
      if is_walk(ground, first.path, a, middle) and is_walk(ground, second.path, middle, b) {
        can_walk(ground, a, b)
      }
    }
  } by {
    walk_along(ground, Walk { path: first.path + second.path[1..] }, a, b)
  }
}

// Returns a shortest walk, with both of its ends.
pub fn find_walk(ground: Grid<Terrain>, from: Spot, to: Spot) -> List<Spot>? {
  claim if result is some(path) { is_walk(ground, path, from, to) }
  claim (result is not none) == can_walk(ground, from, to)

  if not can_stand(ground, to) { return none }
  onward = flood(ground, to)
  if not is_reached(onward, from) {
    prove every walk: Walk { not is_walk(ground, walk.path, from, to) } by {
      if is_walk(ground, walk.path, from, to) { flood_covers_walk(ground, onward, walk.path, 0) }
    }

    return none
  }

  var path: List<Spot> = [from], here = from
  while here != to {
    invariant is_reached(onward, here) and is_walk(ground, path, from, here)

    here = onward.at(here) else panic("the flood left a gap")
    path.push(here)
  }

  path
}

// For each cell that a flood has reached, the next step toward its goal.
type Onward = Grid<Spot?>

fn is_reached(onward: Onward, spot: Spot) -> Bool {
  onward.has(spot) and onward.at(spot) is not none
}

fn flood(ground: Grid<Terrain>, goal: Spot) -> Onward {
  proved require can_stand(ground, goal)
  claim is_reached(result, goal) and leads_on(ground, result, goal)
  claim every spot: Spot {
    if is_reached(result, spot) { has_spread(ground, result, spot) }
  }

  var onward = Onward.filled(ground.width, ground.height, none)
  var queue: List<Spot> = [goal], done: Size = 0
  onward.set(goal, goal)
  while done < queue.size {
    invariant onward.width == ground.width and onward.height == ground.height
    invariant is_reached(onward, goal) and leads_on(ground, onward, goal)
    invariant every spot: Spot { is_reached(onward, spot) == queue.has(spot) }
    invariant done <= queue.size and every i in 0..done { has_spread(ground, onward, queue[i]) }

    here = queue[done]
    for next in here.beside() {
      if can_stand(ground, next) and not is_reached(onward, next) {
        onward.set(next, here)
        queue.push(next)
      }
    }

    done += 1
  }

  onward
}

// Each reached cell can be stood on, and unless it's the goal, points one step to another.
spec fn leads_on(ground: Grid<Terrain>, onward: Onward, goal: Spot) -> Bool {
  every spot: Spot {
    if onward.has(spot) and onward.at(spot) is some(next) {
      can_stand(ground, spot)
        and (spot == goal or (is_step(spot, next) and is_reached(onward, next)))
    }
  }
}

spec fn has_spread(ground: Grid<Terrain>, onward: Onward, spot: Spot) -> Bool {
  every next: Spot {
    if is_step(spot, next) and can_stand(ground, next) { is_reached(onward, next) }
  }
}

// A finished flood that has reached the end of a walk has reached all of it.
proof fn flood_covers_walk(ground: Grid<Terrain>, onward: Onward, path: [Spot], at: Int) {
  require 0 <= at < path.size and is_walk(ground, path, path[0], path[path.size - 1])
  require is_reached(onward, path[path.size - 1])
  require every spot: Spot {
    if is_reached(onward, spot) { has_spread(ground, onward, spot) }
  }

  claim is_reached(onward, path[at])
  decreases path.size - at

  if at + 1 < path.size { flood_covers_walk(ground, onward, path, at + 1) }
}
