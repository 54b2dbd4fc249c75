// A way between each two marks that the sketch joins, kept clear as the ground changes. Few repairs
// block a trail, so few need a new search.
import ./grid { Grid, Spot }
import ./promises { keeps_route, keeps_routes }
import ./sketch { Mark, Sketch }
import ./terrain { Terrain }
import ./walking {
  Walk, can_stand, can_walk, can_walk_within, find_walk, is_walk, takes_at_least, walk_back_within,
}

// A way between two marks, over no more cells than the shortest one in the sketch.
pub type Trail { from: Mark, to: Mark, most_cells: Size, path: List<Spot> }

// Two marks that have no way left that's as short as in the sketch.
pub data Cut { from: Mark, to: Mark }

pub spec fn is_cut(cut: Cut, sketch: Sketch, ground: Grid<Terrain>) -> Bool {
  sketch.marks.has(cut.from)
    and sketch.marks.has(cut.to)
    and not keeps_route(sketch.ground, ground, cut.from.spot, cut.to.spot)
}

// A shortest walk between each two marks that the sketch joins, and from each mark to itself.
pub fn find_trails(sketch: Sketch) -> List<Trail> {
  claim are_trails(sketch, sketch.ground, result) and has_each_pair(sketch, result)

  var trails = List<Trail>()
  for j, to in sketch.marks {
    for from in sketch.marks[..j + 1] {
      path = find_walk(sketch.ground, from.spot, to.spot) else continue
      trails.push(Trail { from, to, most_cells: path.size, path })
    }
  }

  trails
}

// Keeps each trail that's still clear, and looks for another way that's as short where one isn't.
pub fn rerouted(sketch: Sketch, ground: Grid<Terrain>, trails: [Trail]) -> List<Trail> fails Cut {
  proved require any before: Grid<Terrain> { are_trails(sketch, before, trails) }
  proved require has_each_pair(sketch, trails)
  claim if succeeds {
    are_trails(sketch, ground, result) and has_each_pair(sketch, result)
  }

  claim if fails cut { is_cut(cut, sketch, ground) }

  var found = List<Trail>()
  for done, trail in trails {
    invariant found.size == done and are_trails(sketch, ground, found)
    invariant every i in 0..done {
      found[i].from == trails[i].from and found[i].to == trails[i].to
    }

    if trail.path.all(spot => can_stand(ground, spot)) {
      found.push(trail)
    } else if find_walk(ground, trail.from.spot, trail.to.spot) is some(path)
        and path.size <= trail.most_cells {
      found.push(Trail { ..trail, path })
    } else {
      fail Cut { from: trail.from, to: trail.to }
    }
  }

  found
}

pub spec fn are_trails(sketch: Sketch, ground: Grid<Terrain>, trails: [Trail]) -> Bool {
  every trail in trails {
    sketch.marks.has(trail.from)
      and sketch.marks.has(trail.to)
      and can_walk_within(sketch.ground, trail.from.spot, trail.to.spot, trail.most_cells)
      and takes_at_least(sketch.ground, trail.from.spot, trail.to.spot, trail.most_cells)
      and is_walk(ground, trail.path, trail.from.spot, trail.to.spot)
      and trail.path.size <= trail.most_cells
  }
}

pub spec fn has_each_pair(sketch: Sketch, trails: [Trail]) -> Bool {
  every j in 0..sketch.marks.size {
    every i in 0..j + 1 {
      if can_walk(sketch.ground, sketch.marks[i].spot, sketch.marks[j].spot) {
        any trail in trails {
          trail.from == sketch.marks[i] and trail.to == sketch.marks[j]
        }
      }
    }
  }
}

pub proof fn trails_keep_routes(sketch: Sketch, ground: Grid<Terrain>, trails: [Trail]) {
  require are_trails(sketch, ground, trails) and has_each_pair(sketch, trails)
  claim keeps_routes(sketch, ground)

  // A trail is no longer than any walk in the sketch between its marks.
  prove every trail in trails {
    keeps_route(sketch.ground, ground, trail.from.spot, trail.to.spot)
  }

  // And it serves for the way back too.
  prove every i in 0..sketch.marks.size {
    every j in 0..sketch.marks.size {
      keeps_route(sketch.ground, ground, sketch.marks[i].spot, sketch.marks[j].spot)
    }
  } by {
    (a, b) = (sketch.marks[min(i, j)].spot, sketch.marks[max(i, j)].spot)
    keeps_the_way_back(sketch.ground, ground, a, b)
  }
}

proof fn keeps_the_way_back(before: Grid<Terrain>, after: Grid<Terrain>, a: Spot, b: Spot) {
  require keeps_route(before, after, a, b)
  claim keeps_route(before, after, b, a)

  prove every walk: Walk {
    if is_walk(before, walk.path, b, a) { can_walk_within(after, b, a, walk.path.size) }
  } by {
    if is_walk(before, walk.path, b, a) {
      walk_back_within(before, b, a, walk.path.size)

      // That way out has been kept, so it can be turned round again.
      walk_back_within(after, a, b, walk.path.size)
    }
  }
}
