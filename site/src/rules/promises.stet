// What the repairs promise a designer. These are only for the claims, and no code calls them.
import ./grid { Grid, Spot }
import ./sketch { Sketch }
import ./terrain { Terrain }
import ./walking { Walk, can_walk, can_walk_within, is_walk }

// The rules that hold with any settings.
pub spec fn keeps_sketch(sketch: Sketch, ground: Grid<Terrain>) -> Bool {
  keeps_locks(sketch, ground) and keeps_routes(sketch, ground) and keeps_apart(sketch, ground)
}

pub spec fn keeps_locks(sketch: Sketch, ground: Grid<Terrain>) -> Bool {
  ground.width == sketch.ground.width
    and ground.height == sketch.ground.height
    and every spot: Spot {
      if ground.has(spot) and sketch.is_locked(spot) { ground.at(spot) == sketch.ground.at(spot) }
    }
}

// This pairs each mark with itself too, so a lone mark keeps ground to stand on.
pub spec fn keeps_routes(sketch: Sketch, ground: Grid<Terrain>) -> Bool {
  every a in sketch.marks {
    every b in sketch.marks { keeps_route(sketch.ground, ground, a.spot, b.spot) }
  }
}

// A route may be moved. But if there's only a longer way round, it has been cut.
pub spec fn keeps_route(before: Grid<Terrain>, after: Grid<Terrain>, from: Spot, to: Spot) -> Bool {
  every walk: Walk {
    if is_walk(before, walk.path, from, to) { can_walk_within(after, from, to, walk.path.size) }
  }
}

// Marks that can't be walked between in the sketch can't be on this ground either.
pub spec fn keeps_apart(sketch: Sketch, ground: Grid<Terrain>) -> Bool {
  every a in sketch.marks {
    every b in sketch.marks { not opens_route(sketch.ground, ground, a.spot, b.spot) }
  }
}

pub spec fn opens_route(before: Grid<Terrain>, after: Grid<Terrain>, from: Spot, to: Spot) -> Bool {
  can_walk(after, from, to) and not can_walk(before, from, to)
}

pub spec fn joins_all_marks(sketch: Sketch) -> Bool {
  every a in sketch.marks {
    every b in sketch.marks { can_walk(sketch.ground, a.spot, b.spot) }
  }
}

// Water on the border is still water.
pub spec fn keeps_sea(before: Grid<Terrain>, after: Grid<Terrain>) -> Bool {
  after.width == before.width and after.height == before.height and every spot: Spot {
    if before.is_on_border(spot) and before.at(spot) == :water { after.at(spot) == :water }
  }
}

pub spec fn is_all_water(ground: Grid<Terrain>, spots: Set<Spot>) -> Bool {
  every spot in spots { ground.has(spot) and ground.at(spot) == :water }
}
