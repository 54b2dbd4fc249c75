// Which marks the sketch joins. Those that are joined have the same home, which is the first of
// them. So a repair opens a route just if it lets one home's territory meet another's.
import ./grid { Grid, Spot }
import ./promises { joins_all_marks, keeps_apart, keeps_routes, opens_route }
import ./sketch { Mark, Sketch }
import ./terrain { Terrain }
import ./territories { Territories, are_apart, home_is_in_reach, homes_are_apart }
import ./walking { Walk, can_stand, can_walk, find_walk, walk_along, walk_back, walks_meet }

// For each mark, the position of its home among the marks.
pub fn find_homes(sketch: Sketch) -> List<Size> {
  claim are_homes(sketch, result)

  sketch.marks.map(mark => find_home(sketch, mark))
}

fn find_home(sketch: Sketch, mark: Mark) -> Size {
  claim is_home(sketch, mark, result)

  for home, other in sketch.marks {
    if find_walk(sketch.ground, mark.spot, other.spot) is not none { return home }
  }

  panic("a mark can always walk to itself")
}

spec fn is_home(sketch: Sketch, mark: Mark, home: Size) -> Bool {
  home < sketch.marks.size
    and can_walk(sketch.ground, mark.spot, sketch.marks[home].spot)
    and every earlier in 0..home {
      not can_walk(sketch.ground, mark.spot, sketch.marks[earlier].spot)
    }
}

pub spec fn are_homes(sketch: Sketch, homes: [Size]) -> Bool {
  homes.size == sketch.marks.size
    and every i in 0..homes.size { is_home(sketch, sketch.marks[i], homes[i]) }
}

proof fn joined_marks_share_home(sketch: Sketch, a: Mark, b: Mark, a_home: Size, b_home: Size) {
  require is_home(sketch, a, a_home)
    and is_home(sketch, b, b_home)
    and can_walk(sketch.ground, a.spot, b.spot)
  claim a_home == b_home

  walk_back(sketch.ground, a.spot, b.spot)
  walks_meet(sketch.ground, a.spot, sketch.marks[b_home].spot, b.spot)
  walks_meet(sketch.ground, b.spot, sketch.marks[a_home].spot, a.spot)
}

// Two marks have the same home just if they're joined in the sketch, and a home is its own home.
pub proof fn homes_tell_who_is_joined(sketch: Sketch, homes: [Size]) {
  require are_homes(sketch, homes)
  claim every i in 0..homes.size { homes[i] <= i and homes[homes[i]] == homes[i] }
  claim every i in 0..homes.size {
    every j in 0..homes.size {
      can_walk(sketch.ground, sketch.marks[i].spot, sketch.marks[j].spot) == (homes[i] == homes[j])
    }
  }

  prove every i in 0..homes.size {
    every j in 0..homes.size {
      can_walk(sketch.ground, sketch.marks[i].spot, sketch.marks[j].spot) == (homes[i] == homes[j])
    }
  } by {
    (a, b) = (sketch.marks[i], sketch.marks[j])

    // Marks with one home can meet there.
    if homes[i] == homes[j] {
      walks_meet(sketch.ground, a.spot, b.spot, sketch.marks[homes[i]].spot)
    }

    // And marks that are joined find the same first mark.
    if can_walk(sketch.ground, a.spot, b.spot) {
      joined_marks_share_home(sketch, a, b, homes[i], homes[j])
    }
  }
}

// Where the territories spread from.
pub fn home_spots(sketch: Sketch, homes: [Size]) -> List<Spot> {
  proved require are_homes(sketch, homes)
  claim are_home_spots(sketch, result)

  proof homes_tell_who_is_joined(sketch, homes)

  // With nothing to keep apart, a territory would only slow the repairs down.
  if homes.all(home => home == 0) { return [] }
  homes.map(home => sketch.marks[home].spot)
}

// There are none if all marks are joined. Otherwise each mark can walk to its home in the sketch.
// That's at a mark too, and no other home is in reach.
pub spec fn are_home_spots(sketch: Sketch, spots: [Spot]) -> Bool {
  if joins_all_marks(sketch) { return spots.is_empty() }

  spots.size == sketch.marks.size and are_apart(spots, sketch.ground) and every i, home in spots {
    can_walk(sketch.ground, sketch.marks[i].spot, home)
      and sketch.marks.any(mark => mark.spot == home)
  }
}

// Each home is at a mark, whose route to itself is kept.
pub proof fn homes_have_ground(sketch: Sketch, ground: Grid<Terrain>, spots: [Spot]) {
  require keeps_routes(sketch, ground) and are_home_spots(sketch, spots)
  claim every home in spots { can_stand(ground, home) }

  prove every mark in sketch.marks { can_stand(ground, mark.spot) } by {
    walk_along(sketch.ground, Walk { path: [mark.spot] }, mark.spot, mark.spot)
  }
}

pub proof fn territories_keep_apart(
  sketch: Sketch,
  ground: Grid<Terrain>,
  territories: Territories,
) {
  require keeps_routes(sketch, ground)
  require are_home_spots(sketch, territories.homes) and territories.fit(ground)
  claim keeps_apart(sketch, ground)

  if territories.homes.is_empty() { return }
  prove every i, a in sketch.marks {
    every j, b in sketch.marks { not opens_route(sketch.ground, ground, a.spot, b.spot) }
  } by {
    if can_walk(ground, a.spot, b.spot) {
      // Both marks can still walk home, so their homes are joined, and must be the same one.
      (a_home, b_home) = (territories.homes[i], territories.homes[j])
      walk_back(ground, a.spot, a_home)
      walk_back(ground, b.spot, b_home)
      walks_meet(ground, a.spot, b_home, b.spot)
      walk_back(ground, a.spot, b_home)
      walks_meet(ground, a_home, b_home, a.spot)
      homes_are_apart(territories, ground, a_home, b_home)
      walks_meet(sketch.ground, a.spot, b.spot, a_home)
    }
  }
}

// Two cells have different homes just if some marks are apart, and a mark can walk to only one.
pub proof fn homes_tell_lands_apart(
  sketch: Sketch,
  ground: Grid<Terrain>,
  territories: Territories,
) {
  require keeps_routes(sketch, ground)
  require are_home_spots(sketch, territories.homes) and territories.fit(ground)
  claim every a: Spot {
    every b: Spot {
      (territories.home_of(a) != territories.home_of(b))
        == (not joins_all_marks(sketch) and any mark in sketch.marks {
          can_walk(ground, mark.spot, a) != can_walk(ground, mark.spot, b)
        })
    }
  }

  (marks, homes) = (sketch.marks, territories.homes)
  prove every home: Spot {
    every spot: Spot {
      (territories.home_of(spot) == home) == (homes.has(home) and can_walk(ground, home, spot))
    }
  } by {
    home_is_in_reach(territories, ground, home, spot)
  }

  // A mark can walk to just the cells that its home can.
  prove every i, home in homes {
    every spot: Spot {
      can_walk(ground, marks[i].spot, spot) == can_walk(ground, home, spot)
    }
  } by {
    prove can_walk(ground, marks[i].spot, home)
    walk_back(ground, marks[i].spot, home)
    if can_walk(ground, home, spot) {
      walk_back(ground, home, spot)
      walks_meet(ground, marks[i].spot, spot, home)
    }

    if can_walk(ground, marks[i].spot, spot) {
      walk_back(ground, marks[i].spot, spot)
      walks_meet(ground, home, spot, marks[i].spot)
    }
  }
}
