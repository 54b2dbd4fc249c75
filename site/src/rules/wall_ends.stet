// Where a wall between marks meets the sea. A beach around its end would open a route, so it can
// never be finished, and what's laid of it would only stick out as spits.
import ./grid { Grid, Spot }
import ./sketch { Mark, Sketch }
import ./terrain { Terrain }
import ./walking { can_stand }

// Rock's beach is a band of forest and a band of sand.
const beach_width = 2

// The water that a beach around the rock at each end would take.
pub fn sea_at_wall_ends(ground: Grid<Terrain>, marks: [Mark]) -> Set<Spot> {
  claim every spot in result { ground.has(spot) and ground.at(spot) == :water }

  ends = found_near(ground, shores_of_wall_ends(ground, marks), :rock)
  found_near(ground, ends.keys(), :water)
}

// This is opaque, since no proof needs to know how the ends are found.
pub spec fn is_sea_at_walls(sea: Set<Spot>, sketch: Sketch, ground: Grid<Terrain>) -> Bool {
  opaque
  identical(sea, sea_at_wall_ends(ground, sketch.marks))
}

fn found_near(ground: Grid<Terrain>, cells: [Spot], terrain: Terrain) -> Set<Spot> {
  claim every spot in result { ground.has(spot) and ground.at(spot) == terrain }

  var found = Set<Spot>()
  for cell in cells {
    (first, last) = (cell.moved(-beach_width, -beach_width), cell.moved(beach_width, beach_width))
    for spot in ground.spots_from(first, last) {
      if ground.at(spot) == terrain { found.add(spot) }
    }
  }

  found
}

// A shore is a run of water that touches rock. It goes around a wall's end if it leads from one
// land to another, and lies between two lands that have marks.
fn shores_of_wall_ends(ground: Grid<Terrain>, marks: [Mark]) -> List<Spot> {
  var land_of = Map<Spot, Int>()
  for land, cells in patches(ground.spots().filter(spot => can_stand(ground, spot))) {
    for cell in cells { land_of[cell] = land }
  }

  marked = Set.of(marks.map(mark => land_of.get(mark.spot)))
  if marked.size < 2 { return [] }

  // Land with no mark counts as part of a wall, since a repair may join it to either side.
  dividers = patches(ground.spots().filter(spot => match ground.at(spot) {
    :water => ground.around(spot).any(near => ground.at(near) == :rock)
    else => not marked.has(land_of.get(spot))
  }))

  dividers
    .filter(divider => lands_beside(divider, land_of).count(land => marked.has(land)) > 1)
    .flat_map(wall => patches(wall.filter(spot => ground.at(spot) == :water)))
    .filter(shore => lands_beside(shore, land_of).size > 1)
    .flat_map(shore => shore)
}

fn lands_beside(cells: [Spot], land_of: Map<Spot, Int>) -> List<Int> {
  var lands = Set<Int>()
  for cell in cells {
    for near in cell.beside() {
      if land_of.get(near) is some(land) { lands.add(land) }
    }
  }

  lands.keys()
}

// Splits the cells into those that are joined side to side.
fn patches(cells: [Spot]) -> List<List<Spot>> {
  var left = Set.of(cells), found = List<List<Spot>>()
  for start in cells {
    if not left.swap_remove(start) { continue }
    var patch: List<Spot> = [start], done = 0
    while done < patch.size {
      for near in patch[done].beside() {
        if left.swap_remove(near) { patch.push(near) }
      }

      done += 1
    }

    found.push(patch)
  }

  found
}
