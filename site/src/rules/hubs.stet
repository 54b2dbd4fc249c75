// Which marks the sketch joins. Those that are joined have the same hub, which is the first of
// them.
import ./sketch { Mark, Sketch }
import ./walking { can_walk, find_walk, walk_back, walks_meet }

// For each mark, the position of its hub among the marks.
pub fn find_hubs(sketch: Sketch) -> List<Size> {
  claim are_hubs(sketch, result)

  sketch.marks.map(mark => find_hub(sketch, mark))
}

fn find_hub(sketch: Sketch, mark: Mark) -> Size {
  claim is_hub(sketch, mark, result)

  for hub, other in sketch.marks {
    if find_walk(sketch.ground, mark.spot, other.spot) is not none { return hub }
  }

  panic("a mark can always walk to itself")
}

spec fn is_hub(sketch: Sketch, mark: Mark, hub: Size) -> Bool {
  hub < sketch.marks.size
    and can_walk(sketch.ground, mark.spot, sketch.marks[hub].spot)
    and every earlier in 0..hub {
      not can_walk(sketch.ground, mark.spot, sketch.marks[earlier].spot)
    }
}

pub spec fn are_hubs(sketch: Sketch, hubs: [Size]) -> Bool {
  hubs.size == sketch.marks.size
    and every i in 0..hubs.size { is_hub(sketch, sketch.marks[i], hubs[i]) }
}

proof fn joined_marks_share_hub(sketch: Sketch, a: Mark, b: Mark, a_hub: Size, b_hub: Size) {
  require is_hub(sketch, a, a_hub)
    and is_hub(sketch, b, b_hub)
    and can_walk(sketch.ground, a.spot, b.spot)
  claim a_hub == b_hub

  walk_back(sketch.ground, a.spot, b.spot)
  walks_meet(sketch.ground, a.spot, sketch.marks[b_hub].spot, b.spot)
  walks_meet(sketch.ground, b.spot, sketch.marks[a_hub].spot, a.spot)
}

// Two marks have the same hub just if they're joined in the sketch, and a hub is its own hub.
pub proof fn hubs_tell_who_is_joined(sketch: Sketch, hubs: [Size]) {
  require are_hubs(sketch, hubs)
  claim every i in 0..hubs.size { hubs[i] <= i and hubs[hubs[i]] == hubs[i] }
  claim every i in 0..hubs.size {
    every j in 0..hubs.size {
      can_walk(sketch.ground, sketch.marks[i].spot, sketch.marks[j].spot) == (hubs[i] == hubs[j])
    }
  }

  prove every i in 0..hubs.size {
    every j in 0..hubs.size {
      can_walk(sketch.ground, sketch.marks[i].spot, sketch.marks[j].spot) == (hubs[i] == hubs[j])
    }
  } by {
    (a, b) = (sketch.marks[i], sketch.marks[j])

    // Marks with one hub can meet there.
    if hubs[i] == hubs[j] {
      walks_meet(sketch.ground, a.spot, b.spot, sketch.marks[hubs[i]].spot)
    }

    // And marks that are joined find the same first mark.
    if can_walk(sketch.ground, a.spot, b.spot) {
      joined_marks_share_hub(sketch, a, b, hubs[i], hubs[j])
    }
  }
}
