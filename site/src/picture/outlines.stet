// The outline of one terrain within one tile, as SVG path data that starts from the tile's top
// left.
import ../rules/terrain { Terrain }
import ../rules/tile { Tile }

pub const tile_size = 20

// How far a shore is from the lower corner, along a tile's side. It's the same on every tile, so
// tiles that agree on their corners meet without a step.
const inset = 6

// Which corners a terrain covers, with a bit for each, clockwise from the north-west.
pub type Cover = Int where 0 <= it < 16
pub const full_cover: Cover = 15

// A terrain runs on underneath those that are higher.
pub fn cover_of(tile: Tile, terrain: Terrain) -> Cover {
  var cover = 0
  for i, corner in tile.corners() {
    if not corner.is_below(terrain) { cover += 1 << i }
  }

  cover
}

pub const areas: List<Text> = List.filled_by(16, cover => area(cover))
pub const shores: List<Text> = List.filled_by(16, cover => shore(cover))

data Point { x: Int, y: Int }

const corners = [
  Point { x: 0, y: 0 }, Point { x: tile_size, y: 0 },
  Point { x: tile_size, y: tile_size }, Point { x: 0, y: tile_size },
]

fn covers(cover: Cover, corner: Int) -> Bool { (cover >> (corner % 4)) & 1 == 1 }

// Goes clockwise around the tile's sides, and cuts across wherever a corner isn't covered.
fn area(cover: Cover) -> Text {
  first = [0, 1, 2, 3].first_where(corner => covers(cover, corner)) else return ""
  var pen = corners[first], path = "m{pen.x} {pen.y}"
  for side in first..first + 4 {
    if not covers(cover, side) { continue }
    path.add(line(edit pen, corners[side % 4]))
    if not covers(cover, side + 1) {
      path.add(line(edit pen, crossing(cover, side)))
      path.add(curve(edit pen, cover, side))
    }
  }

  path + "z"
}

// Just the cuts.
fn shore(cover: Cover) -> Text {
  var pen = corners[0], path = ""
  for side in 0..4 {
    if covers(cover, side) and not covers(cover, side + 1) {
      path.add("m{offset(pen, crossing(cover, side))}")
      pen = crossing(cover, side)
      path.add(curve(edit pen, cover, side))
    }
  }

  path
}

// Side 0 runs from corner 0 to corner 1, and so on. This is where the shore crosses one.
fn crossing(cover: Cover, side: Int) -> Point {
  (from, to) = (corners[side % 4], corners[(side + 1) % 4])
  along = if covers(cover, side) { tile_size - inset } else { inset }
  Point {
    x: from.x + (to.x - from.x) * along / tile_size,
    y: from.y + (to.y - from.y) * along / tile_size,
  }
}

// Cuts from a side's crossing to the next, and meets each side at a right angle.
fn curve(edit pen: Point, cover: Cover, side: Int) -> Text {
  var next_side = side + 1
  while not covers(cover, next_side + 1) { next_side += 1 }
  (from, to) = (pen, crossing(cover, next_side))
  pen = to
  "c{offset(from, pull(from, side, to))} {offset(from, pull(to, next_side, from))} {offset(from, to)}"
}

// A curve's control point, which is straight in from the side, most of the way to its other end.
fn pull(end: Point, side: Int, other_end: Point) -> Point {
  if side % 2 == 0 {
    Point { x: end.x, y: end.y + (other_end.y - end.y) * 3 / 5 }
  } else {
    Point { x: end.x + (other_end.x - end.x) * 3 / 5, y: end.y }
  }
}

fn line(edit pen: Point, to: Point) -> Text {
  from = replace(edit pen, to)
  if from == to { "" } else { "l{offset(from, to)}" }
}

fn offset(from: Point, to: Point) -> Text { "{to.x - from.x} {to.y - from.y}" }

test "a terrain covers its own corners and the higher ones" {
  tile = Tile { north_west: :rock, north_east: :water, south_east: :sand, south_west: :forest }
  expect Terrain.all.map(terrain => cover_of(tile, terrain)) == [15, 13, 9, 1]
}

test "a north edge is a straight shore near the top" {
  expect shores[12] == "m0 6c12 0 8 0 20 0"
  expect areas[12] == "m20 20l-20 0l0 -14c12 0 8 0 20 0z"
}

test "an inner corner curves around the one corner that's left out" {
  expect shores[14] == "m0 6c3 0 6 -3 6 -6"
  expect shores[full_cover] == "" and areas[0] == ""
}
