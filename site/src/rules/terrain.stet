// The four kinds of ground, from the lowest to the highest. Where two meet, the higher one is drawn
// on top, so its cell gets the edge or corner tile.
pub table Terrain | label: Str | symbol: Char | locked_symbol: Char | is_walkable: Bool {
  water           | "Water"    | '~'          | 'W'                 | false
  sand            | "Sand"     | '.'          | 'S'                 | true
  forest          | "Forest"   | '*'          | 'F'                 | true
  rock            | "Rock"     | '^'          | 'R'                 | false
}

pub fn Terrain.is_below(self, other: Terrain) -> Bool { Int(self) < Int(other) }

pub fn lower(a: Terrain, b: Terrain) -> Terrain {
  if a.is_below(b) { a } else { b }
}

pub fn higher(a: Terrain, b: Terrain) -> Terrain {
  if a.is_below(b) { b } else { a }
}

// The rules' claims read the table too, so these keep a slip in it from changing what they mean.
claim Terrain.all == [:water, :sand, :forest, :rock]
claim every terrain: Terrain { terrain.is_walkable == (terrain is :sand | :forest) }
