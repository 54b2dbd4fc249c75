// The tiles that the artists have made.
import ./terrain { Terrain }
import ./tile { Code, Looks, Shape, Tile, TileNumber, look_of }

// Plain tiles are taken to exist, and aren't listed.
pub data Kit { made: Set<Code>, looks: Looks }

pub data Transition { upper: Terrain, lower: Terrain }

pub const transitions: List<Transition> = [
  Transition { upper: :sand, lower: :water },
  Transition { upper: :forest, lower: :sand },
  Transition { upper: :rock, lower: :forest },
  Transition { upper: :rock, lower: :sand },
  Transition { upper: :forest, lower: :water },
  Transition { upper: :rock, lower: :water },
]

const all_tiles: List<Tile> = List.filled_by(256, code => Tile.numbered(code))

pub const junctions: List<Tile> = all_tiles.filter(tile => tile.shape() == :junction)

pub fn Transition.title(self) -> Text { "{@upper.label} on {@lower.name}" }

// Its four edges, four outer corners, four inner corners and two diagonals.
pub fn Transition.tiles(self) -> List<Tile> {
  all_tiles
    .filter(tile => tile.top() == @upper and tile.bottom() == @lower and tile.shape() != :junction)
    .sorted_by(tile => Int(tile.shape()))
}

// The usual set for a transition, which leaves out the diagonals.
pub fn Transition.usual_tiles(self) -> List<Tile> {
  @tiles().filter(tile => tile.shape() != :diagonal)
}

pub fn Kit.of(finished: [Transition], looks: Looks = 1) -> Kit {
  tiles = finished.flat_map(transition => transition.usual_tiles())
  Kit { made: Set.of(tiles.map(tile => tile.code())), looks }
}

// Beaches, a forest behind them, and rock within the forest.
pub fn Kit.starter() -> Kit { Kit.of(transitions[..3], looks: 4) }

pub fn Kit.has(self, tile: Tile) -> Bool { tile.is_plain() or @made.has(tile.code()) }

pub fn Kit.has_number(self, number: TileNumber) -> Bool {
  @has(Tile.numbered(number)) and look_of(number) < @looks
}

// The claims about tiles call both of those, so this says in numbers what they have to mean. Every
// 85th code is a plain tile.
pub proof fn has_only_what_is_made(kit: Kit, code: Code, number: TileNumber) {
  claim kit.has(Tile.numbered(code)) == (code % 85 == 0 or kit.made.has(code))
  claim kit.has_number(code) == kit.has(Tile.numbered(code))
  claim if number >= 256 { kit.has_number(number) == (number < 252 + 4 * kit.looks) }
}

pub fn Kit.set_made(edit self, tiles: [Tile], is_made: Bool) {
  claim every code: Code {
    @made.has(code) == if tiles.has(Tile.numbered(code)) { is_made } else { old @made.has(code) }
  }

  claim @looks == old @looks

  for tile in tiles {
    if is_made { @made.add(tile.code()) } else { @made.swap_remove(tile.code()) }
  }
}

// Two terrains may meet once the four straight edges between them are made.
pub fn Kit.joins(self, transition: Transition) -> Bool {
  transition.tiles().all(tile => tile.shape() != :edge or @has(tile))
}

test "a transition has fourteen tiles, of which twelve are usual" {
  for transition in transitions {
    expect transition.tiles().size == 14 and transition.usual_tiles().size == 12
  }

  expect junctions.size == 256 - 4 - 6 * 14
}

test "terrains are joined by their edges, whatever corners are missing" {
  var kit = Kit.starter()
  expect transitions.map(transition => kit.joins(transition))
    == [true, true, true, false, false, false]
  kit.set_made([Tile.numbered(4)], false)
  expect kit.joins(transitions[0])
  kit.set_made([Tile.numbered(5)], false)
  expect not kit.joins(transitions[0])
}
