// A tile is known by the terrain at its four corners, and its number spells those out.
import ./terrain { Terrain, higher, lower }

pub data Tile { north_west: Terrain, north_east: Terrain, south_east: Terrain, south_west: Terrain }

// The corners as four digits in base 4, clockwise from the north-west.
pub type Code = Int where 0 <= it < 256

// How many different looks each plain tile comes in.
pub type Looks = Int where 1 <= it <= 4

// The codes are followed by the plain tiles' other looks, with one for each terrain in turn.
pub const number_count = 268
pub type TileNumber = Int where 0 <= it < number_count

pub fn Tile.plain(terrain: Terrain) -> Tile {
  Tile { north_west: terrain, north_east: terrain, south_east: terrain, south_west: terrain }
}

pub fn Tile.code(self) -> Code {
  claim Tile.numbered(result) == self

  64 * Int(@north_west) + 16 * Int(@north_east) + 4 * Int(@south_east) + Int(@south_west)
}

// The first look is look 0.
pub fn plain_number(terrain: Terrain, look: Int) -> TileNumber {
  require 0 <= look < 4
  claim Tile.numbered(result) == Tile.plain(terrain) and look_of(result) == look

  if look == 0 { Tile.plain(terrain).code() } else { 252 + 4 * look + Int(terrain) }
}

pub fn look_of(number: TileNumber) -> Int {
  if number < 256 { 0 } else { (number - 252) / 4 }
}

pub fn Tile.numbered(number: TileNumber) -> Tile {
  if number >= 256 { return Tile.plain(last_digit(number)) }
  Tile {
    north_west: last_digit(number / 64),
    north_east: last_digit(number / 16),
    south_east: last_digit(number / 4),
    south_west: last_digit(number),
  }
}

fn last_digit(number: TileNumber) -> Terrain {
  match number % 4 {
    0 => :water
    1 => :sand
    2 => :forest
    else => :rock
  }
}

pub fn Tile.corners(self) -> [Terrain; 4] { [@north_west, @north_east, @south_east, @south_west] }

// Its corners as a tile list writes them, such as "~~..".
pub fn Tile.symbols(self) -> Text {
  claim result.size == 4 and every i in 0..4 { result[i] == "~.*^"[Int(@corners()[i])] }

  "{@north_west.symbol}{@north_east.symbol}{@south_east.symbol}{@south_west.symbol}"
}

// How far a tile is turned, clockwise.
pub table Turn   | degrees: Int {
  unturned       | 0
  quarter        | 90
  half           | 180
  three_quarters | 270
}

claim every turn: Turn { turn.degrees == 90 * Int(turn) }

pub fn Tile.turned(self, turn: Turn) -> Tile {
  // Each quarter turn moves every corner on to the next one clockwise.
  claim every i in 0..4 { result.corners()[(i + Int(turn)) % 4] == @corners()[i] }

  (a, b, c, d) = (@north_west, @north_east, @south_east, @south_west)
  match turn {
    :unturned => self
    :quarter => Tile { north_west: d, north_east: a, south_east: b, south_west: c }
    :half => Tile { north_west: c, north_east: d, south_east: a, south_west: b }
    :three_quarters => Tile { north_west: b, north_east: c, south_east: d, south_west: a }
  }
}

pub fn Tile.top(self) -> Terrain {
  higher(higher(@north_west, @north_east), higher(@south_east, @south_west))
}

pub fn Tile.bottom(self) -> Terrain {
  lower(lower(@north_west, @north_east), lower(@south_east, @south_west))
}

pub fn Tile.is_plain(self) -> Bool { @top() == @bottom() }

// The rules' claims call these helpers just as the code does, so this says what they have to mean.
pub proof fn tile_is_as_numbered(number: TileNumber) {
  spec tile = Tile.numbered(number)
  spec digits = if number < 256 {
    [number / 64, number / 16 % 4, number / 4 % 4, number % 4]
  } else {
    [number % 4, number % 4, number % 4, number % 4]
  }

  claim [Int(tile.north_west), Int(tile.north_east), Int(tile.south_east), Int(tile.south_west)]
    == digits
  claim Int(tile.top()) == max(max(digits[0], digits[1]), max(digits[2], digits[3]))
  claim tile.is_plain() == (digits[0] == digits[1] == digits[2] == digits[3])
  claim look_of(number) == if number < 256 { 0 } else { 1 + (number - 256) / 4 }
}

// From the lowest to the highest.
pub fn Tile.terrains(self) -> List<Terrain> {
  Terrain.all.filter(terrain => @corners().has(terrain))
}

pub type Shape = plain | edge | outer_corner | inner_corner | diagonal | junction

pub fn Tile.shape(self) -> Shape {
  if @terrains().size > 2 { return :junction }
  match @corners().count(corner => corner == @top()) {
    1 => :outer_corner
    2 => if @north_west == @south_east { :diagonal } else { :edge }
    3 => :inner_corner
    else => :plain
  }
}

// Which of its terrains a tile shows, as in "Sand on water".
pub fn Tile.title(self) -> Text {
  names = @terrains().reversed().map(terrain => terrain.name)
  match names {
    [_] => @top().label
    [_, under] => "{@top().label} on {under}"
    else => "{@top().label}, {names[1..names.size - 1].join(", ")} and {@bottom().name}"
  }
}

const corner_names: List<Text> = ["north-west", "north-east", "south-east", "south-west"]
const side_names: List<Text> = ["north", "east", "south", "west"]

// Which piece of its transition a tile is, named for where the lower terrain lies.
pub fn Tile.piece(self) -> Text {
  corners = @corners()
  is_low = corners.map(corner => corner == @bottom())
  first_low = is_low.find(true) else 0
  match @shape() {
    :plain => "plain"
    :edge => "{side_names[if is_low[0] and is_low[3] { 3 } else { first_low }]} edge"
    :outer_corner => "{corner_names[((is_low.find(false) else 0) + 2) % 4]} outer corner"
    :inner_corner => "{corner_names[first_low]} inner corner"
    :diagonal => "{corner_names[first_low]} diagonal"
    :junction => "junction {corners.map(corner => corner.name).join("/")}"
  }
}

pub fn Tile.name(self) -> Text { "{@title()}, {@piece()}" }

// Whether this tile can have the other one to its east, or to its south.
pub spec fn Tile.agrees_east(self, other: Tile) -> Bool {
  @north_east == other.north_west and @south_east == other.south_west
}

pub spec fn Tile.agrees_south(self, other: Tile) -> Bool {
  @south_west == other.north_west and @south_east == other.north_east
}
