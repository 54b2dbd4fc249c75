// Reads one line of a studio's tile list, such as "10 = ~~.. turns".
import ./terrain { Terrain }
import ./tile { Tile }

// A tile's number in the game's atlas.
pub type AtlasNumber = Int where 0 <= it <= 9999

// One of the studio's tiles, with the corners that it's drawn with.
pub data Entry { number: AtlasNumber, drawn: Tile, may_turn: Bool }

pub type Flaw = no_equals_sign | bad_number | bad_corners | bad_ending

pub type Line = skipped | entry(Entry) | malformed(Flaw)

const padding = ascii_set(" \t")
const corner_symbols = ascii_set("~.*^")

// The line is this entry, in README.md's terms. This mustn't call the helpers below, or a slip in
// one would change both.
spec fn spells(line: Str, entry: Entry) -> Bool {
  (before, some(after)) = line.cut('#').0.cut('=') else return false
  rest = after.trim_chars(spaces_and_tabs)
  before.trim_chars(spaces_and_tabs).parse_digits(10) == Int(entry.number)
    and rest.size >= 4
    and (every i in 0..4 { rest[i] == "~.*^"[Int(entry.drawn.corners()[i])] })
    and rest[4..].trim_start_chars(spaces_and_tabs) == if entry.may_turn { "turns" } else { "" }
}

const spaces_and_tabs = ascii_set([9, 32])

pub fn read_line(line: Str) -> Line {
  claim (result == :skipped) == line.cut('#').0.is_blank()
  claim if result != :skipped {
    every entry: Entry { (result == :entry(entry)) == spells(line, entry) }
  }

  content = line.cut('#').0
  if content.is_blank() { return :skipped }
  (before, some(after)) = content.cut('=') else return :malformed(:no_equals_sign)
  number = number_of(before.trim_chars(padding)) else return :malformed(:bad_number)
  rest = after.trim_chars(padding)
  corners_end = rest.skip(0, corner_symbols)
  drawn = tile_of(rest[..corners_end]) else return :malformed(:bad_corners)
  ending = rest[corners_end..].trim_start_chars(padding)
  if ending != "" and ending != "turns" { return :malformed(:bad_ending) }
  :entry(Entry { number, drawn, may_turn: ending == "turns" })
}

fn number_of(digits: Str) -> AtlasNumber? { AtlasNumber.of(try digits.parse_digits(10)) }

fn tile_of(symbols: [u8]) -> Tile? {
  if symbols.size != 4 { return none }
  Tile {
    north_west: try terrain_of(symbols[0]),
    north_east: try terrain_of(symbols[1]),
    south_east: try terrain_of(symbols[2]),
    south_west: try terrain_of(symbols[3]),
  }
}

fn terrain_of(symbol: u8) -> Terrain? {
  Terrain.all.first_where(terrain => terrain.symbol == Char(symbol))
}
