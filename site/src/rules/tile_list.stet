// A studio's own list of its tiles, which takes the place of the ticks.
import ./kit { Kit }
import ./list_line { AtlasNumber, Entry, Flaw, read_line }
import ./terrain { Terrain }
import ./tile { Code, Tile, Turn, number_count }

// One way to draw a tile: a number from the list, and how far to turn it.
pub data Look { number: AtlasNumber, turn: Turn }

// As in "10", or "10r90".
pub fn Look.label(self) -> Text {
  if @turn == :unturned { "{@number}" } else { "{@number}r{@turn.degrees}" }
}

pub type TileList {
  pub readonly entries: List<Entry>,
  // The ticks that would make the same tiles.
  pub readonly kit: Kit,
  looks_by_code: List<List<Look>>,
}
  claim @entries.all_distinct(entry => entry.number)
  claim every tile: Tile { @kit.has(tile) == makes(@entries, tile) }
  claim @looks_by_code.size == 256
    and every tile: Tile { are_looks(@looks_by_code[tile.code()], @entries, tile) }

// The line gives these corners when it's turned so far, and allows that turn.
pub spec fn gives(entry: Entry, turn: Turn, tile: Tile) -> Bool {
  (turn == :unturned or entry.may_turn) and entry.drawn.turned(turn) == tile
}

pub spec fn makes(entries: [Entry], tile: Tile) -> Bool {
  any entry in entries {
    any turn: Turn { gives(entry, turn, tile) }
  }
}

// A line is only turned if no line is drawn with the corners, and then by its smallest turn.
pub spec fn is_look(look: Look, entries: [Entry], tile: Tile) -> Bool {
  (look.turn == :unturned or every entry in entries { entry.drawn != tile })
    and any entry in entries {
      entry.number == look.number and gives(entry, look.turn, tile) and every turn: Turn {
        if turn.degrees < look.turn.degrees { not gives(entry, turn, tile) }
      }
    }
}

spec fn are_looks(looks: [Look], entries: [Entry], tile: Tile) -> Bool {
  every look: Look { looks.has(look) == is_look(look, entries, tile) }
}

pub fn TileList.looks(self, tile: Tile) -> [Look] {
  claim are_looks(result, @entries, tile)

  @looks_by_code[tile.code()]
}

// Lines count from 1.
pub type Refusal =
  | malformed(line: Int, flaw: Flaw)
  | repeated(line: Int, number: AtlasNumber, first_line: Int)
  | lacks_plain(Terrain)

// Returns none if every line is skipped.
pub fn read_tile_list(text: Str) -> TileList? fails Refusal {
  entries = read_entries(text.lines())
  if entries.is_empty() { return none }
  if Terrain.all.first_where(terrain => not has_plain(entries, terrain)) is some(terrain) {
    fail Refusal.lacks_plain(terrain)
  }

  looks_by_code = List.filled_by(256, code => find_looks(entries, Tile.numbered(code)))
  TileList { entries, kit: kit_with(looks_by_code), looks_by_code }
}

fn read_entries(lines: [Str]) -> List<Entry> fails Refusal {
  var entries = List<Entry>(), line_of = Map<AtlasNumber, Int>()
  for index, line in lines {
    match read_line(line) {
      :skipped => {}
      :malformed(flaw) => fail Refusal.malformed(index + 1, flaw)
      :entry(entry) => {
        if line_of.get(entry.number) is some(first_line) {
          fail Refusal.repeated(index + 1, entry.number, first_line)
        }

        line_of[entry.number] = index + 1
        entries.push(entry)
      }
    }
  }

  entries
}

fn has_plain(entries: [Entry], terrain: Terrain) -> Bool {
  entries.any(entry => entry.drawn == Tile.plain(terrain))
}

fn find_looks(entries: [Entry], tile: Tile) -> List<Look> {
  claim are_looks(result, entries, tile)

  looks = entries.filter_map(entry => look_for(entry, tile))
  drawn = looks.filter(look => look.turn == :unturned)
  if drawn.is_empty() { looks } else { drawn }
}

fn look_for(entry: Entry, tile: Tile) -> Look? {
  turn = try Turn.all.first_where(turn => entry.drawn.turned(turn) == tile)
  if turn == :unturned or entry.may_turn { Look { number: entry.number, turn } } else { none }
}

// The list has looks of its own, so the page's plain tiles need only one.
fn kit_with(looks_by_code: [List<Look>]) -> Kit {
  var made = Set<Code>()
  for code in 0..256 {
    if not looks_by_code[code].is_empty() and not Tile.numbered(code).is_plain() { made.add(code) }
  }

  Kit { made, looks: 1 }
}

// The lines for the ticked tiles and the plain looks, under the page's own numbers.
pub fn as_tile_list(ticks: Kit) -> Text {
  var text = ""
  for number in 0..number_count {
    if ticks.has_number(number) { text.add("{number} = {Tile.numbered(number).symbols()}\n") }
  }

  text
}
