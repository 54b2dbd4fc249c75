// A studio's own list of its tiles, which takes the place of the ticks.
import ./kit { Kit }
import ./list_line { AtlasNumber, Entry, Flaw, read_line }
import ./terrain { Terrain }
import ./tile { Code, Tile, Turn, number_count }

// One way to draw a tile: a number from the list, and how far to turn it.
pub data Look { number: AtlasNumber, turn: Turn }

// As in "10", or "10r90".
pub fn Look.label(self) -> Text {
  if @turn == :unturned { "{@number}" } else { "{@number}r{@turn.degrees}" }
}

pub type TileList {
  pub readonly entries: List<Entry>,
  // The ticks that would make the same tiles.
  pub readonly kit: Kit,
  looks_by_code: List<List<Look>>,
}
  claim @entries.all_distinct(entry => entry.number)
  claim every tile: Tile { @kit.has(tile) == makes(@entries, tile) }
  claim @looks_by_code.size == 256
    and every tile: Tile { are_looks(@looks_by_code[tile.code()], @entries, tile) }
  claim every code: Code {
    @looks_by_code[code].is_empty() != makes(@entries, Tile.numbered(code))
  }
  claim identical(@kit, kit_with(have_any(@looks_by_code)))

// What a list makes is all that the stages can tell about it.
pub proof fn same_tiles_same_kit(a: TileList, b: TileList) {
  require every tile: Tile { makes(a.entries, tile) == makes(b.entries, tile) }
  claim identical(a.kit, b.kit)
}

// The line gives these corners when it's turned so far, and allows that turn.
pub spec fn gives(entry: Entry, turn: Turn, tile: Tile) -> Bool {
  (turn == :unturned or entry.may_turn) and entry.drawn.turned(turn) == tile
}

pub spec fn makes(entries: [Entry], tile: Tile) -> Bool {
  any entry in entries {
    any turn: Turn { gives(entry, turn, tile) }
  }
}

// A line is only turned if no line is drawn with the corners, and then by its smallest turn.
pub spec fn is_look(look: Look, entries: [Entry], tile: Tile) -> Bool {
  (look.turn == :unturned or every entry in entries { entry.drawn != tile })
    and any entry in entries {
      entry.number == look.number and gives(entry, look.turn, tile) and every turn: Turn {
        if turn.degrees < look.turn.degrees { not gives(entry, turn, tile) }
      }
    }
}

spec fn are_looks(looks: [Look], entries: [Entry], tile: Tile) -> Bool {
  every look: Look { looks.has(look) == is_look(look, entries, tile) }
}

pub fn TileList.looks(self, tile: Tile) -> [Look] {
  claim are_looks(result, @entries, tile)

  @looks_by_code[tile.code()]
}

// Lines count from 1.
pub type ListRefusal =
  | malformed(line: Int, flaw: Flaw)
  | repeated(line: Int, number: AtlasNumber, first_line: Int)
  | lacks_plain(Terrain)

spec fn has_entry(lines: [Str], entry: Entry) -> Bool {
  any line in lines { read_line(line) == :entry(entry) }
}

spec fn has_number(line: Str, number: Int) -> Bool {
  read_line(line) is :entry(entry) and entry.number == number
}

// None of the first few lines is malformed, or repeats a number.
spec fn are_sound(lines: [Str], count: Int) -> Bool {
  0 <= count <= lines.size and every later in 0..count {
    match read_line(lines[later]) {
      :skipped => true
      :malformed(_) => false
      :entry(entry) => every earlier in 0..later { not has_number(lines[earlier], entry.number) }
    }
  }
}

// The lines really have this fault, and none that would be told before it.
spec fn is_first_fault(refusal: ListRefusal, lines: [Str]) -> Bool {
  match refusal {
    :malformed(line, flaw) => are_sound(lines, line - 1)
      and line <= lines.size
      and read_line(lines[line - 1]) == :malformed(flaw)
    :repeated(line, number, first_line) => are_sound(lines, line - 1)
      and 1 <= first_line < line <= lines.size
      and has_number(lines[first_line - 1], number)
      and has_number(lines[line - 1], number)
    :lacks_plain(terrain) => are_sound(lines, lines.size)
      and (any entry: Entry { has_entry(lines, entry) })
      and not lists_plain(lines, terrain)
      and every lower: Terrain {
        if Int(lower) < Int(terrain) { lists_plain(lines, lower) }
      }
  }
}

spec fn lists_plain(lines: [Str], terrain: Terrain) -> Bool {
  any entry: Entry {
    has_entry(lines, entry) and entry.drawn == Tile.plain(terrain)
  }
}

// Returns none if every line is skipped.
pub fn read_tile_list(text: Str) -> TileList? fails ListRefusal {
  spec lines = text.lines()
  claim if fails refusal { is_first_fault(refusal, lines) }
  claim if succeeds { are_sound(lines, lines.size) }
  claim if succeeds {
    match result {
      none => every line in lines { read_line(line) == :skipped }
      some(list) => every entry: Entry { list.entries.has(entry) == has_entry(lines, entry) }
    }
  }

  entries = read_entries(text.lines())
  if entries.is_empty() { return none }
  if Terrain.all.first_where(terrain => not has_plain(entries, terrain)) is some(terrain) {
    fail ListRefusal.lacks_plain(terrain)
  }

  looks_by_code = List.filled_by(256, code => find_looks(entries, Tile.numbered(code)))
  TileList { entries, kit: kit_with(have_any(looks_by_code)), looks_by_code }
}

fn read_entries(lines: [Str]) -> List<Entry> fails ListRefusal {
  claim if fails refusal { is_first_fault(refusal, lines) }
  claim if succeeds {
    are_sound(lines, lines.size) and result.all_distinct(entry => entry.number)
  }

  claim if succeeds {
    every entry: Entry { result.has(entry) == has_entry(lines, entry) }
  }

  var entries = List<Entry>(), line_of = Map<AtlasNumber, Int>()
  for index, line in lines {
    invariant are_sound(lines, index) and entries.all_distinct(entry => entry.number)
    invariant every entry: Entry { entries.has(entry) == has_entry(lines[..index], entry) }
    invariant every entry in entries { line_of.has(entry.number) }
    invariant every number, first_line in line_of {
      1 <= first_line <= index and has_number(lines[first_line - 1], number)
    }

    match read_line(line) {
      :skipped => {}
      :malformed(flaw) => fail ListRefusal.malformed(index + 1, flaw)
      :entry(entry) => {
        if line_of.get(entry.number) is some(first_line) {
          fail ListRefusal.repeated(index + 1, entry.number, first_line)
        }

        line_of[entry.number] = index + 1
        entries.push(entry)
      }
    }
  }

  entries
}

fn has_plain(entries: [Entry], terrain: Terrain) -> Bool {
  entries.any(entry => entry.drawn == Tile.plain(terrain))
}

fn find_looks(entries: [Entry], tile: Tile) -> List<Look> {
  claim are_looks(result, entries, tile)
  claim result.is_empty() != makes(entries, tile)

  looks = entries.filter_map(entry => look_for(entry, tile))
  drawn = looks.filter(look => look.turn == :unturned)
  if drawn.is_empty() { looks } else { drawn }
}

fn look_for(entry: Entry, tile: Tile) -> Look? {
  turn = try Turn.all.first_where(turn => entry.drawn.turned(turn) == tile)
  if turn == :unturned or entry.may_turn { Look { number: entry.number, turn } } else { none }
}

fn have_any(looks_by_code: [List<Look>]) -> List<Bool> {
  looks_by_code.map(looks => not looks.is_empty())
}

// The list has looks of its own, so the page's plain tiles need only one.
fn kit_with(is_made: [Bool]) -> Kit {
  require is_made.size == 256
  claim every tile: Tile {
    result.has(tile) == (tile.is_plain() or is_made[tile.code()])
  }

  var made = Set<Code>()
  for code in 0..256 {
    if is_made[code] and not Tile.numbered(code).is_plain() { made.add(code) }
  }

  Kit { made, looks: 1 }
}

// The lines for the ticked tiles and the plain looks, under the page's own numbers.
pub fn as_tile_list(ticks: Kit) -> Text {
  var text = ""
  for number in 0..number_count {
    if ticks.has_number(number) { text.add("{number} = {Tile.numbered(number).symbols()}\n") }
  }

  text
}
