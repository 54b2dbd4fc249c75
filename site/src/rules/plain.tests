// Slow, plain models, written from README.md. They know a terrain only by its number, as a game
// does, and mustn't call the converter's code, or a slip there would change both.
import json { Json }

pub type Levels = List<List<Int>>

pub data PlainMark { digit: Int, x: Int, y: Int }
pub data PlainSketch { levels: Levels, locks: List<List<Bool>>, marks: List<PlainMark> }

const spellings: List<Text> = ["W~w ", "S.s", "F*ftT", "R^r#"]
const sides = [(0, -1), (1, 0), (0, 1), (-1, 0)]
const corners = [(-1, -1), (1, -1), (1, 1), (-1, 1)]

// Reads rows of ASCII that are all as long as each other.
pub fn plain_sketch(rows: [Text]) -> PlainSketch {
  typed = rows.map(row => row.bytes.map(byte => spellings.find_where(it => it.has(byte)) else -1))
  var levels = copy typed, marks = List<PlainMark>()
  for y, row in rows {
    for x, byte in row.bytes {
      if byte is '1'..='9' {
        levels[y][x] = if count_near(typed, x, y, sides, 2) > count_near(typed, x, y, sides, 1) {
          2
        } else {
          1
        }

        digit = Int(byte - '0')
        if marks.all(mark => mark.digit != digit) { marks.push(PlainMark { digit, x, y }) }
      } else if typed[y][x] == -1 {
        counts = [0, 1, 2, 3].map(
          level => count_near(typed, x, y, sides, level) + count_near(typed, x, y, corners, level)
        )
        levels[y][x] = counts.find_where(count => count == counts.max()) else panic("no counts")
      }
    }
  }

  locks = rows.map(row => row.bytes.map(byte => "WSFR".has(byte)))
  PlainSketch { levels, locks, marks: marks.sorted_by(mark => mark.digit) }
}

fn count_near(levels: Levels, x: Int, y: Int, steps: [(Int, Int)], level: Int) -> Int {
  steps.count(((east, south)) => levels.get(y + south)?.get(x + east) == level)
}

// A tile's corners, clockwise from the north-west.
pub fn corner_digits(number: Int) -> List<Int> {
  if number >= 256 { return List.filled(4, number % 4) }
  [number / 64, number / 16 % 4, number / 4 % 4, number % 4]
}

// The fewest steps to each cell that can be walked to from this one.
pub fn steps_from(levels: Levels, x: Int, y: Int) -> Map<(Int, Int), Int> {
  var steps = Map<(Int, Int), Int>(), ring: List<(Int, Int)> = [(x, y)], count = 0
  while not ring.is_empty() {
    var next = List<(Int, Int)>()
    for cell in ring {
      if steps.has(cell) or levels.get(cell.1)?.get(cell.0) is not some(1 | 2) { continue }
      steps[cell] = count
      for (east, south) in sides { next.push((cell.0 + east, cell.1 + south)) }
    }

    (ring, count) = (next, count + 1)
  }

  steps
}

// The cells that a player could get to from this one, through any gaps that have no flagged rock.
fn reached_through_gaps(
  levels: Levels,
  flagged: Set<(Int, Int)>,
  x: Int,
  y: Int,
) -> Set<(Int, Int)> {
  var reached = Set<(Int, Int)>(), waiting: List<(Int, Int)> = [(x, y)]
  while waiting.pop() is some(cell) {
    if reached.has(cell) or levels.get(cell.1)?.get(cell.0) is not some(1 | 2) { continue }
    reached.add(cell)
    for (east, south) in sides { waiting.push((cell.0 + east, cell.1 + south)) }
    for (east, south) in corners {
      posts = [(cell.0 + east, cell.1), (cell.0, cell.1 + south)]
      rocks = posts.filter(post => levels.get(post.1)?.get(post.0) == 3)
      if not rocks.is_empty() and not rocks.any(rock => flagged.has(rock)) {
        waiting.push((cell.0 + east, cell.1 + south))
      }
    }
  }

  reached
}

// The border's cells as (x, y): the first and last rows, and then the first and last columns.
fn border_cells(levels: Levels) -> List<(Int, Int)> {
  (width, height) = (levels[0].size, levels.size)
  [0, height - 1].flat_map(y => List.filled_by(width, x => (x, y)))
    + [0, width - 1].flat_map(x => List.filled_by(height, y => (x, y)))
}

// Floods each cell of the border in turn, unless it's locked, or that would cut a route.
pub fn plain_border(typed: PlainSketch) -> Levels {
  var levels = copy typed.levels
  for (x, y) in border_cells(typed.levels) {
    var flooded = copy levels
    flooded[y][x] = 0
    if not typed.locks[y][x]
        and route_lengths(flooded, typed.marks) == route_lengths(levels, typed.marks) {
      levels = flooded
    }
  }

  levels
}

fn route_lengths(levels: Levels, marks: [PlainMark]) -> List<Int?> {
  marks.flat_map(from => {
    steps = steps_from(levels, from.x, from.y)
    marks.map(to => steps.get((to.x, to.y)))
  })
}

pub data Cell is Json { column: Int, row: Int }
pub data Missing is Json { number: Int, cells: List<Cell> }

// The parts of tiles.json that a game relies on.
pub data GameFile is Json {
  tiles: List<List<Int>>,
  marks: List<Cell>,
  missing_art: List<Missing>,
  slivers: List<Cell>,
}

// Checks the brief's rules with only what the designer gave and what the game gets.
pub fn expect_rules_kept(rows: [Text], made: Set<Int>, looks: Int, file: GameFile) {
  typed = plain_sketch(rows)
  digits = file.tiles.map(row => row.map(corner_digits))
  drawn = digits.map(row => row.map(tile => tile.max() else panic("no corners")))
  expect file.tiles.map(row => row.size) == rows.map(row => row.size)
  expect file.marks == typed.marks.map(mark => Cell { column: mark.x + 1, row: mark.y + 1 })

  listed = file.slivers + file.missing_art.flat_map(missing => missing.cells)
  flagged = Set.of(listed.map(cell => (cell.column - 1, cell.row - 1)))
  expect flagged.size == listed.size
  expect file.missing_art.all(missing => not made.has(missing.number))

  for y, row in file.tiles {
    for x, number in row {
      expect number % 85 == 0 or made.has(number) or 256 <= number < 252 + 4 * looks
      if typed.locks[y][x] { expect drawn[y][x] == typed.levels[y][x] }
      if flagged.has((x, y)) { continue }
      here = digits[y][x]
      if digits[y].get(x + 1) is some(east) and not flagged.has((x + 1, y)) {
        expect (here[1], here[2]) == (east[0], east[3])
      }

      if digits.get(y + 1)?.get(x) is some(south) and not flagged.has((x, y + 1)) {
        expect (here[3], here[2]) == (south[0], south[1])
      }
    }
  }

  for from in typed.marks {
    (was, now) = (steps_from(typed.levels, from.x, from.y), steps_from(drawn, from.x, from.y))
    open = reached_through_gaps(drawn, flagged, from.x, from.y)
    for to in typed.marks {
      expect open.has((to.x, to.y)) == was.has((to.x, to.y))
      expect now.has((to.x, to.y)) == was.has((to.x, to.y))
      typed_steps = was.get((to.x, to.y)) else continue
      expect now.get((to.x, to.y)) is some(steps) and steps <= typed_steps
    }
  }
}

// With sea at the border, the game gets plain water in each cell there that could be flooded.
pub fn expect_sea_kept(rows: [Text], file: GameFile) {
  flooded = plain_border(plain_sketch(rows))
  for (x, y) in border_cells(flooded) {
    if flooded[y][x] == 0 { expect corner_digits(file.tiles[y][x]) == [0, 0, 0, 0] }
  }
}

// Reads a line of a tile list from left to right, and gives it as in "10 ~~.. true". A skipped line
// gives "", and a malformed one none.
pub fn plain_line(line: Str) -> Text? {
  var rest = line.cut('#').0
  if rest.is_blank() { return "" }
  number = try next_run(edit rest, "0123456789").to_int()
  equals = next_run(edit rest, "=")
  symbols = next_run(edit rest, "~.*^")
  word = next_run(edit rest, "turns")
  is_at_end = next_run(edit rest, "") == "" and rest == ""
  if number > 9999 or equals != "=" or symbols.size != 4 or not is_at_end { return none }
  if word != "" and word != "turns" { return none }
  "{number} {symbols} {word == "turns"}"
}

// Passes over any spaces and tabs, and then takes as many of these characters as there are.
fn next_run(edit rest: Str, characters: Str) -> Text {
  while rest.get(0) is some(' ' | '\t') { rest = rest[1..] }
  var run = ""
  while rest.get(0) is some(byte) and characters.has(byte) {
    run.add(rest[..1])
    rest = rest[1..]
  }

  run
}

pub data MissingCorners is Json { corners: Text, cells: List<Cell> }

// The same parts, when there's a tile list.
pub data ListedFile is Json {
  tiles: List<List<Int>>,
  turns: List<List<Int>>,
  marks: List<Cell>,
  missing_art: List<MissingCorners>,
  slivers: List<Cell>,
}

// The number that these corners would have without a list, once they're turned.
fn code_of(symbols: Str, degrees: Int = 0) -> Int {
  digits = symbols.bytes.map(byte => "~.*^".find(byte) else panic("that isn't a corner"))
  [0, 1, 2, 3].sum(corner => digits[corner] * [64, 16, 4, 1][(corner + degrees / 90) % 4])
}

// For each tile that a list makes, the numbers that may draw it, and the turn of each.
pub fn plain_looks(list: Str) -> Map<Int, Map<Int, Int>> {
  var drawn = Map<Int, Map<Int, Int>>(), turned = Map<Int, Map<Int, Int>>()
  for line in list.lines() {
    reading = plain_line(line) else panic("the list is malformed")
    [digits, symbols, may_turn] = reading.words().list() else continue
    number = digits.to_int() else panic("that isn't a number")
    drawn.get_or_insert(code_of(symbols), Map())[number] = 0
    if may_turn == "false" { continue }
    for degrees in [270, 180, 90] {
      turned.get_or_insert(code_of(symbols, degrees: degrees), Map())[number] = degrees
    }
  }

  for code, looks in drawn { turned[code] = looks }
  turned
}

// Does as a game would: finds each number in the list, and turns its tile. That gives the file that
// the same tiles would have as ticks, which has to keep every rule.
pub fn expect_list_kept(rows: [Text], list: Str, file: ListedFile) -> GameFile {
  var made = Set<Int>(), codes = Map<(Int, Int), Int>()
  for code, looks in plain_looks(list) {
    made.add(code)
    for number, degrees in looks { codes[(number, degrees)] = code }
  }

  expect file.turns.map(row => row.size) == file.tiles.map(row => row.size)
  tiles = List.filled_by(file.tiles.size, y => List.filled_by(file.tiles[y].size, x => {
    codes.get((file.tiles[y][x], file.turns[y][x])) else panic("the list has no such look")
  }))

  missing_art = file.missing_art.map(it => Missing { number: code_of(it.corners), cells: it.cells })
  as_ticked = GameFile { tiles, marks: file.marks, missing_art, slivers: file.slivers }
  expect_rules_kept(rows, made, 1, as_ticked)
  as_ticked
}
