// Reads the text that a designer types. Whatever it has to guess at, it reports as a doubt.
import ./grid { Grid, Side, Spot }
import ./notation
import ./terrain { Terrain }
import ./walking { can_stand }

pub type Digit = Int where 1 <= it <= 9

// A location that has to stay reachable.
pub data Mark { key digit: Digit, name: Text, spot: Spot }

pub data Sketch { ground: Grid<Terrain>, locks: Grid<Bool>, marks: List<Mark> }
  where marks.all(mark => can_stand(ground, mark.spot))

pub fn Sketch.is_locked(self, spot: Spot) -> Bool { @locks.has(spot) and @locks.at(spot) }

pub fn Sketch.mark_at(self, spot: Spot) -> Mark? { @marks.first_where(mark => mark.spot == spot) }

// What one character of a sketch stands for.
pub type Symbol = plain(Terrain) | locked(Terrain) | mark(Digit) | unknown

pub fn Symbol.of(character: Char) -> Symbol {
  spec typed = Int(character)
  claim (result is :locked(_)) == notation.is_lock(typed)
  claim result.terrain() == notation.terrain_of(typed)
  claim if result is :mark(digit) { typed == '0' + digit } else { not ('1' <= typed <= '9') }

  match character {
    '~' | 'w' | ' ' => :plain(:water)
    '.' | 's' => :plain(:sand)
    '*' | 'f' | 't' | 'T' => :plain(:forest)
    '^' | 'r' | '#' => :plain(:rock)
    'W' => :locked(:water)
    'S' => :locked(:sand)
    'F' => :locked(:forest)
    'R' => :locked(:rock)
    else => if digit_of(character) is some(digit) { :mark(digit) } else { :unknown }
  }
}

fn digit_of(character: Char) -> Digit? { Digit.of(try character.to_digit(10)) }

fn Symbol.terrain(self) -> Terrain? {
  match self {
    :plain(terrain) | :locked(terrain) => terrain
    else => none
  }
}

// A character that wasn't taken at its word. It's unknown, or else it repeats a mark.
pub data Doubt { spot: Spot, character: Char, read_as: Terrain }

// How much larger the map is for spaces that can't be seen, at the ends of its rows or as whole
// rows.
pub data Margin { columns: Int, rows: Int }

pub data Reading {
  sketch: Sketch,
  // For each row of the map, the line of the text that it came from, counted from 0.
  row_lines: List<Size>,
  doubts: List<Doubt>,
  short_rows: Size,
  margin: Margin,
}

pub type Unreadable = empty | too_large(width: Int, height: Int, margin: Margin)

pub fn read_sketch(text: Str) -> Reading fails Unreadable {
  spec source = text.lines()
  claim (fails :empty) == not source.any(line => notation.has_cells(line))
  claim if fails :too_large(width, height, _) { notation.is_too_large(source, width, height) }
  claim if succeeds {
    notation.is_typed_in(result.sketch, source, result.row_lines)
  }

  lines = text.lines()
  row_lines = find_rows(lines)
  if row_lines.is_empty() { fail Unreadable.empty }
  rows = row_lines.map(line => characters(row_part(lines[line])))
  longest = rows.map(row => row.size).max() else 0
  proof notation.no_cells_is_blank(lines[row_lines[0]])
  prove rows[0].size > 0
  prove notation.has_size(lines, row_lines, longest, rows.size)
  margin = margin_of(row_lines.map(line => lines[line]), longest)
  (some(width), some(height)) = (Side.of(longest), Side.of(rows.size))
    else fail Unreadable.too_large(longest, rows.size, margin)

  typed = Grid.filled_by(width, height, spot => rows[spot.y].get(spot.x) else ' ')
  sketch = sketch_from(typed, lines, row_lines)
  short_rows = rows.count(row => row.size < width)
  Reading { doubts: find_doubts(typed, sketch), sketch, row_lines, short_rows, margin }
}

fn margin_of(rows: [Str], width: Int) -> Margin {
  (some(top), some(bottom)) = (
    rows.find_where(row => not row.is_blank()),
    rows.find_last_where(row => not row.is_blank()),
  ) else return Margin { columns: width, rows: rows.size }

  seen = rows[top..bottom + 1].map(row => row.trim_end().char_count())
  Margin {
    columns: width - (seen.max() else panic("the top row is seen")),
    rows: rows.size - seen.size,
  }
}

fn sketch_from(typed: Grid<Char>, lines: [Str], row_lines: [Size]) -> Sketch {
  proved require every spot: Spot {
    if typed.has(spot) {
      Int(typed.at(spot)) == notation.typed_at(lines, row_lines, spot)
    }
  }

  claim result.ground.width == typed.width and result.ground.height == typed.height
  claim notation.has_typed_cells(result, lines, row_lines)
  claim notation.has_typed_marks(result, lines, row_lines)

  symbols = typed.map(character => Symbol.of(character))
  Sketch {
    ground: Grid.filled_by(typed.width, typed.height, spot => terrain_at(symbols, spot)),
    locks: symbols.map(symbol => symbol is :locked(_)),
    marks: find_marks(symbols, lines),
  }
}

pub fn characters(line: Str) -> List<Char> {
  claim result.map(character => Int(character)) == utf8_chars(line)

  var found = List<Char>()
  for character in line.chars { found.push(character) }
  found
}

const trailing_controls = ascii_set("\t\n\u{c}\r")

// A space at the end of a line is a cell, but a tab there isn't.
pub fn row_part(line: Str) -> Str { line.trim_end_chars(trailing_controls) }

fn has_no_cells(line: Str) -> Bool { line.is_blank() and not line.has(' ') }

// Every line is a row, apart from those that name a mark, and empty ones before or after the map.
fn find_rows(lines: [Str]) -> List<Size> {
  claim notation.are_rows(lines, result)

  var rows = List<Size>()
  for index, line in lines {
    invariant every row: Size {
      rows.has(row) == (row < index and notation.may_be_row(lines, row))
    }

    if naming(line) is none and not (rows.is_empty() and has_no_cells(line)) { rows.push(index) }
  }

  while rows.last() is some(index) and has_no_cells(lines[index]) {
    invariant rows.strictly_sorted((a, b) => a < b)
    invariant every row: Size {
      rows.has(row)
        == (notation.may_be_row(lines, row) and rows.size > 0 and row <= rows[rows.size - 1])
    }

    invariant every row in 0..lines.size {
      if notation.has_cells(lines[row]) { rows.has(row) }
    }

    rows.pop()
  }

  rows
}

// Reads a line such as "1 = Camp".
pub fn naming(line: Str) -> (Digit, Text)? {
  claim (result is not none) == notation.names_a_mark(line)

  (before, some(name)) = line.cut('=') else return none
  if before.trim().size != 1 { return none }
  (try Digit.of(try before.trim().to_int()), name.trim())
}

// A mark stands on the sand or forest beside it, and an unknown character copies its neighbors.
fn terrain_at(symbols: Grid<Symbol>, spot: Spot) -> Terrain {
  match symbols.at(spot) {
    :plain(terrain) | :locked(terrain) => terrain
    :mark(_) => commonest([:sand, :forest], symbols, spot.beside())
    :unknown => commonest(Terrain.all, symbols, spot.around())
  }
}

// The first of the choices wins a tie.
fn commonest(choices: [Terrain], symbols: Grid<Symbol>, spots: [Spot]) -> Terrain {
  nearby =
    spots.filter_map(spot => if symbols.has(spot) { symbols.at(spot).terrain() } else { none })
  choices.min_by(choice => -nearby.count(terrain => terrain == choice)) else panic("no choices")
}

fn find_marks(symbols: Grid<Symbol>, lines: [Str]) -> List<Mark> {
  claim result.strictly_sorted((a, b) => a.digit < b.digit)
  claim every mark in result {
    symbols.has(mark.spot) and symbols.at(mark.spot) == :mark(mark.digit)
  }

  claim every spot: Spot {
    if symbols.has(spot) and symbols.at(spot) is :mark(digit) {
      notation.is_marked_by(result, digit, spot)
    }
  }

  names = Map.of(lines.filter_map(naming).filter(((_, name)) => name != ""), entry => entry)
  var marks = List<Mark>()
  spots = symbols.spots()
  for done, spot in spots {
    invariant marks.all_distinct(mark => mark.digit)
    invariant every mark in marks { spots[..done].has(mark.spot) }
    invariant every i in 0..done {
      if symbols.at(spots[i]) is :mark(digit) { notation.is_marked_by(marks, digit, spots[i]) }
    }

    if symbols.at(spot) is :mark(digit) and not marks.any(mark => mark.digit == digit) {
      marks.push(Mark { digit, name: names.get(digit) else "Mark {digit}", spot })
    }
  }

  marks.sorted_by(mark => mark.digit)
}

fn find_doubts(typed: Grid<Char>, sketch: Sketch) -> List<Doubt> {
  typed.spots()
    .filter(spot => Symbol.of(typed.at(spot)).terrain() is none and sketch.mark_at(spot) is none)
    .map(spot => Doubt { spot, character: typed.at(spot), read_as: sketch.ground.at(spot) })
}
