// What the text of a sketch says, in README.md's terms, for the claims on `read_sketch`. None of
// this runs, and it mustn't call the reader's helpers, or a slip in one would change both.
import ./grid { Spot, is_read_before }
import ./sketch { Mark, Sketch }
import ./terrain { Terrain }

// The sketch is what these lines say, and `rows` are the ones that hold its cells.
pub spec fn is_typed_in(sketch: Sketch, lines: [Str], rows: [Size]) -> Bool {
  are_rows(lines, rows)
    and has_size(lines, rows, sketch.ground.width, sketch.ground.height)
    and has_typed_cells(sketch, lines, rows)
    and has_typed_marks(sketch, lines, rows)
}

// The lines that are the map's rows, counted from 0.
pub spec fn are_rows(lines: [Str], rows: [Size]) -> Bool {
  rows.strictly_sorted((a, b) => a < b)
    and every line: Size { rows.has(line) == is_row(lines, line) }
}

// An empty line is only a row if the map has cells both above and below it.
spec fn is_row(lines: [Str], line: Int) -> Bool {
  may_be_row(lines, line) and any below in line..lines.size { has_cells(lines[below]) }
}

pub spec fn may_be_row(lines: [Str], line: Int) -> Bool {
  0 <= line < lines.size
    and not names_a_mark(lines[line])
    and any above in 0..line + 1 { has_cells(lines[above]) }
}

// A space is a cell, even with nothing else on its line.
pub spec fn has_cells(line: Str) -> Bool {
  (line.has(' ') or not line.is_blank()) and not names_a_mark(line)
}

pub spec fn names_a_mark(line: Str) -> Bool {
  (before, after) = line.cut('=')
  after is not none and before.trim().size == 1 and '1' <= before.trim()[0] <= '9'
}

// A row's characters, as their code points. Only tabs and breaks at its very end are left out.
pub spec fn cells_of(line: Str) -> List<Int> { utf8_chars(line.trim_end_chars(tabs_and_breaks)) }

const tabs_and_breaks = ascii_set([9, 10, 12, 13])

// So a map that has a row is at least one cell wide.
pub proof fn no_cells_is_blank(line: Str) {
  claim if cells_of(line).size == 0 { line.is_blank() and not line.has(' ') }

  if line.trim_end_chars(tabs_and_breaks).size == 0 { tabs_are_blank(line) }
}

proof fn tabs_are_blank(bytes: [u8]) {
  require every byte in bytes { 9 <= byte <= 13 }
  claim every point in utf8_chars(bytes) { is_blank_char(point) }

  if bytes.size > 0 { tabs_are_blank(bytes[1..]) }
}

// Past the end of a short row, this is a space.
pub spec fn typed_at(lines: [Str], rows: [Size], spot: Spot) -> Int {
  if not (0 <= spot.y < rows.size and rows[spot.y] < lines.size) { return ' ' }
  cells_of(lines[rows[spot.y]]).get(spot.x) else ' '
}

pub spec fn is_lock(typed: Int) -> Bool {
  typed == 'W' or typed == 'S' or typed == 'F' or typed == 'R'
}

// This is none for a mark or an unknown character, whose terrain is guessed from its neighbors.
pub spec fn terrain_of(typed: Int) -> Terrain? {
  if typed == 'W' or typed == 'w' or typed == '~' or typed == ' ' { return :water }
  if typed == 'S' or typed == 's' or typed == '.' { return :sand }
  if typed == 'F' or typed == 'f' or typed == '*' or typed == 't' or typed == 'T' { return :forest }
  if typed == 'R' or typed == 'r' or typed == '^' or typed == '#' { return :rock }
  none
}

// The map is as high as there are rows, and as wide as the longest.
pub spec fn has_size(lines: [Str], rows: [Size], width: Int, height: Int) -> Bool {
  height == rows.size
    and (every row in rows { row < lines.size and cells_of(lines[row]).size <= width })
    and (any row in rows { cells_of(lines[row]).size == width })
}

pub spec fn is_too_large(lines: [Str], width: Int, height: Int) -> Bool {
  (width > 128 or height > 128) and any rows: List<Size> {
    are_rows(lines, rows) and has_size(lines, rows, width, height)
  }
}

pub spec fn has_typed_cells(sketch: Sketch, lines: [Str], rows: [Size]) -> Bool {
  every spot: Spot {
    if sketch.ground.has(spot) {
      typed = typed_at(lines, rows, spot)
      sketch.is_locked(spot) == is_lock(typed)
        and (terrain_of(typed) is none or terrain_of(typed) == sketch.ground.at(spot))
    }
  }
}

// Each digit that's on the map has one mark, where it's first typed.
pub spec fn has_typed_marks(sketch: Sketch, lines: [Str], rows: [Size]) -> Bool {
  sketch.marks.strictly_sorted((a, b) => a.digit < b.digit)
    and (every mark in sketch.marks { typed_at(lines, rows, mark.spot) == '0' + mark.digit })
    and every spot: Spot {
      typed = typed_at(lines, rows, spot)
      if sketch.ground.has(spot) and '1' <= typed <= '9' {
        is_marked_by(sketch.marks, typed - '0', spot)
      }
    }
}

// This digit's mark is at the spot, or else comes before it.
pub spec fn is_marked_by(marks: [Mark], digit: Int, spot: Spot) -> Bool {
  any mark in marks { mark.digit == digit and not is_read_before(spot, mark.spot) }
}
