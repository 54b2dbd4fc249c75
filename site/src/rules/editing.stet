// Drawing on the map. A brush edits the sketch's text in place, and leaves the rest as it was
// typed.
import ./grid { Spot }
import ./sketch { Digit, Reading, Sketch, characters, naming, row_part }
import ./terrain { Terrain }

pub type Brush = paint(Terrain) | lock | unlock

// Locked cells and marks are passed over, and so is anything off the map.
pub fn brushed(text: Str, reading: Reading, brush: Brush, spots: [Spot]) -> Text {
  edits = spots.filter_map(spot => (spot, try brush_symbol(reading.sketch, brush, spot)))
  rewritten(text, reading, edits)
}

// This is none where the brush has nothing to do.
fn brush_symbol(sketch: Sketch, brush: Brush, spot: Spot) -> Char? {
  if not sketch.ground.has(spot) or sketch.mark_at(spot) is not none { return none }
  (terrain, is_locked) = (sketch.ground.at(spot), sketch.is_locked(spot))
  match brush {
    :paint(chosen) if not is_locked and chosen != terrain => chosen.symbol
    :lock if not is_locked => terrain.locked_symbol
    :unlock if is_locked => terrain.symbol
    else => none
  }
}

pub type MarkRefusal = locked | no_ground | none_left

// Takes away the mark in a cell, or puts the lowest free one there.
pub fn with_mark_toggled(text: Str, reading: Reading, spot: Spot) -> Text fails MarkRefusal {
  sketch = reading.sketch
  terrain = sketch.ground.at(spot)
  if sketch.mark_at(spot) is not none { return rewritten(text, reading, [(spot, terrain.symbol)]) }
  if sketch.is_locked(spot) { fail MarkRefusal.locked }
  if not terrain.is_walkable { fail MarkRefusal.no_ground }
  for digit in 1..=9 {
    if not sketch.marks.any(mark => mark.digit == digit) {
      marked = rewritten(text, reading, [(spot, Char(u8('0') + u8(digit)))])
      return kept_as_row(marked, reading, spot.y)
    }
  }

  fail MarkRefusal.none_left
}

// A digit before an unknown "=" would make the row a line that names a mark, and take it off the
// map. So that cell is written out as the terrain that it was read as.
fn kept_as_row(text: Str, reading: Reading, y: Int) -> Text {
  line = text.lines()[reading.row_lines[y]]
  if naming(line) is none { return text }
  sign = Spot { x: characters(line).find('=') else panic("a naming has its sign"), y }
  rewritten(text, reading, [(sign, reading.sketch.ground.at(sign).symbol)])
}

fn rewritten(text: Str, reading: Reading, edits: [(Spot, Char)]) -> Text {
  if edits.is_empty() { return text }
  var lines = text.lines().map(line => Text(line))
  for (spot, symbol) in edits {
    edit line = lines[reading.row_lines[spot.y]]
    ending = Text(line[row_part(line).size..])
    var cells = characters(row_part(line))
    while cells.size <= spot.x { cells.push(Terrain.water.symbol) }
    cells[spot.x] = symbol
    line = cells.map(cell => "{cell}").join("") + ending
  }

  lines.join("\n") + if text.ends_with("\n") { "\n" } else { "" }
}

// The cells that a brush passes through, joined at their sides so that a quick stroke has no gaps.
pub fn stroke_between(from: Spot, to: Spot) -> List<Spot> {
  (across, down) = ((to.x - from.x).abs(), (to.y - from.y).abs())
  var spots: List<Spot> = [from], here = from
  while here != to {
    (gone_across, gone_down) = ((here.x - from.x).abs(), (here.y - from.y).abs())
    if (2 * gone_across + 1) * down < (2 * gone_down + 1) * across {
      here.x += (to.x - from.x).clamp(-1, 1)
    } else {
      here.y += (to.y - from.y).clamp(-1, 1)
    }

    spots.push(here)
  }

  spots
}

// The square that a brush of this width covers.
pub fn dab(middle: Spot, width: Int) -> List<Spot> {
  corner = middle.moved(-((width - 1) / 2), -((width - 1) / 2))
  List.filled_by(width * width, i => corner.moved(i % width, i / width))
}
