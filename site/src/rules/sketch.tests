import ./chance { Seed }
import ./helpers { levels_of, rows_of, scribble, sketch_of }
import ./plain { PlainMark, plain_sketch }

test "each terrain has a symbol and some other spellings" {
  expect rows_of(sketch_of("~.*^ wsfr ~.t# ~.T#").ground) == "~.*^ ~.*^ ~.*^ ~.*^"
}

test "a terrain's capital locks its cell" {
  sketch = sketch_of("WSFR wsTr")
  expect rows_of(sketch.ground) == "~.*^ ~.*^"
  expect sketch.locks.rows == [[true, true, true, true], [false, false, false, false]]
}

test "the symbols that the page writes read back" (terrain: Terrain) {
  expect Symbol.of(terrain.symbol) == :plain(terrain)
  expect Symbol.of(terrain.locked_symbol) == :locked(terrain)
}

test "spaces, short rows and blank rows inside the map are water" {
  reading = read_sketch("\r\n  \r\n ..  \r\n\r\n.***\r\n\r\n")
  expect rows_of(reading.sketch.ground) == "~~~~~ ~..~~ ~~~~~ .***~"
  expect reading.row_lines == [1, 2, 3, 4]
  expect reading.short_rows == 3 and reading.margin == Margin { columns: 1, rows: 1 }
}

test "tabs are left out at the very end of a line, and nowhere else" {
  reading = read_sketch("\t\n. \t\t\n.\t \n\t\n")
  expect rows_of(reading.sketch.ground) == ".~~ .~~" and reading.row_lines == [1, 2]
  expect reading.doubts.map(doubt => doubt.spot) == [Spot { x: 1, y: 1 }]
}

test "a vertical tab at the end of a row is an unknown character, and no margin" {
  reading = read_sketch("1 \u{b}")
  expect reading.doubts.size == 1 and reading.margin == Margin { columns: 0, rows: 0 }
}

test "spaces alone are a sea" {
  reading = read_sketch("   \n\n \n1 = Camp\n")
  expect rows_of(reading.sketch.ground) == "~~~ ~~~ ~~~"
  expect reading.margin == Margin { columns: 3, rows: 3 }
}

test "a digit marks a location on the ground beside it, and a line can name it" {
  sketch = read_sketch("2 = Båthus\n*2*~1\n\n3 = Nowhere\n1 =").sketch
  expect rows_of(sketch.ground) == "***~."
  expect sketch.marks == [
    Mark { digit: 1, name: "Mark 1", spot: Spot { x: 4, y: 0 } },
    Mark { digit: 2, name: "Båthus", spot: Spot { x: 1, y: 0 } },
  ]
}

test "an unknown character or a repeated mark is a doubt" {
  expect read_sketch("^ö^1\n^^.1").doubts == [
    Doubt { spot: Spot { x: 1, y: 0 }, character: 'ö', read_as: :rock },
    Doubt { spot: Spot { x: 3, y: 1 }, character: '1', read_as: :sand },
  ]
}

test "a sketch with no rows, or too many cells along a side, is refused" {
  expect read_sketch("\t\n1 = Camp \n") fails :empty
  expect read_sketch(".".repeat(129)) fails :too_large(129, 1, Margin { columns: 0, rows: 0 })
  expect read_sketch(".\n".repeat(129)) fails :too_large(1, 129, Margin { columns: 0, rows: 0 })
  expect read_sketch(".\n".repeat(128) + "  ") fails :too_large(2, 129, Margin {
    columns: 1,
    rows: 1,
  })

  expect read_sketch("{".".repeat(128)}\n".repeat(128)).sketch.ground.height == 128
}

test "any text is read or refused, and its marks can be stood on" (text: Text) {
  reading = read_sketch(text) catch _ { return }
  expect reading.sketch.marks.all(mark => reading.sketch.ground.at(mark.spot).is_walkable)
}

// The claims leave out the guesses, the names and the doubts, which this checks along with the
// rest.
fn expect_plain_reading(rows: [Text]) {
  reading = read_sketch("7 = Seven\r\n\r\n{rows.join("\r\n")}\r\n 9=Nine \r\n")
  (sketch, plain) = (reading.sketch, plain_sketch(rows))
  expect levels_of(sketch.ground) == plain.levels
  expect sketch.locks.rows == plain.locks
  expect sketch.marks.map(mark => PlainMark { digit: mark.digit, x: mark.spot.x, y: mark.spot.y })
    == plain.marks
  for mark in sketch.marks {
    expect mark.name == match mark.digit {
      7 => "Seven"
      9 => "Nine"
      else => "Mark {mark.digit}"
    }
  }

  var doubts = List<(Int, Int, Int)>()
  for y, row in rows {
    for x, byte in row.bytes {
      if byte is '?' | '0'..='9' and plain.marks.all(mark => (mark.x, mark.y) != (x, y)) {
        doubts.push((x, y, plain.levels[y][x]))
      }
    }
  }

  expect reading.doubts.map(doubt => (doubt.spot.x, doubt.spot.y, Int(doubt.read_as))) == doubts
}

type SmallSide = Int where 1 <= it <= 8

test "a scribble is read as a plain model reads it" (
  seed: Seed,
  width: SmallSide,
  height: SmallSide,
) {
  expect_plain_reading(scribble(seed, width, height, "W~w  S.sF*ftTR^r#??01279"))
}

test "a scribble of the largest size, with marks all over it, is read as a plain model reads it" {
  (width, height) = each((128, 128), (128, 3), (3, 128))
  expect_plain_reading(scribble(1, width, height, "W~w  S.sF*ftTR^r#??0", mark_count: 9))
}

// Up to six ragged lines, which are mostly of what can't be seen.
fn ragged_lines(seed: Seed) -> List<Text> {
  scribble(seed, 8, 6, "      \t\t.*F1=_v")
    .map(row => {
      length = row.bytes.sum(byte => Int(byte)) % 8
      row.first_bytes(max(length - 1, 0)).replace("_", "\u{a0}").replace("v", "\u{b}")
    })[..1 + seed % 6]
}

fn sketch_in(lines: [Text]) -> Sketch? {
  (read_sketch(lines.join("\n")) catch _ { return none }).sketch
}

test "a sketch is the same when each space in its rows is replaced by ~" (seed: Seed) {
  lines = ragged_lines(seed)
  typed = lines.map(line => if naming(line) is none { line.replace(" ", "~") } else { line })
  expect sketch_in(lines) == sketch_in(typed)
}

// A blank line can still have a space before a no-break one. As a tab, that doesn't make it a row.
fn without_unseen_spaces(line: Str) -> Text {
  if line.is_blank() { line.trim_end().replace(" ", "\t") } else { line.trim_end() }
}

test "the margin is what the map would lose without the spaces that can't be seen" (seed: Seed) {
  lines = ragged_lines(seed)
  reading = read_sketch(lines.join("\n")) catch :empty { return }
  ground = reading.sketch.ground
  left = sketch_in(lines.map(line => without_unseen_spaces(line)))?.ground
  expect reading.margin == Margin {
    columns: ground.width - (left?.width else 0),
    rows: ground.height - (left?.height else 0),
  }
}
