import ./chance { Seed }
import ./helpers { largest_rows, scribble }
import ./sketch { read_sketch }

fn at(x: Int, y: Int) -> Spot { Spot { x, y } }

fn brush_all(text: Str, brush: Brush) -> Text {
  brushed(text, read_sketch(text), brush, dab(at(1, 1), 9))
}

fn toggled(text: Str, spot: Spot) -> Text { with_mark_toggled(text, read_sketch(text), spot) }

test "a brush changes its own cells, and leaves the other spellings and lines" {
  text = "\n1 = Camp\nöwT#\ns\n"
  expect brushed(text, read_sketch(text), :paint(:sand), [at(2, 0), at(3, 1)])
    == "\n1 = Camp\nöw.#\ns~~.\n"
}

test "a brush past a row's end leaves its tabs at the end" {
  text = ". \t\n...."
  expect brushed(text, read_sketch(text), :paint(:rock), [at(3, 0)]) == ". ~^\t\n...."
}

test "paint passes over locks and marks, and locks come and go" {
  expect brush_all("~S1*", :paint(:rock)) == "^S1^"
  expect brush_all("~S1*", :lock) == "WS1F"
  expect brush_all("wS1F", :unlock) == "w.1*"
}

test "a mark takes the lowest free digit, and a second press takes it away" {
  expect toggled("1.*3", at(1, 0)) == "12*3"
  expect toggled("*1*", at(1, 0)) == "***"
}

test "a mark before an equals sign doesn't turn its row into a name" {
  expect toggled(".=SS", at(0, 0)) == "1.SS"
  expect toggled("~~~~~\n . =F", at(1, 1)) == "~~~~~\n 1 ~F"
  expect toggled("..=S", at(0, 0)) == "1.=S"
}

test "a mark needs free ground, and a digit" {
  expect toggled("S", at(0, 0)) fails :locked
  expect toggled("~", at(0, 0)) fails :no_ground
  expect toggled("123456789.", at(9, 0)) fails :none_left
}

// A brush works on the text, where no claim protects the locks and the marks.
fn expect_only_its_cells_change(text: Str, brush: Brush, spots: [Spot]) {
  reading = read_sketch(text)
  (before, after) = (reading.sketch, read_sketch(brushed(text, reading, brush, spots)).sketch)
  expect after.marks == before.marks
  expect (after.ground.width, after.ground.height) == (before.ground.width, before.ground.height)
  for spot in before.ground.spots() {
    if before.mark_at(spot) is not none { continue }
    (terrain, is_locked) = (before.ground.at(spot), before.is_locked(spot))
    expect (after.ground.at(spot), after.is_locked(spot)) == match brush {
      _ if not spots.has(spot) => (terrain, is_locked)
      :paint(chosen) => (if is_locked { terrain } else { chosen }, is_locked)
      :lock => (terrain, true)
      :unlock => (terrain, false)
    }
  }
}

type Near = Int where -1 <= it <= 6

test "a brush changes only its own cells, and never a locked one's terrain" (
  seed: Seed,
  brush: Brush,
  x: Near,
  y: Near,
) {
  rows = scribble(seed, 6, 5, "W~wS.sF*ftTR^r#", mark_count: 3)
  expect_only_its_cells_change("\n1 = Camp\n{rows.join("\n")}\n", brush, dab(at(x, y), 3))
}

test "a brush changes only its own cells among short rows that end in spaces and tabs" (
  seed: Seed,
  brush: Brush,
  x: Near,
  y: Near,
) {
  endings = scribble(seed, 2, 5, " \t").map(ending => ending.replace("\t ", "\t\t"))
  rows = List.filled_by(5, i => ".* F".first_bytes((seed + i) % 5) + endings[i])
  expect_only_its_cells_change("......\n{rows.join("\n")}", brush, dab(at(x, y), 2))
}

test "a brush changes only its own cells in the far corner of the largest map" {
  brush = each(Brush.paint(:rock), Brush.lock, Brush.unlock)
  expect_only_its_cells_change(largest_rows(3).join("\n"), brush, dab(at(125, 125), 4))
}

test "a new mark leaves the locks and the other marks where they were" (seed: Seed) {
  text = scribble(seed, 4, 4, "..**WSFR=?", mark_count: 2).join("\n")
  before = read_sketch(text).sketch
  for spot in before.ground.spots().filter(spot => before.mark_at(spot) is none) {
    marked = toggled(text, spot) catch _ { continue }
    after = read_sketch(marked).sketch
    expect after.locks == before.locks and after.mark_at(spot) is not none
    expect after.marks.filter(mark => mark.spot != spot) == before.marks
  }
}

test "a stroke goes from end to end by the fewest steps" (x: i8, y: i8) {
  spots = stroke_between(at(3, -2), at(3 + Int(x), Int(y) - 2))
  expect spots.size == Int(x).abs() + Int(y).abs() + 1
  expect spots.last() == at(3 + Int(x), Int(y) - 2)
}

test "a stroke keeps near its line, and a dab is a square" {
  expect stroke_between(at(0, 0), at(2, 1)) == [at(0, 0), at(1, 0), at(1, 1), at(2, 1)]
  expect dab(at(5, 5), 2) == [at(5, 5), at(6, 5), at(5, 6), at(6, 6)]
  expect dab(at(5, 5), 3)[0] == at(4, 4)
}
