import ./sketch { read_sketch }

fn at(x: Int, y: Int) -> Spot { Spot { x, y } }

fn brush_all(text: Str, brush: Brush) -> Text {
  brushed(text, read_sketch(text), brush, dab(at(1, 1), 9))
}

fn toggled(text: Str, spot: Spot) -> Text { with_mark_toggled(text, read_sketch(text), spot) }

test "a brush changes its own cells, and leaves the other spellings and lines" {
  text = "\n1 = Camp\nöwT#\ns\n"
  expect brushed(text, read_sketch(text), :paint(:sand), [at(2, 0), at(3, 1)])
    == "\n1 = Camp\nöw.#\ns~~.\n"
}

test "paint passes over locks and marks, and locks come and go" {
  expect brush_all("~S1*", :paint(:rock)) == "^S1^"
  expect brush_all("~S1*", :lock) == "WS1F"
  expect brush_all("wS1F", :unlock) == "w.1*"
}

test "a mark takes the lowest free digit, and a second press takes it away" {
  expect toggled("1.*3", at(1, 0)) == "12*3"
  expect toggled("*1*", at(1, 0)) == "***"
}

test "a mark needs free ground, and a digit" {
  expect toggled("S", at(0, 0)) fails :locked
  expect toggled("~", at(0, 0)) fails :no_ground
  expect toggled("123456789.", at(9, 0)) fails :none_left
}

test "a stroke goes from end to end by the fewest steps" (x: i8, y: i8) {
  spots = stroke_between(at(3, -2), at(3 + Int(x), Int(y) - 2))
  expect spots.size == Int(x).abs() + Int(y).abs() + 1
  expect spots.last() == at(3 + Int(x), Int(y) - 2)
}

test "a stroke keeps near its line, and a dab is a square" {
  expect stroke_between(at(0, 0), at(2, 1)) == [at(0, 0), at(1, 0), at(1, 1), at(2, 1)]
  expect dab(at(5, 5), 2) == [at(5, 5), at(6, 5), at(5, 6), at(6, 6)]
  expect dab(at(5, 5), 3)[0] == at(4, 4)
}
