import ./helpers { sketch_of }

fn steps_between_marks(rows: Str) -> Int? {
  sketch = sketch_of(rows)
  (try find_walk(sketch.ground, sketch.marks[0].spot, sketch.marks[1].spot)).size - 1
}

test "a walk crosses sand and forest" { expect steps_between_marks("1.*2") == 3 }

test "water, rock and a gap between corners all stop a walk" {
  expect steps_between_marks("1~2") is none
  expect steps_between_marks("1^2") is none
  expect steps_between_marks("1~ ~2") is none
}

test "the shorter way round is taken" {
  expect steps_between_marks("..... .^^^. 1^^^2 .^^^. .^^^. .....") == 8
  expect steps_between_marks("..... .^^^. .^^^. 1^^^2 .....") == 6
}

test "a walk from a cell to itself needs ground to stand on" {
  ground = sketch_of(".~").ground
  (sand, water) = (Spot { x: 0, y: 0 }, Spot { x: 1, y: 0 })
  expect find_walk(ground, sand, sand) == [sand]
  expect find_walk(ground, water, water) is none
}
