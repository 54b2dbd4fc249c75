import ./helpers { sketch_of, steps_between_marks }

test "a walk crosses sand and forest" {
  sketch = sketch_of("1.*2")
  expect steps_between_marks(sketch, sketch.ground) == 3
}

test "water, rock and a gap between corners all stop a walk" {
  sketch = sketch_of(each("1~2", "1^2", "1~ ~2"))
  expect steps_between_marks(sketch, sketch.ground) is none
}

test "the shorter way round is taken" {
  (rows, steps) =
    each(("..... .^^^. 1^^^2 .^^^. .^^^. .....", 8), ("..... .^^^. .^^^. 1^^^2 .....", 6))
  sketch = sketch_of(rows)
  expect steps_between_marks(sketch, sketch.ground) == steps
}

test "a walk from a cell to itself needs ground to stand on" {
  ground = sketch_of(".~").ground
  (sand, water) = (Spot { x: 0, y: 0 }, Spot { x: 1, y: 0 })
  expect find_walk(ground, sand, sand) == [sand]
  expect find_walk(ground, water, water) is none
}
