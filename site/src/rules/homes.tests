import ./helpers { sketch_of }

test "each island's first mark is its home" {
  expect find_homes(sketch_of("1.3~2.4")) == [0, 1, 0, 1]
}
