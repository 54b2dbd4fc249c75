import ./helpers { sketch_of }

test "a lone rock in the sea isn't given an island of bands to stand on" {
  ground = sketch_of("~~~~~~~ ~~~~~~~ ~~~~~~~ ~~~^~~~ ~~~~~~~ ~~~~~~~ ~~~~~~~").ground
  var planner = Planner(ground, Kit.starter(), Bands(Kit.starter()), 1)
  spot = Spot { x: 3, y: 3 }
  expect planner.plans_for(Territories(ground, []), spot) == [[Change { spot, terrain: :water }]]
  expect planner.ground == ground
}
