import ./helpers { sketch_of }

test "a lone rock in the sea isn't given an island of bands to stand on" {
  site = Worksite(sketch_of("~~~~~~~ ~~~~~~~ ~~~~~~~ ~~~^~~~ ~~~~~~~ ~~~~~~~ ~~~~~~~"))
  var planner = Planner(site.ground, Kit.starter(), Bands(Kit.starter()), 1)
  spot = Spot { x: 3, y: 3 }
  expect planner.plans_for(site, spot) == [[Change { spot, terrain: :water }]]
  expect planner.draft == site.ground
}
