import ./convert { Settings, convert }
import ./helpers { sketch_of }
import ./kit { Kit }

fn converted(rows: Str) -> Conversion { convert(sketch_of(rows), Kit.starter(), Settings {}) }

test "missing art is grouped by tile, with the most needed first, and slivers are apart" {
  conversion = converted("RRWFFWFFFWSW")
  expect missing_art(conversion)
      .map(need => (Int(need.tile.code()), need.spots.map(spot => spot.x)))
    == [(40, [3, 6]), (130, [4, 8]), (195, [1])]
  expect slivers_left(conversion) == [Spot { x: 10, y: 0 }]
}

test "a route is measured before the repairs and after them" {
  conversion = converted("1.~.2~~~3. .....~~~..")
  expect routes(conversion)
      .map(route => (route.from.name, route.to.name, route.before.size, route.after.size))
    == [("Mark 1", "Mark 2", 7, 5)]
  expect lone_marks(conversion).map(mark => mark.name) == ["Mark 3"]
}

test "a cell's history has each stage that changed it" {
  conversion = converted("~**** ~^*** ~***F")
  expect history_of(conversion, Spot { x: 1, y: 1 })
    == "Typed as rock. Became forest to remove a speck. Became sand as a band."
  expect history_of(conversion, Spot { x: 4, y: 2 }) == "Locked as forest."
  expect history_of(converted("~~.W ~~.W ~~.W"), Spot { x: 1, y: 1 })
    == "Typed as water. Became sand to mend a sliver."
}

test "a cell that two stages wanted to change is held back once" {
  expect held_back(converted("~~WF**")).map(held => (held.stage, held.spot.x))
    == [(:bands, 3), (:bands, 2)]
}
