import ./convert { Settings }
import ./helpers { converted, levels_of, scribble }
import ./plain { steps_from }

test "missing art is grouped by tile, with the most needed first, and slivers are apart" {
  conversion = converted("RRWFFWFFFWSW")
  expect missing_art(conversion)
      .map(need => (Int(need.tile.code()), need.spots.map(spot => spot.x)))
    == [(40, [3, 6]), (130, [4, 8]), (195, [1])]
  expect slivers_left(conversion) == [Spot { x: 10, y: 0 }]
}

test "a route is measured before the repairs and after them" {
  conversion = converted("1.~.2~~~3. .....~~~..")
  expect routes(conversion)
      .map(route => (route.from.name, route.to.name, route.before.size, route.after.size))
    == [("Mark 1", "Mark 2", 7, 5)]
  expect lone_marks(conversion).map(mark => mark.name) == ["Mark 3"]
}

test "a cell's history has each stage that changed it" {
  conversion = converted("~**** ~^*** ~***F")
  expect history_of(conversion, Spot { x: 1, y: 1 })
    == "Typed as rock. Became forest to remove a speck. Became sand as a band."
  expect history_of(conversion, Spot { x: 4, y: 2 }) == "Locked as forest."
  expect history_of(converted("~~.W ~~.W ~~.W"), Spot { x: 1, y: 1 })
    == "Typed as water. Became sand to mend a sliver."
}

test "a cell that two stages wanted to change is held back once" {
  expect held_back(converted("~~WF**")).map(held => (held.stage, held.spot.x))
    == [(:bands, 3), (:bands, 2)]
}

fn fewest_steps(ground: Grid<Terrain>, route: Route) -> Int? {
  levels = levels_of(ground)
  steps_from(levels, route.from.spot.x, route.from.spot.y).get((route.to.spot.x, route.to.spot.y))
}

test "a listed route is a shortest one, before the repairs and after them" (settings: Settings) {
  rows = scribble(settings.seed, 12, 9, "~....**^W", mark_count: 9)
  conversion = converted(rows.join(" "), settings: settings)
  for route in routes(conversion) {
    expect route.before.size - 1 == fewest_steps(conversion.sketch.ground, route)
    expect route.after.size - 1 == fewest_steps(conversion.ground, route)
  }
}

test "a cell's history goes from what was typed to what's tiled, by the stages that changed it" (
  settings: Settings,
) {
  rows = scribble(settings.seed, 7, 7, "~~..**^^WF")
  conversion = converted(rows.join(" "), settings: settings)
  for spot in conversion.ground.spots() {
    story = history_of(conversion, spot)
    terrains = story.replace(".", "").words().list().filter_map(word => Terrain.from_name(word))
    expect terrains.first() == conversion.sketch.ground.at(spot)
    expect terrains.last() == conversion.ground.at(spot)
    expect story.starts_with("Locked") == "WF".has(rows[spot.y][spot.x])
    expect ["border", "speck", "band", "sliver"].map(word => story.contains(word))
      == conversion.outcomes.map(outcome => outcome.changed.has(spot))
  }
}
