// What a designer needs to know about a conversion.
import ./convert { Conversion, Stage }
import ./grid { Grid, Spot, in_reading_order }
import ./homes { homes_tell_who_is_joined }
import ./repairs { Holdup, Refusal }
import ./sketch { Mark }
import ./terrain { Terrain }
import ./tile { Tile }
import ./tiling { Flag, Laid }
import ./walking { can_walk, find_walk, is_walk, takes_at_least }

// A tile that hasn't been made, and the cells that are waiting for it.
pub data Need { tile: Tile, spots: List<Spot> }

// A list has no number for a tile that it lacks, so there its corners stand in.
pub fn missing_label(conversion: Conversion, tile: Tile) -> Text {
  if conversion.list is none { "{tile.code()}" } else { tile.symbols() }
}

// These are the cells that have this flag: all of them, no others, and each just once.
pub spec fn are_flagged(spots: [Spot], tiles: Grid<Laid>, flag: Flag) -> Bool {
  in_reading_order(spots) and every spot: Spot { spots.has(spot) == has_flag(tiles, spot, flag) }
}

pub spec fn has_flag(tiles: Grid<Laid>, spot: Spot, flag: Flag) -> Bool {
  tiles.has(spot) and tiles.at(spot).flag == flag
}

// The tiles that are needed most come first.
pub fn missing_art(conversion: Conversion) -> List<Need> {
  spec tiles = conversion.tiles
  claim every spot: Spot {
    if tiles.has(spot) and tiles.at(spot).flag is some(:missing_art(tile)) {
      lists(result, tile, spot)
    }
  }

  claim every need in result { not conversion.kit.has(need.tile) }
  claim every need in result {
    need.spots.size > 0 and are_flagged(need.spots, tiles, :missing_art(need.tile))
  }

  claim result.all_distinct(need => need.tile)
  claim every i in 1..result.size { result[i - 1].spots.size >= result[i].spots.size }

  flagged = conversion.flagged()
  var needs = List<Need>()
  for done, spot in flagged {
    invariant needs.all_distinct(need => need.tile)
    invariant every i in 0..done {
      if tiles.at(flagged[i]).flag is some(:missing_art(tile)) { lists(needs, tile, flagged[i]) }
    }

    invariant every need in needs {
      need.spots.size > 0 and in_reading_order(need.spots) and every listed in need.spots {
        has_flag(tiles, listed, :missing_art(need.tile)) and flagged[..done].has(listed)
      }
    }

    if conversion.tiles.at(spot).flag is some(:missing_art(tile)) {
      add_need(edit needs, tile, spot)
    }
  }

  needs.sorted_by(need => -need.spots.size)
}

spec fn lists(needs: [Need], tile: Tile, spot: Spot) -> Bool {
  any need in needs { need.tile == tile and need.spots.has(spot) }
}

fn add_need(edit needs: List<Need>, tile: Tile, spot: Spot) {
  if needs.find_where(need => need.tile == tile) is some(at) {
    needs[at].spots.push(spot)
  } else {
    needs.push(Need { tile, spots: [spot] })
  }
}

pub fn slivers_left(conversion: Conversion) -> List<Spot> {
  claim are_flagged(result, conversion.tiles, :sliver)

  conversion.flagged().filter(spot => conversion.tiles.at(spot).flag == :sliver)
}

// The shortest walk between two marks, before the repairs and after them.
pub data Route { from: Mark, to: Mark, before: List<Spot>, after: List<Spot> }

// A route to each mark from the first one that it's joined to.
pub fn routes(conversion: Conversion) -> List<Route> {
  spec marks = conversion.sketch.marks
  claim every route in result { is_route(route, conversion) }
  claim every j in 0..marks.size {
    every i in 0..j {
      if are_joined(conversion, i, j) { result.any(route => route.to == marks[j]) }
    }
  }

  claim result.size == range_list(0, marks.size).count(i => conversion.homes[i] != i)

  proof homes_tell_who_is_joined(conversion.sketch, conversion.homes)
  var found = List<Route>()
  for i, to in conversion.sketch.marks {
    if conversion.homes[i] == i { continue }
    from = conversion.sketch.marks[conversion.homes[i]]
    (before, after) = (walk(conversion.sketch.ground, from, to), walk(conversion.ground, from, to))
    found.push(Route { from, to, before, after })
  }

  found
}

// It leads from one of the sketch's marks to a later one, by a shortest walk on both maps.
spec fn is_route(route: Route, conversion: Conversion) -> Bool {
  marks = conversion.sketch.marks
  is_walk(conversion.sketch.ground, route.before, route.from.spot, route.to.spot)
    and is_walk(conversion.ground, route.after, route.from.spot, route.to.spot)
    and takes_at_least(conversion.sketch.ground, route.from.spot, route.to.spot, route.before.size)
    and takes_at_least(conversion.ground, route.from.spot, route.to.spot, route.after.size)
    and any i in 0..marks.size {
      conversion.homes[i] < i and route.from == marks[conversion.homes[i]] and route.to == marks[i]
    }
}

spec fn are_joined(conversion: Conversion, i: Int, j: Int) -> Bool {
  sketch = conversion.sketch
  can_walk(sketch.ground, sketch.marks[j].spot, sketch.marks[i].spot)
}

fn walk(ground: Grid<Terrain>, from: Mark, to: Mark) -> List<Spot> {
  proved require can_walk(ground, from.spot, to.spot)
  claim is_walk(ground, result, from.spot, to.spot)
  claim takes_at_least(ground, from.spot, to.spot, result.size)

  find_walk(ground, from.spot, to.spot) else panic("a conversion keeps its routes")
}

// The marks that the sketch joins to no other.
pub fn lone_marks(conversion: Conversion) -> List<Mark> {
  spec marks = conversion.sketch.marks
  claim result == range_list(0, marks.size).filter(i => is_alone(conversion, i)).map(i => marks[i])

  proof homes_tell_who_is_joined(conversion.sketch, conversion.homes)
  var alone = List<Mark>()
  for i, mark in conversion.sketch.marks {
    invariant alone == range_list(0, i).filter(j => is_alone(conversion, j)).map(j => marks[j])

    if conversion.homes[i] == i and not conversion.homes[i + 1..].has(i) { alone.push(mark) }
  }

  alone
}

spec fn is_alone(conversion: Conversion, i: Int) -> Bool {
  size = conversion.sketch.marks.size
  0 <= i < size and every j in 0..size { j == i or not are_joined(conversion, i, j) }
}

pub data HeldBack { stage: Stage, spot: Spot, refusal: Refusal }

// The repairs that were refused, with each cell listed for the first stage that wanted it.
pub fn held_back(conversion: Conversion) -> List<HeldBack> {
  claim every outcome in conversion.outcomes {
    every holdup in outcome.holdups { result.any(held => held.spot == holdup.spot) }
  }

  claim result.all_distinct(held => held.spot)
  claim every held in result {
    conversion.outcome(held.stage).holdups.has(Holdup { spot: held.spot, refusal: held.refusal })
  }

  var seen = Set<Spot>(), found = List<HeldBack>()
  for outcome in conversion.outcomes {
    for holdup in outcome.holdups {
      if seen.has(holdup.spot) { continue }
      seen.add(holdup.spot)
      found.push(HeldBack { stage: outcome.stage, spot: holdup.spot, refusal: holdup.refusal })
    }
  }

  found
}

// What happened to a cell, as in "Typed as forest. Became sand as a band."
pub fn history_of(conversion: Conversion, spot: Spot) -> Text {
  var terrain = conversion.sketch.ground.at(spot)
  var story =
    "{if conversion.sketch.is_locked(spot) { "Locked" } else { "Typed" }} as {terrain.name}."
  for outcome in conversion.outcomes {
    if outcome.ground.at(spot) == terrain { continue }
    terrain = outcome.ground.at(spot)
    story.add(" Became {terrain.name} {reason(outcome.stage)}.")
  }

  story
}

table reason(stage: Stage) -> Str {
  :border  => "to keep sea at the border"
  :specks  => "to remove a speck"
  :bands   => "as a band"
  :slivers => "to mend a sliver"
}
