import json
import ./chance { Seed }
import ./convert { Settings, Stage }
import ./exports { as_json }
import ./helpers { Thickness, converted, crooked_wall, rows_of, sketch_of }
import ./plain { Cell, GameFile, steps_from }

test rock_at_passes_in {
  "1.^^ ..^^ ^^.. ^^.2"                 => [(2, 1), (1, 2)]
  "^^.1 ^^.. ..~~ 2.~~"                 => [(1, 1)]
  "1.~~ ..~~ ~~.. ~~.2"                 => []
  "1.^^ ..^^ ^^.. ^^.."                 => []
  "1.^^~2 ..^^~. ^^..~. ^^..~."         => [(2, 1), (1, 2)]
  "1.... ..^.. .^... ..... ~~~~~ 2...." => []
}

fn rock_at_passes_in(rows: Str) -> List<(Int, Int)> {
  rock_at_passes(Worksite(sketch_of(rows))).keys().map(spot => (spot.x, spot.y))
}

test "rock at a pass keeps its flag for missing art" {
  settings = Settings { skipped: Set.of(Stage.all) }
  tiles = converted("1.^^ ..^^ ^^.. ^^.2", settings: settings).tiles
  expect tiles.at(Spot { x: 2, y: 1 }).flag is some(:missing_art(_))
}

// Whether rock is joined side to side from the first row to the last.
fn has_solid_wall(ground: Grid<Terrain>) -> Bool {
  rock = ground.rows.map(row => row.map(terrain => if terrain == :rock { 1 } else { 0 }))
  List
    .filled_by(ground.width, x => steps_from(rock, x, 0))
    .any(reached => reached.any((cell, _) => cell.1 == ground.height - 1))
}

const wall_in_sand = "...^^^^^... ...^^^^^... 1....^^^..2 ...^^^^^... ...^^^..... ...^^^....."
const locked_gap = "**RRFF** **RRFF2* *1FFRR** **FFRR**"

fn unlocked(rows: Str) -> Text { rows.replace("R", "^").replace("F", "*") }

test "a wall between marks ends up solid, whether its gaps were typed or a band would cut them" {
  rows = each(
    wall_in_sand,
    "^******* *^****1* **^***** ***^**** ****^*** *****^** *2****^* *******^",
    unlocked(locked_gap),
  )
  conversion = converted(rows, settings: Settings { seed: each(1..=20) })
  expect has_solid_wall(conversion.ground) and conversion.flagged() == []
}

test "any crooked wall between marks ends up solid, if it has room" (
  seed: Seed,
  thickness: Thickness,
) {
  rows = crooked_wall(seed, 12, each(".", "*"), each("^", "R"), thickness)
  conversion = converted(rows.join(" "), settings: Settings { seed })
  expect has_solid_wall(conversion.ground) and conversion.flagged() == []

  // A thicker one is solid as it's typed, and its bands keep it so, in case Slivers is off.
  if thickness > 1 { expect has_solid_wall(conversion.outcome(:bands).ground) }
}

test "a gap that locks keep open, or that Slivers isn't there to close, is flagged as too thin" {
  (rows, skipped) =
    each((Text(locked_gap), Set<Stage>()), (unlocked(locked_gap), Set.of([Stage.slivers])))
  conversion = converted(rows, settings: Settings { skipped })
  expect conversion.ground == conversion.sketch.ground
  expect conversion.flagged() == [Spot { x: 3, y: 1 }, Spot { x: 4, y: 2 }]
  expect json.decode<GameFile>(as_json(conversion)).slivers
    == [Cell { column: 4, row: 2 }, Cell { column: 5, row: 3 }]
}

test "a crooked wall in sand gets its bands and stays solid, by these changes and no others" {
  conversion = converted(wall_in_sand)
  expect rows_of(conversion.ground)
    == "...*^^^*... ...**^^*... ....*^^*... ...**^^*... ...*^^^*... ...*^^^*..."
  expect conversion.outcome(:bands).changed.size == 17
  expect conversion.outcome(:slivers).changed.size == 5
  expect conversion.flagged() == []
}
