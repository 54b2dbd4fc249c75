import ./convert { Settings, Stage, convert }
import ./helpers { converted, rows_of, sketch_of }
import ./kit { Kit }

test rock_at_passes_in {
  "1.^^ ..^^ ^^.. ^^.2"                 => [(2, 1), (1, 2)]
  "^^.1 ^^.. ..~~ 2.~~"                 => [(1, 1)]
  "1.~~ ..~~ ~~.. ~~.2"                 => []
  "1.^^ ..^^ ^^.. ^^.."                 => []
  "1.^^~2 ..^^~. ^^..~. ^^..~."         => [(2, 1), (1, 2)]
  "1.... ..^.. .^... ..... ~~~~~ 2...." => []
}

fn rock_at_passes_in(rows: Str) -> List<(Int, Int)> {
  rock_at_passes(Worksite(sketch_of(rows))).keys().map(spot => (spot.x, spot.y))
}

test "rock at a pass keeps its flag for missing art" {
  settings = Settings { skipped: Set.of(Stage.all) }
  tiles = converted("1.^^ ..^^ ^^.. ^^.2", settings: settings).tiles
  expect tiles.at(Spot { x: 2, y: 1 }).flag is some(:missing_art(_))
}

test "a crooked wall in sand gets its bands and stays solid, by these changes and no others" {
  sketch = sketch_of("...^^^^^... ...^^^^^... 1....^^^..2 ...^^^^^... ...^^^..... ...^^^.....")
  conversion = convert(sketch, Kit.starter(), Settings {})
  expect rows_of(conversion.ground)
    == "...*^^^*... ...**^^*... ....*^^*... ...**^^*... ...*^^^*... ...*^^^*..."
  expect conversion.outcome(:bands).changed.size == 17
  expect conversion.outcome(:slivers).changed.size == 5
  expect conversion.flagged() == []
}
