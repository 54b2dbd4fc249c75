import ../samples
import ./exports { as_csv }
import ./helpers { converted, digest_of, kit_of, rows_of, scribble, sketch_of, steps_between_marks }
import ./islands { rough_island }
import ./kit { transitions }
import ./report { routes }
import ./sketch { read_sketch }

test "each stage starts from the last one's ground, and lists the cells that it changed" {
  sketch = sketch_of("~****~^~~.W ~****~~~~.W ~****~~~~.W")
  conversion = convert(sketch, Kit.starter(), Settings {})
  expect conversion.outcomes.map(outcome => Text(rows_of(outcome.ground).first_bytes(11)))
    == ["~****~^~~.~", "~****~~~~.~", "~.**.~~~~.~", "~.**.~~~..~"]
  expect conversion.outcomes.map(outcome => outcome.changed.size) == [0, 1, 6, 3]
  expect conversion.flagged() == []
}

test "a stage that's switched off changes nothing" {
  sketch = sketch_of("~~~~~ ~*~~~ ~~~~~")
  conversion = convert(sketch, Kit.starter(), Settings { skipped: Set.of(Stage.all) })
  expect conversion.ground == sketch.ground and conversion.flagged() == [Spot { x: 1, y: 1 }]
}

test "with bands switched off, a forest's coast stays where it was typed" {
  sketch = sketch_of("~~~~**** ~~~~****")
  conversion = convert(sketch, Kit.starter(), Settings { skipped: Set.of([Stage.bands]) })
  expect rows_of(conversion.ground) == "~~~~**** ~~~~****"
  expect conversion.flagged() == [Spot { x: 4, y: 0 }, Spot { x: 4, y: 1 }]
}

test "with bands switched off, a map with no specks and no thin ground is left as it was typed" (
  seed: Seed,
  kit_bits: u8,
) {
  rows =
    scribble(seed, 5, 4, "~.*^").map(row => row.bytes.map(it => "{Char(it)}".repeat(2)).join(""))
  sketch = sketch_of(rows.flat_map(row => [row, row]).join(" "))
  settings = Settings { seed, skipped: Set.of([Stage.bands]) }
  expect rows_of(convert(sketch, kit_of(kit_bits), settings).ground) == rows_of(sketch.ground)
}

test "with bands switched off, no repair brings in a terrain that wasn't typed" (
  seed: Seed,
  kit_bits: u8,
  pair: [Terrain; 2],
) {
  sketch = sketch_of(scribble(seed, 8, 8, "{pair[0].symbol}{pair[1].symbol}").join(" "))
  ground =
    convert(sketch, kit_of(kit_bits), Settings { seed, skipped: Set.of([Stage.bands]) }).ground
  expect ground.rows.all(row => row.all(terrain => pair.has(terrain)))
}

test "a made-up island is mended in full, and is then left alone" {
  seed = each(0..20)
  settings = Settings { seed, skipped: Set.of([Stage.specks]) }
  first = convert(read_sketch(rough_island(seed, 48, 32)).sketch, Kit.starter(), settings)
  expect first.flagged() == []
  expect converted(rows_of(first.ground), settings: settings).ground == first.ground
}

test "even a scribble is mended in full, if nothing in it is locked or marked" {
  seed = each(0..20)
  sketch = sketch_of(scribble(seed, 20, 20, "~.*^").join(" "))
  expect convert(sketch, Kit.starter(), Settings { seed }).flagged() == []
}

test "a bridge between two marks is kept and flagged, though there's a long way round" {
  sketch =
    sketch_of("...1........... ............... WWW.WWWWWWWWW.. ............... ...2...........")
  conversion = convert(sketch, Kit.starter(), Settings {})
  expect steps_between_marks(sketch, conversion.ground) == 4
  expect conversion.flagged().has(Spot { x: 3, y: 2 })
}

test "a narrow route through rock stays as short, though nothing is locked" {
  sketch = sketch_of("^1**^*^ **^*2^* *^^^*^^ ******* *^^*^^^ ^*****^")
  expect steps_between_marks(sketch, convert(sketch, Kit.starter(), Settings {}).ground) == 4
}

test "Granholmen keeps its two flags and its routes" {
  conversion = convert(read_sketch(samples.granholmen).sketch, Kit.starter(), Settings {})
  expect conversion.flagged().size == 2
  expect routes(conversion).map(route => route.after.size - 1) == [17, 41]
}

test "of two specks between two marks, one goes and the other is held back" {
  settings = Settings { skipped: Set.of([Stage.bands, Stage.slivers]) }
  conversion = converted("1..^..^..2 ...^..^...", settings: settings)
  expect rows_of(conversion.ground) == "......^... ......^..."
  expect conversion.outcome(:specks).changed.size == 2
  expect conversion.outcome(:specks).holdups.map(holdup => holdup.spot) == [Spot { x: 6, y: 0 }]
}

test "the tiles don't depend on the order in which art was ticked or stages switched off" (
  settings: Settings,
) {
  sketch = sketch_of(scribble(settings.seed, 9, 9, "~~..**^^WF", mark_count: 3).join(" "))
  var skipped = List<Stage>()
  for stage in settings.skipped { skipped.push(stage) }
  reordered = Settings { ..settings, skipped: Set.of(skipped.reversed()) }
  expect convert(sketch, Kit.of(transitions[..4], looks: 3), settings).tiles
    == convert(sketch, Kit.of(transitions[..4].reversed(), looks: 3), reordered).tiles
}

test "the seed reaches each stage that has ties to settle" {
  (rows, stage) = each(("*** *^. ...", Stage.specks), ("~~.~~ ~~.~~ ~~.~~", Stage.slivers))
  grounds = List.filled_by(20, seed => {
    rows_of(converted(rows, settings: Settings { seed }).outcome(stage).ground)
  })

  expect Set.of(grounds).size == 2
}

// A studio that kept a sketch and a seed expects its tiles back. So a change to these digests
// should be one that's meant, and that they're told of.
fn csv_digest(text: Str, seed: Seed) -> Text {
  conversion = convert(read_sketch(text).sketch, Kit.starter(), Settings { seed })
  digest_of(as_csv(conversion))
}

test csv_digest {
  samples.granholmen, 4_294_967_295 => "652c306a9dd3"
  samples.the_pass, 1               => "ffb4a3cd5cb6"
  samples.napkin, 2                 => "8afa533926c5"
  scribble(5, 24, 24, "~~..**^^WF", mark_count: 9).join("\n"), 3 => "74749b61e551"
}
