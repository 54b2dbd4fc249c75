import json
import ../samples
import ./exports { as_csv, as_json }
import ./helpers {
  converted, crooked_wall, digest_of, kit_of, rows_of, scribble, sketch_of, steps_between_marks,
  walled_island,
}
import ./islands { rough_island }
import ./kit { junctions, transitions }
import ./plain { Cell, GameFile, steps_from }
import ./report { routes }
import ./sketch { read_sketch }
import ./walking { find_walk }

test "each stage starts from the last one's ground, and lists the cells that it changed" {
  sketch = sketch_of("~****~^~~.W ~****~~~~.W ~****~~~~.W")
  conversion = convert(sketch, Kit.starter(), Settings {})
  expect conversion.outcomes.map(outcome => Text(rows_of(outcome.ground).first_bytes(11)))
    == ["~****~^~~.~", "~****~~~~.~", "~.**.~~~~.~", "~.**.~~~..~"]
  expect conversion.outcomes.map(outcome => outcome.changed.size) == [0, 1, 6, 3]
  expect conversion.flagged() == []
}

test "a stage that's switched off changes nothing" {
  sketch = sketch_of("~~~~~ ~*~~~ ~~~~~")
  conversion = convert(sketch, Kit.starter(), Settings { skipped: Set.of(Stage.all) })
  expect conversion.ground == sketch.ground and conversion.flagged() == [Spot { x: 1, y: 1 }]
}

test "with bands switched off, a forest's coast stays where it was typed" {
  sketch = sketch_of("~~~~**** ~~~~****")
  conversion = convert(sketch, Kit.starter(), Settings { skipped: Set.of([Stage.bands]) })
  expect rows_of(conversion.ground) == "~~~~**** ~~~~****"
  expect conversion.flagged() == [Spot { x: 4, y: 0 }, Spot { x: 4, y: 1 }]
}

test "with bands switched off, a map with no specks and no thin ground is left as it was typed" (
  seed: Seed,
  kit_bits: u8,
) {
  rows =
    scribble(seed, 5, 4, "~.*^").map(row => row.bytes.map(it => "{Char(it)}".repeat(2)).join(""))
  sketch = sketch_of(rows.flat_map(row => [row, row]).join(" "))
  settings = Settings { seed, skipped: Set.of([Stage.bands]) }
  expect rows_of(convert(sketch, kit_of(kit_bits), settings).ground) == rows_of(sketch.ground)
}

test "with bands switched off, no repair brings in a terrain that wasn't typed" (
  seed: Seed,
  kit_bits: u8,
  pair: [Terrain; 2],
) {
  sketch = sketch_of(scribble(seed, 8, 8, "{pair[0].symbol}{pair[1].symbol}").join(" "))
  ground =
    convert(sketch, kit_of(kit_bits), Settings { seed, skipped: Set.of([Stage.bands]) }).ground
  expect ground.rows.all(row => row.all(terrain => pair.has(terrain)))
}

test "a made-up island is mended in full, and is then left alone" {
  seed = each(0..20)
  settings = Settings { seed, skipped: Set.of([Stage.specks]) }
  first = convert(read_sketch(rough_island(seed, 48, 32)).sketch, Kit.starter(), settings)
  expect first.flagged() == []
  expect converted(rows_of(first.ground), settings: settings).ground == first.ground
}

test "even a scribble is mended in full, if nothing in it is locked or marked" {
  seed = each(0..20)
  sketch = sketch_of(scribble(seed, 20, 20, "~.*^").join(" "))
  expect convert(sketch, Kit.starter(), Settings { seed }).flagged() == []
}

test "a bridge between two marks is kept and flagged, though there's a long way round" {
  sketch =
    sketch_of("...1........... ............... WWW.WWWWWWWWW.. ............... ...2...........")
  conversion = convert(sketch, Kit.starter(), Settings {})
  expect steps_between_marks(sketch, conversion.ground) == 4
  expect conversion.flagged().has(Spot { x: 3, y: 2 })
}

test "nor is a pass walled up, where nothing is locked" {
  sketch = sketch_of("^1**^*^ **^*2^* *^^^*^^ ******* *^^*^^^ ^*****^")
  expect steps_between_marks(sketch, convert(sketch, Kit.starter(), Settings {}).ground) == 4
}

fn are_apart_at_each_stage(conversion: Conversion) -> Bool {
  conversion.outcomes.all(outcome => steps_between_marks(conversion.sketch, outcome.ground) is none)
}

test "bands open no way around a locked wall that ends at unlocked water" {
  sea = "~~~~~~~~~~ ".repeat(3)
  sketch = sketch_of("{sea}~.1.RR.2.~ ~...RR...~ {sea}")
  expect are_apart_at_each_stage(convert(sketch, Kit.starter(), Settings {}))
}

test "a wall from coast to coast keeps two marks apart" {
  conversion = converted(walled_island)
  expect are_apart_at_each_stage(conversion)
  for outcome in conversion.outcomes {
    expect outcome.ground.rows[6][7..10] == [:rock, :rock, :rock]
  }
}

test "so does a locked one, all of which stays" {
  conversion = converted(walled_island.replace("^", "R"))
  expect are_apart_at_each_stage(conversion)
  expect conversion.ground.rows[3..10].all(row => row[7..10] == [:rock, :rock, :rock])
}

fn keeps_all_sea(conversion: Conversion) -> Bool {
  conversion.ground.spots().all(spot => {
    conversion.sketch.ground.at(spot) != :water or conversion.ground.at(spot) == :water
  })
}

fn has_flagged_rock(conversion: Conversion, y: Int) -> Bool {
  conversion.flagged().any(spot => spot.y == y and conversion.ground.at(spot) == :rock)
}

test "the sea stays at such a wall's ends, which are flagged" {
  sketch = sketch_of(walled_island.replace("^", each("^", "R")))
  var kit = Kit.starter()
  kit.set_made(junctions, each(false, true))
  conversion = convert(sketch, kit, Settings { seed: each(1..=5) })
  expect keeps_all_sea(conversion)
  expect conversion.ground.rows[6][7..10] == [:rock, :rock, :rock]
  expect has_flagged_rock(conversion, 3) and has_flagged_rock(conversion, 9)
}

type Thickness = Int where 1 <= it <= 4

test "no stage takes any sea from an island that a crooked wall divides" (
  settings: Settings,
  thickness: Thickness,
  has_junctions: Bool,
) {
  sea = List.filled(4, "~".repeat(34))
  land = crooked_wall(settings.seed, 8, each(".", "*"), each("^", "R"), thickness)
  rows = sea + land.map(row => "~~~~{row}~~~~") + sea
  var kit = Kit.starter()
  kit.set_made(junctions, has_junctions)
  conversion = converted(rows.join(" "), kit: kit, settings: settings)
  expect keeps_all_sea(conversion)
  if has_junctions { return }

  // With bands off, Slivers may trim a thin end back, and then the new end is flagged.
  rock = conversion.ground.spots().filter(spot => conversion.ground.at(spot) == :rock)
  ends = if settings.runs(:bands) { [4, 11] } else { [rock[0].y, rock[rock.size - 1].y] }
  expect ends.all(y => has_flagged_rock(conversion, y))
}

test "a locked rock in open water gets a ring of forest and a ring of sand" {
  sea = "~~~~~~~~ ".repeat(3)
  conversion = converted("{sea}~~~RR~~~ ~~~RR~~~ {sea}")
  expect rows_of(conversion.ground)
    == "~~~~~~~~ ~......~ ~.****.~ ~.*^^*.~ ~.*^^*.~ ~.****.~ ~......~ ~~~~~~~~"
  expect conversion.flagged() == []
}

test "Granholmen keeps its two flags and its routes" {
  conversion = convert(read_sketch(samples.granholmen).sketch, Kit.starter(), Settings {})
  expect conversion.flagged().size == 2
  expect routes(conversion).map(route => route.after.size - 1) == [17, 41]
}

test "with a mark on only one side, the wall gets its beaches" {
  conversion = converted(walled_island.replace("2", "*"))
  expect conversion.outcome(:bands).changed.size == 12
  expect conversion.flagged() == [] and conversion.outcomes.all(outcome => outcome.holdups == [])
}

test "of two specks between two marks, one goes and the other is held back" {
  settings = Settings { skipped: Set.of([Stage.bands, Stage.slivers]) }
  conversion = converted("1..^..^..2 ...^..^...", settings: settings)
  expect rows_of(conversion.ground) == "......^... ......^..."
  expect conversion.outcome(:specks).changed.size == 2
  expect conversion.outcome(:specks).holdups.map(holdup => holdup.spot) == [Spot { x: 6, y: 0 }]
}

test "a locked barrier from border to border keeps two marks apart" (settings: Settings) {
  water = "~~~~WW~~~~ ".repeat(3)
  sketch = sketch_of("{water}~.1.RR.2.~ ~...RR...~ {water}")
  ground = convert(sketch, Kit.starter(), settings).ground
  expect find_walk(ground, sketch.marks[0].spot, sketch.marks[1].spot) is none
}

// Whether rock is joined side to side from the first row to the last.
fn has_solid_wall(ground: Grid<Terrain>) -> Bool {
  rock = ground.rows.map(row => row.map(terrain => if terrain == :rock { 1 } else { 0 }))
  List
    .filled_by(ground.width, x => steps_from(rock, x, 0))
    .any(reached => reached.any((cell, _) => cell.1 == ground.height - 1))
}

const locked_gap = "**RRFF** **RRFF2* *1FFRR** **FFRR**"

fn unlocked(rows: Str) -> Text { rows.replace("R", "^").replace("F", "*") }

test "a wall between marks ends up solid, whether its gaps were typed or a band would cut them" {
  rows = each(
    "...^^^^^... ...^^^^^... 1....^^^..2 ...^^^^^... ...^^^..... ...^^^.....",
    "^******* *^****1* **^***** ***^**** ****^*** *****^** *2****^* *******^",
    unlocked(locked_gap),
  )
  conversion = converted(rows, settings: Settings { seed: each(1..=20) })
  expect has_solid_wall(conversion.ground) and conversion.flagged() == []
}

test "so does any crooked wall that has room" (seed: Seed, thickness: Thickness) {
  rows = crooked_wall(seed, 12, each(".", "*"), each("^", "R"), thickness)
  conversion = converted(rows.join(" "), settings: Settings { seed })
  expect has_solid_wall(conversion.ground) and conversion.flagged() == []

  // A thicker one is solid as it's typed, and its bands keep it so, in case Slivers is off.
  if thickness > 1 { expect has_solid_wall(conversion.outcome(:bands).ground) }
}

test "a gap that locks keep open, or that Slivers isn't there to close, is flagged as too thin" {
  (rows, skipped) =
    each((Text(locked_gap), Set<Stage>()), (unlocked(locked_gap), Set.of([Stage.slivers])))
  conversion = converted(rows, settings: Settings { skipped })
  expect conversion.ground == conversion.sketch.ground
  expect conversion.flagged() == [Spot { x: 3, y: 1 }, Spot { x: 4, y: 2 }]
  expect json.decode<GameFile>(as_json(conversion)).slivers
    == [Cell { column: 4, row: 2 }, Cell { column: 5, row: 3 }]
}

test "the tiles don't depend on the order in which art was ticked or stages switched off" (
  settings: Settings,
) {
  sketch = sketch_of(scribble(settings.seed, 9, 9, "~~..**^^WF", mark_count: 3).join(" "))
  var skipped = List<Stage>()
  for stage in settings.skipped { skipped.push(stage) }
  reordered = Settings { ..settings, skipped: Set.of(skipped.reversed()) }
  expect convert(sketch, Kit.of(transitions[..4], looks: 3), settings).tiles
    == convert(sketch, Kit.of(transitions[..4].reversed(), looks: 3), reordered).tiles
}

test "the seed reaches each stage that has ties to settle" {
  (rows, stage) = each(("*** *^. ...", Stage.specks), ("~~.~~ ~~.~~ ~~.~~", Stage.slivers))
  grounds = List.filled_by(20, seed => {
    rows_of(converted(rows, settings: Settings { seed }).outcome(stage).ground)
  })

  expect Set.of(grounds).size == 2
}

// A studio that kept a sketch and a seed expects its tiles back. So a change to these digests
// should be one that's meant, and that they're told of.
fn csv_digest(text: Str, seed: Seed) -> Text {
  conversion = convert(read_sketch(text).sketch, Kit.starter(), Settings { seed })
  digest_of(as_csv(conversion))
}

test csv_digest {
  samples.granholmen, 4_294_967_295 => "652c306a9dd3"
  samples.the_pass, 1               => "ffb4a3cd5cb6"
  samples.napkin, 2                 => "8afa533926c5"
  scribble(5, 24, 24, "~~..**^^WF", mark_count: 9).join("\n"), 3 => "74749b61e551"
}
