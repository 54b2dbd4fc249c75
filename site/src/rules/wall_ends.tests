import ./convert { Conversion, Settings, convert }
import ./helpers {
  Thickness, converted, crooked_wall, rows_of, sketch_of, steps_between_marks, walled_island,
}
import ./kit { Kit, junctions }
import ./walking { find_walk }

fn are_apart_at_each_stage(conversion: Conversion) -> Bool {
  conversion.outcomes.all(outcome => steps_between_marks(conversion.sketch, outcome.ground) is none)
}

test "bands open no way around a locked wall that ends at unlocked water" {
  sea = "~~~~~~~~~~ ".repeat(3)
  sketch = sketch_of("{sea}~.1.RR.2.~ ~...RR...~ {sea}")
  expect are_apart_at_each_stage(convert(sketch, Kit.starter(), Settings {}))
}

test "a wall from coast to coast keeps two marks apart" {
  conversion = converted(walled_island)
  expect are_apart_at_each_stage(conversion)
  for outcome in conversion.outcomes {
    expect outcome.ground.rows[6][7..10] == [:rock, :rock, :rock]
  }
}

test "a locked wall from coast to coast keeps two marks apart, and all of it stays" {
  conversion = converted(walled_island.replace("^", "R"))
  expect are_apart_at_each_stage(conversion)
  expect conversion.ground.rows[3..10].all(row => row[7..10] == [:rock, :rock, :rock])
}

test "a locked barrier from border to border keeps two marks apart" (settings: Settings) {
  water = "~~~~WW~~~~ ".repeat(3)
  sketch = sketch_of("{water}~.1.RR.2.~ ~...RR...~ {water}")
  ground = convert(sketch, Kit.starter(), settings).ground
  expect find_walk(ground, sketch.marks[0].spot, sketch.marks[1].spot) is none
}

fn keeps_all_sea(conversion: Conversion) -> Bool {
  conversion.ground.spots().all(spot => {
    conversion.sketch.ground.at(spot) != :water or conversion.ground.at(spot) == :water
  })
}

fn has_flagged_rock(conversion: Conversion, y: Int) -> Bool {
  conversion.flagged().any(spot => spot.y == y and conversion.ground.at(spot) == :rock)
}

test "the sea stays at the ends of a wall between marks, and they're flagged" {
  sketch = sketch_of(walled_island.replace("^", each("^", "R")))
  var kit = Kit.starter()
  kit.set_made(junctions, each(false, true))
  conversion = convert(sketch, kit, Settings { seed: each(1..=5) })
  expect keeps_all_sea(conversion)
  expect conversion.ground.rows[6][7..10] == [:rock, :rock, :rock]
  expect has_flagged_rock(conversion, 3) and has_flagged_rock(conversion, 9)
}

test "no stage takes any sea from an island that a crooked wall divides" (
  settings: Settings,
  thickness: Thickness,
  has_junctions: Bool,
) {
  sea = List.filled(4, "~".repeat(34))
  land = crooked_wall(settings.seed, 8, each(".", "*"), each("^", "R"), thickness)
  rows = sea + land.map(row => "~~~~{row}~~~~") + sea
  var kit = Kit.starter()
  kit.set_made(junctions, has_junctions)
  conversion = converted(rows.join(" "), kit: kit, settings: settings)
  expect keeps_all_sea(conversion)
  if has_junctions { return }

  // With bands off, Slivers may trim a thin end back, and then the new end is flagged.
  rock = conversion.ground.spots().filter(spot => conversion.ground.at(spot) == :rock)
  ends = if settings.runs(:bands) { [4, 11] } else { [rock[0].y, rock[rock.size - 1].y] }
  expect ends.all(y => has_flagged_rock(conversion, y))
}

test "a wall with a mark on only one side gets its beaches" {
  conversion = converted(walled_island.replace("2", "*"))
  expect conversion.outcome(:bands).changed.size == 12
  expect conversion.flagged() == [] and conversion.outcomes.all(outcome => outcome.holdups == [])
}

test "a locked rock in open water gets a ring of forest and a ring of sand" {
  sea = "~~~~~~~~ ".repeat(3)
  conversion = converted("{sea}~~~RR~~~ ~~~RR~~~ {sea}")
  expect rows_of(conversion.ground)
    == "~~~~~~~~ ~......~ ~.****.~ ~.*^^*.~ ~.*^^*.~ ~.****.~ ~......~ ~~~~~~~~"
  expect conversion.flagged() == []
}

// Land that runs from side to side and is four rows high, with sea to its north and south.
fn between_seas(row: Str) -> Conversion {
  sea = "{"~".repeat(row.size)} ".repeat(3)
  unmarked = "{row.replace("1", ".").replace("2", ".")} "
  converted("{sea}{unmarked}{row} {unmarked.repeat(2)}{sea}")
}

fn north_shore(row: Str) -> Text { rows_of(between_seas(row).ground).split(' ').list()[2] }

// Only the walls between marks go without a beach.
test north_shore {
  "1...RR....2......RR....." => "~~~~~~~~~~~~~~~.****.~~~"
  "1...RR...........RR....2" => "~~~~~~~~~~~~~~~~~~~~~~~~"
  "1...^^...........RR....2" => "~~~~~~~~~~~~~~~~~~~~~~~~"
  "1.2.RR.................." => "~~.****.~~~~~~~~~~~~~~~~"
}

test "a locked wall gets a beach where that leads nowhere new" {
  rows = """
    ~~~~~~~~~~~~~~
    ~~~~~~~~~~~~~~
    ....RRRRRR....
    ....RRRRRR....
    ....RR*2RR....
    .1..RRRRRR....
    ....RRRRRR....
    ..............
    ..............
    """
  conversion = converted(rows)
  expect rows_of(conversion.ground).starts_with("~~..........~~ ~~.********.~~")
  expect conversion.flagged() == []
}

test "a puddle in a wall is removed as a speck" {
  conversion = converted("**^^** **^^** 1*~~*2 **^^** **^^**")
  expect rows_of(conversion.ground) == "**^^** **^^** **^^** **^^** **^^**"
}
