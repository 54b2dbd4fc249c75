import ./convert { Conversion }
import ./helpers { converted, rows_of }

// Land that runs from side to side and is four rows high, with sea to its north and south.
fn between_seas(row: Str) -> Conversion {
  sea = "{"~".repeat(row.size)} ".repeat(3)
  unmarked = "{row.replace("1", ".").replace("2", ".")} "
  converted("{sea}{unmarked}{row} {unmarked.repeat(2)}{sea}")
}

fn north_shore(row: Str) -> Text { rows_of(between_seas(row).ground).split(' ').list()[2] }

// Only the walls between marks go without a beach.
test north_shore {
  "1...RR....2......RR....." => "~~~~~~~~~~~~~~~.****.~~~"
  "1...RR...........RR....2" => "~~~~~~~~~~~~~~~~~~~~~~~~"
  "1...^^...........RR....2" => "~~~~~~~~~~~~~~~~~~~~~~~~"
  "1.2.RR.................." => "~~.****.~~~~~~~~~~~~~~~~"
}

test "a locked wall gets a beach where that leads nowhere new" {
  rows = """
    ~~~~~~~~~~~~~~
    ~~~~~~~~~~~~~~
    ....RRRRRR....
    ....RRRRRR....
    ....RR*2RR....
    .1..RRRRRR....
    ....RRRRRR....
    ..............
    ..............
    """
  conversion = converted(rows)
  expect rows_of(conversion.ground).starts_with("~~..........~~ ~~.********.~~")
  expect conversion.flagged() == []
}

test "a puddle in a wall is removed as a speck" {
  conversion = converted("**^^** **^^** 1*~~*2 **^^** **^^**")
  expect rows_of(conversion.ground) == "**^^** **^^** **^^** **^^** **^^**"
}
