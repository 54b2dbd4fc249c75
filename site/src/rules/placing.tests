import ./convert { Settings, Stage, convert_with_list }
import ./helpers { converted_with_list, list_of, scribble, scribbled_list, shore_list, sketch_of }

fn placed(rows: Str, list: Str, settings: Settings = Settings {}) -> List<Look> {
  converted_with_list(rows, list, settings: settings).placed.rows.flatten()
}

fn percent_with(looks: [Look], number: Int) -> F64 {
  100.0 * F64(looks.count(look => look.number == number)) / F64(looks.size)
}

const four_seas = shore_list + "4 = ~~~~ turns\n5 = ~~~~\n9 = ~~~~\n"

fn open_sea() -> Text { "{"~".repeat(128)} ".repeat(128) }

test "the looks of a tile are picked about evenly, by the seed" {
  sea = placed(open_sea(), four_seas)
  for number in [0, 4, 5, 9] { expect 20.0 <= percent_with(sea, number) <= 30.0 }
  expect sea.all(look => look.turn == :unturned)
  expect placed(open_sea(), four_seas, settings: Settings { seed: 2 }) != sea
}

test "a new look takes its share of the cells, and leaves the others" {
  (before, after) = (placed(open_sea(), four_seas), placed(open_sea(), four_seas + "7 = ~~~~"))
  expect 15.0 <= percent_with(after, 7) <= 25.0
  for i, look in after { expect look.number == 7 or look == before[i] }
}

test "an edge has many looks too, and so has the stand-in for a flagged cell" {
  list = shore_list + "20 = ..~~ turns\n21 = ....\n"
  settings = Settings { skipped: Set.of(Stage.all) }
  edge = placed("..~ ".repeat(40), list, settings: settings).chunks(3).list().map(row => row[1])
  expect Set.of(edge)
    == Set.of([Look { number: 10, turn: :quarter }, Look { number: 20, turn: :three_quarters }])
  sliver = placed("~.~ ".repeat(40), list, settings: settings).chunks(3).list().map(row => row[1])
  expect Set.of(sliver.map(look => Int(look.number))) == Set.of([1, 21])
}

fn scribbled_rows(seed: Seed) -> Text {
  scribble(seed, 8, 8, "~~~....**^WF", mark_count: 3).join(" ")
}

test "the order of the lines makes no difference" (settings: Settings) {
  (rows, lines) = (scribbled_rows(settings.seed), scribbled_list(settings.seed, 60))
  expect placed(rows, lines.join("\n"), settings: settings)
    == placed(rows, each(lines.reversed(), lines.sorted()).join("\n"), settings: settings)
}

test "a line that makes no new tile changes only the cells that then take its number" (
  settings: Settings,
  may_turn: Bool,
) {
  (rows, text) = (scribbled_rows(settings.seed), scribbled_list(settings.seed, 60).join("\n"))
  before = converted_with_list(rows, text, settings: settings)
  for spot in before.tiles.spots()[20..24] {
    turns = if may_turn { "turns" } else { "" }
    list = list_of("5001 = {before.tiles.at(spot).tile().symbols()} {turns}\n{text}")
    if list.kit != before.kit { continue }
    after = convert_with_list(sketch_of(rows), list, settings).placed
    expect after.spots()
      .all(it => after.at(it).number == 5001 or after.at(it) == before.placed.at(it))
  }
}

// A studio expects a seed's tiles back, so a change here should be one that's meant. These were
// worked out in Python.
test "a seed's picks stay the same" {
  expect placed("~~~~~~ ~~~~~~", four_seas).map(look => Int(look.number))
    == [0, 9, 9, 5, 4, 5, 4, 0, 4, 0, 0, 9]
}
