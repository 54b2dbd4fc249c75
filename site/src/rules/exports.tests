import ./chance { Seed, roll }
import ./convert { Settings, Stage, convert, convert_with_list }
import ./helpers {
  converted, converted_with_list, digest_of, island_in_spaces, kit_of, largest_rows, list_of,
  one_look, scribble, scribbled_list, shore_list, sketch_of, small_island,
}
import ./kit { Kit }
import ./plain {
  Cell, GameFile, ListedFile, expect_list_kept, expect_rules_kept, expect_sea_kept, plain_looks,
}
import ./sketch { read_sketch }
import ./tile { Code, Looks, Tile }

test "the CSV has a line of numbers for each row" {
  expect as_csv(converted("~~~~ ~..~ ~..~", kit: one_look)) == "0,0,0,0\n0,4,1,0\n0,20,65,0\n"
}

test "the JSON has the numbers, the marks and what's missing" {
  conversion = converted(`WF1FW 1="Bo\"`, kit: one_look, settings: Settings { seed: 7 })
  expect as_json(conversion) == """
    \{
      "width": 5,
      "height": 1,
      "seed": 7,
      "marks": [
        \{"name":"\\"Bo\\\\\\"","column":3,"row":1}
      ],
      "missing_art": [
        \{"number":40,"name":"Forest on water, west edge","cells":[\{"column":2,"row":1}]},
        \{"number":130,"name":"Forest on water, east edge","cells":[\{"column":4,"row":1}]}
      ],
      "slivers": [],
      "tiles": [
        [0,170,170,170,0]
      ]
    }

    """
}

test "an island with spaces for its sea has the JSON that it would have with ~" {
  [spaced, typed] = [island_in_spaces(), island_in_spaces().replace(" ", "~")].map(text => {
    convert(read_sketch(text).sketch, Kit.starter(), Settings {})
  }) else panic("there are two")

  expect (spaced.ground.width, spaced.ground.height) == (12, 10)
  expect spaced.outcome(:bands).changed.size == 24
  expect as_json(spaced) == as_json(typed)
}

test "the JSON lists every sliver, and every cell of a missing tile" {
  text = as_json(converted("FFWSWSW FFWWWWW"))
  expect text.contains(`"cells":[{"column":2,"row":1},{"column":2,"row":2}]`)
  expect text.contains("""
    "slivers": [
        \{"column":4,"row":1},
        \{"column":6,"row":1}
      ],
    """)
}

test "any file reads back from its layout, whatever its marks are named" (file: MapFile) {
  expect json.decode_strict<MapFile>(laid_out(file)) == file
}

test "the art list says where each tile is needed, and where no tile would do" {
  expect as_art_list(converted("...")) == "No art is missing.\n"
  expect as_art_list(converted("FFWSW FFWWW")) == """
    Missing art: 1 tile

    Tile 130: Forest on water, east edge
      column 2, row 1
      column 2, row 2

    Too thin for any tile:
      column 4, row 1

    """
}

// Goes from the typed rows to the three files, and returns the one that the game reads.
fn expect_true_files(rows: [Text], kit: Kit, settings: Settings) -> GameFile {
  conversion = converted(rows.join(" "), kit: kit, settings: settings)
  file = json.decode<GameFile>(as_json(conversion))
  var made = Set<Int>()
  for code in kit.made { made.add(code) }
  expect_rules_kept(rows, made, kit.looks, file)
  if settings.sea_at_border { expect_sea_kept(rows, file) }

  csv_rows =
    as_csv(conversion).lines().map(line => line.split(',').list().filter_map(it => it.to_int()))
  expect csv_rows == file.tiles

  // The artists' list has the same cells as the game's, under the same tiles.
  var lines = List<Text>()
  for missing in file.missing_art {
    lines.push("Tile {missing.number}: {Tile.numbered(missing.number).name()}")
    lines.append(missing.cells.map(cell_line))
  }

  if not file.slivers.is_empty() { lines.push("Too thin for any tile:") }
  lines.append(file.slivers.map(cell_line))
  expect as_art_list(conversion).lines()[1..].filter(line => line != "").map(line => Text(line))
    == lines
  file
}

fn cell_line(cell: Cell) -> Text { "  column {cell.column}, row {cell.row}" }

type SmallSide = Int where 1 <= it <= 10
type Quarters = Int where 0 <= it <= 4

test "a scribble's files keep every rule, with any tiles made and any settings" (
  settings: Settings,
  width: SmallSide,
  height: SmallSide,
  share_made: Quarters,
  looks: Looks,
) {
  rows = scribble(settings.seed, width, height, "~~~....****^^^WSFR?", mark_count: 5)
  codes = List.filled_by(256, code => Code(code))
  made = codes.filter(code => roll(settings.seed, Spot { x: code, y: -2 }, 4) < share_made)
  _ = expect_true_files(rows, Kit { made: Set.of(made), looks }, settings)
}

test "a scribble's files keep every rule, with any transitions ticked" (seed: Seed, kit_bits: u8) {
  rows = scribble(seed, 9, 9, "~~~....****^^^WSFR", mark_count: 5)
  _ = expect_true_files(rows, kit_of(kit_bits), Settings { seed })
}

test "the files of a map with many narrow ways between its marks keep every rule" (seed: Seed) {
  rows = scribble(seed, 12, 12, each("....W", "***^"), mark_count: 9)
  _ = expect_true_files(rows, Kit.starter(), Settings { seed })
}

test "the files of nine islands that fill the largest map, with narrow straits, keep every rule" {
  set_time_limit(120s)
  land = scribble(1, 128, 128, "....**^~FF")
  rows = List.filled_by(
    128,
    y => List
      .filled_by(128, x => {
        if x % 43 == 21 and y % 43 == 21 { return "{y / 43 * 3 + x / 43 + 1}" }
        if x % 43 == 42 or y % 43 == 42 { "~" } else { "{Char(land[y][x])}" }
      })
      .join(""),
  )

  expect expect_true_files(rows, Kit.starter(), Settings {}).marks.size == 9
}

test "the largest map's files keep every rule, with the repairs and without them" {
  set_time_limit(120s)
  skipped = each(Set<Stage>(), Set.of(Stage.all))
  file = expect_true_files(largest_rows(3), Kit.starter(), Settings { skipped })

  // The map is hard enough that a list which was cut short would lose a flag.
  expect file.slivers.size > 50 and file.missing_art.any(missing => missing.cells.size > 1)
  expect file.marks.last() == Cell { column: 127, row: 127 }
}

test "with a list, the files have its numbers, and how each is turned" {
  conversion = converted_with_list(small_island, shore_list)
  csv = """
    0,0,0,0,0
    0,11,10,11r90,0
    0,10r270,1,10r90,0
    0,11r270,10r180,11r180,0
    0,0,0,0,0

    """
  expect as_csv(conversion) == csv and conversion.flagged() == []
  file = json.decode<ListedFile>(as_json(conversion))
  expect file.tiles[3] == [0, 11, 10, 11, 0] and file.turns[3] == [0, 270, 180, 180, 0]
  expect as_csv(converted_with_list(small_island, shore_list + "20 = ..~~"))
    == csv.replace("10r180", "20")
}

test "a tile that a list lacks is known by its corners" {
  conversion = converted_with_list(small_island, shore_list.replace("~~.~ turns", "~~.~"))
  expect as_json(conversion) == """
    \{
      "width": 5,
      "height": 5,
      "seed": 1,
      "marks": [],
      "missing_art": [
        \{"corners":"~~~.","name":"Sand on water, north-east outer corner","cells":[\{"column":4,"row":2}]},
        \{"corners":"~.~~","name":"Sand on water, south-west outer corner","cells":[\{"column":2,"row":4}]},
        \{"corners":".~~~","name":"Sand on water, south-east outer corner","cells":[\{"column":4,"row":4}]}
      ],
      "slivers": [],
      "tiles": [
        [0,0,0,0,0],
        [0,11,10,1,0],
        [0,10,1,10,0],
        [0,1,10,1,0],
        [0,0,0,0,0]
      ],
      "turns": [
        [0,0,0,0,0],
        [0,0,0,0,0],
        [0,270,0,90,0],
        [0,0,180,0,0],
        [0,0,0,0,0]
      ]
    }

    """
  expect as_art_list(conversion).starts_with(
    "Missing art: 3 tiles\n\nTile ~~~.: Sand on water, north-east outer corner\n  column 4, row 2\n"
  )
}

test "the bands and the flags follow what a list makes" {
  forest = "~~~~~~ {"~****~ ".repeat(4)}~~~~~~"
  list = shore_list + "20 = ..** turns\n21 = ..*. turns\n"
  banded = converted_with_list(forest, list)
  expect banded.outcome(:bands).changed.size == 12 and banded.flagged() == []
  expect as_csv(banded).lines()[2] == "0,10r270,21,21r90,10r90,0"

  edged = converted_with_list(forest, list + "30 = ~~** turns")
  expect edged.outcome(:bands).changed == []
  expect edged.flagged().map(spot => (spot.x, spot.y)) == [(1, 1), (4, 1), (1, 4), (4, 4)]
  expect as_csv(edged).lines()[1] == "0,2,30,30,2,0"

  cornered = converted_with_list(forest, list + "30 = ~~** turns\n31 = ~~*~ turns")
  expect cornered.flagged() == [] and as_csv(cornered).lines()[1] == "0,31,30,30,31r90,0"
}

test "a tile that fits by two turns takes the smaller" {
  settings = Settings { skipped: Set.of(Stage.all) }
  expect as_csv(converted_with_list("..~ ... ~..", shore_list + "13=~.~.turns", settings: settings))
    == "1,10r90,0\n10r180,13r90,10\n0,10r270,1\n"
}

test "a list with its lines in reverse gives the same JSON" {
  (sea, list) =
    ("{"~".repeat(128)} ".repeat(128), shore_list + "4 = ~~~~ turns\n5 = ~~~~\n9 = ~~~~")
  expect as_json(
    converted_with_list(sea, list.lines().reversed().map(line => Text(line)).join("\n"))
  ) == as_json(converted_with_list(sea, list))
}

test "with any list, a scribble's files keep every rule, and draw what ticking its tiles would" (
  settings: Settings,
  width: SmallSide,
  height: SmallSide,
  line_count: u8,
) {
  rows = scribble(settings.seed, width, height, "~~~....****^^^WSFR?", mark_count: 5)
  list = scribbled_list(settings.seed, line_count).join("\n")
  conversion = converted_with_list(rows.join(" "), list, settings: settings)
  file = json.decode<ListedFile>(as_json(conversion))
  ticks = Kit {
    made: Set.of(plain_looks(list).keys().filter(code => code % 85 != 0).map(code => Code(code))),
    looks: 1,
  }

  expect expect_list_kept(rows, list, file) == expect_true_files(rows, ticks, settings)

  for y, line in as_csv(conversion).lines() {
    fields = line.split(',').list().map(field => field.cut('r'))
    expect fields.filter_map(field => field.0.to_int()) == file.tiles[y]
    expect fields.filter_map(field => (field.1 else "0").to_int()) == file.turns[y]
  }
}

// The three files of 200 scribbles, with ticks and with a list, and with each set of stages.
fn digest_of_scribbles() -> Text {
  var files = ""
  for seed in 0..200 {
    rows = scribble(seed, 1 + seed % 11, 1 + seed % 7, "~~~....****^^^WSFR", mark_count: seed % 5)
    stages = [Stage.specks, Stage.bands, Stage.slivers]
    skipped = Set.of([0, 1, 2].filter(i => (seed >> i) & 1 == 1).map(i => stages[i]))
    (sketch, settings) = (sketch_of(rows.join(" ")), Settings { seed, skipped })
    list = list_of(scribbled_list(seed, 60).join("\n"))
    for conversion in [
      convert(sketch, Kit.starter(), settings),
      convert_with_list(sketch, list, settings),
    ] {
      files.add(as_json(conversion) + as_csv(conversion) + as_art_list(conversion))
    }
  }

  digest_of(files)
}

test "with no sea at the border, the files of 200 scribbles keep their digest" {
  expect digest_of_scribbles() == "1c0b7bbb0ae7"
}
