// What the tests share. They write a map as its rows with spaces between them, as in "~~~ ~.~ ~~~".
import codec
import sha256
import ./chance { Seed, roll }
import ./convert { Conversion, Settings, Stage, convert, convert_with_list, run_stage }
import ./grid { Grid, Spot }
import ./islands { rough_island }
import ./kit { Kit, transitions }
import ./repairs { Holdup }
import ./sketch { Sketch, read_sketch }
import ./specks { SpeckSize }
import ./terrain { Terrain }
import ./tile_list { TileList, read_tile_list }
import ./walking { find_walk }
import ./worksite { Worksite }

pub fn sketch_of(rows: Str) -> Sketch {
  reading = read_sketch(rows.replace(" ", "\n")) catch _ {
    panic("the test's sketch is unreadable")
  }

  reading.sketch
}

pub fn rows_of(ground: Grid<Terrain>) -> Text {
  ground.rows.map(row => row.map(terrain => "{terrain.symbol}").join("")).join(" ")
}

// The ground as the plain models know it.
pub fn levels_of(ground: Grid<Terrain>) -> List<List<Int>> {
  ground.rows.map(row => row.map(terrain => Int(terrain)))
}

pub fn digest_of(text: Str) -> Text { codec.hex(sha256.sha256(text)[..6]) }

// The fewest steps between the sketch's first two marks, on this ground.
pub fn steps_between_marks(sketch: Sketch, ground: Grid<Terrain>) -> Int? {
  (try find_walk(ground, sketch.marks[0].spot, sketch.marks[1].spot)).size - 1
}

// The starter tile set with one look for each plain tile, so that the seed doesn't pick any.
pub const one_look = Kit.of(transitions[..3])

// Each of the low six bits ticks a transition.
pub fn kit_of(bits: u8) -> Kit {
  Kit.of(List.filled_by(6, i => i).filter(i => (bits >> i) & 1 == 1).map(i => transitions[i]))
}

pub fn converted(
  rows: Str,
  kit: Kit = Kit.starter(),
  settings: Settings = Settings {},
) -> Conversion {
  convert(sketch_of(rows), kit, settings)
}

pub fn converted_with_list(rows: Str, list: Str, settings: Settings = Settings {}) -> Conversion {
  convert_with_list(sketch_of(rows), list_of(list), settings)
}

// Runs one stage by itself, and returns the rows that it leaves and the repairs that it held back.
pub fn after_stage(
  stage: Stage,
  rows: Str,
  kit: Kit = Kit.starter(),
  seed: Seed = 1,
  speck_size: SpeckSize = 2,
  sea_at_border: Bool = false,
) -> (Text, List<Holdup>) {
  var site = Worksite(sketch_of(rows), sea_at_border: sea_at_border)
  outcome = run_stage(stage, edit site, kit, Settings { seed, speck_size, sea_at_border })
  (rows_of(outcome.ground), outcome.holdups)
}

// The plain tiles, and a shore of sand that may be turned. It has eight lines.
pub const shore_list: Str = """
  0 = ~~~~
  1 = ....
  2 = ****
  3 = ^^^^

  10 = ~~.. turns   # shore
  11 = ~~.~ turns
  12 = ~... turns

  """

pub fn list_of(text: Str) -> TileList {
  list = read_tile_list(text) catch _ { panic("the test's list is refused") }
  list else panic("the test's list has no tiles")
}

pub const small_island = "~~~~~ ~...~ ~...~ ~...~ ~~~~~"

// Two marks, with a wall of rock from coast to coast between them.
pub const walled_island: Str = """
  ~~~~~~~~~~~~~~~~~
  ~~~~~~~~~~~~~~~~~
  ~~~~~~~~~~~~~~~~~
  ~~.....^^^.....~~
  ~~.****^^^****.~~
  ~~.****^^^****.~~
  ~~.*1**^^^**2*.~~
  ~~.****^^^****.~~
  ~~.****^^^****.~~
  ~~.....^^^.....~~
  ~~~~~~~~~~~~~~~~~
  ~~~~~~~~~~~~~~~~~
  ~~~~~~~~~~~~~~~~~
  """

pub type Thickness = Int where 1 <= it <= 4

// Ground that's 26 cells wide, with a mark near each side, and between them a wall from the first
// row to the last. Each of its rows is up to a cell from the one before.
pub fn crooked_wall(seed: Seed, height: Int, ground: Str, rock: Str, thickness: Int) -> List<Text> {
  var rows = List<Text>(), west = 10
  for y in 0..height {
    west = (west + roll(seed, Spot { x: -1, y }, 3) - 1).clamp(6, 14)
    (first, last) = if y == height / 2 { ("1", "2") } else { (ground, ground) }
    east = 22 - west - thickness
    rows.push(
      "{ground}{first}{ground.repeat(west)}{rock.repeat(thickness)}{ground.repeat(east)}{last}{ground}"
    )
  }

  rows
}

// An island with spaces for its sea. They're written as "_" here, so that they can be seen.
pub fn island_in_spaces() -> Text {
  rows = """
    ____________
    ____________
    ____****____
    __********__
    __********__
    __********__
    __********__
    ____****____
    ____________
    ____________
    """
  rows.replace("_", " ")
}

// Rows of characters at random, with a mark in each of the first few places where the dice fall.
pub fn scribble(
  seed: Seed,
  width: Int,
  height: Int,
  characters: Str,
  mark_count: Int = 0,
) -> List<Text> {
  var rows = List.filled_by(height, y => List.filled_by(width, x => {
    "{Char(characters[roll(seed, Spot { x, y }, characters.size, draw: 7)])}"
  }))

  for digit in 1..=mark_count {
    dice = Spot { x: digit, y: -1 }
    rows[roll(seed, dice, height)][roll(seed, dice, width, draw: 1)] = "{digit}"
  }

  rows.map(row => row.join(""))
}

// The lines of a list that's never refused: the plain tiles, and then others at random, most of
// which have two terrains. Their numbers are even, and in no order.
pub fn scribbled_list(seed: Seed, count: Int) -> List<Text> {
  List.filled_by(4 + count, i => {
    dice = Spot { x: i, y: -3 }
    choices = if i < 4 {
      "~.*^"[i..i + 1]
    } else {
      ["~.", "~.", ".*", "*^", "~*", "~.*^"][roll(seed, dice, 6)]
    }

    symbols = scribble(roll(seed, dice, 1_000_000, draw: 1), 4, 1, choices)[0]
    turns = if roll(seed, dice, 2, draw: 2) == 0 { " turns" } else { "" }
    "{(seed + i * 1237) % 5000 * 2} = {symbols}{turns}"
  })
}

// Without its marks, the repairs would trim this causeway away.
const causeway: List<Text> = ["WWWWWWW", "W8...9W", "WWWWWWW"]

// An island of the largest size, with locked cells strewn all over it, and a causeway in its last
// rows and columns.
pub fn largest_rows(seed: Seed) -> List<Text> {
  island = rough_island(seed, 128, 128)
  strewn = scribble(seed, 128, 128, "WSFR" + "-".repeat(150))
  rows = island.lines()
  List.filled_by(
    128,
    y => List
      .filled_by(128, x => {
        byte = if y >= 125 and x >= 121 {
          causeway[y - 125][x - 121]
        } else if strewn[y][x] != '-' {
          strewn[y][x]
        } else {
          rows[y][x]
        }

        "{Char(byte)}"
      })
      .join(""),
  )
}
