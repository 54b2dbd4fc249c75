// Lets a test write a map as its rows with spaces between them, as in "~~~ ~.~ ~~~".
import ./chance { Seed, roll }
import ./grid { Grid, Spot }
import ./sketch { Sketch, read_sketch }
import ./terrain { Terrain }

pub fn sketch_of(rows: Str) -> Sketch {
  reading = read_sketch(rows.replace(" ", "\n")) catch _ {
    panic("the test's sketch is unreadable")
  }

  reading.sketch
}

pub fn rows_of(ground: Grid<Terrain>) -> Text {
  ground.rows.map(row => row.map(terrain => "{terrain.symbol}").join("")).join(" ")
}

// Rows of characters at random, with a mark in each of the first few places where the dice fall.
pub fn scribble(
  seed: Seed,
  width: Int,
  height: Int,
  characters: Str,
  mark_count: Int = 0,
) -> List<Text> {
  var rows = List.filled_by(height, y => List.filled_by(width, x => {
    "{Char(characters[roll(seed, Spot { x, y }, characters.size, draw: 7)])}"
  }))

  for digit in 1..=mark_count {
    dice = Spot { x: digit, y: -1 }
    rows[roll(seed, dice, height)][roll(seed, dice, width, draw: 1)] = "{digit}"
  }

  rows.map(row => row.join(""))
}
