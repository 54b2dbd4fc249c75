// Lets a test write a map as its rows with spaces between them, as in "~~~ ~.~ ~~~".
import ./grid { Grid }
import ./sketch { Sketch, read_sketch }
import ./terrain { Terrain }

pub fn sketch_of(rows: Str) -> Sketch {
  reading = read_sketch(rows.replace(" ", "\n")) catch _ {
    panic("the test's sketch is unreadable")
  }

  reading.sketch
}

pub fn rows_of(ground: Grid<Terrain>) -> Text {
  ground.rows.map(row => row.map(terrain => "{terrain.symbol}").join("")).join(" ")
}
