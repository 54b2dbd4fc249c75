// The files that a game and its artists are given. In all of them, columns and rows count from 1.
import json { Json }
import ./convert { Conversion }
import ./grid { Spot }
import ./report { missing_art, slivers_left }

fn numbers_of(conversion: Conversion) -> List<List<Int>> {
  conversion.tiles.rows.map(row => row.map(laid => Int(laid.number)))
}

pub fn as_csv(conversion: Conversion) -> Text {
  numbers_of(conversion).map(row => row.map(number => "{number}").join(",") + "\n").join("")
}

data Place is Json { column: Int, row: Int }
data NamedPlace is Json { name: Text, column: Int, row: Int }
data MissingTile is Json { number: Int, name: Text, cells: List<Place> }

fn place_of(spot: Spot) -> Place { Place { column: spot.x + 1, row: spot.y + 1 } }

// Each row of the map is on a line of its own, so that two exports are easy to compare.
pub fn as_json(conversion: Conversion) -> Text {
  marks = conversion.sketch.marks.map(mark => {
    NamedPlace { name: mark.name, column: mark.spot.x + 1, row: mark.spot.y + 1 }
  })

  missing = missing_art(conversion).map(need => {
    MissingTile {
      number: need.tile.code(),
      name: need.tile.name(),
      cells: need.spots.map(place_of),
    }
  })

  """
    \{
      "width": {conversion.tiles.width},
      "height": {conversion.tiles.height},
      "seed": {conversion.seed},
      "marks": {item_to_a_line(marks)},
      "missing_art": {item_to_a_line(missing)},
      "slivers": {item_to_a_line(slivers_left(conversion).map(place_of))},
      "tiles": {item_to_a_line(numbers_of(conversion))}
    }

    """
}

fn item_to_a_line<T: Json>(items: [T]) -> Text {
  if items.is_empty() { return "[]" }
  "[\n{items.map(item => "    " + json.encode(item)).join(",\n")}\n  ]"
}

// A list to hand to the artists.
pub fn as_art_list(conversion: Conversion) -> Text {
  (needs, slivers) = (missing_art(conversion), slivers_left(conversion))
  var text = if needs.is_empty() {
    "No art is missing.\n"
  } else {
    "Missing art: {needs.size.with_noun("tile", "tiles")}\n"
  }

  for need in needs {
    text.add("\nTile {need.tile.code()}: {need.tile.name()}\n{listed(need.spots)}")
  }

  if not slivers.is_empty() { text.add("\nToo thin for any tile:\n{listed(slivers)}") }
  text
}

fn listed(spots: [Spot]) -> Text { spots.map(spot => "  {spot.label()}\n").join("") }
