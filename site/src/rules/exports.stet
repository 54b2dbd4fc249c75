// The files that a game and its artists are given. In all of them, columns and rows count from 1.
import json { Json }
import ./convert { Conversion }
import ./grid { Spot }
import ./map_file { MapFile, map_file, tells_all }
import ./report { missing_art, missing_label, slivers_left }
import ./tile_list { Look }

pub fn as_csv(conversion: Conversion) -> Text {
  spec lines = result.parts('\n')
  claim lines.size == conversion.tiles.height + 1 and lines[lines.size - 1] == ""
  claim every y, row in conversion.placed.rows {
    lines[y].parts(',') == row.map(look => csv_field(look))
  }

  conversion.placed.rows.map(row => csv_line(row)).join("\n") + "\n"
}

spec fn csv_field(look: Look) -> [u8] {
  if look.turn.degrees == 0 { return signed_decimal(look.number) }
  signed_decimal(look.number) + ['r'] + signed_decimal(look.turn.degrees)
}

fn csv_line(looks: [Look]) -> Text {
  require looks.size > 0
  claim result.parts(',') == looks.map(look => csv_field(look)) and not result.has('\n')

  looks.map(look => look.label()).join(",")
}

pub fn as_json(conversion: Conversion) -> Text {
  claim any file: MapFile { json.means(result, file) and tells_all(file, conversion) }

  file = map_file(conversion)
  text = laid_out(file)

  // The layout is written by hand and isn't proved, so it's read back before a game can have it.
  if json.try_decode<MapFile>(text) != file { panic("the JSON doesn't read back as the map") }
  text
}

// Each row of the map is on a line of its own, so that two exports are easy to compare.
fn laid_out(file: MapFile) -> Text {
  turns = file.turns.map(rows => ",\n  \"turns\": {item_to_a_line(rows)}") else ""
  """
    \{
      "width": {file.width},
      "height": {file.height},
      "seed": {file.seed},
      "marks": {item_to_a_line(file.marks)},
      "missing_art": {item_to_a_line(file.missing_art)},
      "slivers": {item_to_a_line(file.slivers)},
      "tiles": {item_to_a_line(file.tiles)}{turns}
    }

    """
}

fn item_to_a_line<T: Json>(items: [T]) -> Text {
  if items.is_empty() { return "[]" }
  "[\n{items.map(item => "    " + json.encode(item)).join(",\n")}\n  ]"
}

// A list to hand to the artists.
pub fn as_art_list(conversion: Conversion) -> Text {
  (needs, slivers) = (missing_art(conversion), slivers_left(conversion))
  var text = if needs.is_empty() {
    "No art is missing.\n"
  } else {
    "Missing art: {needs.size.with_noun("tile", "tiles")}\n"
  }

  for need in needs {
    label = missing_label(conversion, need.tile)
    text.add("\nTile {label}: {need.tile.name()}\n{listed(need.spots)}")
  }

  if not slivers.is_empty() { text.add("\nToo thin for any tile:\n{listed(slivers)}") }
  text
}

fn listed(spots: [Spot]) -> Text { spots.map(spot => "  {spot.label()}\n").join("") }
