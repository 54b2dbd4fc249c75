// What's said of a sketch or a tile list both below its field and in place of the map.
import ../rules/list_line { Flaw }
import ../rules/sketch { Margin }
import ../rules/tile { Tile }
import ../rules/tile_list { ListRefusal }

pub fn note_on_spaces(margin: Margin) -> Text? {
  var parts = List<Text>()
  if margin.columns > 0 { parts.push(margin.columns.with_noun("column", "columns")) }
  if margin.rows > 0 { parts.push(margin.rows.with_noun("row", "rows")) }
  if parts.is_empty() { return none }
  "Spaces at the ends of lines add {parts.join(" and ")} of water."
}

pub fn explain_refusal(refusal: ListRefusal) -> Text {
  match refusal {
    :malformed(line, flaw) => "Line {line}: {explain_flaw(flaw)}"
    :repeated(line, number, first_line) =>
      "Line {line}: the number {number} is already used on line {first_line}."
    :lacks_plain(terrain) => "The list has no plain {terrain.name} tile, with the corners “{Tile.plain(terrain).symbols()}”."
  }
}

table explain_flaw(flaw: Flaw) -> Str {
  :no_equals_sign => "it needs a number, “=” and four corners, as in “10 = ~~..”."
  :bad_number     => "the number has to be a whole one from 0 to 9999."
  :bad_corners    => "it needs just four corners, each of them ~ . * or ^, with nothing between them."
  :bad_ending     => "only the word “turns” may follow the corners."
}
