// A picture of every tile in the order of their numbers, for an engine to use until there's real
// art, and for the artists to paint over.
import ../rules/tile { TileNumber, number_count }
import ./outlines { tile_size }
import ./scenery { Layer, draw_tile }

const sheet_columns = 16
const sheet_pixels_a_tile = 32

pub fn tile_sheet() -> Text {
  width = sheet_columns * sheet_pixels_a_tile
  height = number_count.ceil_div(sheet_columns) * sheet_pixels_a_tile
  tiles = List.filled_by(number_count, number => framed(number))
  "<svg xmlns=\"http://www.w3.org/2000/svg\" width=\"{width}\" height=\"{height}\""
    + " stroke-linecap=\"round\" stroke-linejoin=\"round\">\n{tiles.join("\n")}\n</svg>\n"
}

// Each tile is in an <svg> of its own, which keeps its strokes off its neighbors.
fn framed(number: TileNumber) -> Text {
  size = sheet_pixels_a_tile
  (x, y) = (number % sheet_columns * size, number / sheet_columns * size)
  "<svg id=\"tile-{number}\" x=\"{x}\" y=\"{y}\" width=\"{size}\" height=\"{size}\""
    + " viewBox=\"0 0 {tile_size} {tile_size}\">{draw_tile(number).map(as_element).join("")}</svg>"
}

fn as_element(layer: Layer) -> Text {
  "<path d=\"{layer.path}\" fill=\"{layer.paint.fill}\" stroke=\"{layer.paint.stroke}\""
    + " stroke-width=\"{layer.paint.width}\"/>"
}

test "the sheet has each tile at the place that its number gives" {
  sheet = tile_sheet()
  expect sheet.lines().size == 268 + 2 and sheet.contains(`width="512" height="544"`)
  line = sheet.lines()[1 + 20]
  expect line.starts_with(`<svg id="tile-20" x="128" y="32"`)
  expect line.contains(`d="M0 0m20 0l0 20l-14 0c0 -12 0 -8 0 -20z" fill="#e9d6a0"`)
}
