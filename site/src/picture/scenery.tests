import ../rules/chance { roll }
import ../rules/helpers { sketch_of }
import ../rules/tile { number_count }

fn path_of(layers: [Layer], paint: Paint) -> Text {
  layers.first_where(layer => layer.paint == paint)?.path else ""
}

test "typed cells are squares, with each terrain running on under the higher ones" {
  layers = draw_cells(sketch_of("~.* ^~~").ground)
  expect path_of(layers, :sand) == "M20 0h40v20h-40zM0 20h20v20h-20z"
  expect path_of(layers, :rock) == "M0 20h20v20h-20z"
}

test "a tile is drawn in its own place, with a shore where its terrains meet" {
  layers = draw_tiles(Grid.filled_by(1, 2, spot => TileNumber(5 * spot.y)))
  expect layers.map(layer => layer.paint) == [:water, :shallows, :foam, :sand]
  expect path_of(layers, :foam) == "M0 20m0 6c12 0 8 0 20 0"
  expect path_of(layers, :sand) == "M0 20m20 20l-20 0l0 -14c12 0 8 0 20 0z"
}

data Stamp { paint: Paint, x: Int, y: Int, shape: Text }

// Takes a drawing apart into what each cell has, with a long rectangle cut back into squares.
fn stamps_of(layers: [Layer]) -> List<Stamp> {
  var stamps = List<Stamp>()
  for layer in layers {
    for part in layer.path.split('M').list()[1..] {
      (place, shape) = (part[..part.skip(0, place_bytes)], part[part.skip(0, place_bytes)..])
      [x, y] = place.words().list().filter_map(word => word.to_int()) else panic("no place")
      run = if shape.starts_with("h") { shape[1..].cut('v').0.to_int() } else { none }
      for across in 0..(run else 20) by 20 {
        square = if run is none { shape } else { "square" }
        stamps.push(Stamp { paint: layer.paint, x: x + across, y, shape: square })
      }
    }
  }

  stamps
}

const place_bytes = ascii_set("0123456789 ")

test "every cell of the largest map is drawn as its tile is drawn alone" {
  set_time_limit(120s)
  numbers = Grid.filled_by(128, 128, spot => TileNumber(roll(1, spot, number_count)))
  alone = List.filled_by(number_count, number => stamps_of(draw_tile(number)))
  wanted = numbers.spots().flat_map(spot => {
    alone[numbers.at(spot)].map(stamp => Stamp { ..stamp, x: 20 * spot.x, y: 20 * spot.y })
  })

  expect alone.all(stamps => not stamps.is_empty())
  expect Set.of(stamps_of(draw_tiles(numbers))) == Set.of(wanted)
}
