import ../rules/helpers { sketch_of }

fn path_of(layers: [Layer], paint: Paint) -> Text {
  layers.first_where(layer => layer.paint == paint)?.path else ""
}

test "typed cells are squares, with each terrain running on under the higher ones" {
  layers = draw_cells(sketch_of("~.* ^~~").ground)
  expect path_of(layers, :sand) == "M20 0h40v20h-40zM0 20h20v20h-20z"
  expect path_of(layers, :rock) == "M0 20h20v20h-20z"
}

test "a tile is drawn in its own place, with a shore where its terrains meet" {
  layers = draw_tiles(Grid.filled_by(1, 2, spot => TileNumber(5 * spot.y)))
  expect layers.map(layer => layer.paint) == [:water, :shallows, :foam, :sand]
  expect path_of(layers, :foam) == "M0 20m0 6c12 0 8 0 20 0"
  expect path_of(layers, :sand) == "M0 20m20 20l-20 0l0 -14c12 0 8 0 20 0z"
}
