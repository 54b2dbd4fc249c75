test "a tile's number spells its corners in base 4" {
  tile = Tile { north_west: :rock, north_east: :forest, south_east: :sand, south_west: :water }
  expect tile.code() == 3 * 64 + 2 * 16 + 4
  expect Terrain.all.map(terrain => plain_number(terrain, 0)) == [0, 85, 170, 255]
  expect Terrain.all.map(terrain => plain_number(terrain, 3)) == [264, 265, 266, 267]
}

test "a tile is named for where its lower terrain lies" {
  expect [5, 65, 80, 20].map(code => Tile.numbered(code).piece())
    == ["north edge", "east edge", "south edge", "west edge"]
  expect Tile.numbered(4).name() == "Sand on water, north-west outer corner"
  expect Tile.numbered(254).name() == "Rock on forest, south-west inner corner"
  expect Tile.numbered(68).name() == "Sand on water, north-east diagonal"
  expect Tile.numbered(6).name() == "Forest, sand and water, junction water/water/sand/forest"
}

test "no two codes have the same name" {
  expect Set.of(List.filled_by(256, code => Tile.numbered(code).name())).size == 256
}

test "a tile is turned clockwise" {
  expect Turn.all.map(turn => Tile.numbered(5).turned(turn).symbols())
    == ["~~..", ".~~.", "..~~", "~..~"]
}
