import ./helpers { one_look, sketch_of }
import ./kit { transitions }
import ./tile { Code }

fn lay(rows: Str, kit: Kit = one_look, seed: Seed = 1) -> Grid<Laid> {
  lay_tiles(sketch_of(rows).ground, Set(), kit, seed)
}

fn numbers(tiles: Grid<Laid>) -> List<List<Int>> {
  tiles.rows.map(row => row.map(laid => Int(laid.number)))
}

test "an island gets edges and outer corners around a plain middle" {
  expect numbers(lay("~~~~~ ~...~ ~...~ ~...~ ~~~~~"))
    == [[0, 0, 0, 0, 0], [0, 4, 5, 1, 0], [0, 20, 85, 65, 0], [0, 16, 80, 64, 0], [0, 0, 0, 0, 0]]
}

test "a pond gets inner corners, and the ground carries on past the border" {
  expect numbers(lay("... .~. ...")) == [[81, 80, 84], [65, 0, 20], [69, 5, 21]]
}

test "a sliver is flagged, and keeps its terrain as a plain tile" {
  expect lay("~.~").rows[0][1] == Laid { number: 85, flag: :sliver }
}

test "a tile that hasn't been made is flagged with the one that's wanted" {
  expect lay("~**").rows[0][1] == Laid { number: 170, flag: :missing_art(Tile.numbered(40)) }
  expect lay("~**", kit: Kit.of(transitions)).rows[0][1] == Laid { number: 40, flag: none }
}

test "the seed picks among the looks that there are" {
  sea = "~".repeat(40)
  two_looks = Kit.of([], looks: 2)
  expect Set.of(numbers(lay(sea, kit: two_looks))[0]) == Set.of([0, 256])
  expect lay(sea, kit: two_looks, seed: 1) != lay(sea, kit: two_looks, seed: 2)
}

test "the two cells at a causeway's kink are slivers, since their tiles would put water between them" {
  tiles = lay("~~..~ ~~..~ ~..~~ ~..~~")
  expect tiles.spots().filter(spot => tiles.at(spot).flag == :sliver)
    == [Spot { x: 2, y: 1 }, Spot { x: 2, y: 2 }]
}

test "with every tile made, ground that's drawn in blocks of two by two has no flags" (seed: Seed) {
  ground = Grid.filled_by(12, 10, spot => {
    Terrain.all[roll(seed, Spot { x: spot.x / 2, y: spot.y / 2 }, 4)]
  })

  every_tile = Kit { made: Set.of(List.filled_by(256, code => Code(code))), looks: 4 }
  expect lay_tiles(ground, Set(), every_tile, seed).rows
    .all(row => row.all(laid => laid.flag is none))
}
