// What a game is told about a map. Columns and rows count from 1.
import json { Json }
import ./convert { Conversion }
import ./grid { Grid, Spot }
import ./report { are_flagged, has_flag, missing_art, slivers_left }
import ./sketch { Mark }
import ./tile { Tile }
import ./tile_list { Look }
import ./tiling { Flag, Laid }

pub data Place is Json { column: Int, row: Int }
pub data NamedPlace is Json { name: Text, column: Int, row: Int }

// With a tile list it has its corners, and otherwise its number.
pub data MissingTile is Json { number: Int?, corners: Text?, name: Text, cells: List<Place> }

// All that a game finds in tiles.json.
pub data MapFile is Json {
  width: Int,
  height: Int,
  seed: Int,
  marks: List<NamedPlace>,
  missing_art: List<MissingTile>,
  slivers: List<Place>,
  tiles: List<List<Int>>,
  // In degrees clockwise, and only with a tile list.
  turns: List<List<Int>>?,
}

pub fn map_file(conversion: Conversion) -> MapFile {
  claim tells_all(result, conversion)

  marks = conversion.sketch.marks.map(mark => {
    NamedPlace { name: mark.name, column: mark.spot.x + 1, row: mark.spot.y + 1 }
  })

  has_list = conversion.list is not none
  missing = missing_art(conversion).map(need => {
    MissingTile {
      number: if has_list { none } else { need.tile.code() },
      corners: if has_list { need.tile.symbols() } else { none },
      name: need.tile.name(),
      cells: places_of(need.spots, conversion.tiles, :missing_art(need.tile)),
    }
  })

  MapFile {
    width: conversion.tiles.width,
    height: conversion.tiles.height,
    seed: conversion.seed,
    marks,
    missing_art: missing,
    slivers: places_of(slivers_left(conversion), conversion.tiles, :sliver),
    tiles: numbers_of(conversion.placed),
    turns: if has_list { turns_of(conversion.placed) } else { none },
  }
}

// The tiles and the flag are only here for the claim.
fn places_of(spots: [Spot], tiles: Grid<Laid>, flag: Flag) -> List<Place> {
  proved require are_flagged(spots, tiles, flag)
  claim are_places(result, tiles, flag) and result.size == spots.size

  spots.map(spot => Place { column: spot.x + 1, row: spot.y + 1 })
}

fn numbers_of(placed: Grid<Look>) -> List<List<Int>> {
  claim are_numbers(result, placed)

  placed.rows.map(row => row.map(look => Int(look.number)))
}

fn turns_of(placed: Grid<Look>) -> List<List<Int>> {
  claim are_turns(result, placed)

  placed.rows.map(row => row.map(look => look.turn.degrees))
}

// The file has every tile, mark and flag of the conversion, and makes none up.
pub spec fn tells_all(file: MapFile, conversion: Conversion) -> Bool {
  (tiles, has_list) = (conversion.tiles, conversion.list is not none)
  (file.width, file.height, file.seed) == (tiles.width, tiles.height, conversion.seed)
    and are_numbers(file.tiles, conversion.placed)
    and (if file.turns is some(rows) {
      has_list and are_turns(rows, conversion.placed)
    } else {
      not has_list
    })
    and are_marks(file.marks, conversion.sketch.marks)
    and are_places(file.slivers, tiles, :sliver)
    and are_missing(file.missing_art, tiles, has_list)
}

spec fn are_numbers(rows: [List<Int>], placed: Grid<Look>) -> Bool {
  rows.size == placed.height and every y, row in rows {
    row.size == placed.width and every x, number in row { number == placed.rows[y][x].number }
  }
}

spec fn are_turns(rows: [List<Int>], placed: Grid<Look>) -> Bool {
  rows.size == placed.height and every y, row in rows {
    row.size == placed.width and every x, turn in row { turn == placed.rows[y][x].turn.degrees }
  }
}

spec fn are_marks(places: [NamedPlace], marks: [Mark]) -> Bool {
  places.size == marks.size and every i, mark in marks {
    (places[i].name, places[i].column, places[i].row)
      == (mark.name, mark.spot.x + 1, mark.spot.y + 1)
  }
}

// These are the cells that have this flag: all of them, no others, and each just once.
spec fn are_places(places: [Place], tiles: Grid<Laid>, flag: Flag) -> Bool {
  places.all_distinct(place => place)
    and (every place in places {
      1 <= place.row <= tiles.height
        and 1 <= place.column <= tiles.width
        and tiles.rows[place.row - 1][place.column - 1].flag == flag
    })
    and every spot: Spot {
      if has_flag(tiles, spot, flag) { places.has(Place { column: spot.x + 1, row: spot.y + 1 }) }
    }
}

// Each tile that a cell is flagged for is listed once, with its cells, and no other tile is.
spec fn are_missing(missing: [MissingTile], tiles: Grid<Laid>, has_list: Bool) -> Bool {
  missing.all_distinct(entry => (entry.number, entry.corners))
    and (every entry in missing {
      entry.cells.size > 0 and any tile: Tile {
        is_about(entry, tile, has_list) and are_places(entry.cells, tiles, :missing_art(tile))
      }
    })
    and every spot: Spot {
      if tiles.has(spot) and tiles.at(spot).flag is some(:missing_art(tile)) {
        any entry in missing { is_about(entry, tile, has_list) }
      }
    }
}

spec fn is_about(entry: MissingTile, tile: Tile, has_list: Bool) -> Bool {
  if has_list {
    return entry.number is none and entry.corners == tile.symbols()
  }

  entry.corners is none
    and entry.number is some(number)
    and 0 <= number < 256
    and Tile.numbered(number) == tile
}
