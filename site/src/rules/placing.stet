// Gives each cell the number and the turn by which a game places its tile.
import ./chance { Dice, Seed }
import ./grid { Grid, Spot }
import ./list_line { AtlasNumber, Entry }
import ./tile { Tile }
import ./tile_list { Look, TileList, is_look }
import ./tiling { Laid, agree_or_are_flagged }

pub spec fn are_own_numbers(placed: Grid<Look>, tiles: Grid<Laid>) -> Bool {
  placed.width == tiles.width and placed.height == tiles.height and every spot: Spot {
    if tiles.has(spot) {
      placed.at(spot).number == tiles.at(spot).number and placed.at(spot).turn == :unturned
    }
  }
}

pub fn own_numbers(tiles: Grid<Laid>) -> Grid<Look> {
  claim are_own_numbers(result, tiles)

  tiles.map(laid => Look { number: laid.number, turn: :unturned })
}

pub spec fn are_picked(
  placed: Grid<Look>,
  tiles: Grid<Laid>,
  entries: [Entry],
  seed: Seed,
) -> Bool {
  placed.width == tiles.width and placed.height == tiles.height and every spot: Spot {
    if tiles.has(spot) {
      is_pick(placed.at(spot), entries, tiles.at(spot).tile(), Dice(seed, spot))
    }
  }
}

// Every look draws a lot, and the lowest wins.
spec fn is_pick(picked: Look, entries: [Entry], tile: Tile, dice: Dice) -> Bool {
  is_look(picked, entries, tile) and every look: Look {
    if is_look(look, entries, tile) { lot(dice, picked.number) <= lot(dice, look.number) }
  }
}

// A lot doesn't depend on the other lines, so a new look takes some cells and leaves the rest. No
// two numbers draw the same lot.
fn lot(dice: Dice, number: AtlasNumber) -> Int { Int(dice.throw(number)) * 10_000 + number }

pub fn pick_looks(tiles: Grid<Laid>, list: TileList, seed: Seed) -> Grid<Look> {
  proved require every spot: Spot {
    if tiles.has(spot) { list.kit.has(tiles.at(spot).tile()) }
  }

  claim are_picked(result, tiles, list.entries, seed)

  Grid.filled_by(tiles.width, tiles.height, spot => {
    pick(list, tiles.at(spot).tile(), Dice(seed, spot))
  })
}

fn pick(list: TileList, tile: Tile, dice: Dice) -> Look {
  claim is_pick(result, list.entries, tile, dice)

  list.looks(tile).min_by(look => lot(dice, look.number))
    else panic("a tile that's made has a look")
}

// A game knows only the list, the numbers and the turns. Each number is one that it has, and may
// turn so far, and then neighbors that aren't flagged agree.
pub spec fn fit_in_the_game(placed: Grid<Look>, tiles: Grid<Laid>, entries: [Entry]) -> Bool {
  every spot: Spot {
    if placed.has(spot) {
      look = placed.at(spot)
      (any entry in entries {
        entry.number == look.number and (entry.may_turn or look.turn.degrees == 0)
      })
        and every here: Tile {
          every other: Tile {
            if shows(placed, tiles, entries, spot, here) {
              (not shows(placed, tiles, entries, Spot { x: spot.x + 1, y: spot.y }, other)
                  or here.agrees_east(other))
                and (not shows(placed, tiles, entries, Spot { x: spot.x, y: spot.y + 1 }, other)
                  or here.agrees_south(other))
            }
          }
        }
    }
  }
}

// The cell isn't flagged, and a game could draw it with these corners.
spec fn shows(
  placed: Grid<Look>,
  tiles: Grid<Laid>,
  entries: [Entry],
  spot: Spot,
  tile: Tile,
) -> Bool {
  placed.has(spot) and tiles.has(spot) and tiles.at(spot).flag is none and any entry in entries {
    entry.number == placed.at(spot).number and entry.drawn.turned(placed.at(spot).turn) == tile
  }
}

pub proof fn picks_fit(placed: Grid<Look>, tiles: Grid<Laid>, list: TileList, seed: Seed) {
  require are_picked(placed, tiles, list.entries, seed) and agree_or_are_flagged(tiles)
  claim fit_in_the_game(placed, tiles, list.entries)

  prove every spot: Spot {
    every tile: Tile {
      if shows(placed, tiles, list.entries, spot, tile) { tile == tiles.at(spot).tile() }
    }
  }
}

// Only a line that's new can take a cell from the look that it had.
pub proof fn new_lines_leave_other_cells(
  a: TileList,
  b: TileList,
  tiles: Grid<Laid>,
  seed: Seed,
  before: Grid<Look>,
  after: Grid<Look>,
) {
  require every entry in a.entries { b.entries.has(entry) }
  require are_picked(before, tiles, a.entries, seed) and are_picked(after, tiles, b.entries, seed)
  claim every spot: Spot {
    if tiles.has(spot) { is_kept_or_new(before.at(spot), after.at(spot), a, b) }
  }

  prove every spot: Spot {
    if tiles.has(spot) { is_kept_or_new(before.at(spot), after.at(spot), a, b) }
  } by {
    if tiles.has(spot) {
      pick_is_kept_or_new(
        a,
        b,
        tiles.at(spot).tile(),
        Dice(seed, spot),
        before.at(spot),
        after.at(spot),
      )
    }
  }
}

spec fn is_kept_or_new(before: Look, after: Look, a: TileList, b: TileList) -> Bool {
  after == before
    or any entry in b.entries { entry.number == after.number and not a.entries.has(entry) }
}

proof fn pick_is_kept_or_new(
  a: TileList,
  b: TileList,
  tile: Tile,
  dice: Dice,
  before: Look,
  after: Look,
) {
  require every entry in a.entries { b.entries.has(entry) }
  require is_pick(before, a.entries, tile, dice) and is_pick(after, b.entries, tile, dice)
  claim is_kept_or_new(before, after, a, b)
}
