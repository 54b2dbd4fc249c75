// Gives each cell the number and the turn by which a game places its tile.
import ./chance { Dice, Seed }
import ./grid { Grid, Spot }
import ./list_line { AtlasNumber, Entry }
import ./tile { Tile }
import ./tile_list { Look, TileList, is_look }
import ./tiling { Laid }

pub spec fn are_own_numbers(placed: Grid<Look>, tiles: Grid<Laid>) -> Bool {
  placed.width == tiles.width and placed.height == tiles.height and every spot: Spot {
    if tiles.has(spot) {
      placed.at(spot).number == tiles.at(spot).number and placed.at(spot).turn == :unturned
    }
  }
}

pub fn own_numbers(tiles: Grid<Laid>) -> Grid<Look> {
  claim are_own_numbers(result, tiles)

  tiles.map(laid => Look { number: laid.number, turn: :unturned })
}

pub spec fn are_picked(
  placed: Grid<Look>,
  tiles: Grid<Laid>,
  entries: [Entry],
  seed: Seed,
) -> Bool {
  placed.width == tiles.width and placed.height == tiles.height and every spot: Spot {
    if tiles.has(spot) {
      is_pick(placed.at(spot), entries, tiles.at(spot).tile(), Dice(seed, spot))
    }
  }
}

// Every look draws a lot, and the lowest wins.
spec fn is_pick(picked: Look, entries: [Entry], tile: Tile, dice: Dice) -> Bool {
  is_look(picked, entries, tile) and every look: Look {
    if is_look(look, entries, tile) { lot(dice, picked.number) <= lot(dice, look.number) }
  }
}

// A lot doesn't depend on the other lines, so a new look takes some cells and leaves the rest. No
// two numbers draw the same lot.
fn lot(dice: Dice, number: AtlasNumber) -> Int { Int(dice.throw(number)) * 10_000 + number }

pub fn pick_looks(tiles: Grid<Laid>, list: TileList, seed: Seed) -> Grid<Look> {
  proved require every spot: Spot {
    if tiles.has(spot) { list.kit.has(tiles.at(spot).tile()) }
  }

  claim are_picked(result, tiles, list.entries, seed)

  Grid.filled_by(tiles.width, tiles.height, spot => {
    pick(list, tiles.at(spot).tile(), Dice(seed, spot))
  })
}

fn pick(list: TileList, tile: Tile, dice: Dice) -> Look {
  claim is_pick(result, list.entries, tile, dice)

  list.looks(tile).min_by(look => lot(dice, look.number))
    else panic("a tile that's made has a look")
}
