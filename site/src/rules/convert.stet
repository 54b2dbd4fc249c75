// Runs the stages in order, and keeps what each one did.
import ./bands { Bands, insert_bands }
import ./border { flood_border, is_flooded }
import ./chance { Seed }
import ./gaps { are_at_passes, flagged_passes_are_enough, flags_ways_through }
import ./grid { Grid, Spot, in_reading_order }
import ./homes { are_homes }
import ./kit { Kit }
import ./list_line { Entry }
import ./passes { rock_at_passes }
import ./placing {
  are_own_numbers, are_picked, fit_in_the_game, new_lines_leave_other_cells, own_numbers,
  pick_looks, picks_fit,
}
import ./promises { is_all_water, keeps_apart, keeps_locks, keeps_routes, keeps_sea }
import ./repairs { Holdup }
import ./sketch { Sketch }
import ./slivers { widen_slivers }
import ./specks { SpeckSize, remove_specks }
import ./terrain { Terrain }
import ./tile { Tile }
import ./tile_list { Look, TileList, makes, same_tiles_same_kit }
import ./tiling {
  Laid, agree_or_are_flagged, draw_ground, flags_are_true, flags_only_edges, lay_tiles,
  show_each_step, stand_ins_are_plain,
}
import ./wall_ends { is_sea_at_walls }
import ./worksite { Worksite }

pub table Stage | title: Str | task: Str {
  border        | "Border"   | "Sea at the border"
  specks        | "Specks"   | "Remove specks"
  bands         | "Bands"    | "Insert bands"
  slivers       | "Slivers"  | "Widen slivers"
}

// Border is off until it's asked for, so it has a switch of its own, and `skipped` is for the rest.
pub data Settings {
  seed: Seed = 1,
  speck_size: SpeckSize = 2,
  skipped: Set<Stage> = Set(),
  sea_at_border: Bool = false,
}

pub fn Settings.runs(self, stage: Stage) -> Bool {
  if stage == :border { @sea_at_border } else { not @skipped.has(stage) }
}

pub fn Settings.switch(edit self, stage: Stage, is_on: Bool) {
  claim every other: Stage {
    @runs(other) == if other == stage { is_on } else { old @runs(other) }
  }

  if stage == :border {
    @sea_at_border = is_on
  } else if is_on {
    @skipped.swap_remove(stage)
  } else {
    @skipped.add(stage)
  }
}

// The ground that a stage left, the cells that it changed, and the repairs that it couldn't make.
pub data Outcome { stage: Stage, ground: Grid<Terrain>, changed: List<Spot>, holdups: List<Holdup> }

// The preview and the exports are all made from one of these, and it can't break the rules.
pub type Conversion {
  pub readonly sketch: Sketch,
  pub readonly kit: Kit,
  pub readonly seed: Seed,
  pub readonly outcomes: List<Outcome>,
  pub readonly ground: Grid<Terrain>,
  // The rock beside each pass that the repairs left open.
  at_passes: Set<Spot>,
  // The tiles by the page's own numbers, which spell their corners.
  pub readonly tiles: Grid<Laid>,
  pub readonly list: TileList?,
  // The same tiles as the game is to place them. Without a list, those are the numbers above.
  pub readonly placed: Grid<Look>,
  // For each mark, the position among the marks of the first one that the sketch joins it to.
  pub readonly homes: List<Size>,
}
  claim keeps_locks(@sketch, @ground)
  claim keeps_routes(@sketch, @ground) and show_each_step(@tiles, @ground)
  claim keeps_apart(@sketch, @ground) and flags_ways_through(@sketch, @ground, @tiles)
  claim are_at_passes(@at_passes, @sketch, @ground)
  claim draw_ground(@tiles, @ground, @kit)
  claim agree_or_are_flagged(@tiles) and flags_are_true(@tiles, @ground, @at_passes, @kit)
  claim flags_only_edges(@tiles, @ground) and stand_ins_are_plain(@tiles)
  claim match @list {
    none => are_own_numbers(@placed, @tiles)
    some(list) => @kit == list.kit and are_picked(@placed, @tiles, list.entries, @seed)
  }
  claim if @list is some(list) { fit_in_the_game(@placed, @tiles, list.entries) }
  claim are_homes(@sketch, @homes)
  claim @outcomes.size == Stage.all.size and are_outcomes(@sketch, @outcomes, @ground)

// The stages lead from the sketch to this ground, in their order. Each keeps the rules by itself,
// and lists just the cells that it changed.
spec fn are_outcomes(sketch: Sketch, outcomes: [Outcome], ground: Grid<Terrain>) -> Bool {
  ground == ground_after(sketch, outcomes, outcomes.size) and every i in 0..outcomes.size {
    outcome = outcomes[i]
    Int(outcome.stage) == i
      and keeps_locks(sketch, outcome.ground)
      and keeps_routes(sketch, outcome.ground)
      and keeps_apart(sketch, outcome.ground)
      and are_changes(outcome.changed, ground_after(sketch, outcomes, i), outcome.ground)
  }
}

spec fn ground_after(sketch: Sketch, outcomes: [Outcome], stages: Int) -> Grid<Terrain> {
  if stages == 0 { sketch.ground } else { outcomes[stages - 1].ground }
}

spec fn are_changes(spots: [Spot], before: Grid<Terrain>, after: Grid<Terrain>) -> Bool {
  in_reading_order(spots) and every spot: Spot {
    spots.has(spot) == (before.has(spot) and before.at(spot) != after.at(spot))
  }
}

// Wherever this ground has water on the border, the tile is plain water, and is no stand-in.
spec fn draws_sea(tiles: Grid<Laid>, ground: Grid<Terrain>) -> Bool {
  every spot: Spot {
    if ground.is_on_border(spot) and ground.at(spot) == :water {
      tiles.has(spot) and tiles.at(spot).tile() == Tile.numbered(0) and tiles.at(spot).flag is none
    }
  }
}

pub fn convert(sketch: Sketch, kit: Kit, settings: Settings) -> Conversion {
  claim result.sketch == sketch and result.kit == kit and result.seed == settings.seed
  claim result.list is none
  claim never uses Clock
  claim never uses Random
  claim every outcome in result.outcomes {
    is_off = if outcome.stage == :border {
      not settings.sea_at_border
    } else {
      settings.skipped.has(outcome.stage)
    }

    if is_off { outcome.changed == [] and outcome.holdups == [] }
  }

  claim if settings.sea_at_border {
    is_flooded(sketch, result.outcome(:border).ground, result.outcome(:border).holdups)
      and draws_sea(result.tiles, sketch.ground)
      and every outcome in result.outcomes { draws_sea(result.tiles, outcome.ground) }
  }

  // The sea that's at a wall's end once the specks have gone is still there in the end.
  claim any sea: Set<Spot> {
    is_sea_at_walls(sea, sketch, result.outcome(:specks).ground)
      and is_all_water(result.ground, sea)
  }

  var site = Worksite(sketch, sea_at_border: settings.sea_at_border)
  border = run_stage(:border, edit site, kit, settings)
  specks = run_stage(:specks, edit site, kit, settings)

  // This waits for Specks, so that a puddle in a wall isn't taken for the sea.
  site.keep_sea_at_walls()
  bands = run_stage(:bands, edit site, kit, settings)
  slivers = run_stage(:slivers, edit site, kit, settings)
  outcomes: List<Outcome> = [border, specks, bands, slivers]

  // Each stage keeps the border's water from the one before, and so the last has all of it.
  prove if settings.sea_at_border {
    keeps_sea(sketch.ground, site.ground)
      and every outcome in outcomes { keeps_sea(outcome.ground, site.ground) }
  }

  at_passes = rock_at_passes(site)
  tiles = lay_tiles(site.ground, at_passes, kit, settings.seed)
  proof flagged_passes_are_enough(sketch, site.ground, tiles, at_passes)
  Conversion {
    sketch,
    kit,
    seed: settings.seed,
    outcomes,
    ground: site.ground,
    at_passes,
    list: none,
    placed: own_numbers(tiles),
    tiles,
    homes: site.homes,
  }
}

// The stages and the flags know a list only by the tiles that it makes.
pub fn convert_with_list(sketch: Sketch, list: TileList, settings: Settings) -> Conversion {
  spec ticked = convert(sketch, list.kit, settings)
  claim result.sketch == sketch and result.list == list and result.seed == settings.seed
  claim result.outcomes == ticked.outcomes and result.tiles == ticked.tiles
  claim never uses Clock
  claim never uses Random

  conversion = convert(sketch, list.kit, settings)
  placed = pick_looks(conversion.tiles, list, settings.seed)
  proof picks_fit(placed, conversion.tiles, list, settings.seed)
  Conversion { ..conversion, list, placed }
}

pub fn run_stage(stage: Stage, edit site: Worksite, kit: Kit, settings: Settings) -> Outcome {
  proved require stage != :border or site.ground == site.sketch.ground
  claim site.follows(old site) and result.stage == stage and identical(result.ground, site.ground)
  claim are_changes(result.changed, old site.ground, site.ground)
  claim if stage == :border and settings.sea_at_border {
    is_flooded(site.sketch, site.ground, result.holdups)
  }

  claim if not settings.runs(stage) {
    site.ground == old site.ground and result.changed == [] and result.holdups == []
  }

  before = copy site.ground
  holdups: List<Holdup> = match stage {
    _ if not settings.runs(stage) => []
    :border => flood_border(edit site)
    :specks => remove_specks(edit site, settings.speck_size, settings.seed)
    :bands => insert_bands(edit site, kit)
    :slivers => {
      bands = if settings.runs(:bands) { Bands(kit) } else { Bands.off() }
      widen_slivers(edit site, kit, bands, settings.seed)
    }
  }

  Outcome { stage, ground: site.ground, changed: changes_between(before, site.ground), holdups }
}

fn changes_between(before: Grid<Terrain>, after: Grid<Terrain>) -> List<Spot> {
  proved require after.width == before.width and after.height == before.height
  claim are_changes(result, before, after)

  before.spots().filter(spot => before.at(spot) != after.at(spot))
}

pub fn Conversion.outcome(self, stage: Stage) -> read Outcome {
  claim result.stage == stage and @outcomes.has(result)

  @outcomes[Int(stage)]
}

pub fn Conversion.flagged(self) -> List<Spot> {
  claim every spot: Spot {
    result.has(spot) == (@tiles.has(spot) and @tiles.at(spot).flag is not none)
  }

  claim in_reading_order(result)

  @tiles.spots().filter(spot => @tiles.at(spot).flag is not none)
}

// Two designers who have the same lines get the same map.
pub proof fn order_of_lines_changes_nothing(
  sketch: Sketch,
  a: TileList,
  b: TileList,
  settings: Settings,
) {
  require every entry: Entry { a.entries.has(entry) == b.entries.has(entry) }

  claim if convert_with_list(sketch, a, settings) returns from_a {
    if convert_with_list(sketch, b, settings) returns from_b {
      from_a.tiles == from_b.tiles and every spot: Spot {
        if from_a.placed.has(spot) { from_a.placed.at(spot) == from_b.placed.at(spot) }
      }
    }
  }

  same_tiles_same_kit(a, b)
  if convert_with_list(sketch, a, settings) returns before {
    if convert_with_list(sketch, b, settings) returns after {
      new_lines_leave_other_cells(a, b, before.tiles, settings.seed, before.placed, after.placed)
    }
  }
}

// A line that makes no new tile doesn't reshuffle a map.
pub proof fn new_art_takes_only_its_own_cells(
  sketch: Sketch,
  a: TileList,
  b: TileList,
  added: Entry,
  settings: Settings,
) {
  require every entry: Entry {
    b.entries.has(entry) == (a.entries.has(entry) or entry == added)
  }

  require every tile: Tile { makes(a.entries, tile) == makes(b.entries, tile) }

  claim if convert_with_list(sketch, a, settings) returns before {
    if convert_with_list(sketch, b, settings) returns after {
      after.tiles == before.tiles and every spot: Spot {
        if after.placed.has(spot) and after.placed.at(spot).number != added.number {
          after.placed.at(spot) == before.placed.at(spot)
        }
      }
    }
  }

  same_tiles_same_kit(a, b)
  if convert_with_list(sketch, a, settings) returns before {
    if convert_with_list(sketch, b, settings) returns after {
      new_lines_leave_other_cells(a, b, before.tiles, settings.seed, before.placed, after.placed)
    }
  }
}
