// The water that no repair may fill in: that at the ends of walls, and that on the border if the
// designer has asked for it.
import ./grid { Grid, Spot }
import ./promises { is_all_water, keeps_sea }
import ./repairs { Refusal, differ_only_at }
import ./terrain { Terrain }

pub data KeptSea { at_border: Bool, at_walls: Set<Spot> = Set() }

pub spec fn KeptSea.stays(self, before: Grid<Terrain>, after: Grid<Terrain>) -> Bool {
  is_all_water(after, @at_walls) and if @at_border { keeps_sea(before, after) }
}

// Refuses a ground that has land in this sea. A wall's end is blamed before the border.
pub fn KeptSea.check(self, before: Grid<Terrain>, after: Grid<Terrain>, spots: [Spot])
    fails Refusal {
  proved require is_all_water(before, @at_walls) and differ_only_at(before, after, spots)
  claim succeeds == @stays(before, after)
  claim if fails refusal {
    refusal == if is_all_water(after, @at_walls) { :land_on_border } else { :land_at_wall_end }
  }

  if spots.any(spot => @at_walls.has(spot) and after.at(spot) != :water) {
    fail Refusal.land_at_wall_end
  }

  if @at_border and spots.any(spot => fills_border(before, after, spot)) {
    fail Refusal.land_on_border
  }
}

fn fills_border(before: Grid<Terrain>, after: Grid<Terrain>, spot: Spot) -> Bool {
  before.is_on_border(spot) and before.at(spot) == :water and after.at(spot) != :water
}
