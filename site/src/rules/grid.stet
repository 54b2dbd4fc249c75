// A rectangle of cells, and the positions in it.

// A map can be this many cells wide, and as many high.
pub const longest_side = 128

pub type Side = Int where 1 <= it <= longest_side

// A cell's position, counted from 0 at the top left. It may be off the map.
pub data Spot { x: Int, y: Int }

pub fn Spot.moved(self, east: Int, south: Int) -> Spot { Spot { x: @x + east, y: @y + south } }

// The four cells that share a side with this one.
pub fn Spot.beside(self) -> [Spot; 4] { [@moved(0, -1), @moved(1, 0), @moved(0, 1), @moved(-1, 0)] }

// The eight cells that touch this one, clockwise from the north.
pub fn Spot.around(self) -> [Spot; 8] {
  [
    @moved(0, -1), @moved(1, -1), @moved(1, 0), @moved(1, 1),
    @moved(0, 1), @moved(-1, 1), @moved(-1, 0), @moved(-1, -1),
  ]
}

// People count from 1, as their editors do.
pub fn Spot.label(self) -> Text { "column {@x + 1}, row {@y + 1}" }

pub type Grid<T> {
  pub readonly width: Side,
  pub readonly height: Side,
  pub readonly rows: List<List<T>>,
}
  claim @rows.size == @height and every row in @rows { row.size == @width }

pub fn Grid.filled<T: Copy>(width: Side, height: Side, value: T) -> Grid<T> {
  Grid { width, height, rows: List.filled(height, List.filled(width, value)) }
}

pub fn Grid.filled_by<T>(width: Side, height: Side, value_at: fn(Spot) -> T) -> Grid<T> {
  rows = List.filled_by(height, y => List.filled_by(width, x => value_at(Spot { x, y })))
  Grid { width, height, rows }
}

pub fn Grid.map<T, R>(self, convert: fn(T) -> R) -> Grid<R> {
  Grid { width: @width, height: @height, rows: @rows.map(row => row.map(convert)) }
}

pub fn Grid.has(self, spot: Spot) -> Bool { 0 <= spot.x < @width and 0 <= spot.y < @height }

pub fn Grid.at(self, spot: Spot) -> read T { @rows[spot.y][spot.x] }

// The rules' claims call both of those, so a cell that they overlooked would have no rules.
pub proof fn has_each_cell(grid: Grid<Int>, x: Int, y: Int) {
  claim grid.has(Spot { x, y }) == (0 <= y < grid.rows.size and 0 <= x < grid.rows[y].size)
  claim if grid.has(Spot { x, y }) { grid.at(Spot { x, y }) == grid.rows[y][x] }
}

// Whether a cell is in the map's first or last row or column.
pub fn Grid.is_on_border(self, spot: Spot) -> Bool {
  claim result == (@has(spot) and not spot.beside().all(near => @has(near)))

  @has(spot) and (spot.x == 0 or spot.y == 0 or spot.x == @width - 1 or spot.y == @height - 1)
}

// Past the border, this gives the nearest cell on the map.
pub fn Grid.nearest(self, spot: Spot) -> read T {
  @rows[spot.y.clamp(0, @height - 1)][spot.x.clamp(0, @width - 1)]
}

pub fn Grid.set(edit self, spot: Spot, take value: T) { @rows[spot.y][spot.x] = value }

// Every position, in reading order.
pub fn Grid.spots(self) -> List<Spot> {
  claim every spot: Spot { result.has(spot) == @has(spot) }
  claim in_reading_order(result)

  @spots_from(Spot { x: 0, y: 0 }, Spot { x: @width - 1, y: @height - 1 })
}

// The part of a box that's on the map, given its top left and bottom right cells.
pub fn Grid.spots_from(self, first: Spot, last: Spot) -> List<Spot> {
  claim every spot: Spot {
    result.has(spot) == (@has(spot) and is_between(spot, first, last))
  }

  claim in_reading_order(result)

  var spots = List<Spot>()
  for y in max(first.y, 0)..min(last.y + 1, @height) {
    for x in max(first.x, 0)..min(last.x + 1, @width) {
      invariant every spot: Spot {
        spots.has(spot)
          == (@has(spot)
            and is_between(spot, first, last)
            and (spot.y < y or (spot.y == y and spot.x < x)))
      }

      spots.push(Spot { x, y })
    }
  }

  spots
}

// Each comes strictly after those before it, so none is listed twice.
pub spec fn in_reading_order(spots: [Spot]) -> Bool {
  every later in 0..spots.size {
    every earlier in 0..later { is_read_before(spots[earlier], spots[later]) }
  }
}

pub spec fn is_read_before(a: Spot, b: Spot) -> Bool { a.y < b.y or (a.y == b.y and a.x < b.x) }

spec fn is_between(spot: Spot, first: Spot, last: Spot) -> Bool {
  first.x <= spot.x <= last.x and first.y <= spot.y <= last.y
}

// The positions on the map that touch this one, at a side or a corner.
pub fn Grid.around(self, spot: Spot) -> List<Spot> { spot.around().filter(near => @has(near)) }
