import ./helpers { rows_of, sketch_of }
import ./sketch { Mark }

fn turn(x: Int, y: Int, terrain: Terrain) -> Change { Change { spot: Spot { x, y }, terrain } }

test "a repair that touches a locked cell is refused whole" {
  var site = Worksite(sketch_of(".S."))
  expect site.repair([turn(0, 0, :rock), turn(1, 0, :rock)]) fails :locked
  expect rows_of(site.ground) == "..."
  site.repair([turn(0, 0, :rock), turn(1, 0, :sand)])
  expect rows_of(site.ground) == "^.."
}

test "a route may be moved, but the last way that's as short is kept" {
  var site = Worksite(sketch_of("1.. ..2 ..."))
  site.repair([turn(1, 0, :water)])
  expect site.repair([turn(1, 1, :rock)]) fails :cuts_route(
    Mark { digit: 1, .. },
    Mark { digit: 2, .. },
  )
  site.repair([turn(1, 1, :forest)])
  expect rows_of(site.ground) == ".~. .*. ..."
}

test "each island's routes are kept, and none is opened between them" {
  var site = Worksite(sketch_of("1.3~2.4"))
  expect site.repair([turn(5, 0, :water)]) fails :cuts_route(
    Mark { digit: 2, .. },
    Mark { digit: 4, .. },
  )
  expect site.repair([turn(3, 0, :sand)]) fails :opens_route(
    Mark { digit: 1, .. },
    Mark { digit: 2, .. },
  )
  site.repair([turn(3, 0, :rock)])
}

test "a route that would be opened is named from its lower digit" {
  var site = Worksite(sketch_of(each("3~7", "7~3", "3 ~ 7", "7 ~ 3")))
  spot = if site.ground.width == 3 { Spot { x: 1, y: 0 } } else { Spot { x: 0, y: 1 } }
  expect site.repair([Change { spot, terrain: :sand }]) fails :opens_route(
    Mark { digit: 3, .. },
    Mark { digit: 7, .. },
  )
}

test "land with no mark may be joined to one mark, and to another once it's been cut off again" {
  var site = Worksite(sketch_of("1~...~2"))
  site.repair([turn(1, 0, :sand)])
  expect site.repair([turn(5, 0, :sand)]) fails :opens_route(_, _)
  site.repair([turn(5, 0, :sand), turn(2, 0, :rock)])
  expect site.repair([turn(2, 0, :forest)]) fails :opens_route(_, _)
  expect rows_of(site.ground) == "..^...."
}

test "a repair that's refused for opening a route leaves the other routes guarded" {
  var site = Worksite(sketch_of("1.~3 ~2~~"))
  expect site.repair([
    turn(1, 0, :water), turn(0, 1, :sand), turn(2, 1, :sand), turn(2, 0, :sand),
  ]) fails :opens_route(_, _)
  expect site.repair([turn(1, 0, :water)]) fails :cuts_route(_, _)
}

test "the route between two later marks is kept, though both can still reach the first" {
  var site = Worksite(sketch_of(".1. .~. 2.3"))
  expect site.repair([turn(1, 2, :water)]) fails :cuts_route(
    Mark { digit: 2, .. },
    Mark { digit: 3, .. },
  )
}

test "a lone mark isn't drowned" {
  var site = Worksite(sketch_of("~1~"))
  expect site.repair([turn(1, 0, :water)]) fails :cuts_route(_, _)
}

test "with sea at the border, water there stays, whether it was typed or made" {
  var site = Worksite(sketch_of("~~~. ~~.. ~~~~"), sea_at_border: true)
  (x, y) = each((1, 0), (0, 1), (1, 2), (3, 2), (3, 1))
  site.repair([turn(3, 1, :water)])
  land = each(Terrain.sand, :forest, :rock)
  expect site.repair([turn(1, 1, :sand), turn(x, y, land)]) fails :land_on_border
  site.repair([turn(1, 1, :sand), turn(3, 0, :rock)])
  expect rows_of(site.ground) == "~~~^ ~..~ ~~~~"
}

test "the border isn't blamed where a lock or a route is in the way too" {
  var site = Worksite(sketch_of("W1~2.3~"), sea_at_border: true)
  expect site.repair([turn(0, 0, :sand)]) fails :locked
  expect site.repair([turn(2, 0, :sand)]) fails :opens_route(_, _)
  expect site.repair([turn(6, 0, :sand), turn(4, 0, :rock)]) fails :cuts_route(_, _)
  expect site.repair([turn(2, 0, :rock)]) fails :land_on_border
}

test "a repair that's refused for the border joins no land to a mark" {
  var site = Worksite(sketch_of("~~~~~~~ ~1~.~2~ ~~~~~~~"), sea_at_border: true)
  expect site.repair([turn(2, 1, :sand), turn(2, 0, :sand)]) fails :land_on_border
  site.repair([turn(4, 1, :sand)])
  expect site.repair([turn(2, 1, :sand)]) fails :opens_route(_, _)
}

test "the sea at a wall's end stays once it's been found, and is blamed before the border" {
  var site = Worksite(sketch_of("~~~~~~~ ~~~~~~~ 1..^..2"), sea_at_border: true)
  site.keep_sea_at_walls()
  land = each(Terrain.sand, :forest, :rock)
  expect site.repair([turn(1, 1, land)]) fails :land_at_wall_end
  expect site.repair([turn(3, 0, land)]) fails :land_at_wall_end
  expect site.repair([turn(0, 1, land)]) fails :land_on_border
  expect site.repair([turn(3, 1, :rock), turn(3, 2, :sand)]) fails :opens_route(_, _)
  expect rows_of(site.ground) == "~~~~~~~ ~~~~~~~ ...^..."
}

test "of several ways, the first that's allowed is made" {
  var site = Worksite(sketch_of("S..."))
  ways: List<List<Change>> = [[turn(0, 0, :rock)], [turn(1, 0, :rock)], [turn(2, 0, :rock)]]
  expect site.repair_somehow(ways) == ways[1] and rows_of(site.ground) == ".^.."
  expect site.repair_somehow([]) == [] and rows_of(site.ground) == ".^.."
}

test "if every way is refused, the first gives the reason, unless only the border stopped another" {
  var site = Worksite(sketch_of("S1.2~"), sea_at_border: true)
  (on_lock, on_route, on_sea) = (turn(0, 0, :rock), turn(2, 0, :rock), turn(4, 0, :rock))
  expect site.repair_somehow([[on_lock], [on_route]]) fails :locked
  expect site.repair_somehow([[on_route], [on_lock]]) fails :cuts_route(_, _)
  expect site.repair_somehow([[on_lock], [on_sea], [on_route]]) fails :land_on_border
}
