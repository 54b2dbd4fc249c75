// The line of the report that's been picked, and the cells that the map lights up for it.
import ./rules/grid { Spot }
import ./rules/report
import ./rules/sketch { Digit }
import ./rules/tile { Tile }
import ./studio

// A topic names a line and not its cells, so the light follows those as the map is edited.
pub type Topic = art(Tile) | slivers | route(to: Digit) | held_back(Spot)

var topic: Topic? = none

pub live needs = studio.conversion.map(it => report.missing_art(it)) else []
pub live slivers = studio.conversion.map(it => report.slivers_left(it)) else []
pub live routes = studio.conversion.map(it => report.routes(it)) else []
pub live lone_marks = studio.conversion.map(it => report.lone_marks(it)) else []
pub live held_back = studio.conversion.map(it => report.held_back(it)) else []

pub live lit: List<Spot> = match @topic {
  none => []
  some(:art(tile)) => @needs.first_where(need => need.tile == tile)?.spots else []
  some(:slivers) => @slivers
  some(:route(digit)) => @routes.first_where(route => route.to.digit == digit)?.after else []
  some(:held_back(spot)) => if @held_back.any(held => held.spot == spot) { [spot] } else { [] }
}

pub fn is_on(line: Topic) -> Bool { @topic == line }

pub fn toggle(line: Topic) {
  @topic = if is_on(line) { none } else { line }
}
