import ./chance { roll }
import ./convert { Conversion, Settings, convert }
import ./grid { Grid, Spot }
import ./helpers { after_stage, converted, rows_of, sketch_of }
import ./kit { transitions }
import ./repairs { Refusal }
import ./terrain { Terrain }
import ./walking { find_walk }

test "a spit that's one cell wide becomes two, on the side that the seed picks" {
  results =
    Set.of(List.filled_by(20, seed => after_stage(:slivers, "~~.~~ ~~.~~ ~~.~~", seed: seed).0))
  expect results == Set.of(["~..~~ ~..~~ ~..~~", "~~..~ ~~..~ ~~..~"])
}

test "a bank is widened away from a stream, and not across it" (seed: Seed) {
  expect after_stage(:slivers, "~~~.~.. ~~~.~.. ~~~.~.. ~~~.~..", seed: seed).0
    == "~~..~.. ~~..~.. ~~..~.. ~~..~.."
}

test "a strip of forest takes its beach along as it widens" {
  expect after_stage(:slivers, "~~.*S~~").0 == "~.**.~~"
}

test "a sliver with no room to widen is trimmed" {
  expect after_stage(:slivers, "~W.W~").0 == "~~~~~"
}

test "a sliver that can't be widened is kept if it carries a route, and says why" {
  (rows, holdups) = after_stage(:slivers, "..1.. ..... WW.WW ..... ..2..")
  expect rows == "..... ..... ~~.~~ ..... ....."
  expect holdups == [1, 2, 3].map(y => Holdup { spot: Spot { x: 2, y }, refusal: :locked })
}

test "a ridge isn't widened across a route" (seed: Seed) {
  expect after_stage(:slivers, "^^1^** ^^*^** ^^*^** ^^2^**", seed: seed).0
    == "^^*^^* ^^*^^* ^^*^^* ^^*^^*"
}

test "a pinch is filled in, unless there's a diagonal tile for it" {
  expect after_stage(:slivers, "..~ ... ~..").0 != "..~ ... ~.."
  var kit = Kit.starter()
  kit.set_made(transitions[0].tiles(), true)
  expect after_stage(:slivers, "..~ ... ~..", kit: kit).0 == "..~ ... ~.."
}

test "an island isn't worn away for want of its art" {
  expect after_stage(:slivers, "~~~~ ~..~ ~..~ ~~~~", kit: Kit.of([])).0 == "~~~~ ~..~ ~..~ ~~~~"
}

test "a kink in a causeway is filled out, and leaves no pinch" {
  expect after_stage(:slivers, "~~..~ ~W..~ ~..~~ ~..~~").0 == "~~..~ ~~..~ ~...~ ~...~"
}

test "a sliver beside a sea at the border is widened inward, or else trimmed" (seed: Seed) {
  expect after_stage(:slivers, "~~~~~ ~...~ ~~~~~ ~~~~~", seed: seed, sea_at_border: true)
    == ("~~~~~ ~...~ ~...~ ~~~~~", [])
  expect after_stage(:slivers, "~~~~~ ~...~ ~~~~~", seed: seed, sea_at_border: true)
    == ("~~~~~ ~~~~~ ~~~~~", [])
}

test "a sliver that stays blames the border, just if it could have been widened there" (
  seed: Seed,
) {
  (top, refusal) = each(("~~~~~", Refusal.land_on_border), ("WWWWW", Refusal.locked))
  (rows, holdups) =
    after_stage(:slivers, "{top} ~SSS~ WWWWW ~~~~~", seed: seed, sea_at_border: true)
  expect rows == "~~~~~ ~...~ ~~~~~ ~~~~~"
  expect holdups == [1, 2, 3].map(x => Holdup { spot: Spot { x, y: 1 }, refusal })
}

data Pair { upper: Terrain, lower: Terrain }

const pairs = [
  Pair { upper: :rock, lower: :forest },
  Pair { upper: :forest, lower: :sand },
  Pair { upper: :sand, lower: :water },
]

fn with_strip(strip: [Spot], pair: Pair, side: Int, seed: Seed = 1) -> Conversion {
  var ground = Grid.filled(side, side, pair.lower)
  for spot in strip { ground.set(spot, pair.upper) }
  converted(rows_of(ground), settings: Settings { seed })
}

fn expect_widened(strip: [Spot], pair: Pair, conversion: Conversion) {
  expect strip[1..strip.size - 1].all(spot => conversion.ground.at(spot) == pair.upper)
  expect conversion.flagged() == []
  for changed in conversion.outcome(:slivers).changed {
    expect strip.any(spot => (spot.x - changed.x).abs() <= 2 and (spot.y - changed.y).abs() <= 2)
  }
}

// From the third row of a square map to the third from last.
fn diagonal(side: Int, is_mirrored: Bool = false) -> List<Spot> {
  List.filled_by(side - 4, i => Spot {
    x: if is_mirrored { side - 3 - i } else { i + 2 },
    y: i + 2,
  })
}

test "a diagonal ridge, line of forest or sandbar is widened" {
  (strip, pair) = (diagonal(10, is_mirrored: each(false, true)), each(pairs))
  expect_widened(strip, pair, with_strip(strip, pair, 10, seed: each(1..=20)))
}

test "a diagonal ridge across the largest map is widened, but one of two cells is a speck" {
  expect_widened(diagonal(128), pairs[0], with_strip(diagonal(128), pairs[0], 128))
  expect with_strip(diagonal(6), pairs[0], 6).ground == Grid.filled(6, 6, Terrain.forest)
}

test "a strip keeps its cells where a lock beside it leaves room on only one side" (seed: Seed) {
  var rows =
    List.filled_by(10, y => List.filled_by(10, x => if x == y and 2 <= y < 8 { "^" } else { "*" }))
  y = each(3..7)
  rows[y][each(y - 1, y + 1)] = "F"
  sketch = sketch_of(rows.map(row => row.join("")).join(" "))
  expect_widened(diagonal(10), pairs[0], convert(sketch, Kit.starter(), Settings { seed }))
}

type StripLength = Int where 3 <= it <= 10

test "however a strip winds, it's widened in one piece if it has room" (
  seed: Seed,
  length: StripLength,
  is_upright: Bool,
) {
  var strip = List<Spot>(), across = 12
  for along in 2..2 + length {
    strip.push(if is_upright { Spot { x: across, y: along } } else { Spot { x: along, y: across } })
    across += roll(seed, Spot { x: along, y: -1 }, 3) - 1
  }

  pair = each(pairs)
  conversion = with_strip(strip, pair, 25, seed: seed)
  expect_widened(strip, pair, conversion)
  as_land = conversion.ground.map(it => if it == pair.upper { Terrain.sand } else { :water })
  expect find_walk(as_land, strip[1], strip[length - 2]) is not none
}

test "a pass that locks leave no room to close neatly is plugged with one rock" (seed: Seed) {
  (rows, _) = after_stage(:slivers, "FFRRFFFF FFRRFF2F F1F*RRFF FFFFRRFF", seed: seed)
  expect rows == "**^^**** **^^**** ***^^^** ****^^**"
}

test "a gap is left where no marks are kept apart, or where a mark can walk around it" {
  rows = each(
    "**^^**** **^^**** *1**^^** ****^^**",
    "1*****^^2 *^^***^^* *^^***^^* ***^^*^^* ***^^*^^* ******^^*",
  )
  expect after_stage(:slivers, rows) == (rows_of(sketch_of(rows).ground), [])
}
