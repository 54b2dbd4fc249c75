import ./helpers { rows_of, sketch_of }
import ./kit { transitions }

fn widened(
  rows: Str,
  kit: Kit = Kit.starter(),
  seed: Seed = 1,
  sea_at_border: Bool = false,
) -> (Text, List<Holdup>) {
  var site = Worksite(sketch_of(rows), sea_at_border: sea_at_border)
  holdups = widen_slivers(edit site, kit, Bands(kit), seed)
  (rows_of(site.ground), holdups)
}

test "a spit that's one cell wide becomes two, on the side that the seed picks" {
  results = Set.of(List.filled_by(20, seed => widened("~~.~~ ~~.~~ ~~.~~", seed: seed).0))
  expect results == Set.of(["~..~~ ~..~~ ~..~~", "~~..~ ~~..~ ~~..~"])
}

test "a bank is widened away from a stream, and not across it" (seed: Seed) {
  expect widened("~~~.~.. ~~~.~.. ~~~.~.. ~~~.~..", seed: seed).0
    == "~~..~.. ~~..~.. ~~..~.. ~~..~.."
}

test "a strip of forest takes its beach along as it widens" {
  expect widened("~~.*S~~").0 == "~.**.~~"
}

test "a sliver with no room to widen is trimmed" { expect widened("~W.W~").0 == "~~~~~" }

test "a sliver that can't be widened is kept if it carries a route, and says why" {
  (rows, holdups) = widened("..1.. ..... WW.WW ..... ..2..")
  expect rows == "..... ..... ~~.~~ ..... ....."
  expect holdups == [1, 2, 3].map(y => Holdup { spot: Spot { x: 2, y }, refusal: :locked })
}

test "a ridge isn't widened across a pass" (seed: Seed) {
  expect widened("^^1^** ^^*^** ^^*^** ^^2^**", seed: seed).0 == "^^*^^* ^^*^^* ^^*^^* ^^*^^*"
}

test "a pinch is filled in, unless there's a diagonal tile for it" {
  expect widened("..~ ... ~..").0 != "..~ ... ~.."
  var kit = Kit.starter()
  kit.set_made(transitions[0].tiles(), true)
  expect widened("..~ ... ~..", kit: kit).0 == "..~ ... ~.."
}

test "an island isn't worn away for want of its art" {
  expect widened("~~~~ ~..~ ~..~ ~~~~", kit: Kit.of([])).0 == "~~~~ ~..~ ~..~ ~~~~"
}

test "a kink in a causeway is filled out, and leaves no pinch" {
  expect widened("~~..~ ~W..~ ~..~~ ~..~~").0 == "~~..~ ~~..~ ~...~ ~...~"
}

test "a sliver beside a sea at the border is widened inward, or else trimmed" (seed: Seed) {
  expect widened("~~~~~ ~...~ ~~~~~ ~~~~~", seed: seed, sea_at_border: true)
    == ("~~~~~ ~...~ ~...~ ~~~~~", [])
  expect widened("~~~~~ ~...~ ~~~~~", seed: seed, sea_at_border: true) == ("~~~~~ ~~~~~ ~~~~~", [])
}

test "a sliver that stays blames the border, just if it could have been widened there" (
  seed: Seed,
) {
  (top, refusal) = each(("~~~~~", Refusal.land_on_border), ("WWWWW", Refusal.locked))
  (rows, holdups) = widened("{top} ~SSS~ WWWWW ~~~~~", seed: seed, sea_at_border: true)
  expect rows == "~~~~~ ~...~ ~~~~~ ~~~~~"
  expect holdups == [1, 2, 3].map(x => Holdup { spot: Spot { x, y: 1 }, refusal })
}
