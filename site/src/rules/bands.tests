import ./helpers { rows_of, sketch_of }
import ./kit { Transition, transitions }

fn banded(
  rows: Str,
  kit: Kit = Kit.starter(),
  sea_at_border: Bool = false,
) -> (Text, List<Holdup>) {
  var site = Worksite(sketch_of(rows), sea_at_border: sea_at_border)
  holdups = insert_bands(edit site, kit)
  (rows_of(site.ground), holdups)
}

test "sand is cut from a forest that meets water, even at a corner" {
  expect banded("~~***") == ("~~.**", [])
  expect banded("~** *** ***").0 == "~.* ..* ***"
}

test "rock that meets water gets two bands, or one if it can meet sand" {
  expect banded("~^^^^").0 == "~.*^^"
  expect banded("~^^^^", kit: Kit.of(transitions[..4])).0 == "~.^^^"
}

test "nothing is inserted if the tiles are made, or if no band would help" {
  expect banded("~~***", kit: Kit.of(transitions)) == ("~~***", [])
  expect banded("~~***", kit: Kit.of([])) == ("~~***", [])
}

test "a locked shore pushes its bands out into the water" {
  expect banded("~~~~R^^") == ("~~.*^^^", [])
}

test "two locked cells that can't meet are left, and say why" {
  (rows, holdups) = banded("~WF*")
  expect rows == "~~**"
  expect holdups.map(holdup => holdup.refusal) == [:locked, :locked]
}

test "a band of water stops short of cutting a route" {
  moats = Kit.of([
    Transition { upper: :sand, lower: :water },
    Transition { upper: :forest, lower: :water },
  ])
  expect banded("...***", kit: moats).0 == "...~**"
  (rows, holdups) = banded("1..**2", kit: moats)
  expect rows == "...***"
  expect holdups[0].refusal is :cuts_route(_, _)
}

test "a locked shore doesn't push its band out into a sea at the border" {
  (rows, holdups) = banded("~~F**", sea_at_border: true)
  expect rows == "~~***" and banded("~~F**").0 == "~.***"
  expect holdups.map(holdup => (holdup.spot.x, holdup.refusal))
    == [(2, :locked), (1, :land_on_border)]
}

test "a band isn't cut where it would leave a pass, unless only water meets at that corner" {
  expect banded("1.^^FF FF^FFF FF^FF2") == (".*^^** **^*** **^***", [])
  expect banded("1F^W FFW2", kit: Kit.of(transitions[..5])) == ("**.~ **~.", [])
}
