import ./helpers { after_stage }
import ./kit { Transition, transitions }

test "sand is cut from a forest that meets water, even at a corner" {
  expect after_stage(:bands, "~~***") == ("~~.**", [])
  expect after_stage(:bands, "~** *** ***").0 == "~.* ..* ***"
}

test "rock that meets water gets two bands, or one if it can meet sand" {
  expect after_stage(:bands, "~^^^^").0 == "~.*^^"
  expect after_stage(:bands, "~^^^^", kit: Kit.of(transitions[..4])).0 == "~.^^^"
}

test "nothing is inserted if the tiles are made, or if no band would help" {
  expect after_stage(:bands, "~~***", kit: Kit.of(transitions)) == ("~~***", [])
  expect after_stage(:bands, "~~***", kit: Kit.of([])) == ("~~***", [])
}

test "a locked shore pushes its bands out into the water" {
  expect after_stage(:bands, "~~~~R^^") == ("~~.*^^^", [])
}

test "two locked cells that can't meet are left, and say why" {
  (rows, holdups) = after_stage(:bands, "~WF*")
  expect rows == "~~**"
  expect holdups.map(holdup => holdup.refusal) == [:locked, :locked]
}

test "a band of water stops short of cutting a route" {
  moats = Kit.of([
    Transition { upper: :sand, lower: :water },
    Transition { upper: :forest, lower: :water },
  ])
  expect after_stage(:bands, "...***", kit: moats).0 == "...~**"
  (rows, holdups) = after_stage(:bands, "1..**2", kit: moats)
  expect rows == "...***"
  expect holdups[0].refusal is :cuts_route(_, _)
}

test "a locked shore doesn't push its band out into a sea at the border" {
  (rows, holdups) = after_stage(:bands, "~~F**", sea_at_border: true)
  expect rows == "~~***" and after_stage(:bands, "~~F**").0 == "~.***"
  expect holdups.map(holdup => (holdup.spot.x, holdup.refusal))
    == [(2, :locked), (1, :land_on_border)]
}

test "a band isn't cut where it would leave a pass, unless only water meets at that corner" {
  expect after_stage(:bands, "1.^^FF FF^FFF FF^FF2") == (".*^^** **^*** **^***", [])
  expect after_stage(:bands, "1F^W FFW2", kit: Kit.of(transitions[..5])) == ("**.~ **~.", [])
}
