import ./helpers { after_stage }

test "patches up to the limit go, and larger ones stay" {
  expect after_stage(:specks, "~~~~~~~~~~ ~.~**~^^^~ ~~~~~~~~~~")
    == ("~~~~~~~~~~ ~~~~~~^^^~ ~~~~~~~~~~", [])
  expect after_stage(:specks, "~~~~~~ ~.~**~ ~~~~~~", speck_size: 1).0 == "~~~~~~ ~~~**~ ~~~~~~"
}

test "a speck becomes what most of its neighbors are" {
  expect after_stage(:specks, "*** *^* ...").0 == "*** *** ..."
}

test "a slanting stream and a map of one cell have no specks" {
  expect after_stage(:specks, "~... .~.. ..~. ...~").0 == "~... .~.. ..~. ...~"
  expect after_stage(:specks, "^").0 == "^"
}

test "a speck with a locked cell stays whole, and says why" {
  (rows, holdups) = after_stage(:specks, "~~~~ ~.S~ ~~~~")
  expect rows == "~~~~ ~..~ ~~~~"
  expect holdups == [Holdup { spot: Spot { x: 1, y: 1 }, refusal: :locked }]
}

test "a speck that carries a route becomes other ground that can be walked on" {
  expect after_stage(:specks, "..~~~.. .1.*.2. ..~~~..") == ("..~~~.. ....... ..~~~..", [])
  expect after_stage(:specks, "..~~~.. .1~*~2. ..~~~..").0 == "..~~~.. ..~~~.. ..~~~.."
}

test "the seed settles a tie" {
  results = Set.of(List.filled_by(20, seed => after_stage(:specks, "*** *^. ...", seed: seed).0))
  expect results == Set.of(["*** **. ...", "*** *.. ..."])
}

test "a speck of sea at the border stays, and blames the border if rock could have filled it" {
  rows = each(".1.~.2. ..^^^.. ..^^^..", ".1.~.2. ...^... ..^^^..")
  (after, holdups) = after_stage(:specks, rows, sea_at_border: true)
  expect after.starts_with("...~...") and after_stage(:specks, rows).0.starts_with("...^...")
  expect holdups == [Holdup { spot: Spot { x: 3, y: 0 }, refusal: :land_on_border }]
}
