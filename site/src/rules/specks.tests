import ./helpers { rows_of, sketch_of }

fn cleaned(
  rows: Str,
  largest: SpeckSize = 2,
  seed: Seed = 1,
  sea_at_border: Bool = false,
) -> (Text, List<Holdup>) {
  var site = Worksite(sketch_of(rows), sea_at_border: sea_at_border)
  holdups = remove_specks(edit site, largest, seed)
  (rows_of(site.ground), holdups)
}

test "patches up to the limit go, and larger ones stay" {
  expect cleaned("~~~~~~~~~~ ~.~**~^^^~ ~~~~~~~~~~") == ("~~~~~~~~~~ ~~~~~~^^^~ ~~~~~~~~~~", [])
  expect cleaned("~~~~~~ ~.~**~ ~~~~~~", largest: 1).0 == "~~~~~~ ~~~**~ ~~~~~~"
}

test "a speck becomes what most of its neighbors are" {
  expect cleaned("*** *^* ...").0 == "*** *** ..."
}

test "a slanting stream and a map of one cell have no specks" {
  expect cleaned("~... .~.. ..~. ...~").0 == "~... .~.. ..~. ...~"
  expect cleaned("^").0 == "^"
}

test "a speck with a locked cell stays whole, and says why" {
  (rows, holdups) = cleaned("~~~~ ~.S~ ~~~~")
  expect rows == "~~~~ ~..~ ~~~~"
  expect holdups == [Holdup { spot: Spot { x: 1, y: 1 }, refusal: :locked }]
}

test "a speck that carries a route becomes other ground that can be walked on" {
  expect cleaned("..~~~.. .1.*.2. ..~~~..") == ("..~~~.. ....... ..~~~..", [])
  expect cleaned("..~~~.. .1~*~2. ..~~~..").0 == "..~~~.. ..~~~.. ..~~~.."
}

test "the seed settles a tie" {
  results = Set.of(List.filled_by(20, seed => cleaned("*** *^. ...", seed: seed).0))
  expect results == Set.of(["*** **. ...", "*** *.. ..."])
}

test "a speck of sea at the border stays, and blames the border if rock could have filled it" {
  rows = each(".1.~.2. ..^^^.. ..^^^..", ".1.~.2. ...^... ..^^^..")
  (after, holdups) = cleaned(rows, sea_at_border: true)
  expect after.starts_with("...~...") and cleaned(rows).0.starts_with("...^...")
  expect holdups == [Holdup { spot: Spot { x: 3, y: 0 }, refusal: :land_on_border }]
}
