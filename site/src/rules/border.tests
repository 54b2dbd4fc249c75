import ./chance { Seed }
import ./convert { Conversion, Settings, Stage }
import ./exports { as_csv }
import ./grid { Spot }
import ./helpers {
  after_stage, converted, converted_with_list, levels_of, one_look, rows_of, scribble, shore_list,
}
import ./plain { plain_border, plain_sketch }
import ./report { held_back, history_of, missing_art }

const sea_on = Settings { sea_at_border: true }

fn with_sea(rows: Str, seed: Seed = 1) -> Conversion {
  converted(rows, kit: one_look, settings: Settings { ..sea_on, seed })
}

fn square_of(symbol: Str, side: Int) -> Text { List.filled(side, symbol.repeat(side)).join(" ") }

fn counts(conversion: Conversion) -> List<Int> {
  conversion.outcomes.map(outcome => outcome.changed.size)
}

test "land that fills the map gets a shore all round, but only with the switch on" {
  conversion = with_sea(square_of(".", 5))
  expect counts(conversion) == [16, 0, 0, 0] and conversion.flagged() == []
  expect as_csv(conversion) == "0,0,0,0,0\n0,4,5,1,0\n0,20,85,65,0\n0,16,80,64,0\n0,0,0,0,0\n"
  expect as_csv(converted(square_of(".", 5), kit: one_look)) == "85,85,85,85,85\n".repeat(5)
}

test "a spit ends short of the border, and its cells there tell why" {
  conversion = with_sea("~~~~~~~ ~...~~~ ~...... ~...... ~~~~~~~")
  expect as_csv(conversion) == """
    0,0,0,0,0,0,0
    0,4,5,1,0,0,0
    0,20,85,69,5,1,0
    0,16,80,80,80,64,0
    0,0,0,0,0,0,0

    """
  expect conversion.outcome(:border).changed == [Spot { x: 6, y: 2 }, Spot { x: 6, y: 3 }]
  expect history_of(conversion, Spot { x: 6, y: 2 })
    == "Typed as sand. Became water to keep sea at the border."
}

test "a forest's new coast gets its beach" {
  conversion = with_sea(square_of("*", 6))
  expect counts(conversion) == [20, 0, 12, 0] and conversion.flagged() == []
  expect as_csv(conversion).lines()[2] == "0,20,89,86,65,0"
}

test "the border is flooded though the other stages are off" {
  settings = Settings { ..sea_on, skipped: Set.of([Stage.specks, Stage.bands, Stage.slivers]) }
  conversion = converted(square_of("*", 4), settings: settings)
  expect counts(conversion) == [12, 0, 0, 0] and conversion.flagged().size == 4
  expect missing_art(conversion).map(need => Int(need.tile.code())).sorted() == [2, 8, 32, 128]
}

test "a bar beside the border is widened inward, or trimmed if there's no room" {
  seed = each(1..=20)
  widened = with_sea("~~~~~~~ ~.....~ ~~~~~~~ ~~~~~~~", seed: seed)
  expect counts(widened) == [0, 0, 0, 5]
  expect rows_of(widened.ground) == "~~~~~~~ ~.....~ ~.....~ ~~~~~~~"
  trimmed = with_sea("~~~~~~~ ~.....~ ~~~~~~~", seed: seed)
  expect as_csv(trimmed) == "0,0,0,0,0,0,0\n".repeat(3) and trimmed.flagged() == []
  expect held_back(widened) == [] and held_back(trimmed) == []
}

test "with the switch off, a bar beside the border may be widened into it" {
  conversion = converted("~~~~~~~ ~.....~ ~~~~~~~ ~~~~~~~", settings: Settings { seed: 2 })
  expect rows_of(conversion.ground) == "~.....~ ~.....~ ~~~~~~~ ~~~~~~~"
}

test "a map that's one or two cells wide or high is all border" {
  conversion = with_sea("^^^^^ ^^^^^")
  expect counts(conversion) == [10, 0, 0, 0] and as_csv(conversion) == "0,0,0,0,0\n".repeat(2)
  expect as_csv(with_sea(".")) == "0\n"
  expect as_csv(with_sea("** ** ** **")) == "0,0\n".repeat(4)
}

test "the largest map loses just its border" {
  conversion = with_sea(square_of(".", 128))
  expect counts(conversion) == [508, 0, 0, 0] and conversion.flagged() == []
}

test "the new coast is drawn from a tile list too" {
  list = shore_list.replace("12 = ~... turns", "")
  expect as_csv(converted_with_list(square_of(".", 5), list, settings: sea_on)).lines()[1..3]
    == ["0,11,10,11r90,0", "0,10r270,1,10r90,0"]
}

test "locked land and a mark's ground stay on the border, and say why" {
  (rows, holdups) = after_stage(:border, ".R.W. ..... ...1.", sea_at_border: true)
  expect rows == "~^~~~ ~...~ ~~~.~"
  expect holdups.map(holdup => holdup.spot) == [Spot { x: 1, y: 0 }, Spot { x: 3, y: 2 }]
  expect holdups[0].refusal == :locked and holdups[1].refusal is :cuts_route(_, _)
}

test "a route stays on the border, unless there's as short a way inland" {
  (rows, holdups) =
    after_stage(:border, "....... .1.^.2. ...^... ....... .......", sea_at_border: true)
  expect rows == "~~...~~ ~..^..~ ~..^..~ ~.....~ ~~~~~~~"
  expect holdups.map(holdup => holdup.spot.x) == [2, 3, 4]
  expect holdups.all(holdup => holdup.refusal is :cuts_route(_, _))
  expect after_stage(:border, "....... .1.^.2. ....... .......", sea_at_border: true)
    == ("~~~~~~~ ~..^..~ ~.....~ ~~~~~~~", [])
}

test "a cell that Border flooded isn't widened into, beside one that it held back" (seed: Seed) {
  conversion = with_sea("..S.. ..... ..... ..... .....", seed: seed)
  expect rows_of(conversion.ground) == "~~.~~ ~...~ ~...~ ~...~ ~~~~~"
  expect conversion.flagged() == [Spot { x: 2, y: 0 }, Spot { x: 2, y: 1 }]
  expect held_back(conversion).map(held => (held.stage, held.spot.y, held.refusal))
    == [(:border, 0, :locked), (:slivers, 1, :land_on_border)]
}

type SmallSide = Int where 1 <= it <= 10
type MarkCount = Int where 0 <= it <= 9

test "a scribble's border is flooded as a plain model does it, a cell at a time" (
  seed: Seed,
  width: SmallSide,
  height: SmallSide,
  mark_count: MarkCount,
) {
  rows = scribble(seed, width, height, each("~~...***^^WSR", "......^"), mark_count: mark_count)
  ground = with_sea(rows.join(" ")).outcome(:border).ground
  expect levels_of(ground) == plain_border(plain_sketch(rows))
}

test "a scribble's new coast is mended in full, if nothing in it is locked or marked" {
  seed = each(0..20)
  conversion = with_sea(scribble(seed, 20, 20, "~.*^").join(" "), seed: seed)
  expect conversion.flagged() == [] and held_back(conversion) == []
}
