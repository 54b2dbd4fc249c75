import ./helpers { list_of, shore_list }
import ./kit { transitions }

test "a list makes its tiles as they're drawn, and as they may be turned" {
  expect list_of(shore_list).kit == Kit.of(transitions[..1])
  kit = list_of(shore_list.replace("~~.~ turns", "~~.~")).kit
  expect transitions[0].usual_tiles().filter(tile => not kit.has(tile)).map(tile => tile.symbols())
    == ["~~~.", "~.~~", ".~~~"]
}

fn looks_of(more_lines: Str, symbols: Str) -> List<(Int, Int)> {
  :entry(entry) = read_line("0 = {symbols}") else panic("those aren't corners")
  list_of(shore_list + more_lines)
    .looks(entry.drawn)
    .map(look => (Int(look.number), look.turn.degrees))
}

test looks_of {
  "", ".~~."                            => [(10, 90)]
  "", "~.~."                            => []
  "20 = ..~~", "..~~"                   => [(20, 0)]
  "20 = ..~~", ".~~."                   => [(10, 90)]
  "20 = ..~~ turns", "~~.."             => [(10, 0)]
  "20 = ..~~ turns", ".~~."             => [(10, 90), (20, 270)]
  "13 = ~.~. turns", ".~.~"             => [(13, 90)]
  "4 = ~~~~ turns\n9999 = ~~~~", "~~~~" => [(0, 0), (4, 0), (9999, 0)]
}

test "a text whose every line is skipped is no list" {
  expect read_tile_list(each("", "\n \t\n", "# nothing yet", "# 0 = ~~~~\r\n\r\n")) is none
}

test "a malformed line is refused by its place in the text, counting skipped lines" {
  line = each("10000 = ....", "-1 = ....", "13 = ~~.", "13 = ~~ ..", "13 = wwss", "13 = ~~.. flips")
  expect read_tile_list(shore_list + line) fails :malformed(9, _)
}

test "a number can't be given twice, even to the same tile or in another spelling" {
  expect read_tile_list(
    shore_list + each("10 = ....", "10 = ~~.. turns", "010 = ~~~~")
  ) fails :repeated(9, 10, 6)
}

test "the first bad line is given, ahead of a missing plain tile" {
  expect read_tile_list("1 = ....\n1 = ~~~~\noops") fails :repeated(2, 1, 1)
  expect read_tile_list("1 = ....\noops\n1 = ~~~~") fails :malformed(2, :no_equals_sign)
  expect read_tile_list("oops") fails :malformed(1, :no_equals_sign)
}

test "the lowest terrain that lacks a plain tile is named" {
  expect read_tile_list(shore_list.replace("2 = ****\n3 = ^^^^", "")) fails :lacks_plain(:forest)
  expect read_tile_list(shore_list.replace("3 = ^^^^", "")) fails :lacks_plain(:rock)
  expect read_tile_list("10 = ~~.. turns") fails :lacks_plain(:water)
}

test "any ticks can be written as a list that makes the same tiles, with the same numbers" (
  ticks: Kit,
) {
  list = list_of(as_tile_list(ticks))
  numbers = List
    .filled_by(256 + 4 * (ticks.looks - 1), number => number)
    .filter(number => number >= 256 or number % 85 == 0 or ticks.made.has(number))
  expect list.entries.map(entry => Int(entry.number)) == numbers
  expect list.entries.all(
    entry => entry.drawn == Tile.numbered(entry.number) and not entry.may_turn
  )
  for code in 0..256 {
    expect list.kit.has(Tile.numbered(code)) == ticks.has(Tile.numbered(code))
  }
}
