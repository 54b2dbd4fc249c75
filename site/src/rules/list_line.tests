import ./plain { plain_line }

// Writes what was read in the way that the plain model does.
fn reading_of(line: Str) -> Text {
  match read_line(line) {
    :skipped => ""
    :entry(entry) => "{entry.number} {entry.drawn.symbols()} {entry.may_turn}"
    :malformed(flaw) => flaw.name
  }
}

test reading_of {
  "10 = ~~.. turns   # shore"      => "10 ~~.. true"
  "13=~.~.turns"                   => "13 ~.~. true"
  "\t 9999\t=\t^*.~ \t"            => "9999 ^*.~ false"
  "007 = ....#turns"               => "7 .... false"
  " \t"                            => ""
  "  # 1 = ...."                   => ""
  "13 ...."                        => "no_equals_sign"
  "13 # = ...."                    => "no_equals_sign"
  "10000 = ...."                   => "bad_number"
  "99999999999999999999999 = ...." => "bad_number"
  "-1 = ...."                      => "bad_number"
  "+1 = ...."                      => "bad_number"
  "1 3 = ...."                     => "bad_number"
  "= ...."                         => "bad_number"
  "13 ="                           => "bad_corners"
  "13 = ~~."                       => "bad_corners"
  "13 = ~~..."                     => "bad_corners"
  "13 = ~~ .."                     => "bad_corners"
  "13 = ~~.ö"                      => "bad_corners"
  "13 = wwss"                      => "bad_corners"
  "13 = ^^##"                      => "bad_corners"
  "13 == ~~.."                     => "bad_corners"
  "13 = ~~.. flips"                => "bad_ending"
  "13 = ~~.. Turns"                => "bad_ending"
  "13 = ~~.. turns turns"          => "bad_ending"
}

test "the corners go clockwise from the north-west" {
  drawn = Tile { north_west: :rock, north_east: :forest, south_east: :sand, south_west: :water }
  expect read_line("5 = ^*.~") == :entry(Entry { number: 5, drawn, may_turn: false })
}

const slips: List<Text> = [
  "",
  " ",
  "\t",
  "0",
  "9",
  "-",
  "=",
  "#",
  "~",
  "^",
  "w",
  "s",
  "turns",
  "\u{a0}",
  "ö",
]

test "a line with a slip anywhere in it is read as the plain model reads it" (entry: Entry) {
  line = "{entry.number} = {entry.drawn.symbols()}{if entry.may_turn { " turns" } else { "" }}"
  expect read_line(line) == :entry(entry)
  for at in 0..=line.size {
    for slip in slips {
      for typed in [
        line[..at] + slip + line[at..],
        line[..at] + slip + line[min(at + 1, line.size)..],
      ] {
        read_as = if read_line(typed) is :malformed(_) { none } else { some(reading_of(typed)) }
        expect (typed, read_as) == (typed, plain_line(typed))
      }
    }
  }
}
