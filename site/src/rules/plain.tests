// Slow, plain models, written from README.md. They know a terrain only by its number, as a game
// does, and mustn't call the converter's code, or a slip there would change both.

pub type Levels = List<List<Int>>

pub data PlainMark { digit: Int, x: Int, y: Int }
pub data PlainSketch { levels: Levels, locks: List<List<Bool>>, marks: List<PlainMark> }

const spellings: List<Text> = ["W~w ", "S.s", "F*ftT", "R^r#"]
const sides = [(0, -1), (1, 0), (0, 1), (-1, 0)]
const corners = [(-1, -1), (1, -1), (1, 1), (-1, 1)]

// Reads rows of ASCII that are all as long as each other.
pub fn plain_sketch(rows: [Text]) -> PlainSketch {
  typed = rows.map(row => row.bytes.map(byte => spellings.find_where(it => it.has(byte)) else -1))
  var levels = copy typed, marks = List<PlainMark>()
  for y, row in rows {
    for x, byte in row.bytes {
      if byte is '1'..='9' {
        levels[y][x] = if count_near(typed, x, y, sides, 2) > count_near(typed, x, y, sides, 1) {
          2
        } else {
          1
        }

        digit = Int(byte - '0')
        if marks.all(mark => mark.digit != digit) { marks.push(PlainMark { digit, x, y }) }
      } else if typed[y][x] == -1 {
        counts = [0, 1, 2, 3].map(
          level => count_near(typed, x, y, sides, level) + count_near(typed, x, y, corners, level)
        )
        levels[y][x] = counts.find_where(count => count == counts.max()) else panic("no counts")
      }
    }
  }

  locks = rows.map(row => row.bytes.map(byte => "WSFR".has(byte)))
  PlainSketch { levels, locks, marks: marks.sorted_by(mark => mark.digit) }
}

fn count_near(levels: Levels, x: Int, y: Int, steps: [(Int, Int)], level: Int) -> Int {
  steps.count(((east, south)) => levels.get(y + south)?.get(x + east) == level)
}
