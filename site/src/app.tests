import json
import test_tabs { css, open_tab }
import ./rules/helpers { island_in_spaces, scribble }
import ./rules/islands { rough_island }
import ./rules/map_file { MapFile }
import ./page_helpers {
  drawn, exported, open_with, paste_over, paste_sketch, show_step, step_summaries,
}

with test_tabs

const readme: Str = embed "../../README.md"

test "the first map in README.md is repaired and exported just as it's shown there" {
  [_, sketch, _, file, _] = readme.split_text("```").list() else panic("it has two fenced blocks")
  tab = open_tab("/")
  paste_over(tab, "Sketch text", sketch.trim())
  expect step_summaries(tab)
    == ["8 × 7", "off", "1 changed", "18 changed", "0 changed", "0 flagged"]
  expect exported(tab, "Map (JSON)") == file.strip_prefix("json\n")
}

test "each step says how many cells it changed, and draws its own ground" {
  tab = open_with("~****~^~~.W ~****~~~~.W ~****~~~~.W")
  expect step_summaries(tab)
    == ["11 × 3", "off", "1 changed", "6 changed", "3 changed", "0 flagged"]
  show_step(tab, "As typed")
  expect drawn(tab, "[data-paint=rock]") == "M120 0h20v20h-20z"
  show_step(tab, "Specks")
  expect drawn(tab, "[data-paint=rock]") == ""
  expect drawn(tab, ".changed") == "M120 0m10 5l5 5l-5 5l-5 -5z"
  show_step(tab, "Bands")
  expect drawn(tab, "[data-paint=forest]") == "M40 0h40v20h-40zM40 20h40v20h-40zM40 40h40v20h-40z"
  expect drawn(tab, "[data-paint=sand]").starts_with("M20 0h80v20h-80zM180 0h20v20h-20z")
  show_step(tab, "Slivers")
  expect drawn(tab, "[data-paint=sand]").starts_with("M20 0h80v20h-80zM160 0h40v20h-40z")
  expect drawn(tab, ".changed")
    == ["M160 0", "M160 20", "M160 40"].map(cell => cell + "m10 5l5 5l-5 5l-5 -5z").join("")
}

test "the tiles that are drawn are the ones that were chosen" {
  tab = open_with("~~~ ...")
  expect drawn(tab, "[data-paint=foam]")
    == ["M0 20", "M20 20", "M40 20"].map(corner => corner + "m0 6c12 0 8 0 20 0").join("")
}

test "a cell that can't be drawn is outlined, and locked cells have padlocks" {
  tab = open_with("WF**")
  expect step_summaries(tab).last() == "1 flagged"
  expect drawn(tab, ".flags") == "M20 0m1.5 1.5h17v17h-17z"
  expect drawn(tab, ".locks").split('M').list().map(part => part.cut('m').0) == ["", "0 0", "20 0"]
}

test "the guesses about a rough sketch are listed" {
  tab = open_with("^ö^1W ^^.1")
  expect tab.texts(css(".sketch-facts")) == ["5 × 2 cells, 1 locked, 1 mark"]
  expect tab.texts(css(".doubts li")) == [
    "Filled out 1 short row with water.",
    "Read the unknown “ö” at column 2, row 1 as rock.",
    "Read the second “1” at column 4, row 2 as sand.",
  ]

  expect tab.texts(css(".sketch-field mark, .sketch-field [class*=mark]")) == ["ö", "1"]
}

test "every unknown letter is underlined, and the guesses list the first five" {
  tab = open_with(".abcdegh. .........")
  expect tab.texts(css(".sketch-field mark, .sketch-field [class*=mark]"))
    == ["a", "b", "c", "d", "e", "g", "h"]
  expect tab.texts(css(".doubts li")) == [
    "Read the unknown “a” at column 2, row 1 as sand.",
    "Read the unknown “b” at column 3, row 1 as sand.",
    "Read the unknown “c” at column 4, row 1 as sand.",
    "Read the unknown “d” at column 5, row 1 as sand.",
    "Read the unknown “e” at column 6, row 1 as sand.",
    "And 2 more.",
  ]
}

test "a mark takes the last name that it's given, and an empty one doesn't count" {
  tab = open_with("")
  paste_sketch(tab, ".1.2.\n1 = Camp\n1 = Cave\n1 =")
  marks = json.decode<MapFile>(exported(tab, "Map (JSON)")).marks
  expect marks.map(mark => mark.name) == ["Cave", "Mark 2"]
}

test "a row that starts with a digit and an equals sign is a name, and isn't on the map" {
  tab = open_with("...... 1===2. ......")
  expect tab.texts(css(".sketch-facts")) == ["6 × 2 cells, 0 locked, 0 marks"]
  expect tab.count(css(".doubts")) == 0
}

test "spaces around an island are its sea, and the guesses say how much they add" {
  tab = open_with("")
  paste_sketch(tab, island_in_spaces())
  expect step_summaries(tab)[..4] == ["12 × 10", "off", "0 changed", "24 changed"]
  expect tab.texts(css(".doubts li"))
    == ["Spaces at the ends of lines add 2 columns and 4 rows of water."]
}

test "a stray space after a row adds a column, and those after a name add nothing" {
  tab = open_with("")
  paste_sketch(tab, "\n....\n.... \n....\n\n1 = Camp  ")
  expect step_summaries(tab)[0] == "5 × 3"
  expect tab.texts(css(".doubts li"))
    == ["Spaces at the ends of lines add 1 column of water.", "Filled out 2 short rows with water."]
  show_step(tab, "As typed")
  expect drawn(tab, "[data-paint=sand]") == "M0 0h80v20h-80zM0 20h80v20h-80zM0 40h80v20h-80z"
  paste_sketch(tab, "\n....\n....\n....\n\n1 = Camp  ")
  expect step_summaries(tab)[0] == "4 × 3" and tab.count(css(".doubts")) == 0
}

test "a line of spaces below the map adds a row" {
  tab = open_with("")
  paste_sketch(tab, "..\n  ")
  expect tab.texts(css(".doubts li")) == ["Spaces at the ends of lines add 1 row of water."]
}

test "a sketch that's too large says what its spaces add" {
  tab = open_with("")
  paste_sketch(tab, "~".repeat(128) + " ")
  expect tab.texts(css(".map-panel [role=alert] p")) == [
    "This sketch is 129 × 1 cells, and the most is 128 × 128.",
    "Spaces at the ends of lines add 1 column of water.",
  ]

  paste_sketch(tab, "~".repeat(129))
  expect tab.texts(css(".map-panel [role=alert] p"))
    == ["This sketch is 129 × 1 cells, and the most is 128 × 128."]
}

test "Tab leaves the sketch, and adds no cell to it" {
  tab = open_with("...")
  tab.press_in("Sketch text", "tab")
  expect tab.value("Sketch text") == "..." and not tab.is_focused("Sketch text")
}

test "Enter starts an empty row, and adds no sea that wasn't typed" {
  tab = open_with("")
  row = each("    ", "  ..", " .. ", "\t..")
  paste_sketch(tab, row)
  size = step_summaries(tab)[0]
  tab.press_in("Sketch text", each("enter", "shift+enter"))
  expect tab.value("Sketch text") == "{row}\n" and step_summaries(tab)[0] == size
}

test "the sketch is just what was typed, key by key" {
  tab = open_with("")
  tab.focus("Sketch text")
  keys = scribble(each(0..4), 24, 1, "  .1\n")[0]
  for byte in keys.bytes {
    tab.press(match byte {
      ' ' => "space"
      '\n' => "enter"
      else => "{Char(byte)}"
    })
  }

  expect tab.value("Sketch text") == keys
}

test "tabbing from any pane reaches the map, in either direction, and changes nothing" {
  set_time_limit(120s)
  tab = open_tab("/")
  paste_sketch(tab, " 1.\n .2")
  saved = tab.stored(:local, "project")
  tab.click(each("Sketch", "Tile set", "Repairs"))
  key = each("tab", "shift+tab")
  var has_reached_map = false
  for _ in 0..130 {
    tab.press(key)
    has_reached_map = tab.is_focused(css("[aria-label=Map]"))
    if has_reached_map { break }
  }

  expect has_reached_map and tab.stored(:local, "project") == saved
}

test "an empty or oversized sketch gets a sentence in place of the map" {
  tab = open_with("")
  expect tab.is_visible("There's no map yet. Paste or type a sketch, or pick a sample.")
  paste_sketch(tab, ".".repeat(200))
  expect tab.is_visible("This sketch is 200 × 1 cells, and the most is 128 × 128.")
  expect tab.count(css("svg.map")) == 0
  tab.type("Sketch text", "..")
  expect tab.count(css("svg.map")) == 1
}

test "the largest map is converted and drawn" {
  set_time_limit(120s)
  tab = open_tab("/")
  paste_sketch(tab, rough_island(3, 128, 128))
  expect step_summaries(tab)[0] == "128 × 128" and step_summaries(tab)[5] == "0 flagged"
  expect tab.attribute(css("svg.map"), "viewBox") == "0 0 2560 2560"
}

test "on a phone the map comes first, and nothing runs off the side" {
  tab = open_tab("/")
  tab.resize(390, 800)
  expect tab.bounding_box(css("svg.map")).y < tab.bounding_box("Sketch text").y
  expect not tab.overflows_horizontally(css(".steps"))
  for input in ["Tile set", "Repairs", "Sketch"] {
    tab.click(input)
    expect not tab.overflows_horizontally(css("html"))
  }
}

test "pressing things at random breaks nothing" {
  set_time_limit(120s)
  tab = open_tab("/")
  tab.run_random_steps(60)
  expect tab.is_visible("Rough Terrain to Tiles")
}
