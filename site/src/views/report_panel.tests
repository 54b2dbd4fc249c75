import test_tabs { css }
import ../page_helpers { drawn, open_with, paste_sketch, show_step, step_summaries }
import ../rules/helpers { walled_island }

with test_tabs

test "missing art is listed with its numbers and counts, until it's made" {
  tab = open_with("RRWFFWFFFWSW")
  expect tab.texts(css(".missing-art td small")) == ["west edge", "east edge", "east edge"]
  expect tab.texts(css(".missing-art td:nth-child(2)")) == ["40", "130", "195"]
  expect tab.texts(css(".missing-art td:nth-child(3)")) == ["2", "2", "1"]
  expect tab.is_visible("No tile can draw 1 cell that's still too thin.")
  expect step_summaries(tab).last() == "6 flagged"
  tab.click("Tile 130 is made")
  expect tab.texts(css(".missing-art .badge")) == ["2"]
  expect step_summaries(tab).last() == "4 flagged"
}

test "a line of the report lights up its cells, until it's pressed again or they're mended" {
  tab = open_with("RRWFFWFFFWSW")
  tab.click("Forest on water, west edge")
  expect drawn(tab, ".veil") == "M0 0H240V20H0zM60 0h20v20h-20zM120 0h20v20h-20z"
  tab.click("Forest on water, west edge")
  expect tab.count(css(".veil")) == 0
  tab.click("Rock on water, east edge")
  expect drawn(tab, ".veil") == "M0 0H240V20H0zM20 0h20v20h-20z"
  tab.click("Tile 195 is made")
  expect tab.count(css(".veil")) == 0
}

test "routes are measured and drawn, before the repairs and after" {
  tab = open_with("1~2~~~3. ...~~~.. 1=Camp")
  expect tab.texts(css(".routes li span")) == ["Camp to Mark 2"]
  expect tab.texts(css(".routes li small")) == ["2 steps, was 4"]
  expect tab.is_visible("Mark 3 has no route to another mark in the sketch.")
  expect drawn(tab, ".route") == "M10 10L30 10L50 10"
  show_step(tab, "As typed")
  expect drawn(tab, ".route") == "M10 10L10 30L30 30L50 30L50 10"
  expect tab.texts(css(".mark .name")) == ["Camp", "Mark 2", "Mark 3"]
  expect tab.attribute(css(".mark:last-of-type"), "transform") == "translate(130 10) scale(1)"
}

test "a repair that's held back says where and why" {
  tab = open_with("~~~~~~~ ~S~~~~~ ~~~~1.~ ~~~~~~~")
  expect tab.texts(css(".held-back li span"))[..2]
    == ["Specks, column 2, row 2", "Specks, column 5, row 3"]
  expect tab.texts(css(".held-back li small"))[..2]
    == ["would change a locked cell", "would leave Mark 1 no ground"]
}

test "the first 50 repairs that are held back are listed, and each line lights up its own cell" {
  tab = open_with("{"S".repeat(14)} ".repeat(14))
  tab.click("Repairs")
  tab.click("Sea at the border")
  expect tab.texts(css(".held-back .badge")) == ["52"]
  lines = tab.texts(css(".held-back li span"))
  expect lines.size == 50
  expect lines.first() == "Border, column 1, row 1" and lines.last() == "Border, column 14, row 11"
  expect tab.texts(css(".held-back li")).last() == "And 2 more."

  first_line = css(".held-back li:first-child button")
  tab.click(first_line)
  expect drawn(tab, ".veil") == "M0 0H280V280H0zM0 0h20v20h-20z"
  tab.click(first_line)
  expect tab.count(css(".veil")) == 0
}

test "a repair that would cut a route names the two marks" {
  tab = open_with("1..**2")
  tab.click("Tile set")
  tab.click("Forest on water")
  tab.click("Forest on sand")
  expect tab.texts(css(".held-back li small"))[0] == "would cut the route from Mark 1 to Mark 2"
}

test "a beach around a wall is held back, since it would open a route" {
  tab = open_with(walled_island)
  expect tab.texts(css(".held-back li small")).has("would open a route from Mark 1 to Mark 2")
  expect tab.texts(css(".held-back li small")).has("would put land in the sea at a wall's end")
}

test "a pass that locks keep open is flagged on the map, and held back" {
  tab = open_with("**RRFF** **RRFF2* *1FFRR** **FFRR**")
  expect drawn(tab, ".flags") == "M60 20m1.5 1.5h17v17h-17zM80 40m1.5 1.5h17v17h-17z"
  expect tab.is_visible("No tile can draw 2 cells that are still too thin.")
  expect tab.texts(css(".held-back li span"))
    == ["Slivers, column 4, row 2", "Slivers, column 5, row 3"]
}

test "a speck that keeps two places apart is flagged, and held back under their names" {
  tab = open_with("")
  paste_sketch(tab, "1..^..2\n...^...\n1 = Camp\n2 = Cave")
  tab.click("Repairs")
  tab.click("Insert bands")
  tab.click("Widen slivers")
  expect step_summaries(tab) == ["7 × 2", "off", "0 changed", "off", "off", "2 flagged"]
  expect drawn(tab, ".flags") == "M60 0m1.5 1.5h17v17h-17zM60 20m1.5 1.5h17v17h-17z"
  expect tab.is_visible("No tile can draw 2 cells that are still too thin.")
  expect tab.texts(css(".held-back li span")) == ["Specks, column 4, row 1"]
  expect tab.texts(css(".held-back li small")) == ["would open a route from Camp to Cave"]
}

test "a speck that only makes a route longer is removed" {
  tab = open_with("1..^..2 ...^... .......")
  expect step_summaries(tab)[2] == "2 changed"
  expect tab.texts(css(".routes li small")) == ["6 steps, was 10"]
}

test "the slivers and a route light up their cells, as they are after the repairs" {
  tab = open_with("WSWWSW")
  tab.click(css(".slivers-left"))
  expect drawn(tab, ".veil") == "M0 0H120V20H0zM20 0h20v20h-20zM80 0h20v20h-20z"
  paste_sketch(tab, "1~2\n...")
  tab.click(css(".routes button"))
  expect drawn(tab, ".veil") == "M0 0H60V40H0zM0 0h20v20h-20zM20 0h20v20h-20zM40 0h20v20h-20z"
}

test "a map with nothing to report says so" {
  tab = open_with("...")
  expect tab.texts(css(".report .badge")) == ["0", "0", "0"]
  expect tab.is_visible("The tile set has every tile that this map asks for.")
  expect tab.is_visible("No lock or route left a repair undone.")
}

test "the help on marks says that routes are neither cut nor opened" {
  tab = open_with("...")
  expect tab.has_text(css(".legend"), "Marks with no route between them are kept apart.")
  expect tab.is_visible(
    "Mark two places, and no repair will cut the way between them, or open one where there was none."
  )
}
