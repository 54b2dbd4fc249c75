import json
import test_tabs { css, open_tab }
import ../page_helpers { drawn, open_with, paste_sketch, step_summaries }
import ../rules/convert { Settings, convert }
import ../rules/exports { as_csv }
import ../rules/helpers { digest_of, largest_rows }
import ../rules/kit { Kit }
import ../rules/plain { GameFile, expect_rules_kept }
import ../rules/sketch { read_sketch }
import ../samples

with test_tabs

test "each format downloads the map as it is now" {
  tab = open_with("WFFW")
  tab.click("Tile set")
  tab.type("Looks for each plain tile", "1")
  tab.click("Export")
  expect tab.is_visible(
    "A plain tile stands in for 2 flagged cells, and may not match its neighbors."
  )
  tab.click("Download tiles.json")
  tab.click("Missing art")
  tab.click("Download missing-art.txt")
  tab.click("Close")
  tab.click("Tile 40 is made")
  tab.click("Export")
  tab.click("Numbers (CSV)")
  tab.click("Download tiles.csv")
  tab.click("Tile sheet")
  expect tab.count(css(".sheet-preview svg")) == 268
  tab.click("Download tile-sheet.svg")

  files = tab.downloads()
  expect files.map(file => file.name)
    == ["tiles.json", "missing-art.txt", "tiles.csv", "tile-sheet.svg"]
  map = json.parse(files[0].text())
  expect map.at("tiles").decode<List<List<Int>>>() == [[0, 170, 170, 0]]
  expect map.at("missing_art").item(1).at("number").int() == 130
  expect files[1].text()
    .starts_with("Missing art: 2 tiles\n\nTile 40: Forest on water, west edge\n")
  expect files[2].text() == "0,40,170,0\n"
  expect files[3].text().starts_with("<svg ")
}

test "the warning counts slivers too" {
  tab = open_with("WFFWSW")
  tab.click("Export")
  expect tab.is_visible(
    "A plain tile stands in for 3 flagged cells, and may not match its neighbors."
  )
}

test "there's nothing to export without a map, and no warning without a flag" {
  tab = open_with("")
  expect tab.is_disabled("Export")
  tab.type("Sketch text", "...")
  tab.click("Export")
  expect tab.count(css("dialog")) == 1 and tab.count(css("dialog .alert")) == 0
  tab.press("escape")
  expect tab.count(css("dialog")) == 0
}

test "the page's export is what the rules give for the same sketch and seed" {
  tab = open_tab("/")
  tab.click("Repairs")
  tab.type("Seed", "4294967295")
  tab.click("Export")
  tab.click("Numbers (CSV)")
  tab.click("Download tiles.csv")
  sketch = read_sketch(samples.granholmen).sketch
  expect tab.downloads()[0].text()
    == as_csv(convert(sketch, Kit.starter(), Settings { seed: 4_294_967_295 }))

  // convert.tests pins the same digest for native code.
  expect digest_of(tab.downloads()[0].text()) == "652c306a9dd3"
}

// The edges and corners of sand on water, forest on sand, and rock on forest.
const starter_codes: List<Int> =
  [1, 4, 5, 16, 20, 21, 64, 65, 69, 80, 81, 84].flat_map(code => [code, code + 85, code + 170])

test "the largest map's download keeps every rule, and has what the page shows" {
  set_time_limit(120s)
  rows = largest_rows(3)
  tab = open_tab("/")
  paste_sketch(tab, rows.join("\n"))
  if each(false, true) {
    tab.click("Repairs")
    tab.click("Sea at the border")
  }

  tab.click("Export")
  tab.click("Download tiles.json")
  tab.click("Close")
  file = json.decode<GameFile>(tab.downloads()[0].text())
  expect_rules_kept(rows, Set.of(starter_codes), 4, file)

  flagged = file.slivers + file.missing_art.flat_map(missing => missing.cells)
  expect step_summaries(tab).last() == "{flagged.size} flagged"
  expect drawn(tab, ".flags")
    == flagged
      .sorted_by(cell => (cell.row, cell.column))
      .map(cell => "M{20 * cell.column - 20} {20 * cell.row - 20}m1.5 1.5h17v17h-17z")
      .join("")
  expect tab.texts(css(".missing-art .badge")) == ["{file.missing_art.size}"]
  expect tab.texts(css(".missing-art td:nth-child(2)"))
    == file.missing_art.map(missing => "{missing.number}")
  expect tab.texts(css(".missing-art td:nth-child(3)"))
    == file.missing_art.map(missing => "{missing.cells.size}")
  expect tab.is_visible(
    "No tile can draw {file.slivers.size.with_commas()} cells that are still too thin."
  )
  expect drawn(tab, ".locks").bytes.count(byte => byte == 'M')
    == rows.sum(row => row.bytes.count(byte => "WSFR".has(byte)))
}

test "a mark's name reaches the game as it was typed" {
  tab = open_tab("/")
  name = "Båt \"🚣\" \\ </script>\u{2028}=\{}"
  paste_sketch(tab, ".1.\n1 = {name}")
  tab.click("Export")
  tab.click("Download tiles.json")
  expect json.parse(tab.downloads()[0].text()).at("marks").item(0).at("name").text() == name
}
