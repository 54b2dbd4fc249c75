import json
import test_tabs { css, open_tab }
import ../page_helpers { open_with }
import ../rules/convert { Settings, convert }
import ../rules/exports { as_csv }
import ../rules/kit { Kit }
import ../rules/sketch { read_sketch }
import ../samples

with test_tabs

test "each format downloads the map as it is now" {
  tab = open_with("WFFW")
  tab.click("Tile set")
  tab.type("Looks for each plain tile", "1")
  tab.click("Export")
  expect tab.is_visible(
    "A plain tile stands in for 2 flagged cells, and may not match its neighbors."
  )
  tab.click("Download tiles.json")
  tab.click("Missing art")
  tab.click("Download missing-art.txt")
  tab.click("Close")
  tab.click("Tile 40 is made")
  tab.click("Export")
  tab.click("Numbers (CSV)")
  tab.click("Download tiles.csv")
  tab.click("Tile sheet")
  expect tab.count(css(".sheet-preview svg")) == 268
  tab.click("Download tile-sheet.svg")

  files = tab.downloads()
  expect files.map(file => file.name)
    == ["tiles.json", "missing-art.txt", "tiles.csv", "tile-sheet.svg"]
  map = json.parse(files[0].text())
  expect map.at("tiles").decode<List<List<Int>>>() == [[0, 170, 170, 0]]
  expect map.at("missing_art").item(1).at("number").int() == 130
  expect files[1].text()
    .starts_with("Missing art: 2 tiles\n\nTile 40: Forest on water, west edge\n")
  expect files[2].text() == "0,40,170,0\n"
  expect files[3].text().starts_with("<svg ")
}

test "there's nothing to export without a map, and no warning without a flag" {
  tab = open_with("")
  expect tab.is_disabled("Export")
  tab.type("Sketch text", "...")
  tab.click("Export")
  expect tab.count(css("dialog")) == 1 and tab.count(css("dialog .alert")) == 0
  tab.press("escape")
  expect tab.count(css("dialog")) == 0
}

test "the page's export is what the rules give for the same sketch and seed" {
  tab = open_tab("/")
  tab.click("Repairs")
  tab.type("Seed", "4294967295")
  tab.click("Export")
  tab.click("Numbers (CSV)")
  tab.click("Download tiles.csv")
  sketch = read_sketch(samples.granholmen).sketch
  expect tab.downloads()[0].text()
    == as_csv(convert(sketch, Kit.starter(), Settings { seed: 4_294_967_295 }))
}
