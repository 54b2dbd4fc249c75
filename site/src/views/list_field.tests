import json
import test_tabs { BrowserTab, css, open_blank_tab, open_tab, wait }
import ../page_helpers { exported, open_with, paste_list, paste_sketch, step_summaries }
import ../rules/helpers { digest_of, largest_rows, shore_list, small_island }
import ../rules/kit { transitions }
import ../rules/plain { Cell, ListedFile, expect_list_kept }
import ../rules/tile { Tile }

with test_tabs

fn ticked(tab: BrowserTab) -> List<Text> {
  transitions.map(transition => transition.title()).filter(title => tab.is_checked(title))
}

test "a list is the tile set, which the ticks show and can't change" {
  tab = open_with(small_island)
  tab.click("Tile set")
  controls = ["Sand on water", "Forest on sand", "Junctions", "Sand on water, north edge"]
  expect not controls.any(control => tab.is_disabled(control))
  expect tab.is_visible("Looks for each plain tile")
  expect tab.attribute("Sand on water, north edge", "data-tip") == "5: north edge"

  paste_list(tab, shore_list)
  expect ticked(tab) == ["Sand on water"]
  expect tab.texts(css(".transition header small"))[0] == "12 of 14 made"
  expect tab.count(css(".tile-toggles [aria-pressed=true]")) == 12
  expect controls.all(control => tab.is_disabled(control))
  expect not tab.is_visible("Looks for each plain tile")
  expect tab.attribute("Sand on water, north edge", "data-tip") == "~~..: north edge"
  expect step_summaries(tab).last() == "0 flagged"
  expect exported(tab, "Numbers (CSV)").lines()[3] == "0,11r270,10r180,11r180,0"
}

test "a bad line is named and underlined, and leaves no tiles and nothing to export" {
  set_time_limit(120s)
  tab = open_with(small_island)
  number = "the number has to be a whole one from 0 to 9999."
  corners = "it needs just four corners, each of them ~ . * or ^, with nothing between them."
  cases = [
    ("10 = ....", "the number 10 is already used on line 6."),
    ("10000 = ....", number),
    ("-1 = ....", number),
    ("13 = ~~.", corners),
    ("13 = ~~ ..", corners),
    ("13 = wwss", corners),
    ("13 = ~~.. flips", "only the word “turns” may follow the corners."),
    ("13", "it needs a number, “=” and four corners, as in “10 = ~~..”."),
  ]

  for (line, why) in cases {
    paste_list(tab, shore_list + line)
    expect tab.texts(css(".tile-list .danger")) == ["Line 9: {why}"]
    expect tab.texts(css(".map-panel [role=alert] p")).last() == "Line 9: {why}"
    expect tab.texts(css(".tile-list mark, .tile-list [class*=mark]")) == [line]
    expect tab.is_disabled("Export") and tab.count(css("svg.map")) == 0
    expect ticked(tab) == [] and tab.is_disabled("Sand on water")
  }

  paste_list(tab, shore_list + "9999 = ....")
  expect tab.count(css(".tile-list .danger")) == 0 and tab.count(css("svg.map")) == 1
  expect not tab.is_disabled("Export")
}

test "a list without plain forest is refused though no cell needs it, and stays after a reload" {
  tab = open_with(small_island)
  list = shore_list.replace("2 = ****\n3 = ^^^^\n", "")
  paste_list(tab, list)
  tab.reload()
  expect tab.texts(css(".map-panel [role=alert] p")) == [
    "There are no tiles until the tile list is mended, under “Tile set”.",
    "The list has no plain forest tile, with the corners “****”.",
  ]

  tab.click("Tile set")
  expect tab.value("Tile list") == list and tab.is_disabled("Export")
}

// The page wrote both of these before it had tile lists.
const old_project =
  `{"sketch":"~~~***","kit":{"made":[5,20,65,80,1,4,16,64,21,69,81,84],"looks":3},`
    + `"settings":{"seed":77,"speck_size":2,"skipped":["specks"]}}`

const old_json = """
  \{
    "width": 6,
    "height": 1,
    "seed": 77,
    "marks": [],
    "missing_art": [
      \{"number":40,"name":"Forest on water, west edge","cells":[\{"column":4,"row":1}]}
    ],
    "slivers": [],
    "tiles": [
      [256,0,256,170,258,258]
    ]
  }

  """

test "an older project opens as it was, and has its ticks whenever every line is skipped" {
  tab = open_blank_tab()
  tab.store(:local, "project", old_project)
  tab.visit("/")
  expect tab.value("Sketch text") == "~~~***" and step_summaries(tab)[2] == "off"
  tab.click("Tile set")
  expect tab.value("Tile list") == "" and ticked(tab) == ["Sand on water"]
  paste_list(tab, "# nothing yet")
  expect exported(tab, "Map (JSON)") == old_json and not tab.is_disabled("Sand on water")
  paste_list(tab, shore_list + "20 = ..** turns")
  expect ticked(tab) == ["Sand on water", "Forest on sand"]
  paste_list(tab, "")
  expect ticked(tab) == ["Sand on water"] and exported(tab, "Map (JSON)") == old_json
}

test "a run of typing in the list is one step to undo, apart from the sketch's" {
  tab = open_with("...")
  tab.click("Tile set")
  tab.type("Tile list", "# a")
  wait(2s)
  tab.type("Tile list", "# b")
  tab.click("Undo")
  expect tab.value("Tile list") == "# a"
  tab.click("Undo")
  expect tab.value("Tile list") == "" and step_summaries(tab)[0] == "3 × 1"
  tab.click("Redo")
  expect tab.value("Tile list") == "# a"
}

test "another tab's list shows here" {
  (tab, other) = (open_with("..."), open_tab("/"))
  tab.click("Tile set")
  paste_list(other, shore_list)
  expect tab.value("Tile list") == shore_list and ticked(tab) == ["Sand on water"]
}

fn inspected(tab: BrowserTab, keys: [Text]) -> List<Text> {
  for key in keys { tab.press_in("Cell inspector", key) }
  tab.texts(css(".inspector strong"))
}

test "the page gives a cell by the list's number and turn, and a missing tile by its corners" {
  tab = open_with(small_island)
  paste_list(tab, shore_list.replace("~~.~ turns", "~~.~"))
  expect step_summaries(tab).last() == "3 flagged"
  expect tab.texts(css(".missing-art th")) == ["Tile", "Corners", "Cells"]
  expect tab.texts(css(".missing-art td:nth-child(2)")) == ["~~~.", "~.~~", ".~~~"]
  expect tab.count(css(".missing-art button", text: "Made")) == 0
  expect inspected(tab, ["down", "down", "right", "right"])
    == ["Tile 10: Sand on water, north edge"]
  expect inspected(tab, ["right"])
    == ["Tile 1 stands in for ~~~.: Sand on water, north-east outer corner"]
  expect inspected(tab, ["down"]) == ["Tile 10r90: Sand on water, east edge"]

  paste_list(tab, "")
  tab.click("Sand on water, east edge")
  expect tab.texts(css(".missing-art th")) == ["Tile", "No.", "Cells", "Made"]
  expect tab.count(css(".missing-art button", text: "Made")) == 1
}

test "a sliver's stand-in has the list's number too" {
  tab = open_with("WSW")
  paste_list(tab, shore_list)
  expect inspected(tab, ["right", "right"])
    == ["Tile 1 stands in, since no tile can draw ground this thin"]
}

test "a list takes away the tile sheet and the page's numbering, even while they're shown" {
  tab = open_with(small_island)
  tab.click("Export")
  tab.click("Tile sheet")
  expect tab.has_text(css("dialog"), "64 × NW") and tab.count(css(".sheet-preview")) == 1
  paste_list(open_tab("/"), shore_list)
  expect tab.texts(css("dialog [role=tab]")) == ["Map (JSON)", "Numbers (CSV)", "Missing art"]
  expect not tab.has_text(css("dialog"), "64 × NW") and tab.count(css(".sheet-preview")) == 0
  tab.click("Download tiles.json")
  expect tab.downloads()[0].text().contains("[0,270,180,180,0]")
}

test "a list that's started from the ticks repairs the map as they did, and one Undo takes it back" {
  tab = open_tab("/")
  tab.click("Tile set")
  tab.click("Start from the ticks")
  list = tab.value("Tile list")
  lines = list.lines()
  expect lines.size == 52 and lines[..2] == ["0 = ~~~~", "1 = ~~~."] and lines[51] == "267 = ^^^^"
  expect step_summaries(tab)[2..] == ["9 changed", "107 changed", "24 changed", "2 flagged"]
  expect tab.texts(css(".missing-art td:nth-child(2)")) == [".*~~", "*.~~"]
  expect not tab.is_visible("Start from the ticks")
  tab.click("Undo")
  expect tab.value("Tile list") == "" and tab.is_visible("Start from the ticks")

  // The page gave this digest before it had tile lists.
  expect digest_of(exported(tab, "Map (JSON)")) == "91943a8e09ff"
}

test "a pass is flagged and held back with a tile list too" {
  tab = open_with("**RRFF** **RRFF2* *1FFRR** **FFRR**")
  tab.click("Tile set")
  tab.click("Start from the ticks")
  file = json.decode<ListedFile>(exported(tab, "Map (JSON)"))
  expect file.turns == List.filled(4, List.filled(8, 0)) and file.missing_art == []
  expect file.slivers == [Cell { column: 4, row: 2 }, Cell { column: 5, row: 3 }]
  expect (file.tiles[1][3], file.tiles[2][4]) == (259, 259)
  expect tab.texts(css(".held-back li span"))
    == ["Slivers, column 4, row 2", "Slivers, column 5, row 3"]
  expect tab.texts(css(".held-back li small")) == List.filled(2, "would change a locked cell")
}

test "starting from the ticks keeps a comment, and is undone apart from its typing" {
  tab = open_with("...")
  tab.click("Tile set")
  tab.type("Tile list", "# ours")
  tab.click("Start from the ticks")
  expect tab.value("Tile list").starts_with("# ours\n0 = ~~~~\n")
  tab.press("control+z")
  expect tab.value("Tile list") == "# ours"
}

fn open_list(tab: BrowserTab, name: Str, bytes: [u8]) {
  tab.add_file(name, "text/plain", bytes)
  tab.type(css(".tile-list input[type=file]"), name)
}

test "a file opens into the list with any line endings, as one step to undo" {
  tab = open_with(small_island)
  tab.click("Tile set")
  open_list(tab, "tiles.txt", "\u{feff}{shore_list.replace("\n", each("\r\n", "\r"))}".bytes)
  expect tab.value("Tile list") == shore_list and ticked(tab) == ["Sand on water"]
  open_list(tab, "atlas.png", [0x89, 0xff, 0xfe])
  expect tab.is_visible("atlas.png isn't UTF-8 text.") and tab.value("Tile list") == shore_list
  tab.click("Undo")
  expect tab.value("Tile list") == "" and step_summaries(tab)[0] == "5 × 5"
}

test "the largest map keeps every rule with the longest list, which is larger than any sketch" {
  set_time_limit(120s)
  rows = largest_rows(3)
  tiles =
    [0, 85, 170, 255, 5, 4, 21, 90, 89, 106, 175, 174].map(code => Tile.numbered(code).symbols())
  list = List.filled_by(10_000, i => "{i} = {tiles[i % 12]} turns  # by Åsa\n").join("")
  tab = open_tab("/")
  paste_sketch(tab, rows.join("\n"))
  tab.click("Tile set")
  open_list(tab, "tiles.txt", list.bytes)
  file = json.decode<ListedFile>(exported(tab, "Map (JSON)"))
  _ = expect_list_kept(rows, list, file)
  expect file.missing_art != [] and Set.of(file.tiles.flatten()).size > 3000
}

test "the field draws every space that was typed, so the caret stays on its text" {
  tab = open_with("...")
  widths = ["1 x", "1       x"].map(line => {
    paste_list(tab, line)
    tab.bounding_box(css(".tile-list mark, .tile-list [class*=mark]")).width
  })

  expect widths[1] > 2.5 * widths[0]
}
