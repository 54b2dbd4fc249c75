import test_tabs { BrowserTab, css, open_blank_tab, open_tab }
import ../page_helpers {
  drawn, exported, open_with, paste_list, paste_over, show_step, step_summaries,
}
import ../rules/helpers { shore_list }
import ../samples

with test_tabs

test "a stage can be switched off, and a speck's size changed" {
  tab = open_with("~~~~ ~..~ ~..~ ~~~~ ~~~. ~~~~")
  tab.click("Repairs")
  expect step_summaries(tab)[2] == "1 changed"
  tab.type("Largest speck", "4 cells")
  expect step_summaries(tab)[2] == "5 changed"
  tab.click("Remove specks")
  expect step_summaries(tab)[2] == "off" and drawn(tab, "[data-paint=sand]") != ""
  tab.click("Remove specks")
  expect step_summaries(tab)[2] == "5 changed"
}

const all_sand = "..... ..... ..... ..... ....."
const shore_csv = "0,0,0,0,0\n0,4,5,1,0\n0,20,85,65,0\n0,16,80,64,0\n0,0,0,0,0\n"

fn switch_sea(tab: BrowserTab) {
  tab.click("Repairs")
  tab.click("Sea at the border")
}

test "sea at the border is off at first, and when it's on, leaves the sketch as it was typed" {
  tab = open_with(all_sand)
  expect tab.texts(css(".steps strong"))
    == ["As typed", "Border", "Specks", "Bands", "Slivers", "Tiles"]
  expect step_summaries(tab)[1] == "off"
  switch_sea(tab)
  expect tab.is_checked("Sea at the border") and tab.is_visible(explanation(:border))
  expect step_summaries(tab)
    == ["5 × 5", "16 changed", "0 changed", "0 changed", "0 changed", "0 flagged"]
  tab.click("Sketch")
  expect tab.value("Sketch text") == all_sand.replace(" ", "\n")
  switch_sea(tab)
  expect step_summaries(tab)[1] == "off"
}

test "Border draws its own ground, and pointing at a cell tells what it did there" {
  tab = open_with("~~~~~~~ ~...~~~ ~...... ~...... ~~~~~~~")
  switch_sea(tab)
  show_step(tab, "Border")
  expect step_summaries(tab)[1] == "2 changed"
  expect drawn(tab, "[data-paint=sand]")
    == "M20 20h60v20h-60zM20 40h100v20h-100zM20 60h100v20h-100z"
  expect drawn(tab, ".changed") == "M120 40m10 5l5 5l-5 5l-5 -5zM120 60m10 5l5 5l-5 5l-5 -5z"
  tab.point_at(css("svg.map"), 130.0, 50.0)
  expect tab.texts(css(".inspector small"))
    == ["At column 7, row 3. Typed as sand. Became water to keep sea at the border."]
}

test "sea at the border works with a tile list" {
  tab = open_with(all_sand)
  paste_list(tab, shore_list.replace("12 = ~... turns", ""))
  switch_sea(tab)
  expect exported(tab, "Numbers (CSV)").lines()[1..3] == ["0,11,10,11r90,0", "0,10r270,1,10r90,0"]
}

test "a sliver that only the border keeps from widening is held back for that" {
  tab = open_with("~~~~~ ~1.2~ ~~~~~")
  switch_sea(tab)
  expect tab.texts(css(".held-back li span"))
    == [2, 3, 4].map(column => "Slivers, column {column}, row 2")
  expect tab.texts(css(".held-back li small")) == List.filled(3, "would put land on the border")
}

test "land that stays on the border is held back, with its reason" {
  tab = open_with("SS12. ..... ..... ..... .....")
  switch_sea(tab)
  expect step_summaries(tab)[1] == "12 changed"
  expect tab.texts(css(".held-back li span"))
    == [1, 2, 3, 4].map(column => "Border, column {column}, row 1")
  expect tab.texts(css(".held-back li small")) == [
    "would change a locked cell",
    "would change a locked cell",
    "would leave Mark 1 no ground",
    "would cut the route from Mark 1 to Mark 2",
  ]
}

// The page wrote both of these before it had the switch.
const old_project =
  `{"sketch":".....\n.....\n.....\n.....\n.....","kit":{"made":[5,20,65,80,1,4,16,64,21,69,81,84,`
    + `90,105,150,165,86,89,101,149,106,154,166,169,175,190,235,250,171,174,186,234,191,239,251,`
    + `254],"looks":1},"settings":{"seed":1,"speck_size":2,"skipped":["specks"]},"tile_list":""}`

const old_json = """
  \{
    "width": 5,
    "height": 5,
    "seed": 1,
    "marks": [],
    "missing_art": [],
    "slivers": [],
    "tiles": [
      [85,85,85,85,85],
      [85,85,85,85,85],
      [85,85,85,85,85],
      [85,85,85,85,85],
      [85,85,85,85,85]
    ]
  }

  """

test "an older project opens with the switch off, which is then undone and saved like any setting" {
  tab = open_blank_tab()
  tab.store(:local, "project", old_project)
  tab.visit("/")
  tab.click("Repairs")
  expect not tab.is_checked("Sea at the border") and not tab.is_checked("Remove specks")
  expect exported(tab, "Map (JSON)") == old_json
  expect exported(tab, "Numbers (CSV)") == "85,85,85,85,85\n".repeat(5)
  expect exported(tab, "Missing art") == "No art is missing.\n"

  tab.click("Sea at the border")
  expect exported(tab, "Numbers (CSV)") == shore_csv
  tab.click("Undo")
  expect not tab.is_checked("Sea at the border") and tab.is_disabled("Undo")
  expect exported(tab, "Map (JSON)") == old_json

  tab.click("Redo")
  tab.reload()
  tab.click("Repairs")
  expect tab.is_checked("Sea at the border") and not tab.is_checked("Remove specks")
  expect exported(tab, "Numbers (CSV)") == shore_csv
}

test "a seed brings its own tiles back, and a mistyped one changes nothing" {
  tab = open_with("******** ********")
  tab.click("Repairs")
  first = drawn(tab, "[data-paint=trees]")
  tab.click("New seed")
  expect drawn(tab, "[data-paint=trees]") != first
  tab.type("Seed", "1")
  expect drawn(tab, "[data-paint=trees]") == first
  tab.type("Seed", "-4")
  expect tab.is_visible("A seed is a whole number from 0 to 4294967295. Still using 1.")
  expect drawn(tab, "[data-paint=trees]") == first
  tab.press("tab")
  expect tab.value("Seed") == "1"
}

test "a seed's digits are one step to undo, apart from the paste just before them" {
  tab = open_tab("/")
  paste_over(tab, "Sketch text", "....")
  tab.click("Repairs")
  tab.press_in("Seed", "control+a")
  for digit in ["2", "3", "4"] { tab.press(digit) }
  expect tab.value("Seed") == "234"
  tab.click("Undo")
  expect tab.value("Seed") == "1"
  tab.click("Sketch")
  expect tab.value("Sketch text") == "...."
  tab.click("Undo")
  expect tab.value("Sketch text") == samples.granholmen
}
