import test_tabs { css }
import ../page_helpers { drawn, open_with, step_summaries }

with test_tabs

test "each transition says what's made, or which bands stand in for it" {
  tab = open_with("~~~***")
  tab.click("Tile set")
  expect tab.texts(css(".transition header small")) == [
    "12 of 14 made", "12 of 14 made", "12 of 14 made", "gets a band of forest",
    "gets a band of sand", "gets bands of forest and sand", "0 of 168 made",
  ]

  tab.click("Sand on water")
  expect tab.texts(css(".transition header small"))[0] == "no band can help"
  tab.click("Repairs")
  tab.click("Insert bands")
  tab.click("Tile set")
  expect tab.texts(css(".transition header small"))[3] == "bands are off"
}

test "ticking a transition does away with its band, and unticking brings it back" {
  tab = open_with("~~~***")
  tab.click("Tile set")
  expect step_summaries(tab)[3] == "1 changed"
  tab.click("Forest on water")
  expect step_summaries(tab)[3..] == ["0 changed", "0 changed", "0 flagged"]
  expect tab.texts(css(".transition header small"))[4] == "12 of 14 made"
  tab.click("Forest on water")
  expect step_summaries(tab)[3] == "1 changed"
}

test "taking away one tile flags the cell that needs it" {
  tab = open_with("~~~~ ~..~ ~..~ ~~~~")
  tab.click("Tile set")
  tab.click("Sand on water, north-east outer corner")
  expect tab.is_checked("Sand on water")
  expect drawn(tab, ".flags") == "M40 20m1.5 1.5h17v17h-17z"
}

test "with one look, the seed makes no difference to plain tiles" {
  tab = open_with("**")
  tab.click("Tile set")
  tab.type("Looks for each plain tile", "1")
  expect drawn(tab, "[data-paint=trees]").split('l').list()[0] == "M0 0m10 4"
  expect drawn(tab, "[data-paint=trees]").contains("M20 0m10 4")
}

test "junctions are ticked off one at a time, or all together" {
  tab = open_with("WFF SFF SFF")
  tab.click("Tile set")
  expect tab.texts(css(".missing-art td:nth-child(2)")) == ["40", "41"]
  tab.click("Tile 41 is made")
  expect tab.texts(css(".transition header small")).last() == "1 of 168 made"
  tab.click("Junctions")
  expect tab.texts(css(".transition header small")).last() == "168 of 168 made"
  tab.click("Junctions")
  expect tab.texts(css(".missing-art td:nth-child(2)")) == ["40", "41"]
}
