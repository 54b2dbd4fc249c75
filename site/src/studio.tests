import json
import test_tabs { BrowserTab, css, open_tab, wait }
import ./page_helpers { drawn, open_with, paste_list, paste_over, step_summaries }
import ./rules/helpers { scribble }

with test_tabs

test "a run of typing is one step to undo, and a pause starts another" {
  tab = open_tab("/")
  example = tab.value("Sketch text")
  expect tab.is_disabled("Undo")
  tab.type("Sketch text", "..")
  tab.type("Sketch text", "...")
  wait(2s)
  tab.type("Sketch text", "....")
  tab.click("Undo")
  expect tab.value("Sketch text") == "..."
  tab.press("control+z")
  expect tab.value("Sketch text") == example and tab.is_disabled("Undo")
  tab.click("Redo")
  tab.press("control+shift+z")
  expect tab.value("Sketch text") == "...." and tab.is_disabled("Redo")
}

test "Ctrl+Z in the sketch's field takes back a stroke, and then a paste" {
  tab = open_tab("/")
  example = tab.value("Sketch text")
  (pasted, painted) = ("....\n.**.\n....", "^^..\n^^*.\n....")
  paste_over(tab, "Sketch text", pasted)
  tab.click("Paint rock")
  tab.point_at(css("svg.map"), 10.0, 10.0)
  tab.pointer_down()
  tab.pointer_up()
  expect tab.value("Sketch text") == painted
  tab.click("Sketch text")
  tab.press("control+z")
  expect tab.value("Sketch text") == pasted
  tab.press("control+z")
  expect tab.value("Sketch text") == example
  for _ in 0..2 { tab.press("control+shift+z") }
  expect tab.value("Sketch text") == painted
  tab.reload()
  expect tab.value("Sketch text") == painted
}

test "Ctrl+Z in the list's field takes back a start from the ticks, and then a deletion" {
  tab = open_tab("/")
  list = "0 = ~~~~\n1 = ....\n2 = ****\n3 = ^^^^"
  tab.click("Tile set")
  tab.paste("Tile list", list)
  wait(2s)
  tab.press("control+a")
  tab.press("backspace")
  tab.click("Start from the ticks")
  tab.click("Tile list")
  tab.press("control+z")
  expect tab.value("Tile list") == ""
  tab.press("control+z")
  expect tab.value("Tile list") == list
  tab.press("control+y")
  expect tab.value("Tile list") == ""
}

// Takes a step for each letter: type, paste, delete, have the page overwrite the text, wait, undo
// or redo. Returns the field's text at the start, and after each step.
fn texts_through(tab: BrowserTab, field: Str, steps: Str, go: fn(Bool)) -> List<Text> {
  (opener, writer) = if field == "Tile list" {
    ("Tile set", css("button", text: "Start from the ticks"))
  } else {
    ("Paint rock", css("svg.map"))
  }

  tab.click(opener)
  var texts: List<Text> = [tab.value(field)]
  for step in steps.bytes {
    match step {
      't' => tab.press_in(field, "s")
      'p' => paste_over(tab, field, "####\n#..#")
      'd' => for key in ["control+a", "backspace"] { tab.press_in(field, key) }
      'o' => if tab.count(writer) == 1 { tab.click(writer) }
      'w' => wait(2s)
      else => {
        go(step == 'u')

        // Undo and redo only ever bring back a text that was there before.
        expect texts.has(tab.value(field))
      }
    }

    texts.push(tab.value(field))
  }

  texts
}

test "in either field and after any edits, the keys do just what Undo and Redo do" {
  set_time_limit(120s)
  field = each("Sketch text", "Tile list")
  steps = scribble(each(0..3), 24, 1, "tpdoowuuur")[0]
  (keys, buttons) = (open_tab("/", browser: "keys"), open_tab("/", browser: "buttons"))
  by_keys = texts_through(keys, field, steps, is_back => {
    keys.press_in(field, if is_back { "control+z" } else { "control+shift+z" })
  })

  by_buttons = texts_through(buttons, field, steps, is_back => {
    button = if is_back { "Undo" } else { "Redo" }
    if buttons.is_enabled(button) { buttons.click(button) }
  })

  expect by_keys == by_buttons
  expect keys.stored(:local, "project") == buttons.stored(:local, "project")
}

test "a change to the tile set is undone by itself" {
  tab = open_with("~~~***")
  tab.click("Tile set")
  tab.click("Forest on water")
  tab.click("Undo")
  expect not tab.is_checked("Forest on water")
  expect step_summaries(tab)[..4] == ["6 × 1", "off", "0 changed", "1 changed"]
}

test "the sketch, the tile set and the seed come back after a reload, and give the same tiles" {
  tab = open_with("~~~****** ~~~******")
  tab.click("Tile set")
  tab.click("Forest on water")
  tab.click("Repairs")
  tab.type("Seed", "77")
  (trees, shore) = (drawn(tab, "[data-paint=trees]"), drawn(tab, "[data-paint=forest_rim]"))
  tab.reload()
  expect tab.value("Sketch text") == "~~~******\n~~~******"
  expect drawn(tab, "[data-paint=trees]") == trees
    and drawn(tab, "[data-paint=forest_rim]") == shore
  tab.click("Repairs")
  expect tab.value("Seed") == "77"
}

test "another tab's work shows here, and can't be undone from here" {
  tab = open_with("...")
  other = open_tab("/")
  other.type("Sketch text", "****")
  expect tab.value("Sketch text") == "****" and tab.is_disabled("Undo")
  tab.type("Sketch text", "^^^^^")
  expect other.value("Sketch text") == "^^^^^"
}

// A tab that's frozen, or kept for the Back button, isn't told of what another one saves.
fn save_unheard(tab: BrowserTab, from: Str, to: Str) {
  saved = tab.stored(:local, "project") else panic("nothing is saved")
  expect saved.contains(from)
  tab.store(:local, "project", saved.replace(from, to), is_heard: false)
}

test "ticking a transition doesn't erase a sketch that this tab hasn't heard of" {
  tab = open_with("...")
  save_unheard(tab, `"..."`, `"*****"`)
  tab.click("Tile set")
  tab.click("Forest on water")
  tab.reload()
  expect tab.value("Sketch text") == "*****"
  tab.click("Tile set")
  expect tab.is_checked("Forest on water")
}

test "an edit to a sketch that's out of date gives way to the newer one, and says so" {
  tab = open_with("...")
  save_unheard(tab, `"..."`, `"*****"`)
  tab.press_in("Sketch text", "r")
  expect tab.is_visible("Another tab has changed the sketch, so that's shown here instead.")
  expect tab.value("Sketch text") == "*****" and tab.is_disabled("Undo")
}

type Edit = tick | switch_stage | undo | redo | type_a_cell | paint | mark | look_at_sketch

fn make(tab: BrowserTab, step: Edit) {
  match step {
    :tick => for target in ["Tile set", "Forest on water"] { tab.click(target) }
    :switch_stage => for target in ["Repairs", "Remove specks"] { tab.click(target) }
    :undo => tab.click("Undo")
    :redo => tab.click("Redo")
    :type_a_cell => tab.press_in("Sketch text", "r")
    :paint => for target in ["Paint rock", css("svg.map")] { tab.click(target) }
    :mark => for target in ["Mark a place", css("svg.map")] { tab.click(target) }
    :look_at_sketch => for target in ["Repairs", "Sketch"] { tab.click(target) }
  }
}

test "no edit erases a sketch or a setting that this tab hasn't heard of" {
  set_time_limit(120s)
  tab = open_with("...")
  tab.click("Paint water")
  tab.click(css("svg.map"))
  tab.click("Undo")
  is_sketch_newer = each(true, false)
  if is_sketch_newer { save_unheard(tab, `"..."`, `"*****"`) }
  save_unheard(tab, `"seed":1`, `"seed":77`)
  step = each(Edit.all)
  make(tab, step)

  saved = json.decode<Project>(tab.stored(:local, "project") else panic("nothing is saved"))
  expect saved.settings.seed == 77
  expect (saved.kit != Project.example().kit) == (step == :tick)
  expect saved.settings.skipped.has(:specks) == (step == :switch_stage)
  expect saved.sketch == match step {
    _ if is_sketch_newer => "*****"
    :type_a_cell => "...r"
    :paint => ".^^"
    :mark => ".1."
    else => "..."
  }
}

test "the converter still works when nothing can be saved" {
  tab = open_tab("/")
  tab.set_storage_full(true)
  tab.type("Sketch text", "....")
  expect step_summaries(tab)[0] == "4 × 1"
  tab.click("Repairs")
  tab.click("Remove specks")
  expect step_summaries(tab)[..3] == ["4 × 1", "off", "off"]
  tab.click("Undo")
  expect step_summaries(tab)[..3] == ["4 × 1", "off", "0 changed"]
}

test "an edit to the list or the ticks gives way to a list that this tab hasn't heard of" {
  tab = open_with("...")
  paste_list(tab, "# old")
  save_unheard(tab, "# old", "0 = ~~~~")
  control = each("Tile list", "Forest on water", "Start from the ticks")
  if control == "Tile list" { tab.press_in(control, "r") } else { tab.click(control) }
  expect tab.is_visible("Another tab has changed the tile list, so that's shown here instead.")
  expect tab.value("Tile list") == "0 = ~~~~" and not tab.is_checked("Forest on water")
  saved = json.decode<Project>(tab.stored(:local, "project") else panic("nothing is saved"))
  expect saved.tile_list == "0 = ~~~~" and saved.kit == Project.example().kit
}
