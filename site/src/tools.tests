import test_tabs { BrowserTab, css, open_blank_tab }
import ./page_helpers { open_with }

with test_tabs

const sea = "~~~~~~ ~~~~~~ ~~~~~~ ~~~~~~"

// A test gives positions in the drawing's own units, of which a cell has 20.
fn point_at(tab: BrowserTab, x: Int, y: Int) {
  tab.point_at(css("svg.map"), F64(20 * x + 10), F64(20 * y + 10))
}

fn press_at(tab: BrowserTab, x: Int, y: Int) {
  point_at(tab, x, y)
  tab.pointer_down()
  tab.pointer_up()
}

fn rows(tab: BrowserTab) -> Text { tab.value("Sketch text").replace("\n", " ") }

test "a stroke paints the text without gaps, and is one step to undo" {
  tab = open_with(sea)
  tab.click("Paint forest")
  point_at(tab, 0, 1)
  tab.pointer_down()
  point_at(tab, 3, 1)
  tab.pointer_up()
  point_at(tab, 5, 3)
  expect rows(tab) == "~~~~~~ *****~ *****~ ~~~~~~"
  press_at(tab, 0, 3)
  tab.click("Undo")
  expect rows(tab) == "~~~~~~ *****~ *****~ ~~~~~~"
  tab.click("Undo")
  expect rows(tab) == sea
}

test "the keys pick a tool and its size, and paint passes over what's locked" {
  tab = open_with(sea)
  tab.click("Lock cells")
  press_at(tab, 1, 1)
  tab.press("r")
  tab.press("b")
  press_at(tab, 1, 1)
  expect rows(tab) == "^^^~~~ ^WW~~~ ^WW~~~ ~~~~~~"
  tab.press("u")
  press_at(tab, 0, 1)
  expect rows(tab) == "^^^~~~ ^~W~~~ ^~W~~~ ~~~~~~"
}

// The rows of 8 × 8 water with a square of sand, whose first and last rows count from 1.
fn sand_square(first: Int, last: Int) -> Text {
  water = "~".repeat(8)
  sandy = "~".repeat(first - 1) + ".".repeat(last - first + 1) + "~".repeat(8 - last)
  List.filled_by(8, y => if first <= y + 1 <= last { sandy } else { water }).join(" ")
}

test "B takes the brush through its four sizes, and each paints a square around the press" {
  open_sea = List.filled(8, "~".repeat(8)).join(" ")
  tab = open_with(open_sea)
  tab.click("Paint sand")
  for (first, last) in [(3, 5), (3, 6), (4, 4), (4, 5)] {
    tab.press("b")
    press_at(tab, 3, 3)
    expect rows(tab) == sand_square(first, last)
    tab.click("Undo")
    expect rows(tab) == open_sea
  }
}

test "a letter that's typed in the sketch doesn't pick a tool" {
  tab = open_with(sea)
  tab.press_in("Sketch text", "r")
  expect tab.attribute("Look and pan", "aria-pressed") == "true"
}

test "a brush lands on the right cell when the map is zoomed in" {
  tab = open_with(sea)
  tab.click("Zoom in")
  tab.click("Paint sand")
  press_at(tab, 3, 1)
  expect rows(tab) == "~~~~~~ ~~~..~ ~~~..~ ~~~~~~"
}

test "a canceled touch ends its stroke, and a second finger doesn't draw" {
  tab = open_with(sea)
  tab.click("Paint sand")
  tab.finger_down(css("svg.map"), 10, 10)
  tab.finger_down(css("svg.map"), 90, 10, finger: 2)
  tab.cancel_touch()
  point_at(tab, 3, 2)
  expect rows(tab) == "..~~~~ ..~~~~ ~~~~~~ ~~~~~~"
  press_at(tab, 2, 2)
  expect rows(tab) == "..~~~~ ..~~~~ ~~..~~ ~~..~~"
}

fn open_sea_on_touch_screen(width: Int, browser: Str = "tab") -> BrowserTab {
  tab = open_blank_tab(browser: browser)
  tab.add_touch_screen()
  tab.resize(width, 800)
  tab.visit("/")
  tab.click("Samples")
  tab.click("Open sea, to paint on")
  tab
}

fn swipe(tab: BrowserTab, from: (Int, Int), to: (Int, Int)) {
  tab.finger_down(css("svg.map"), F64(20 * from.0 + 10), F64(20 * from.1 + 10))
  tab.finger_move(css("svg.map"), F64(20 * to.0 + 10), F64(20 * to.1 + 10))
  tab.finger_up()
}

fn count_of(tab: BrowserTab, symbol: u8) -> Int { rows(tab).bytes.count(byte => byte == symbol) }

test "a finger paints and locks all of its stroke, on a map that isn't zoomed in" {
  set_time_limit(120s)
  tab = open_sea_on_touch_screen(each(390, 820, 1400))
  tab.click("Paint sand")
  swipe(tab, (4, 2), (4, 22))
  expect count_of(tab, '.') == 44
  swipe(tab, (9, 9), (29, 9))
  expect count_of(tab, '.') == 88 and tab.address() == "/"
  tab.click("Undo")
  expect count_of(tab, '.') == 44
  tab.click("Lock cells")
  swipe(tab, (4, 2), (4, 22))
  expect count_of(tab, 'S') == 44 and count_of(tab, '.') == 0
}

test "with every brush, a finger changes the same cells as a mouse, and the page stays still" {
  set_time_limit(120s)
  width = each(390, 1400)
  (touched, clicked) =
    (open_sea_on_touch_screen(width), open_sea_on_touch_screen(width, browser: "mouse"))

  // Each stroke crosses the one before. They go every way, and some are only a cell or two long.
  for (tool, from, to) in [
    (Tool.sand, (10, 24), (10, 1)), (:forest, (2, 10), (40, 10)), (:rock, (30, 20), (14, 4)),
    (:lock, (20, 2), (20, 22)), (:unlock, (20, 10), (21, 10)), (:water, (22, 10), (19, 10)),
  ] {
    before = rows(touched)
    for tab in [touched, clicked] { tab.click(tool.title) }
    place = touched.bounding_box(css("svg.map"))
    swipe(touched, from, to)
    point_at(clicked, from.0, from.1)
    clicked.pointer_down()
    point_at(clicked, to.0, to.1)
    clicked.pointer_up()
    expect rows(touched) == rows(clicked) and rows(touched) != before
    expect touched.bounding_box(css("svg.map")) == place
  }
}

test "with no brush, a finger on the map still scrolls a phone's page" {
  tab = open_sea_on_touch_screen(390)
  (before, top) = (rows(tab), tab.bounding_box(css("svg.map")).y)
  swipe(tab, (10, 24), (10, 1))
  expect tab.bounding_box(css("svg.map")).y < top and rows(tab) == before
}

test "marks are put down and taken up, and a bad place is explained" {
  tab = open_with("~~~~~~ ~....~ ~....~ ~~~~~~")
  tab.click("Mark a place")
  press_at(tab, 1, 1)
  press_at(tab, 4, 2)
  expect tab.texts(css(".routes li small")) == ["4 steps"]
  press_at(tab, 1, 1)
  press_at(tab, 0, 0)
  expect tab.is_visible("A mark needs a cell that was typed as sand or forest.")
  expect rows(tab) == "~~~~~~ ~....~ ~...2~ ~~~~~~"
}

test "a locked cell and a tenth place can't be marked, and the page says why" {
  tab = open_with("S123456789.")
  tab.click("Mark a place")
  press_at(tab, 0, 0)
  expect tab.is_visible("That cell is locked. Unlock it first.")
  press_at(tab, 10, 0)
  expect tab.is_visible("All nine marks are in use.")
  expect rows(tab) == "S123456789."
}

test "the inspector names a cell's tile and tells its history, and looking changes nothing" {
  tab = open_with("~****W ~****W ~***FW ~***FW")
  press_at(tab, 1, 0)
  expect tab.texts(css(".inspector div > *")) == [
    "Tile 20: Sand on water, west edge",
    "At column 2, row 1. Typed as forest. Became sand as a band.",
  ]

  point_at(tab, 4, 3)
  expect tab.texts(css(".inspector strong"))[0]
    .ends_with("stands in for 130: Forest on water, east edge")
  expect rows(tab) == "~****W ~****W ~***FW ~***FW"
}

test "a cell's tile and history can be found out with only a keyboard" {
  tab = open_with("~****W ~****W ~***FW ~***FW")
  tab.press_in(css("[aria-label=Map]"), "+")
  for _ in 0..4 { tab.press("tab") }
  expect tab.is_focused(css(".inspector"))
  tab.press("right")
  tab.press("right")
  expect tab.texts(css(".inspector div > *")) == [
    "Tile 20: Sand on water, west edge",
    "At column 2, row 1. Typed as forest. Became sand as a band.",
  ]
}

test "the keys reach every cell, tell what the pointer does, and stop at the border" {
  tab = open_with("~*F ^1W")
  var told = List<List<Text>>()
  for (x, y) in [
    (0, 0), (1, 0), (2, 0), (2, 0), (2, 1), (2, 1), (1, 1), (0, 1), (0, 1), (0, 0), (0, 0),
  ] {
    point_at(tab, x, y)
    told.push(tab.texts(css(".inspector div > *")))
  }

  tab.click("Paint rock")
  for i, key in [
    "up", "right", "right", "right", "down", "down", "left", "left", "left", "up", "up",
  ] {
    tab.press_in(css(".inspector"), key)
    expect tab.texts(css(".inspector div > *")) == told[i]
  }

  expect rows(tab) == "~*F ^1W"
}

test "the inspector says when a tile stands in for a sliver" {
  tab = open_with("WSW WSW")
  point_at(tab, 1, 0)
  expect tab.texts(css(".inspector strong"))[0]
    .ends_with("stands in, since no tile can draw ground this thin")
}

test "each terrain's brush paints that terrain" {
  tab = open_with("........")
  for i, tool in ["Paint rock", "Paint water", "Paint forest"] {
    tab.click(tool)
    press_at(tab, 2 * i, 0)
  }

  expect rows(tab) == "^^~~**.."
}
