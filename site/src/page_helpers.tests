import test_tabs { BrowserTab, css, open_tab }

// Opens the page with a sketch whose rows are written with spaces between them.
pub fn open_with(rows: Str) -> BrowserTab {
  tab = open_tab("/")
  paste_sketch(tab, rows.replace(" ", "\n"))
  tab
}

// Typing a long sketch would convert it again at every key.
pub fn paste_sketch(tab: BrowserTab, text: Str) {
  tab.type("Sketch text", "")
  if text != "" { tab.paste("Sketch text", text) }
}

pub fn paste_over(tab: BrowserTab, field: Str, text: Str) {
  tab.press_in(field, "control+a")
  tab.paste(field, text)
}

pub fn step_summaries(tab: BrowserTab) -> List<Text> { tab.texts(css(".steps small")) }

pub fn show_step(tab: BrowserTab, title: Str) { tab.click(css(".steps strong", text: title)) }

// The path data of a part of the map, such as ".flags".
pub fn drawn(tab: BrowserTab, selector: Str) -> Text {
  tab.attribute(css("svg.map {selector}"), "d") else ""
}

// Leaves "Tile set" open.
pub fn paste_list(tab: BrowserTab, text: Str) {
  tab.click("Tile set")
  tab.type("Tile list", "")
  if text != "" { tab.paste("Tile list", text) }
}

// Downloads one of the exports, by its tab's title.
pub fn exported(tab: BrowserTab, title: Str) -> Text {
  tab.click("Export")
  tab.click(css("dialog [role=tab]", text: title))
  tab.click(css("dialog footer .primary"))
  tab.click("Close")
  (tab.downloads().last() else panic("nothing was downloaded")).text()
}
