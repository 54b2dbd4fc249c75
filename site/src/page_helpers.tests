import test_tabs { BrowserTab, css, open_tab }

// Opens the page with a sketch whose rows are written with spaces between them.
pub fn open_with(rows: Str) -> BrowserTab {
  tab = open_tab("/")
  paste_sketch(tab, rows.replace(" ", "\n"))
  tab
}

// Typing a long sketch would convert it again at every key.
pub fn paste_sketch(tab: BrowserTab, text: Str) {
  tab.type("Sketch text", "")
  if text != "" { tab.paste("Sketch text", text) }
}

pub fn step_summaries(tab: BrowserTab) -> List<Text> { tab.texts(css(".steps small")) }

pub fn show_step(tab: BrowserTab, title: Str) { tab.click(css(".steps strong", text: title)) }

// The path data of a part of the map, such as ".flags".
pub fn drawn(tab: BrowserTab, selector: Str) -> Text {
  tab.attribute(css("svg.map {selector}"), "d") else ""
}
