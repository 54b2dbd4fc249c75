import test_tabs { BrowserTab, css, open_tab, role }
import ../page_helpers { open_with, paste_sketch, step_summaries }

with test_tabs

fn load(tab: BrowserTab, sample: Str) {
  tab.click("Samples")
  tab.click(sample)
}

test "a sample replaces the sketch, and Undo brings that back" {
  tab = open_with("...")
  load(tab, "The narrow pass")
  expect tab.texts(css(".routes li span"))
    == ["Landing to Hidden valley", "Landing to Cabin", "Landing to Wreck"]
  load(tab, "Typed in a hurry")
  expect tab.count(css(".doubts li")) == 3
  tab.click("Undo")
  tab.click("Undo")
  expect tab.value("Sketch text") == "..."
}

test "each random island is another one" {
  tab = open_tab("/")
  load(tab, "A random island")
  first = tab.value("Sketch text")
  load(tab, "A random island")
  expect tab.value("Sketch text") != first and step_summaries(tab)[0] == "44 × 26"
}

test "a file from Windows can be chosen, and another dropped" {
  tab = open_tab("/")
  tab.add_file("isle.txt", "text/plain", "\u{feff}~.\r\n*^\r\n".bytes)
  tab.type(css("input[type=file]"), "isle.txt")
  expect tab.value("Sketch text") == "~.\n*^\n"
  tab.add_file("bay.txt", "text/plain", "...".bytes)
  tab.drop_files(css("svg.map"), ["bay.txt"])
  expect tab.value("Sketch text") == "..."
}

test "a file whose lines end in a carriage return has the rows that the field shows" {
  tab = open_tab("/")
  tab.add_file("isle.txt", "text/plain", "~~~\r~S~\r~~~\r".bytes)
  tab.drop_files(css("svg.map"), ["isle.txt"])
  expect tab.value("Sketch text") == "~~~\n~S~\n~~~\n" and step_summaries(tab)[0] == "3 × 3"
}

test "a file is the same sketch with any mix of line endings" {
  tab = open_tab("/")
  endings: List<Text> = ["\n", "\r\n", "\r"]
  for first in endings {
    for second in endings {
      paste_sketch(tab, "")
      name = "isle-{first.bytes.sum(it => Int(it))}-{second.bytes.sum(it => Int(it))}.txt"
      tab.add_file(name, "text/plain", "~1.{first}~S2{second}2 = Pier{first}".bytes)
      tab.type(css("input[type=file]"), name)
      expect tab.texts(css(".sketch-facts")) == ["3 × 2 cells, 1 locked, 2 marks"]
      expect tab.texts(css(".mark .name")) == ["Mark 1", "Pier"]
    }
  }
}

test "a file that can't be a sketch is refused, and the sketch stays" {
  tab = open_with("...")
  tab.add_file("photo.png", "image/png", [0x89, 0xff, 0xfe])
  tab.add_file("novel.txt", "text/plain", "~".repeat(200_001).bytes)
  tab.drop_files(css("svg.map"), ["photo.png"])
  tab.drop_files(css("svg.map"), ["novel.txt"])
  expect tab.is_visible("photo.png isn't UTF-8 text.")
  expect tab.is_visible("novel.txt is too large to be a sketch.")
  expect tab.value("Sketch text") == "..."
}
