// All that a designer gives the converter, which is also what the browser saves.
import json { Json }
import ./rules/convert { Settings }
import ./rules/kit { Kit }
import ./rules/list_line { read_line }
import ./rules/tile_list { as_tile_list }
import ./samples

pub data Project { sketch: Text, kit: Kit, settings: Settings, tile_list: Text = "" }
pub Project is Json

pub fn Project.example() -> Project {
  Project { sketch: samples.granholmen, kit: Kit.starter(), settings: Settings {} }
}

// The two texts that a designer types.
pub table Document | noun: Str {
  sketch           | "sketch"
  tile_list        | "tile list"
}

pub fn Project.text_of(self, document: Document) -> Str {
  match document {
    :sketch => @sketch
    :tile_list => @tile_list
  }
}

pub fn Project.set_text(edit self, document: Document, text: Str) {
  match document {
    :sketch => @sketch = text
    :tile_list => @tile_list = text
  }
}

// The ticks are set aside while the list has any line that isn't skipped, even if it's refused.
pub fn Project.uses_ticks(self) -> Bool {
  @tile_list.lines().all(line => read_line(line) == :skipped)
}

// Any comments in the list stay above the new lines.
pub fn Project.start_list_from_ticks(edit self) {
  line_end = if @tile_list == "" or @tile_list.ends_with("\n") { "" } else { "\n" }
  @tile_list = "{@tile_list}{line_end}{as_tile_list(@kit)}"
}
