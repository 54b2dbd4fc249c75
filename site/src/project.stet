// All that a designer gives the converter, which is also what the browser saves.
import json { Json }
import ./rules/convert { Settings }
import ./rules/kit { Kit }
import ./rules/list_line { read_line }
import ./samples

pub data Project { sketch: Text, kit: Kit, settings: Settings, tile_list: Text = "" }
pub Project is Json

pub fn Project.example() -> Project {
  Project { sketch: samples.granholmen, kit: Kit.starter(), settings: Settings {} }
}

// The ticks are set aside while the list has any line that isn't skipped, even if it's refused.
pub fn Project.uses_ticks(self) -> Bool {
  @tile_list.lines().all(line => read_line(line) == :skipped)
}
