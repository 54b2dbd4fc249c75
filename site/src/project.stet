// All that a designer gives the converter, which is also what the browser saves.
import json { Json }
import ./rules/convert { Settings }
import ./rules/kit { Kit }
import ./samples

pub data Project { sketch: Text, kit: Kit, settings: Settings }
pub Project is Json

pub fn Project.example() -> Project {
  Project { sketch: samples.granholmen, kit: Kit.starter(), settings: Settings {} }
}
