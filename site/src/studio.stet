// The open project, and what follows from it. Other files change it only through `change`.
import ./project { Project }
import ./rules/convert { Conversion, convert }
import ./rules/sketch { Reading, Unreadable, read_sketch }
import ./rules/tile { Tile }

var project = Project.example()

pub live text = @project.sketch
pub live kit = @project.kit
pub live settings = @project.settings

pub type Attempt = readable(Reading) | unreadable(Unreadable)

pub live attempt = try_reading(@text)
pub live reading: Reading? = if @attempt is :readable(found) { found } else { none }
pub live conversion: Conversion? = @reading.map(found => convert(found.sketch, @kit, @settings))

fn try_reading(sketch: Str) -> Attempt {
  :readable(read_sketch(sketch) catch problem { return :unreadable(problem) })
}

pub fn change(make_change: fn(edit Project)) {
  var next = copy @project
  make_change(edit next)
  @project = next
}

pub fn set_made(tiles: [Tile], is_made: Bool) {
  change((edit it) => it.kit.set_made(tiles, is_made))
}
