// Opens a sketch or a tile list from a file that's been chosen or dropped.
import widgets/toasts
import ./studio

// This is several times the largest sketch, and keeps a wrong file out of the browser's storage.
const most_bytes = 200_000

pub action open_sketch(files: List<File>) {
  restart if running

  file = files.first() else return
  name = Files.name(file)
  if Files.size(file) > most_bytes {
    return toasts.show("{name} is too large to be a sketch.", kind: :error)
  }

  text = await text_of(file) else return
  studio.set_text(:sketch, text)
}

pub action open_list(files: List<File>) {
  restart if running

  file = files.first() else return
  text = await text_of(file) else return
  studio.set_text(:tile_list, text)
}

// Returns none once it has told the designer that the file isn't text.
fn text_of(file: File) -> Text? {
  text = await Files.read_text(file) else {
    toasts.show("{Files.name(file)} isn't UTF-8 text.", kind: :error)
    return none
  }

  // Some Windows editors begin a file with a byte order mark, which isn't a cell.
  with_newlines(text.strip_prefix("\u{feff}") else text)
}

// The field ends a line at any of these, so the map has to as well.
fn with_newlines(text: Str) -> Text { text.replace("\r\n", "\n").replace("\r", "\n") }
