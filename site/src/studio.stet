// The open project, its history, and what follows from it. Other files change it only through here.
import storage
import extra/undo
import widgets/toasts
import ./project { Document, Project }
import ./rules/convert { Conversion, convert, convert_with_list }
import ./rules/kit { Kit }
import ./rules/sketch { Reading, Unreadable, read_sketch }
import ./rules/tile { Tile }
import ./rules/tile_list { ListRefusal, TileList, read_tile_list }

// Undo would erase what another tab has saved, so that clears the history.
live store = storage.slot("project", Project.example(), on.outside_change: forget_history())

var history = undo.History<Project>.new(max_steps: 200)

// The changes in a run of typing, or in one stroke of a brush, are undone together.
pub type Run = typing(Document) | seed_typing | stroke
var open_run: Run? = none

pub live sketch_text = @store.value.sketch
pub live list_text = @store.value.tile_list
live ticks = @store.value.kit
pub live settings = @store.value.settings

pub live can_undo = @history.can_undo()
pub live can_redo = @history.can_redo()

pub type TileSet = ticked | listed(TileList) | refused(ListRefusal)

pub live tile_set = tile_set_of(@list_text)
pub live uses_ticks = @tile_set is :ticked

// The tiles that are made, as the ticks show them.
pub live kit = match @tile_set {
  :ticked => @ticks
  :listed(list) => list.kit
  :refused(_) => Kit.of([])
}

fn tile_set_of(list: Str) -> TileSet {
  found = read_tile_list(list) catch refusal { return :refused(refusal) }
  :listed(found else return :ticked)
}

pub type Attempt = readable(Reading) | unreadable(Unreadable)

pub live attempt = try_reading(@sketch_text)
pub live reading: Reading? = if @attempt is :readable(found) { found } else { none }

pub live conversion: Conversion? = match @tile_set {
  :ticked => @reading.map(found => convert(found.sketch, @ticks, @settings))
  :listed(list) => @reading.map(found => convert_with_list(found.sketch, list, @settings))
  :refused(_) => none
}

fn try_reading(sketch: Str) -> Attempt {
  :readable(read_sketch(sketch) catch problem { return :unreadable(problem) })
}

// A tab that was frozen, or kept for the Back button, hasn't heard of what another one saved. So
// every change starts from this.
fn newest() -> Project {
  @store.read_again()
  @store.value
}

pub fn change(make_change: fn(edit Project), run: Run? = none) {
  before = newest()
  var after = copy before
  make_change(edit after)
  if after == before { return }
  if run is none or run != @open_run { @history.record(before) }
  @open_run = run
  @store.set(after)
}

pub fn text_of(document: Document) -> Text { @store.value.text_of(document) }

// An edit to a text that another tab has replaced is dropped.
pub fn set_text(document: Document, text: Str, run: Run? = none) {
  shown = text_of(document)
  if text == shown { return }
  if newest().text_of(document) != shown { return warn_of_newer(document) }
  change((edit project) => project.set_text(document, text), run: run)
}

fn warn_of_newer(document: Document) {
  notice = "Another tab has changed the {document.noun}, so that's shown here instead."
  toasts.show(notice, kind: :warning)
}

// The ticks aren't offered beside a list, but this tab may not have heard of one.
pub fn change_while_ticked(make_change: fn(edit Project)) {
  if not newest().uses_ticks() { return warn_of_newer(:tile_list) }
  change(make_change)
}

pub fn start_list_from_ticks() {
  change_while_ticked((edit project) => project.start_list_from_ticks())
}

pub fn set_made(tiles: [Tile], is_made: Bool) {
  change_while_ticked((edit project) => project.kit.set_made(tiles, is_made))
}

pub fn end_run() { @open_run = none }

task end_typing_at_a_pause {
  run while @open_run is some(:typing(_) | :seed_typing)
  restart on @store.value

  await sleep(1500ms)
  end_run()
}

pub fn go_back() {
  var project = newest()
  if @history.undo(edit project) { @store.set(project) }
  end_run()
}

pub fn go_forward() {
  var project = newest()
  if @history.redo(edit project) { @store.set(project) }
  end_run()
}

fn forget_history() {
  @history.clear()
  end_run()
}
