// The text of the sketch, with its legend and whatever had to be guessed.
import extra/code_view
import ../rules/sketch { Doubt, Reading, Symbol, characters }
import ../rules/terrain { Terrain }
import ../studio
import ./project_field { ProjectField }
import ./sentences { note_on_spaces }

const most_doubts_listed = 5

pub view SketchPanel() {
  live doubts = studio.reading.map(reading => underlines(reading, studio.sketch_text)) else []

  <div class="sketch-field">
    <ProjectField
      aria-label="Sketch text"
      document={:sketch}
      marks={@doubts}
      placeholder="Paste or type a map here"
    />
  </div>
  if studio.reading is some(reading) { <ReadingNotes reading={reading}/> }
  <Legend/>
}

fn underlines(reading: Reading, text: Str) -> List<code_view.Mark> {
  lines = text.lines()
  reading.doubts[..min(reading.doubts.size, 200)].map(doubt => {
    line = reading.row_lines[doubt.spot.y]
    start = characters(lines[line])[..doubt.spot.x].sum(character => "{character}".size)
    code_view.Mark { line: line + 1, start, end: start + "{doubt.character}".size }
  })
}

view ReadingNotes(reading: Reading) {
  live ground = reading.sketch.ground
  live locked = reading.sketch.locks.rows.sum(row => row.count(is_locked => is_locked))
  live spaces = note_on_spaces(reading.margin)

  <p class="sketch-facts muted">
    "{@ground.width} × {@ground.height} cells, {@locked} locked, {reading.sketch.marks.size.with_noun("mark", "marks")}"
  </p>
  if @spaces is not none or reading.short_rows > 0 or not reading.doubts.is_empty() {
    <ul class="doubts" aria-label="Guesses">
      if @spaces is some(note) { <li>{note}</li> }
      if reading.short_rows > 0 {
        <li>"Filled out {reading.short_rows.with_noun("short row", "short rows")} with water."</li>
      }
      for i, doubt in reading.doubts[..min(reading.doubts.size, most_doubts_listed)] key i {
        <li>{describe(doubt)}</li>
      }
      if reading.doubts.size > most_doubts_listed {
        <li>"And {reading.doubts.size - most_doubts_listed} more."</li>
      }
    </ul>
  }
}

fn describe(doubt: Doubt) -> Text {
  what = if Symbol.of(doubt.character) is :mark(_) { "second" } else { "unknown" }
  "Read the {what} “{doubt.character}” at {doubt.spot.label()} as {doubt.read_as.name}."
}

view Legend() {
  <section class="legend">
    <h2>"How to type a map"</h2>
    <dl>
      for terrain in Terrain.all {
        <div>
          <dt><kbd class="terrain-{terrain.name}">"{terrain.symbol}"</kbd></dt>
          <dd>"{terrain.label}, or " <code>{terrain.name.first_bytes(1)}</code></dd>
        </div>
      }
    </dl>
    <p><kbd>"W S F R"</kbd> " Capitals lock a cell, so no repair changes it."</p>
    <p>
      <kbd>"1–9"</kbd>
      " Digits mark places, and routes between them over sand and forest are kept. Marks with no route between them are kept apart. Name one on a line of its own: "
      <code>"1 = Camp"</code>
    </p>
  </section>
}
