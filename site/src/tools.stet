// The tool in the designer's hand, and what the pointer does with it.
import widgets/shortcuts { Keys }
import widgets/toasts
import ./rules/editing { Brush, MarkRefusal, brushed, dab, stroke_between, with_mark_toggled }
import ./rules/grid { Spot }
import ./studio

pub table Tool | title: Str     | keys: Keys | hint: Str {
  inspect      | "Look and pan" | "v"        | "To see what happened to a cell, point at it, or tab to this line and use the arrows."
  water        | "Paint water"  | "w"        | "Drag to paint water. Locked cells and marks are passed over."
  sand         | "Paint sand"   | "s"        | "Drag to paint sand. Locked cells and marks are passed over."
  forest       | "Paint forest" | "f"        | "Drag to paint forest. Locked cells and marks are passed over."
  rock         | "Paint rock"   | "r"        | "Drag to paint rock. Locked cells and marks are passed over."
  lock         | "Lock cells"   | "l"        | "Drag to lock cells as they were typed."
  unlock       | "Unlock cells" | "u"        | "Drag to unlock cells."
  mark         | "Mark a place" | "m"        | "Press on sand or forest to mark it, or on a mark to take it away."
}

pub table Tool.brush(self) -> Brush? {
  :water  => :paint(:water)
  :sand   => :paint(:sand)
  :forest => :paint(:forest)
  :rock   => :paint(:rock)
  :lock   => :lock
  :unlock => :unlock
  else    => none
}

const widest_brush = 4

pub var held = Tool.inspect
pub var brush_width = 2

// The cell under the pointer, or the one that the keys have moved to.
pub var pointed: Spot? = none

// The cells that a press would act on.
pub live aimed: List<Spot> =
  @pointed.map(spot => dab(spot, if @held.brush() is none { 1 } else { @brush_width })) else []

data Stroke { pointer_id: Int, brush: Brush, last: Spot }
var stroke: Stroke? = none

pub fn pick(tool: Tool) { @held = tool }

pub fn widen_brush() { @brush_width = @brush_width % widest_brush + 1 }

// An arrow goes to the next cell. The first press starts at the top left.
pub fn press_key(event: KeyEvent) {
  (east, south) = match event.key {
    "ArrowUp" => (0, -1)
    "ArrowRight" => (1, 0)
    "ArrowDown" => (0, 1)
    "ArrowLeft" => (-1, 0)
    else => return
  }

  event.prevent_default()
  ground = studio.reading?.sketch.ground else return
  spot = @pointed?.moved(east, south) else Spot { x: 0, y: 0 }
  @pointed = Spot { x: spot.x.clamp(0, ground.width - 1), y: spot.y.clamp(0, ground.height - 1) }
}

// Returns whether the tool took the press. If it didn't, the press is free to pan the map.
pub fn press(spot: Spot, event: PointerEvent) -> Bool {
  @pointed = spot
  if event.button != 0 or @held == :inspect { return false }
  if @stroke is some(stroke) and stroke.pointer_id != event.id { return true }
  if @held.brush() is some(brush) {
    studio.end_run()
    @stroke = Stroke { pointer_id: event.id, brush, last: spot }
    draw(brush, [spot])
  } else {
    toggle_mark(spot)
  }

  true
}

pub fn move(spot: Spot, event: PointerEvent) {
  @pointed = spot
  going = copy @stroke else return
  if going.pointer_id != event.id or going.last == spot { return }
  @stroke = Stroke { ..going, last: spot }
  draw(going.brush, stroke_between(going.last, spot))
}

pub fn lift(event: PointerEvent) {
  if @stroke?.pointer_id == event.id { drop_stroke() }
}

pub fn drop_stroke() { @stroke = none }

// A finger leaves as soon as it's lifted, and its cell should stay in the inspector.
pub fn leave(event: PointerEvent) {
  if not event.touch { @pointed = none }
}

fn draw(brush: Brush, path: [Spot]) {
  reading = studio.reading else return
  spots = path.flat_map(spot => dab(spot, @brush_width))
  studio.set_text(:sketch, brushed(studio.sketch_text, reading, brush, spots), run: :stroke)
}

fn toggle_mark(spot: Spot) {
  reading = studio.reading else return
  if not reading.sketch.ground.has(spot) { return }
  text = with_mark_toggled(studio.sketch_text, reading, spot) catch refusal {
    return toasts.show(explain(refusal), kind: :warning)
  }

  studio.set_text(:sketch, text)
}

table explain(refusal: MarkRefusal) -> Str {
  :locked    => "That cell is locked. Unlock it first."
  :no_ground => "A mark needs a cell that was typed as sand or forest."
  :none_left => "All nine marks are in use."
}
