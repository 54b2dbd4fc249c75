// The tools beside the map, and the line below it that describes the cell under the pointer.
import icons { Drawing, Icon }
import ../rules/convert { Conversion }
import ../rules/grid { Spot }
import ../rules/report { history_of, missing_label }
import ../tools { Tool }
import ./layers { Thumbnail }
import ./map_picture { Step }

table icon_of(tool: Tool) -> Drawing {
  :inspect => icons.hand
  :water   => icons.waves
  :sand    => icons.shell
  :forest  => icons.tree_pine
  :rock    => icons.mountain
  :lock    => icons.lock
  :unlock  => icons.lock_open
  :mark    => icons.map_pin
}

pub view Toolbar() {
  <div class="tools" role="group" aria-label="Tools">
    for tool in Tool.all {
      <button
        class="ghost icon terrain-{tool.name}"
        aria-label={tool.title}
        aria-pressed={tools.held == tool}
        data-tip={tool.title}
        data-tip-keys={tool.keys.upper_ascii()}
        on.click={tools.pick(tool)}
      >
        <Icon name={icon_of(tool)}/>
      </button>
    }
    <button
      class="ghost icon brush-width"
      data-tip="Brush size"
      data-tip-keys="B"
      aria-label="Brush size: {tools.brush_width}"
      on.click={tools.widen_brush()}
    >
      "{tools.brush_width}×{tools.brush_width}"
    </button>
  </div>
}

// This takes the arrow keys, since on the map they pan.
pub view Inspector(conversion: Conversion, step: Step) {
  <div
    class="inspector"
    role="group"
    aria-label="Cell inspector"
    tabindex="0"
    on.keydown={tools.press_key(event)}
  >
    if tools.pointed is some(spot) and conversion.tiles.has(spot) {
      <Thumbnail number={conversion.tiles.at(spot).number}/>
      <div>
        <strong>{describe(conversion, spot)}</strong>
        <small>"At {spot.label()}. {history_of(conversion, spot)}"</small>
      </div>
    } else {
      <div><span>{caption(step)}</span><small class="muted">{tools.held.hint}</small></div>
    }
  </div>
}

table caption(step: Step) -> Str {
  :sketch    => "The sketch before any repairs. Dotted lines are routes between marks."
  :repair(_) => "A yellow diamond is a cell that this stage changed."
  :tiles     => "Dotted lines are routes, and a red square is a cell that the tile set can't draw."
}

fn describe(conversion: Conversion, spot: Spot) -> Text {
  (laid, label) = (conversion.tiles.at(spot), conversion.placed.at(spot).label())
  match laid.flag {
    none => "Tile {label}: {laid.tile().name()}"
    some(:sliver) => "Tile {label} stands in, since no tile can draw ground this thin"
    some(:missing_art(tile)) =>
      "Tile {label} stands in for {missing_label(conversion, tile)}: {tile.name()}"
  }
}
