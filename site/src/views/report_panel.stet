// What the conversion still needs, and what it took care to keep.
import fields
import extra/data_table
import ../rules/convert { Conversion }
import ../rules/report { HeldBack, Need, Route, missing_label }
import ../rules/tile { Code, Tile }
import ../spotlight { Topic }
import ../studio
import ./layers { Thumbnail }

const most_held_back_listed = 50

pub view ReportPanel() {
  <div class="report">
    if studio.conversion is some(conversion) {
      <MissingArt conversion={conversion}/>
      <Routes/>
      <HeldBackRepairs/>
    }
  </div>
}

// A line of the report, which lights up its cells on the map while it's pressed.
view Pointer(topic: Topic, children: view(), ...button) {
  <button
    class="plain pointer"
    aria-pressed={spotlight.is_on(topic)}
    on.click={spotlight.toggle(topic)}
    ...
  >
    children()
  </button>
}

data ArtRow { number: Int, label: Text, name: Text, cells: Int }
ArtRow is fields.Fields

fn art_columns(has_list: Bool) -> List<data_table.Column> {
  name = data_table.column("name", "Tile", sortable: false)
  cells = data_table.column("cells", "Cells", sortable: false, width: 52, numeric: true)
  if has_list {
    return [name, data_table.column("label", "Corners", sortable: false, width: 76), cells]
  }

  number = data_table.column("number", "No.", sortable: false, width: 48, numeric: true)
  [name, number, cells, data_table.actions_column("Made", width: 68)]
}

view MissingArt(conversion: Conversion) {
  live rows = spotlight.needs.map(need => {
    ArtRow {
      number: need.tile.code(),
      label: missing_label(conversion, need.tile),
      name: need.tile.name(),
      cells: need.spots.size,
    }
  })

  live columns = art_columns(conversion.list is not none)
  live table = data_table.table(@rows, row => row.label, @columns, is_paged: false)

  <section class="missing-art" aria-label="Missing art">
    <h2>
      "Missing art " <span class="badge" class.danger={not @rows.is_empty()}>"{@rows.size}"</span>
    </h2>
    if not spotlight.slivers.is_empty() {
      <Pointer topic={:slivers} class="slivers-left">
        "No tile can draw {spotlight.slivers.size.with_noun("cell that's", "cells that are")} still too thin."
      </Pointer>
    }
    if @rows.is_empty() {
      <p class="muted">"The tile set has every tile that this map asks for."</p>
    } else {
      <data_table.Table table={@table} label="Missing tiles" cards={false}>
        view cell(row, field) {
          tile = Tile.numbered(row.number)
          match field {
            "name" => <Pointer topic={:art(tile)} aria-label={row.name}>
              <Thumbnail number={tile.code()}/>
              <span>{tile.title()} <small>{tile.piece()}</small></span>
            </Pointer>
            "label" => <code>{row.label}</code>
            "number" | "cells" => "{@table.cell_text(row, field)}"
            else => <button
              class="small"
              aria-label="Tile {row.number} is made"
              on.click={studio.set_made([tile], true)}
            >
              "Made"
            </button>
          }
        }
      </data_table.Table>
    }
  </section>
}

view Routes() {
  <section class="routes" aria-label="Routes">
    <h2>"Routes kept " <span class="badge">"{spotlight.routes.size}"</span></h2>
    if spotlight.routes.is_empty() and spotlight.lone_marks.is_empty() {
      <p class="muted">
        "Mark two places, and no repair will cut the way between them, or open one where there was none."
      </p>
    }
    <ul>
      for route in spotlight.routes key route.to.digit {
        <li>
          <Pointer topic={:route(route.to.digit)}>
            <span>"{route.from.name} to {route.to.name}"</span>
            <small>{length_of(route)}</small>
          </Pointer>
        </li>
      }
      for mark in spotlight.lone_marks {
        <li class="muted">"{mark.name} has no route to another mark in the sketch."</li>
      }
    </ul>
  </section>
}

fn length_of(route: Route) -> Text {
  (before, after) = (route.before.size - 1, route.after.size - 1)
  steps = after.with_noun("step", "steps")
  if before == after { steps } else { "{steps}, was {before}" }
}

view HeldBackRepairs() {
  live count = spotlight.held_back.size

  <section class="held-back" aria-label="Repairs held back">
    <h2>"Repairs held back " <span class="badge">"{@count}"</span></h2>
    if @count == 0 {
      <p class="muted">"No lock or route left a repair undone."</p>
    }
    <ul>
      for i, held in spotlight.held_back[..min(@count, most_held_back_listed)] key i {
        <li>
          <Pointer topic={:held_back(held.spot)}>
            <span>"{held.stage.title}, {held.spot.label()}"</span>
            <small>{reason_for(held)}</small>
          </Pointer>
        </li>
      }
      if @count > most_held_back_listed {
        <li class="muted">"And {@count - most_held_back_listed} more."</li>
      }
    </ul>
  </section>
}

fn reason_for(held: HeldBack) -> Text {
  match held.refusal {
    :locked => "would change a locked cell"
    :cuts_route(from, to) if from == to => "would leave {to.name} no ground"
    :cuts_route(from, to) => "would cut the route from {from.name} to {to.name}"
    :opens_route(from, to) => "would open a route from {from.name} to {to.name}"
    :land_at_wall_end => "would put land in the sea at a wall's end"
    :land_on_border => "would put land on the border"
  }
}
