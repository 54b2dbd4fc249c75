// Where the designer lists the tiles that the artists have made.
import ../rules/kit { Transition, junctions, transitions }
import ../rules/terrain { Terrain }
import ../rules/tile { Looks, Tile, plain_number }
import ../rules/bands { Bands }
import ../studio
import ./layers { Thumbnail }
import ./list_field { ListField }

pub view KitPanel() {
  live bands = Bands(studio.kit)

  <ListField/>
  <p class="muted">
    if studio.uses_ticks {
      "Tick the transitions that your artists have made, or press single tiles."
    } else {
      "The ticks show what the list makes. Empty the list to get your own ticks back."
    }
  </p>
  for transition in transitions key transition.title() {
    <TransitionRow transition={transition} bands={@bands}/>
  }
  <Junctions/>
  if studio.uses_ticks { <PlainLooks/> }
}

view TransitionRow(transition: Transition, bands: Bands) {
  live tiles = transition.tiles()

  // Ticking leaves the diagonals as they were, since few tile sets have them.
  fn tick(is_ticked: Bool) {
    studio.set_made(
      if is_ticked { transition.usual_tiles() } else { transition.tiles() },
      is_ticked,
    )
  }

  <section class="transition">
    <header>
      <label>
        <input
          type="checkbox"
          checked={studio.kit.joins(transition)}
          disabled={not studio.uses_ticks}
          on.change={tick(checked)}
        />
        {transition.title()}
      </label>
      <small>{status_of(transition, bands)}</small>
    </header>
    <div class="tile-toggles">
      for tile in @tiles key tile.code() { <TileToggle tile={tile}/> }
    </div>
  </section>
}

fn status_of(transition: Transition, bands: Bands) -> Text {
  if studio.tile_set is :refused(_) { return "" }
  if studio.kit.joins(transition) {
    return "{transition.tiles().count(tile => studio.kit.has(tile))} of 14 made"
  }

  if not studio.settings.runs(:bands) { return "bands are off" }
  first = bands.between(transition.upper, transition.lower) else return "no band can help"
  second = bands.between(first, transition.lower) else return "gets a band of {first.name}"
  "gets bands of {first.name} and {second.name}"
}

view TileToggle(tile: Tile) {
  live is_made = studio.kit.has(tile)
  live label = if studio.uses_ticks { "{tile.code()}" } else { tile.symbols() }

  <button
    class="plain"
    aria-label={tile.name()}
    aria-pressed={@is_made}
    data-tip="{@label}: {tile.piece()}"
    disabled={not studio.uses_ticks}
    on.click={studio.set_made([tile], not @is_made)}
  >
    <Thumbnail number={tile.code()}/>
  </button>
}

view Junctions() {
  live made = junctions.count(tile => studio.kit.has(tile))

  <section class="transition">
    <header>
      <label>
        <input
          type="checkbox"
          checked={@made == junctions.size}
          disabled={not studio.uses_ticks}
          on.change={studio.set_made(junctions, checked)}
        />
        "Junctions"
      </label>
      <small>"{@made} of {junctions.size} made"</small>
    </header>
    <small>
      "These are for where three or four terrains meet."
      if studio.uses_ticks {
        " Most maps need few or none, so tick those off in the list of missing art."
      }
    </small>
    <div class="tile-toggles">
      if @made < junctions.size {
        for tile in junctions key tile.code() {
          if studio.kit.has(tile) { <TileToggle tile={tile}/> }
        }
      }
    </div>
  </section>
}

view PlainLooks() {
  fn choose(count: Int) {
    looks = Looks.of(count) else return
    studio.change_while_ticked((edit project) => project.kit.looks = looks)
  }

  <section class="transition">
    <label class="setting">
      "Looks for each plain tile"
      <select value={Int(studio.kit.looks)} on.change={choose(value)}>
        for count in 1..=4 { <option value="{count}">"{count}"</option> }
      </select>
    </label>
    <div class="tile-toggles looks">
      for terrain in Terrain.all {
        for look in 0..studio.kit.looks { <Thumbnail number={plain_number(terrain, look)}/> }
      }
    </div>
  </section>
}
