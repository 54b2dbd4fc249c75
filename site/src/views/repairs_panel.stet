// The settings of the stages, and the seed.
import icons { Icon }
import ../rules/chance { Seed }
import ../rules/convert { Stage }
import ../rules/specks { SpeckSize }
import ../studio

table explanation(stage: Stage) -> Str {
  :border  => "The first and last rows and columns become water and stay so, apart from land that a lock or a route needs."
  :specks  => "A stray patch becomes the ground around it."
  :bands   => "Terrains that have no tiles for meeting get others between them, such as sand between forest and water."
  :slivers => "Ground that's one cell wide has no tile, so it's widened. Where there's no room, it's trimmed. A gap in a wall between marks is closed."
}

pub view RepairsPanel() {
  <p class="muted">
    "The stages run in this order. None of them changes a locked cell, cuts a route between marks, or opens one between marks that the sketch keeps apart."
  </p>
  for stage in Stage.all {
    <section class="stage-setting">
      <label>
        <input
          type="checkbox"
          role="switch"
          checked={studio.settings.runs(stage)}
          on.change={switch(stage, checked)}
        />
        {stage.task}
      </label>
      <small>{explanation(stage)}</small>
      if stage == :specks { <SpeckSizeField/> }
    </section>
  }
  <SeedField/>
}

fn switch(stage: Stage, is_on: Bool) {
  studio.change((edit project) => project.settings.switch(stage, is_on))
}

view SpeckSizeField() {
  fn choose(count: Int) {
    size = SpeckSize.of(count) else return
    studio.change((edit project) => project.settings.speck_size = size)
  }

  <label class="setting">
    "Largest speck"
    <select value={Int(studio.settings.speck_size)} on.change={choose(value)}>
      for count in 1..=6 {
        <option value="{count}">{count.with_noun("cell", "cells")}</option>
      }
    </select>
  </label>
}

view SeedField() {
  // What's in the field while it isn't a seed.
  var mistyped: Text? = none

  fn set_seed(seed: Seed, run: studio.Run? = none) {
    @mistyped = none
    studio.change((edit project) => project.settings.seed = seed, run: run)
  }

  fn read_seed(typed: Str) {
    if typed.trim().to_int() is some(number) and Seed.of(number) is some(seed) {
      set_seed(seed, run: :seed_typing)
    } else {
      @mistyped = typed
    }
  }

  <section class="stage-setting">
    <div class="seed">
      <label>
        "Seed"
        <input
          inputmode="numeric"
          aria-invalid={@mistyped is not none}
          value={@mistyped else "{studio.settings.seed}"}
          on.input={read_seed(value)}
          on.blur={@mistyped = none}
        />
      </label>
      <button on.click={set_seed(Random.below(100_000))}>
        <Icon name={icons.dices}/>"New seed"
      </button>
    </div>
    if @mistyped is not none {
      <small class="danger" role="alert">
        "A seed is a whole number from 0 to 4294967295. Still using {studio.settings.seed}."
      </small>
    }
    <small>
      "It settles ties between repairs, and picks each plain tile's look. The same sketch, settings and seed give the same tiles."
    </small>
  </section>
}
