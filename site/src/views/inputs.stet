// The pane that holds all that a designer gives the converter.
import widgets/tabs
import ./kit_panel { KitPanel }
import ./repairs_panel { RepairsPanel }
import ./sketch_panel { SketchPanel }

table Input | title: Str {
  sketch    | "Sketch"
  kit       | "Tile set"
  repairs   | "Repairs"
}

pub view Inputs() {
  var shown = Input.sketch

  <section class="side" aria-label="Inputs">
    <tabs.Tabs
      id="inputs"
      aria-label="Inputs"
      items={Input.all}
      selected={@shown}
      on.select={@shown = value}
    >
      view label(input) { {input.title} }
    </tabs.Tabs>
    <tabs.Panel id="inputs" class="side-body">
      match @shown {
        :sketch => <SketchPanel/>
        :kit => <KitPanel/>
        :repairs => <RepairsPanel/>
      }
    </tabs.Panel>
  </section>
}
