// The text of the studio's tile list, with its help and why it's refused.
import icons { Icon }
import uploads
import extra/code_view
import ../opening
import ../rules/tile { Tile }
import ../rules/tile_list { ListRefusal }
import ../studio
import ./project_field { ProjectField }
import ./sentences { explain_refusal }

pub view ListField() {
  live refusal: ListRefusal? = if studio.tile_set is :refused(why) { why } else { none }
  live marks = @refusal.map(why => underlines(why, studio.list_text)) else []

  <section class="tile-list">
    <h2>"Tile list"</h2>
    <ProjectField
      aria-label="Tile list"
      aria-invalid={@refusal is not none}
      document={:tile_list}
      marks={@marks}
      placeholder="Your own tiles, in place of the ticks"
    />
    if @refusal is some(why) { <small class="danger">{explain_refusal(why)}</small> }
    <small class="muted">
      "A line such as " <code>"10 = ~~.. turns"</code>
      " has a number from 0 to 9999, and four corners of " <code>"~ . * ^"</code>
      " clockwise from the north-west. Write " <code>"turns"</code>
      " if the game may turn it, and " <code>"#"</code>
      " before a comment. Each terrain needs a plain tile."
    </small>
    <div class="row">
      <uploads.FileButton class="small" multiple={false} on.files={opening.open_list(value)}>
        <Icon name={icons.folder_open}/>"Open a list"
      </uploads.FileButton>
      if studio.uses_ticks {
        <button class="small" on.click={studio.start_list_from_ticks()}>
          "Start from the ticks"
        </button>
      }
    </div>
  </section>
}

fn underlines(refusal: ListRefusal, text: Str) -> List<code_view.Mark> {
  match refusal {
    :malformed(line, _) | :repeated(line, _, _) => [
      code_view.Mark { line, start: 0, end: text.lines()[line - 1].size },
    ]
    :lacks_plain(_) => []
  }
}
