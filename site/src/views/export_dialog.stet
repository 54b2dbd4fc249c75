// Shows each file before it's downloaded.
import icons { Icon }
import extra/code_view
import widgets/dialog
import widgets/tabs
import ../picture/sheet { tile_sheet }
import ../rules/convert { Conversion }
import ../rules/exports { as_art_list, as_csv, as_json }
import ../rules/tile { number_count }
import ./layers { Thumbnail }

table Format | title: Str      | file_name: Str    | content_type: Str {
  json       | "Map (JSON)"    | "tiles.json"      | "application/json"
  csv        | "Numbers (CSV)" | "tiles.csv"       | "text/csv"
  art_list   | "Missing art"   | "missing-art.txt" | "text/plain"
  sheet      | "Tile sheet"    | "tile-sheet.svg"  | "image/svg+xml"
}

table explanation(format: Format) -> Str {
  :json     => "The tile numbers, with the marks and the list of missing art. Columns and rows count from 1."
  :csv      => "Just the tile numbers, with a line for each row."
  :art_list => "What the artists still have to make, and where each tile is needed."
  :sheet    => "Placeholder art for every number, 16 to a row from 0, at 32 pixels a tile."
}

fn contents(format: Format, conversion: Conversion) -> Text {
  match format {
    :json => as_json(conversion)
    :csv => as_csv(conversion)
    :art_list => as_art_list(conversion)
    :sheet => tile_sheet()
  }
}

fn download(format: Format, text: Str) {
  Files.download(Files.from_bytes(format.file_name, format.content_type, text))
}

pub view ExportDialog(conversion: Conversion, on.close) {
  var chosen = Format.json

  // The sheet is laid out by the page's own numbers. A list can arrive while it's shown.
  live has_list = conversion.list is not none
  live formats = Format.all.filter(offered => offered != :sheet or not @has_list)
  live format = if @formats.has(@chosen) { @chosen } else { Format.json }
  live text = contents(@format, conversion)
  live flagged = conversion.flagged().size

  <dialog.Dialog class="export" aria-label="Export" on.close={on.close()}>
    <h2>"Export"</h2>
    if @flagged > 0 {
      <p class="alert warning">
        "A plain tile stands in for {@flagged.with_noun("flagged cell", "flagged cells")}, and may not match its neighbors."
      </p>
    }
    <tabs.Tabs
      id="formats"
      aria-label="Formats"
      items={@formats}
      selected={@format}
      on.select={@chosen = value}
    >
      view label(format) { {format.title} }
    </tabs.Tabs>
    <tabs.Panel id="formats">
      <p class="muted">{explanation(@format)}</p>
      if @format == :sheet {
        <SheetPreview/>
      } else {
        <code_view.Code text={@text} title={@format.file_name} line_numbers={false}/>
      }
    </tabs.Panel>
    <p class="muted numbering">
      if @has_list {
        "The numbers are your tile list's. The JSON's “turns” says how many degrees to turn each tile clockwise, and the CSV writes that as in 10r90."
      } else {
        "A tile's number is 64 × NW + 16 × NE + 4 × SE + SW, where a corner is 0 for water, 1 for sand, 2 for forest and 3 for rock. "
        "Numbers from 256 are other looks for plain tiles, whose terrain is the number modulo 4."
      }
    </p>
    <footer>
      <button on.click={on.close()}>"Close"</button>
      <button class="primary" autofocus on.click={download(@format, @text)}>
        <Icon name={icons.download}/>"Download {@format.file_name}"
      </button>
    </footer>
  </dialog.Dialog>
}

view SheetPreview() {
  <div
    class="sheet-preview"
    role="img"
    aria-label="All of the tiles, in the order of their numbers"
  >
    for number in 0..number_count { <Thumbnail number={number}/> }
  </div>
}
