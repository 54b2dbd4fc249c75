import ./convert { Settings, convert }
import ./helpers { sketch_of }
import ./kit { Kit, transitions }

fn converted(rows: Str) -> Conversion {
  convert(sketch_of(rows), Kit.of(transitions[..3]), Settings { seed: 7 })
}

test "the CSV has a line of numbers for each row" {
  expect as_csv(converted("~~~~ ~..~ ~..~")) == "0,0,0,0\n0,4,1,0\n0,20,65,0\n"
}

test "the JSON has the numbers, the marks and what's missing" {
  conversion = converted(`WF1FW 1="Bo\"`)
  expect as_json(conversion) == """
    \{
      "width": 5,
      "height": 1,
      "seed": 7,
      "marks": [
        \{"name":"\\"Bo\\\\\\"","column":3,"row":1}
      ],
      "missing_art": [
        \{"number":40,"name":"Forest on water, west edge","cells":[\{"column":2,"row":1}]},
        \{"number":130,"name":"Forest on water, east edge","cells":[\{"column":4,"row":1}]}
      ],
      "slivers": [],
      "tiles": [
        [0,170,170,170,0]
      ]
    }

    """
}

test "the JSON lists every sliver, and every cell of a missing tile" {
  text = as_json(converted("FFWSWSW FFWWWWW"))
  expect text.contains(`"cells":[{"column":2,"row":1},{"column":2,"row":2}]`)
  expect text.contains("""
    "slivers": [
        \{"column":4,"row":1},
        \{"column":6,"row":1}
      ],
    """)
}

test "any file reads back from its layout, whatever its marks are named" (file: MapFile) {
  expect json.decode_strict<MapFile>(laid_out(file)) == file
}

test "the art list says where each tile is needed, and where no tile would do" {
  expect as_art_list(converted("...")) == "No art is missing.\n"
  expect as_art_list(converted("FFWSW FFWWW")) == """
    Missing art: 1 tile

    Tile 130: Forest on water, east edge
      column 2, row 1
      column 2, row 2

    Too thin for any tile:
      column 4, row 1

    """
}
