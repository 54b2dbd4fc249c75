# Rough Terrain to Tiles

This web page is for level designers who sketch islands as grids of characters. It turns a sketch of
water, sand, forest and rock into the edge and corner tiles that a game draws. Where your tile set
can't draw the map, it makes small repairs, and it lists the art that's still missing. It has no
server, and keeps your work in the browser.

It's written in Stet, whose pages are experimental. It has only been tried in Chromium.

    stet run --watch                  # serves it at http://127.0.0.1:8080
    stet prove --thorough             # proves the claims
    stet test --thorough --scripts    # runs the tests, which need Node 22.15 and Chromium

## A first map

These steps start from a first visit, which has the starter tile set and the seed 1.

1. Select all of the text under **Sketch**, and paste this over it. It's a forest in the sea, with a
   stray puddle and two marked places.

```
~~~~~~~~
~******~
~*1****~
~**~***~
~****2*~
~******~
~~~~~~~~
1 = Camp
2 = Pier
```

2. Step through the stages above the map. Specks changes 1 cell, the puddle. Bands changes 18 into a
   beach, since the starter set has no tiles for forest on water. Point at a cell to see what
   happened to it. With a keyboard, tab to the line below the map and use the arrows.
3. Press **Export**, and then **Download tiles.json**. You get this file:

```json
{
  "width": 8,
  "height": 7,
  "seed": 1,
  "marks": [
    {"name":"Camp","column":3,"row":3},
    {"name":"Pier","column":6,"row":5}
  ],
  "missing_art": [],
  "slivers": [],
  "tiles": [
    [256,264,260,256,0,264,0,0],
    [260,4,5,5,5,5,1,260],
    [264,20,89,90,90,86,65,0],
    [0,20,105,170,258,150,65,264],
    [0,20,101,165,165,149,65,264],
    [260,16,80,80,80,80,64,264],
    [264,256,260,260,256,256,264,260]
  ]
}
```

The same dialog offers the numbers as CSV, a list of the missing art, and a sheet of placeholders.
For your own maps, go to **Tile set**, and tick the transitions or the single tiles that your
artists have made, or give your studio's [tile list](#a-tile-list). The stages' switches and the
seed are under **Repairs**.

## What's proved, and what's only tested

The main rules are proved: those about locks, routes, matching edges, flags and what the exports
hold. Each section below says just which. A **proved** rule holds for every sketch, tile set, list,
setting and seed, whenever the converter finishes. One that's **only tested** has been tried on
examples, many of them scribbled at random.

The proofs all leave out three things, which are only tested:

- Reading, converting and exporting come to an end, without a panic.
- Specks, Bands and Slivers make the repairs that are described here.
- The page hands the converter what it was given, draws the results, and opens, downloads, undoes
  and saves.

## The sketch

You can paste, type or open a sketch, or paint on the map with a mouse or a finger.

| | Water | Sand | Forest | Rock |
|-|-|-|-|-|
| Typed as | `~` `w` or a space | `.` `s` | `*` `f` `t` `T` | `^` `r` `#` |
| Locked | `W` | `S` | `F` | `R` |
| Its brush's key | W | S | F | R |

The digits 1 to 9 mark places, and a line such as `1 = Camp` names one. The other keys are L to
lock, U to unlock, M to mark, V to look, and B for the brush's size.

**Proved**

- The map has the size, the terrains and the locks that were typed, and a mark at the first of each
  digit. It's only refused if it has no cells, or over 128 along a side.
- Every space in a row is water, at the row's end too, and a line of only spaces is a row. Short
  rows are filled out with water. No other sea is added, so an editor that strips spaces strips that
  sea.
- A line that starts with a digit and `=`, after any spaces, names a mark, and isn't on the map. Nor
  are blank lines around the map that have no space in them, or tabs, form feeds and carriage
  returns at a line's very end.

**Only tested**

- A mark stands on forest if more forest than sand is beside it, and otherwise on sand. That it's
  one of the two is checked at each reading. An unknown character copies its neighbors, and a
  repeated digit is plain ground.
- The marks get their names. The page lists the first few guesses, and counts the rest. Where spaces
  at the ends of lines make the map wider or higher, it says by how much.
- A sketch is read the same, and so gets the same tiles, with `~` for each space in its rows.
- A brush changes only its own cells in the text, and passes over locks and marks. A finger changes
  the same cells as a mouse, which was tried with Chromium's emulated touch and not on a real
  device.

**Limits**

- A marked cell can't also be locked, and its guessed terrain may change between sand and forest.
  Removing a mark leaves that guess.

## The repairs

The terrains stack in the order water, sand, forest, rock. A route goes from cell to cell over sand
and forest: north, east, south or west, and never diagonally. Four stages run in this order, and the
seed settles ties between their repairs.

1. **Border** runs only with [sea at the border](#sea-at-the-border).
2. **Specks** turns a patch of up to two cells, or the size that you choose, into the ground around
   it.
3. **Bands** parts two terrains if even one of their four straight edges isn't made, and that edge
   then isn't listed as missing. It cuts a band or two from the higher one. It lays them over the
   lower one instead if a lock or a route is in the way, or if the cut would leave a [gap](#walls)
   from one mark's land to another's.
4. **Slivers** widens ground that's one cell wide, a kink in a narrow strip, or a pinch with no
   diagonal tile. It trims instead where that's a much smaller change. One such repair changes at
   most 12 cells, counting the bands that it takes along.

**Proved**

- Locked cells never change, at any stage.
- No repair cuts a route. Two marks that could be walked between in the sketch still can be after
  each stage, in no more steps, and every mark keeps ground to stand on.
- No repair opens a route. Two marks that couldn't be walked between in the sketch still can't be
  after each stage. A repair may shorten a route, or join a mark to land that has no mark.
- A repair is only refused if it would break one of those three rules, or fill in the sea that's
  kept at a [wall's end](#walls) or [the border](#sea-at-the-border). The stage is told a true
  reason, which is the border just when nothing else is in the way.
- The stages lead from the sketch to the ground that's tiled, and each lists just the cells that it
  changed. A stage that's switched off changes nothing. "Repairs held back" lists no cell twice.
- The listed routes are shortest walks, before the repairs and after. In each group of marks that
  the sketch joins, one is listed from the lowest digit to each of the others. A mark is listed as
  having no route just if the sketch joins it to no other.

**Only tested**

- The repairs are small and sensible. With the starter tile set they leave nothing flagged on 20
  made-up islands and 20 scribbles, but they aren't always the fewest changes, and can leave flags.
- A diagonal or winding strip is widened, in one piece where there's room, and may lose a cell at
  each end. Its other cells are only trimmed where they can't be widened.
- While Bands is switched off, no other stage lays bands.
- "Repairs held back" has the cells that Specks, Bands and Slivers couldn't mend, each with the
  right reason. That's "would put land on the border" if some way to make the repair was refused for
  that alone.
- A cell's history tells what each stage did to it.

**Limits**

- Only the shortest length between two marks is kept, so a repair may move a route, or close one of
  two ways. To keep a longer way too, lock its cells.
- Bands and Slivers can use up a thin patch, with no flag, unless it's locked. A ridge of rock on
  sand that's three cells thick can become forest.
- Where three terrains meet in one tile, that junction is listed as missing art. It isn't banded
  away unless two of them have no transition.

## Walls

A *gap* is a corner where rock touches rock or water diagonally, and the other two cells are sand or
forest. No route goes through it, but the tiles there show a way. A *pass* is a gap that leads off a
mark's land, even to land with no mark, in a sketch that keeps any two marks apart. Other gaps join
no marks, and are left.

A wall's *end* is rock that's between two marks' lands, and whose beach would lead from one piece of
land to another.

**Proved**

- The rock at a pass that's left is flagged, as too thin unless it's flagged already. So between two
  marks that the sketch keeps apart, every way through gaps passes flagged rock at one of them.
- The sea that's found at the walls' ends stays water.

**Only tested**

- Slivers closes each pass, typed or not, by widening the wall. Failing that, it may open a pass
  wide if that joins no marks, or plug it with one rock, which is then flagged if it's too thin.
- The ends are found after Specks, and their sea is the water within two cells of them. So an end is
  flagged if the tile set can't draw it there. Other locked rock gets its beach.

**Limits**

- Bands may still thin an end that isn't locked. With Slivers off, it may also leave a pass where a
  wall juts into the sea.

## Sea at the border

The game surrounds each map with open sea, so land on the border ends there in a straight cut. This
switch gives that land a shore. It's off by default and in older projects. The border is the first
and last rows and columns, so a map that's one or two cells wide or high is all border.

**Proved,** with the switch on

- The Border stage turns the border's land into water, and changes no other cell. It does so even if
  the other stages are off, and with ticks or a list alike. The map keeps its size.
- A border cell stays land only if it's locked, has a mark, or is needed for a route that's as short
  as in the sketch. Border lists just those cells as held back.
- A border cell that's water in the sketch, or after any stage, gets a plain water tile and no flag.

**Only tested**

- The sketch keeps its text.
- Border floods the first row, the last row, the first column and then the last. If either of two
  ways along the border would keep a route, the one that it comes to later stays, even if that has
  more land on the border.
- The later stages repair the new coast like any other, and may change the land that Border left.
  But a sliver beside the border is widened inward, or trimmed.

**Limits**

- Land that stays on the border still ends in a straight cut, and the exports don't mention it. To
  clear it, unlock it or move the marks inland.
- Border judges what a route needs before the other stages run. So a cell stays even if they make a
  shorter way, and the finished map doesn't need it.

## The tiles

Each corner of a tile takes the lowest terrain of the four cells that meet there, and the ground is
taken to carry on past the border. Without a list, a tile's number is 64 × NW + 16 × NE + 4 × SE +
SW, counting water as 0 and rock as 3. The numbers 256 to 267 are other looks for plain tiles, whose
terrain is the number modulo 4, and the seed picks among the looks.

**Proved**

- Neighboring tiles agree on both corners of their shared edge, or one of the two is flagged.
- Only tiles that are made are placed. With ticks, the plain tiles always count as made.
- A cell is flagged just when it's a sliver, the tile for its corners isn't made, or it's rock at a
  [pass](#walls). It then gets a plain tile of its own terrain, and any other cell gets the tile for
  its corners. A cell that touches no lower ground is never flagged.
- A sliver is ground that's too thin. Either every 2 × 2 block that holds the cell has lower ground,
  or every one that it shares with some cell beside it has ground lower than both.
- The highest terrain in each tile is its cell's, after the repairs. Wherever a step crosses between
  two tiles, each has sand or forest on at least one corner of that edge.

**Only tested**

- The same sketch, tile set, settings and seed give the same tiles, in whatever order the art was
  ticked. The compiler checks that the converter uses no clock or random source. Tests pin the tiles
  of four maps, one of them in the browser too, and the picks from one list.
- Each tile has the right name.

## A tile list

With a list, the tiles have the numbers of your game's atlas. Type it under **Tile set**, open a
file into it, or press **Start from the ticks**.

    0 = ~~~~
    10 = ~~.. turns   # shore

A line is a number from 0 to 9999, `=`, and the four corners clockwise from the north-west, as `~`,
`.`, `*` or `^`. With `turns`, the tile may be placed turned clockwise by 90, 180 or 270 degrees.
Spaces and tabs around the parts are free, and `007` is the number 7. Blank lines are skipped, and
so is everything from a `#` on, though that's rock in a sketch.

**Proved**

- A list makes just the tiles that its lines give, as drawn or turned.
- A list is refused just at its first malformed line or repeated number, or else for the lowest
  terrain that has no plain tile.
- A list gives the same repairs and flags as ticking its tiles would. That's proved for one order of
  ticking, and one look for each plain tile. That those two make no difference is only tested.
- Each cell gets one of its tile's looks, which are the lines that are drawn with its corners. Only
  if there are none, they're the lines that may be turned to fit, each by its smallest turn. Turned
  so, the tiles agree as they do without a list.
- The order of the lines changes no tile. Adding a line that makes no new tile changes only the
  cells that then take its number.

**Only tested**

- A list with tiles takes the place of the ticks. They then only show what it makes, and come back
  as they were once every line is skipped.
- A refused list stays in the field, and the right part of a malformed line is blamed. Meanwhile
  nothing is ticked, and there are no tiles or exports.
- The seed and the cell's place pick a look, about evenly.
- "Start from the ticks" keeps the ground and the flags. But the plain tiles' looks are picked
  afresh, since a list picks them in a way that new art can't reshuffle.

**Limits**

- The page doesn't have your art, so the preview draws all of a tile's looks alike, and there's no
  sheet of placeholders. Point at a cell for its number.

## The exports

**Proved**

- The JSON's contents are the map's size, the seed, and every tile number and mark. With a list, and
  only then, it has every turn, in degrees under `turns`. A missing tile then has no number, so it's
  known by its `corners`.
- The lists of missing art and of slivers are exact. Each flagged cell is listed once, under its own
  flag, in the JSON too. Each tile is listed once, with the most needed first, and none that no cell
  needs.
- The CSV has each cell's tile number in its row and column, and writes a turned tile as `10r90`.

Writing the JSON out as text isn't proved, but is checked at each export. The text is read back, and
if it didn't give those contents, the export would panic and offer no file.

**Only tested**

- The artists' list has the right text, and the sheet has its placeholders.
- The exports don't change by accident. Those of 200 scribbles are pinned, with ticks and with a
  list.

**Limits**

- The CSV has no flags, so a game that reads it can't tell a stand-in from a true tile. The export
  warns of those, and the JSON lists them.

## Undo and saving

The sketch, the ticks, the list and the settings are all saved and undone alike.

**Only tested**

- Ctrl+Z and Ctrl+Shift+Z do just what Undo and Redo do, in the sketch's field and the list's too.
  They only bring back a sketch or a list that was there before.
- The browser keeps one project, which all of its tabs share. If a tab has missed a newer sketch or
  list, an edit to the old one there is dropped, and the newer one is shown with a notice.

**Limits**

- A sample or a dropped file replaces the sketch without asking, even a file that's dropped on the
  tile list. Undo takes that back until a reload.
- A browser that's killed may lose its last minute of saves.

## Two known bugs

- The seed's field drops the zeros after a deleted first digit. If you change the `1` of `105` to a
  `2` by deleting it first, the seed becomes 25.
- Collapsed inputs can't be reopened in a narrow window. It takes a wider window or a reload to get
  them back.

## How long it takes

Converting happens on the page's own thread, at each edit and each visit, and the page doesn't
answer meanwhile. These times were measured on maps of 128 × 128.

| Map | Time |
|-|-|
| One island, with a wall across it or without | up to 0.4 s |
| Pure noise | 0.7 s |
| Nine marks on nine islands of noise | 1.2 s |
| Nine marks in pure noise | 2.2 s |
| A large maze with marks in it | half a minute or more |
| Sea at the border, with no route kept there | up to 0.4 s more |
| Sea at the border, with several of nine marks on it | 0.5 to 7 s |
| One island with a list of 10,000 lines | 0.1 to 0.5 s, and 1 s to open its export |

Each cell that a route keeps on the border takes a search, so five marks along one side were the
slowest there. The slowest list was nearly all water.

## The code

site/src/rules/ has the converter, with no vars or views.

- sketch.stet reads a sketch, and list_line.stet and tile_list.stet read a tile list.
- convert.stet runs the stages, and has most of the claims. The stages are border.stet, specks.stet,
  bands.stet and slivers.stet. For Slivers, trouble.stet says what's wrong with a cell,
  remedies.stet what might mend it, and planner.stet which of those is best.
- The stages only propose the changes of repairs.stet, and worksite.stet is the one place that makes
  or refuses them. It asks trails.stet whether one would cut a route, territories.stet whether it
  would open one, and kept_sea.stet whether it would fill in the sea. homes.stet tells which marks
  are joined.
- passes.stet finds the passes in walls, and wall_ends.stet the sea at their ends.
- tiling.stet chooses each cell's tile, and placing.stet picks its look from a list. map_file.stet
  has what goes in the JSON.
- For the proofs, promises.stet states the main rules, notation.stet says what a sketch's text
  means, and gaps.stet what a gap is.

site/src/picture/ turns tile numbers into SVG paths. site/src/studio.stet, tools.stet and
spotlight.stet hold the page's state, and views/ draws it.

Tests are beside the code that they test, and share rules/helpers.tests and page_helpers.tests.
rules/plain.tests has slow, plain models, which mustn't call the converter's code. They read a
sketch, flood its border, and read and turn a tile list by themselves. They also check the locks,
routes, gaps and edges with only the typed rows and the JSON. That's done on scribbles, and on a map
of 128 × 128 that goes through the page, with ticks and with a list of 10,000 lines.

The page uses Stet's look, panes, zoomable, data_table, code_view, undo, uploads and icons, and the
tabs, menus, dialog, toasts, tooltips and shortcuts widgets. It leaves extra/gestures, since the map
has edges and zoomable covers that.
