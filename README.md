# Rough Terrain to Tiles

A web page that turns a roughly typed terrain map into edge and corner tiles. Where the tile set
can't draw the map, it makes small repairs, and it lists the art that's still missing. It has no
server, and keeps your work in the browser.

It's written in Stet, whose pages are experimental. It has only been tried in Chromium.

    stet run --watch                  # serves it at http://127.0.0.1:8080
    stet prove --thorough             # proves the claims
    stet test --thorough --scripts    # runs the tests, which need Node 22.15 and Chromium

## Using it

1. **Paste, type or open a sketch** of up to 128 × 128 cells, or paint on the map with a mouse or a
   finger.
2. Under **Tile set**, tick the transitions or the single tiles that your artists have made, or give
   your studio's own [tile list](#a-tile-list).
3. Step through **the stages** above the map, and point at a cell to see what happened to it. With
   a keyboard, tab to the line below the map and use the arrows.
4. **Export** the tile numbers as JSON or CSV, the list of missing art, or a sheet of placeholders.

| | Water | Sand | Forest | Rock |
|-|-|-|-|-|
| Typed as | `~` `w` or a space | `.` `s` | `*` `f` `t` `T` | `^` `r` `#` |
| Locked | `W` | `S` | `F` | `R` |
| Its brush's key | W | S | F | R |

Every space in a row is water, at the row's end too, and a line of only spaces is a row. Where such
spaces make the map wider or higher, the page says by how much. No sea is added that wasn't typed, so
an editor that strips spaces strips that sea.

The digits 1 to 9 mark places, and a line such as `1 = Camp` names one. A mark stands on forest if
more forest than sand is beside it, and otherwise on sand. Short rows are filled out with water, an
unknown character copies its neighbors, and a repeated digit is plain ground. The page lists the
first few guesses, and counts the rest. The other keys are L to lock, U to unlock, M to mark, V to
look, B for the brush's size, and Ctrl+Z and Ctrl+Shift+Z. Those two do just what Undo and Redo do,
in the sketch's field and the list's too.

## How it converts

The terrains stack in the order water, sand, forest, rock. Each corner of a tile takes the lowest
terrain of the four cells that meet there, and the ground is taken to carry on past the border.

1. **Border,** if [Sea at the border](#sea-at-the-border) is on. The border's land becomes water.
2. **Specks.** A patch of up to two cells, or the size that you choose, becomes the ground around it.
3. **Bands.** Two terrains may meet once their four straight edges are made. Otherwise a band or two
   is cut from the higher one, or laid over the lower one if a lock or a route is in the way, or if
   the cut would leave a gap from one mark's land to another's.
4. **Slivers.** Ground that's one cell wide, a kink in a narrow strip, or a pinch with no diagonal
   tile is widened, or trimmed where that's a much smaller change. One such repair changes at most
   12 cells, counting the bands that it takes along. With bands switched off, it lays none. A diagonal
   strip is widened, in one piece where there's room, and may lose a cell at each end. Its other cells
   are only trimmed where they can't be widened. This stage also closes the passes in [walls](#walls).
5. **Tiles.** A tile's number is 64 × NW + 16 × NE + 4 × SE + SW, counting water as 0 and rock as 3.
   The numbers 256 to 267 are other looks for plain tiles, whose terrain is the number modulo 4.
   A cell that still can't be drawn is flagged, and gets a plain tile of its own terrain.

The seed settles ties between repairs, and picks the looks. With a tile list, its numbers take the
place of those in step 5.

## Walls

A gap is a corner where rock touches rock or water diagonally, and the other two cells are sand or
forest. Routes take no diagonal steps, but the tiles there show a way through.

- **A pass is a gap that leads off a mark's land,** in a sketch that keeps any two marks apart. That
  includes a gap which only leads to land with no mark. Other gaps join no marks, and are left.
- **Slivers closes each pass,** typed or not, by widening the wall. Failing that, it may open a pass
  wide if that joins no marks, or plug it with one rock, which is then flagged if it's too thin.
- **The rock at a pass that's left is flagged,** as too thin unless it's flagged already.
- **The sea stays at a wall's end,** and the end is flagged if the tile set can't draw it. An end is
  rock that's between two marks' lands, and whose beach would lead from one piece of land to another.
  The ends are found after Specks, and the water within two cells of them is kept. Bands may still
  thin an end that isn't locked. Other locked rock gets its beach.

## Sea at the border

The game surrounds each map with open sea, so land on the border ends there in a straight cut. This
switch, under **Repairs**, gives that land a shore. It's off by default and in older projects, and is
saved and undone like the other settings.

The border is the first and last rows and columns, so a map that's one or two cells wide or high is
all border. With the switch on:

- **The Border stage turns the border's sand, forest and rock into water,** even if the other stages
  are off, and with ticks or a list alike. The map keeps its size, and the sketch keeps its text.
- **Locks and routes come first.** A border cell stays land if it's locked, has a mark, or is needed
  for a route between marks that's as short as in the sketch. It's listed under "Repairs held back",
  and still ends in a straight cut. To clear it, unlock it or move the marks inland.
- **Water on the border stays water,** whether it was typed or a stage made it. The later stages repair
  the new coast like any other, but a sliver beside the border is widened inward, or trimmed.
- **"Would put land on the border"** is the reason given if some way to make a repair was refused for
  that alone. A way that would also change a lock, cut or open a route, or take the sea at a wall's
  end, is refused for that.

## A tile list

With a list, the exports have the numbers of your game's atlas. Type it under **Tile set**, open a
file into it, or press **Start from the ticks**. It's saved and undone as the sketch is.

    0 = ~~~~
    10 = ~~.. turns   # shore

A line is a number from 0 to 9999, `=`, and the four corners clockwise from the north-west, as `~`,
`.`, `*` or `^`. With `turns`, the tile may be placed turned clockwise by 90, 180 or 270 degrees.
Spaces and tabs around the parts are free. Blank lines, and everything from a `#` on, are skipped.

- **A list with tiles is the tile set.** A tile is made if a line gives it, as drawn or turned. The
  ticks only show that, and come back as they were once every line is skipped.
- **A list is refused** at its first malformed line or repeated number, or else for the lowest
  terrain that has no plain tile. It stays in the field, and there are no tiles or exports.
- **A cell's looks** are the lines that are drawn with its corners. Only if there are none, they're
  the lines that fit when turned, each by its smallest turn. The seed and the cell's place pick one,
  about evenly. A flagged cell gets a plain look of its own terrain.
- **The order of the lines doesn't matter,** and adding a line that makes no new tile changes only the
  cells that then take its number.
- **The exports** have the list's numbers. The JSON adds `turns`, in degrees, and the CSV writes a
  turned tile as `10r90`. A missing tile has no number, so it's known by its corners, which the JSON
  gives as `corners`. There's no tile sheet.

## The rules that it keeps

### Proved

These hold for every sketch, tile set, list, setting and seed, whenever the converter finishes. Most
of the claims are in site/src/rules/convert.stet. Two things that they all leave out are only tested:
the page around the converter, and that Specks, Bands and Slivers mend anything.

Walking goes from cell to cell over sand and forest: north, east, south or west, and never diagonally.

- **The sketch is what was typed:** its size, each typed terrain, every lock, and a mark at the first
  of each digit. It's only refused if it has no cells, or over 128 along a side. These aren't cells:
  lines such as `1 = Camp`, blank lines around the map that have no space in them, and tabs, form feeds
  and carriage returns at a line's very end. The terrain that's guessed under a mark or an unknown
  character is only tested.
- **Neighboring tiles agree** on both corners of their shared edge, or one of the two is flagged.
- **Locked cells never change,** at any stage. The highest terrain in each tile is its cell's,
  after the repairs.
- **No repair cuts a route.** Two marks that could be walked between in the sketch still can be after
  each stage, in no more steps, and every mark keeps ground to stand on. Wherever a step crosses
  between two tiles, each has sand or forest on at least one corner of that edge.
- **No repair opens a route.** Two marks that couldn't be walked between in the sketch still can't be
  after each stage. A repair may shorten a route, or join a mark to land that has no mark.
- **No way through a wall goes unflagged.** Between two marks that the sketch keeps apart, every way
  through gaps in the finished map passes flagged rock at one of those gaps. That the repairs avoid or
  close such gaps is only tested.
- **The sea that's found at the walls' ends stays water.** Finding it is only tested.
- **With sea at the border, water there stays.** A border cell that's water in the sketch, or after any
  stage, gets a plain water tile, and no flag.
- **Border only turns border cells into water, and leaves only land that's needed.** Each cell that it
  leaves is locked, has a mark, or keeps a route as short as in the sketch. It lists just those as held
  back. The need is judged before the other stages, so a cell stays even if they make a shorter way.
- **Only tiles that are made are placed.** With ticks, the plain tiles always count as made.
- **A cell is flagged just when it can't be drawn:** it's a sliver, the tile for its corners isn't
  made, or it's rock at a [pass](#walls). Any other cell gets that tile. A sliver is ground that's too
  thin. Either every 2 × 2 block that holds the cell has lower ground, or every one that it shares with
  some cell beside it has ground lower than both. A cell that touches no lower ground is never flagged.
- **The lists of missing art and of slivers are exact.** Each flagged cell is listed once, under its
  own flag. Each tile is listed once, with the most needed first, and none that no cell needs.
- **The stages' results** lead from the sketch to the ground that's tiled, and each lists just the
  cells that it changed. A stage that's switched off changes nothing.
- **The listed routes** are shortest walks, before the repairs and after. In each group of marks that
  the sketch joins, one is listed from the lowest digit to each of the others. A mark is listed as
  having no route just if the sketch joins it to no other.
- **A repair is only refused** if it would change a locked cell, cut a route, open one, or put land on
  the sea that's found at a wall's end, or on the border's water with "Sea at the border" on. The stage
  is told a true reason, which is the border just when nothing else is in the way. That "Repairs held
  back" then shows the right reason is only tested, and so is which cells Specks, Bands and Slivers
  list there. No cell is listed twice.
- **A tile list is what was typed.** It has just the tiles that its lines spell, and is refused just
  as [A tile list](#a-tile-list) says. Which part of a malformed line is blamed is only tested.
- **Every number that's placed with a list is in the list,** and is turned only if its line allows
  that. Turned so, neighboring tiles agree, or one is flagged. Each cell has one of its tile's looks,
  and a flagged cell's tile is plain.
- **A list gives the same repairs and flags as ticking its tiles would.** That's proved for one order
  of ticking, and one look for each plain tile. That those two make no difference is only tested.
- **The order of a list's lines changes no tile.** Adding a line that makes no new tile changes only
  the cells that then take its number.
- **The CSV** has each cell's tile number and any turn, in its row and column. It has no flags, so a
  game that needs those has to read the JSON.
- **The JSON's contents** are the map's size, the seed, every tile number and mark, and each flagged
  cell once, under its own flag. With a list, and only then, it has every turn, and corners in place
  of a missing tile's number. Writing them out as text isn't proved, but is checked as below.

### Checked

- **At each export,** the JSON's text is read back, and has to give those contents. If it didn't, the
  export would panic and offer no file.
- **At each reading,** every mark has to stand on sand or forest.
- **The same sketch, tile set, settings and seed give the same tiles.** The compiler checks that the
  converter uses no clock or random source. Tests pin the tiles of four maps, one of them in the
  browser too, and the picks from one list. They check that the order in which art was ticked makes
  no difference.

### Only tested

- That reading, converting and exporting come to an end, without a panic.
- The guessed terrain, the marks' names and the list of guesses, against a plain model.
- That a sketch is read the same, and so gets the same tiles, with `~` for each space in its rows.
- That the repairs are small and sensible. With the starter tile set they leave nothing flagged on 20
  made-up islands and 20 scribbles, but they aren't always the fewest changes, and can leave flags.
- That a diagonal or winding strip is widened where there's room.
- That the exports don't change by accident. Those of 200 scribbles are pinned, with ticks and with a
  list.
- That a sliver beside the border is widened inward or trimmed, and the order in which Border floods.
- That no other stage lays bands while those are switched off.
- That a list's looks are picked about evenly, and the lines that "Start from the ticks" writes.
- The words of a cell's history, and the tiles' names.
- The text of the artists' list, and the sheet of placeholders.
- That a brush changes only its own cells in the text, and passes over locks and marks.
- All that the page does: handing its text, tile set, list and settings to the converter, drawing the map
  and the report, opening, downloading, undo and saving.
- That undo and redo only bring back a sketch or a list that was there before.
- That a finger changes the same cells as a mouse. That's with Chromium's emulated touch, and not on a
  real device.

A plain model in site/src/rules/plain.tests also checks the locks, routes, gaps and edges with only the
typed rows and the JSON. It runs on scribbles, and on a map of 128 × 128 that goes through the page.
It does the same with tile lists, of up to 10,000 lines, which it reads and turns by itself.
On scribbles, it floods the border by itself too.

## Choices and limits

- Only the shortest length between two marks is kept. A repair may move a route, or close one of two
  ways, as long as the walk takes no more steps than in the sketch. To keep a longer way too, lock
  its cells.
- Border floods the first row, the last row, the first column and then the last. If either of two ways
  along the border would keep a route, the one that it comes to later stays, even if it has more land
  on the border. Later stages may still change such land, and if they make it water, that stays.
- Border judges what a route needs before the other stages run, so it can keep land that the finished
  map doesn't need. The exports don't mention land that's kept on the border.
- A transition that lacks even one straight edge is banded, and that edge isn't listed as missing.
- Bands and Slivers can use up a thin patch, with no flag, unless it's locked. A ridge of rock on sand
  that's three cells thick can become forest.
- With Slivers off, Bands may still leave a pass where a wall juts into the sea. It's flagged.
- A row that starts with a digit and `=`, after any spaces, names a mark, and so isn't on the map.
- A sample or a dropped file replaces the sketch without asking. Undo takes that back until a reload.
- A marked cell's terrain is guessed, and may change between sand and forest. It can't also be locked.
  Removing a mark leaves its guessed terrain.
- The CSV has no flags, so a game that reads it can't tell a stand-in from a true tile. The export
  warns of those, and the JSON lists them.
- Large mazes may be slow. Converting happens on the page's own thread, at each edit and each visit.
  At 128 × 128, one island took up to 0.4 s here, with a wall across it or without, and pure noise
  0.7 s. Nine marks on nine islands of noise took 1.2 s, and nine in pure noise 2.2 s. But a large maze
  with marks in it can take half a minute or more, in which the page doesn't answer.
- Sea at the border added up to 0.4 s to a map of 128 × 128 that kept no route on its border. Each
  cell that a route keeps there takes a search. So with nine marks, several of them on the border,
  converting took 0.5 to 7 s, the slowest with five along one side.
- With a list of 10,000 lines, an island of 128 × 128 took 0.1 to 0.5 s here, the slowest when nearly
  every line was water. Opening its export took 1 s.
- The page doesn't have your art, so with a list the preview draws all of a tile's looks alike. Point
  at a cell for its number.
- "Start from the ticks" keeps the ground and the flags, but the plain tiles' looks are picked afresh,
  since a list picks them in a way that new art can't reshuffle.
- In a list, `007` is the number 7, and `#` starts a comment, though it's rock in a sketch. While a
  list is refused, nothing is ticked. A dropped file always opens as the sketch.
- Where three terrains meet in one tile, that junction is listed as missing art, and isn't banded
  away, unless two of them have no transition.
- The browser keeps one project, which all of its tabs share. If a tab has missed a newer sketch or
  list, an edit to the old one there is dropped, and the newer one is shown with a notice.
- A browser that's killed may lose its last minute of saves.

## The code

- site/src/rules/ has the converter, with no vars or views. The stages only propose changes, and
  worksite.stet is the one place that makes or refuses them. It asks territories.stet whether one would
  open a route. passes.stet finds the passes in walls, and wall_ends.stet the sea at their ends. For
  the proofs, notation.stet says what a sketch's text means, and gaps.stet what a gap is. map_file.stet
  has what goes in the JSON. list_line.stet and tile_list.stet read a tile list, and placing.stet picks
  each cell's look from it.
- site/src/picture/ turns tile numbers into SVG paths.
- site/src/studio.stet, tools.stet and spotlight.stet hold the page's state, and views/ draws it.

It uses Stet's look, panes, zoomable, data_table, code_view, undo, uploads and icons, and the tabs,
menus, dialog, toasts, tooltips and shortcuts widgets. It leaves extra/gestures, since the map has
edges and zoomable covers that.
