# Reviews

## 2027-01-09, at d79bbc8

I read the code, and drove the built page in Chromium with real keys, the pointer and the clipboard.

- About 2,000 random maps of up to 14 × 14, with random ticks, turning lists and settings. A model of
  my own checked each JSON for locks, routes, shared edges and the border's sea, and found no fault.
- About 45 maps of 128 × 128, with several tile sets: islands, mazes, noise and marks on the border.
- Odd names and blanks, `~` and `^` as dead keys, painting while zoomed or off the map, dropped files,
  a wrong file of 3 MB as the list, a save cut short, typing with two tabs open, and undoing.

### Bugs

**1. Ctrl+Z in the sketch's field can add an earlier sketch to the map.**

- **Input:** on a first visit, select all of the sketch and paste the rows `....`, `.**.` and `....`.
  Pick "Paint rock", and press the top left cell. Click in the sketch's field, and press Ctrl+Z.
- **Right:** the rock goes, which leaves the pasted 4 × 3 map. README.md gives Ctrl+Z as a key, and
  no undo should make a text that never existed.
- **Seen:** the rock stays, and all of the Granholmen sample is added to the end of row 3. The map is
  48 × 28, and is saved so. The Undo button takes that back, but not after a reload.
- The same happens if a sample is picked in place of painting. It happens in the tile list's field
  too: paste a list, delete it all, press "Start from the ticks", and press Ctrl+Z in the field. The
  deleted lines are added below the new ones, and the list is refused for a repeated number.
- Redo adds cells too. Type `sss` at the sketch's end, paint, and press Ctrl+Z and Ctrl+Shift+Z. Then
  press Ctrl+Z twice in the field, which does nothing, and Ctrl+Shift+Z. The row ends in nine `s`.

**2. Changing a seed's first digit drops the zeros after it.** This one is small.

- **Input:** type the seed `105`. Put the caret after the `1`, press Backspace, and type `2`.
- **Right:** 205, as in any field. A designer needs the exact seed to get the same tiles again.
- **Seen:** the field turns `05` into `5`, so the seed becomes 25, which is saved and exported.

### For the owner to decide

**1. Repairs can leave a gap in the drawing of a solid rock wall, with no warning.** With the default
settings, the sketch on the left is repaired to the ground on the right.

    ...^^^^^...     ...*^^^**..
    ...^^^^^...     ...**^^^*..
    1....^^^..2     ....*^^^*..
    ...^^^^^...     ...***^^*..
    ...^^^.....     ...*^^***..
    ...^^^.....     ...*^^*....

The rock in rows 4 and 5 now touches only at a corner. Walking isn't diagonal, so the marks count as
kept apart, and nothing is flagged or held back. But the tiles there, 186 and 171, have forest at that
corner, and the preview shows an open pass about a cell wide. Five of 21 random crooked walls ended
so, all of them in sand, though none of 300 thin ones in forest did. If players walk wherever the art
shows ground, they get through. Should such a repair be refused, or the spot flagged?

**2. With "Sea at the border" on, land can stay on the border, and the export doesn't say so.** The
ticket turns all of it into water, but the page keeps what a lock, a mark or a route needs. With
`.SSS.` above four rows of `.....`, the CSV's first row is `0,20,85,65,0`. "Repairs held back" lists
those cells, but the export's dialog and files don't. Should they?

**3. Border can keep land that the finished map doesn't need.** Take the rows `.......`, `.1.^.2.`,
`...^...`, `.......` and `.......`. Border keeps three cells of row 1 for a route of 6 steps. Specks
then removes the rock, and the route goes straight across in 4. The three cells still end in a
straight cut, and are still listed as "would cut the route". Should they be flooded after all?

**4. One slip can replace the only saved sketch.** A tile list that's dropped on the "Tile list" field
opens as the sketch, and the list stays empty. Picking a sample replaces the sketch too. Neither asks,
and Undo is gone after a reload. A save that can't be read shows the sample, with no notice. Should
the page ask first, or keep the sketch that it replaced?

**5. Slow maps are slower than README.md's 9 s.** Take 128 × 128 forest with a rock wall on rows 3, 7,
11 and so on, each with a gap of two cells at the right and left ends in turn. Put nine marks in
column 64, on rows 1, 13, 25 and so on. The page didn't answer for 17 to 20 s at each edit and each
visit. Without the marks it took 0.4 s. You've accepted slow mazes, but is this still within that?

## 2027-01-09, again, at b70eee2

I looked where the review above didn't, and didn't try its findings again. I drove the built page in
Chromium, and ran the converter in bulk from a caller that isn't committed.

- Whether the repairs are sensible: 20 islands with each of the 64 sets of transitions, 24,000 small
  maps of blocks and lines, and strips of each terrain in each other, straight and slanting.
- Painting with an emulated finger at three screen sizes, and resizing the window and the panes.
- These gave no fault: Granholmen rebuilt from the downloaded sheet and CSV, full storage, opening a
  file twice, odd files of up to 200 KB, double clicks, and undoing from a switch or a drop-down.

### Bugs

**1. Slivers erases a diagonal strip of any length, though there's room to widen it.**

- **Input:** the sketch on the left, with the default settings.

      ********     ********
      *^******     *^^*****
      **^*****     *^^*****
      ***^****     ***^^***
      ****^***     ***^^***
      *****^**     *****^^*
      ******^*     *****^^*
      ********     ********

- **Right:** the ridge is widened. SPEC.md says so, and the page's help says that a sliver is trimmed
  "where there's no room". README.md also allows trimming "where that's a much smaller change", but
  here it's no smaller: the ground on the right changes 6 cells too, and draws with no flag.
- **Seen:** Slivers changes 6 cells, and the export is all plain forest. Nothing is flagged or held
  back. On a map of 128 × 128, all 126 cells of such a ridge go. A straight ridge is widened.
- A ridge of 8 cells went at each of 20 seeds, on either diagonal. So does a diagonal sandbar in water,
  or a diagonal line of forest on sand.

**2. With a finger, a brush stops after its first cells, and a stroke to the right leaves the page.**

- **Input:** on a touch screen, pick "Open sea, to paint on" and "Paint sand", and don't zoom in. Drag
  a finger down column 5, from row 3 to row 23. Then drag one along a row, from left to right.
- **Right:** the first stroke paints 44 cells, as it does with a mouse. The page says "Drag to paint
  sand", and has a layout for phones.
- **Seen:** it paints 6 or 8 cells and stops, and on a narrow screen the page may scroll instead. The
  second stroke stops too, and the browser goes Back, away from the page. "Lock cells" stops in the
  same way, so most of what the finger crossed is left unlocked.
- That's with Chromium's emulated touch, at widths of 390, 820 and 1400, and not on a real device.
  Once the map is zoomed in, a finger paints the whole stroke.

**3. The inputs can vanish with no control to bring them back.** This one is small.

- **Input:** in a wide window, drag the divider left until the inputs collapse. Then make the window
  960 pixels wide, as when it's snapped to half of the screen.
- **Right:** the inputs are shown below the map, as usual at that width, or can be opened again.
- **Seen:** Sketch, Tile set and Repairs are gone, and so is the divider. It takes a wider window or a
  reload to get them back.

### For the owner to decide

**1. One missing edge tile can put a moat behind the beaches, and isn't listed as missing.** With
Granholmen, tick "Forest on water", and then untick the one tile "Forest on sand, north edge". Bands
now cuts water between forest and sand, so the beaches become islands, joined only where a route
crosses. The artists' list says "No art is missing", and lists nine cells as too thin. The only hint
of the cause is "gets a band of water" under "Tile set". That follows README.md's rule for bands. But
should a transition that's nearly finished have its missing edge listed instead?

**2. A ridge on sand loses all of its rock, even if it's three cells thick.** Put a block of rock, 10
wide and 3 high, in sand with two cells to spare on each side. Bands turns its outer 22 cells into
forest, and Slivers trims the other 8. A barrier becomes forest that can be walked through, and nothing
is flagged. Is that still a small repair, or should the page say when a whole patch has gone?

**3. A row can be taken for a mark's name, and dropped with no notice.** Take the rows `__......`,
`__1===2.` and `__......`, with a space for each `_`, and `=` drawn as a bridge. The map is 8 × 2, with
no marks and no guesses listed. With `~` for the spaces it's 8 × 3, has both marks, and lists each `=`.
An earlier ticket asked both that spaces and `~` give the same tiles, and that names are read as before.
Should the page at least say when a line names a mark that isn't on the map?

**4. Marking a cell and taking the mark away can change the sketch.** Take the rows `......`,
`.***..`, `.***..` and `......`. With "Mark a place", press column 2 of row 2 twice. Its `*` is now
`.`, and is saved so. You've accepted that a mark's terrain is guessed. Should the guess outlast the
mark?
