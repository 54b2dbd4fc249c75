# Reviews

## 2027-01-09, at d79bbc8

I read the code, and drove the built page in Chromium with real keys, the pointer and the clipboard.

- About 2,000 random maps of up to 14 × 14, with random ticks, turning lists and settings. A model of
  my own checked each JSON for locks, routes, shared edges and the border's sea, and found no fault.
- About 45 maps of 128 × 128, with several tile sets: islands, mazes, noise and marks on the border.
- Odd names and blanks, `~` and `^` as dead keys, painting while zoomed or off the map, dropped files,
  a wrong file of 3 MB as the list, a save cut short, typing with two tabs open, and undoing.

### Bugs

**1. Ctrl+Z in the sketch's field can add an earlier sketch to the map.**

- **Input:** on a first visit, select all of the sketch and paste the rows `....`, `.**.` and `....`.
  Pick "Paint rock", and press the top left cell. Click in the sketch's field, and press Ctrl+Z.
- **Right:** the rock goes, which leaves the pasted 4 × 3 map. README.md gives Ctrl+Z as a key, and
  no undo should make a text that never existed.
- **Seen:** the rock stays, and all of the Granholmen sample is added to the end of row 3. The map is
  48 × 28, and is saved so. The Undo button takes that back, but not after a reload.
- The same happens if a sample is picked in place of painting. It happens in the tile list's field
  too: paste a list, delete it all, press "Start from the ticks", and press Ctrl+Z in the field. The
  deleted lines are added below the new ones, and the list is refused for a repeated number.
- Redo adds cells too. Type `sss` at the sketch's end, paint, and press Ctrl+Z and Ctrl+Shift+Z. Then
  press Ctrl+Z twice in the field, which does nothing, and Ctrl+Shift+Z. The row ends in nine `s`.

**2. Changing a seed's first digit drops the zeros after it.** This one is small.

- **Input:** type the seed `105`. Put the caret after the `1`, press Backspace, and type `2`.
- **Right:** 205, as in any field. A designer needs the exact seed to get the same tiles again.
- **Seen:** the field turns `05` into `5`, so the seed becomes 25, which is saved and exported.

### For the owner to decide

**1. Repairs can leave a gap in the drawing of a solid rock wall, with no warning.** With the default
settings, the sketch on the left is repaired to the ground on the right.

    ...^^^^^...     ...*^^^**..
    ...^^^^^...     ...**^^^*..
    1....^^^..2     ....*^^^*..
    ...^^^^^...     ...***^^*..
    ...^^^.....     ...*^^***..
    ...^^^.....     ...*^^*....

The rock in rows 4 and 5 now touches only at a corner. Walking isn't diagonal, so the marks count as
kept apart, and nothing is flagged or held back. But the tiles there, 186 and 171, have forest at that
corner, and the preview shows an open pass about a cell wide. Five of 21 random crooked walls ended
so, all of them in sand, though none of 300 thin ones in forest did. If players walk wherever the art
shows ground, they get through. Should such a repair be refused, or the spot flagged?

**2. With "Sea at the border" on, land can stay on the border, and the export doesn't say so.** The
ticket turns all of it into water, but the page keeps what a lock, a mark or a route needs. With
`.SSS.` above four rows of `.....`, the CSV's first row is `0,20,85,65,0`. "Repairs held back" lists
those cells, but the export's dialog and files don't. Should they?

**3. Border can keep land that the finished map doesn't need.** Take the rows `.......`, `.1.^.2.`,
`...^...`, `.......` and `.......`. Border keeps three cells of row 1 for a route of 6 steps. Specks
then removes the rock, and the route goes straight across in 4. The three cells still end in a
straight cut, and are still listed as "would cut the route". Should they be flooded after all?

**4. One slip can replace the only saved sketch.** A tile list that's dropped on the "Tile list" field
opens as the sketch, and the list stays empty. Picking a sample replaces the sketch too. Neither asks,
and Undo is gone after a reload. A save that can't be read shows the sample, with no notice. Should
the page ask first, or keep the sketch that it replaced?

**5. Slow maps are slower than README.md's 9 s.** Take 128 × 128 forest with a rock wall on rows 3, 7,
11 and so on, each with a gap of two cells at the right and left ends in turn. Put nine marks in
column 64, on rows 1, 13, 25 and so on. The page didn't answer for 17 to 20 s at each edit and each
visit. Without the marks it took 0.4 s. You've accepted slow mazes, but is this still within that?
