# Notes

## Open questions about the spec
- **File formats.** SPEC.md gives none, so both are plain text of our own, described in README.md.
  If the workshop's game already has formats, the two readers have to be adapted to them.
- **Where do joined rooms live?** We keep all of a level's rooms in one file, each with its place
  on the level's grid. A room then can't be fixed without its neighbors, or saved without them.
- **What lies beyond the last room?** We take it that the terrain goes on, so a path that runs off
  the map gets no edge there.
- **Does it matter which other terrain a tile borders?** We take it that it doesn't: a shore is the
  same picture beside grass and beside a wall.
- **What is a decoration?** We take it to be part of a picture, such as a lily on water, named in
  the tile set. If the right shape isn't drawn with that decoration, the tile stays and is listed.
- **Are the repeats that are left acceptable?** Ruling them out would let an edit reach past the
  next cell, so we allow them. With three shore pictures, `a ~ ~ b` can become `a c c b`. Neighbors
  can also repeat if their pictures only partly overlap, as with some `n se?` and some `n sw?`.
- **Should a read-only or hard-linked level be refused?** We replace it with a new file that has the
  same permissions. Its other hard links keep the old text.
- **Does anyone use `//` as a tile code?** We take it for a comment. A row that begins with it is
  skipped without a warning, and the rows below are corrected as if they lay one higher.

## Rules that must always hold
1. No cell changes its terrain, or whether it can be walked on.
2. My decorations stay where I put them, and none are added.
3. A tile that I pinned, or that already fits, is kept.
4. Editing one cell affects only that cell and the eight around it.
5. After a run, every tile that isn't pinned fits its neighbors, in its own room and the next, or
   else is listed because nobody has drawn its shape. A second run changes nothing.
6. My level file is never damaged: only tile codes and the spaces after them change, it's saved
   whole or not at all, and a file with a mistake in it is left alone.

## Other rules that a user would notice
- A level is refused if it has no rooms, or has an empty room, rooms that overlap, rows of unequal
  length or an unknown code. Only the first mistake in a file is reported.
- A room's X and Y are from -2147483648 to 2147483647. Rooms may share a name, as the parts of an
  L-shaped one might.
- Level files are independent. Rooms in different files are never joined.
- A code is any word but `room`, without a `!` or a control character.
- A shape can't name a corner at the end of one of its edges, since the edge covers it.
- A pinned tile is never listed, even if it's a sketch or its shape isn't drawn.
- When a new code has another width, the spaces after it shrink or grow to keep the columns lined
  up, but one always stays. Tabs are left as they are.
- The same files always give the same result. Which picture a cell gets depends on its position in
  the level, and on the order of the tile set's lines.
- A level that needs no change isn't rewritten.
- If I save a level during a run, the run starts again from what I saved. Only a save in the instant
  between its last look at the file and its own save is lost.
- With fewer than five loose pictures, such as `n?`, repeats along an edge are avoided before those
  across it.
- A new tile doesn't avoid a neighbor's picture that plainly no longer fits, unless that's pinned.
- A run that's interrupted may leave a hidden file beside the level, which the next run removes.
