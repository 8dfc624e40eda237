# Notes

## Rules that must always hold
1. No cell changes its terrain, its decoration or whether it can be walked on.
2. A tile that I pinned, or that already fits, is kept.
3. Editing one cell affects only that cell and the eight around it.
4. After a run, every tile that isn't pinned fits its neighbors, in its own room and the next, or
   else is listed because nobody has drawn its shape. Even in a listed cell, an edge that names a
   terrain is never put against another. A second run changes nothing.
5. Any `not drawn` line, copied as printed and given a code, makes a picture that fits.
6. My level file is never damaged: only tile codes and the spaces after them change, it's saved
   whole or not at all, and a file with a mistake in it is left alone.
7. In a fresh sketch, two rare pictures that were each chosen over an ordinary one are never within
   three cells of each other.
8. Along a straight edge, four ordinary pictures without a `?` fill any gap with no repeat, whatever
   is pinned behind it.

## Other rules that a user would notice
These are the ones that neither SPEC.md nor README.md gives.

**Tile sets**
- A shape can't name a corner at the end of one of its edges, since the edge covers it.
- A join may be repeated.
- A side can't have a colon with no name. Nor can it name a terrain that ends in `?`, since
  `n:what?` is a name and a `?`. Such a terrain can still be joined, and a `?` or a colon elsewhere
  in a name is part of it.
- `rare` can't come twice on a line, but a code, a terrain or a decoration may be called `rare`.
- A line with `//` for its code is refused whatever names it has, even its own terrain on a side.
- Names in joins and sides are checked for unprintable characters too. Codes, room names and
  comments aren't.
- Two mistakes only show once the whole file is read: a terrain that no tile has, and a side that
  names one that its tile's terrain joins, which is reported on the tile's line. The earliest of
  these is reported only if there's no other mistake.

**Levels**
- Beyond the last room the terrain goes on, so a path that runs off the map gets no edge there.
- Rooms in different files are never joined.
- A room's X and Y are from -2147483648 to 2147483647. Rooms may share a name, as the parts of an
  L-shaped one might.
- Below a row that begins with `//`, the rows are corrected as if they lay one higher.
- Only the first mistake in a file is reported.
- A pinned tile is never listed, even if it's a sketch or its shape isn't drawn.

**Variety**
- The same files always give the same result. Which picture a cell gets depends on its position in
  the level, and on the order of the tile set's lines.
- With three shore pictures, `a ~ ~ b` can become `a c c b`. Neighbors can also repeat if their
  pictures only partly overlap, as with some `n se?` and some `n sw?`.
- With four or five shore pictures, a new tile may repeat one that's pinned behind it, since a
  repeat along the shore is worse. It doesn't with six or more, or between two of those pictures.
- With fewer than five loose pictures, such as `n?`, repeats along an edge are avoided before those
  across it.
- In the open, touch-ups use five or more ordinary pictures within a fifth of an even share each,
  over many cells and among finished tiles that are as even. Shores and fewer pictures favor the
  first and the last.
- A new tile doesn't avoid a neighbor's picture that plainly no longer fits, unless that's pinned or
  may stay as a stand-in.

**Rare pictures**
- The spots that can get a rare picture depend on position alone. In a large fresh sketch, they're
  between one in 60 and one in 20 of the cells with that choice, and each rare picture is used about
  equally.
- A spot gets an ordinary picture, even a repeat, if any of the eight cells around it holds a rare
  one, of any terrain and whether or not it fits.
- A neighbor that holds no rare picture keeps one away exactly when it could get a rare one, and
  couldn't get or keep an ordinary one that fits or stands in, whatever lies two or more cells from
  the spot. Any of the tile set's terrains may lie there, named or not, but no other.
- A `not drawn` line never has the word `rare` after its shape.

**Saving**
- When a new code has another width, the spaces after it shrink or grow to keep the columns lined
  up, but one always stays. Tabs are left as they are.
- A level that needs no change isn't rewritten. One that does is replaced by a new file with the
  same permissions, and its other hard links keep the old text. Root replaces even a read-only one.
- If I save a level during a run, the run starts again from what I saved. Only a save in the instant
  between its last look at the file and its own save is lost.
- A run that's interrupted may leave a hidden file beside the level, which the next run removes.
