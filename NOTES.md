# Notes

## Rules that must always hold
1. No cell changes its terrain, or whether it can be walked on.
2. My decorations stay where I put them, and none are added.
3. A tile that I pinned, or that already fits, is kept.
4. Editing one cell affects only that cell and the eight around it.
5. After a run, every tile that isn't pinned fits its neighbors, in its own room and the next, or
   else is listed because nobody has drawn its shape. A second run changes nothing.
6. My level file is never damaged: only tile codes and the spaces after them change, it's saved
   whole or not at all, and a file with a mistake in it is left alone.
7. An edge that names a terrain is never put against another, and is only left there if it's pinned
   or listed.
8. In a fresh sketch, two rare pictures that were each chosen over an ordinary one are never within
   three cells of each other.
9. Any `not drawn` line, copied as printed and given a code, makes a picture that fits.
10. Along a straight edge, four ordinary pictures without a `?` fill any gap with no repeat,
    whatever is pinned behind it.

## Other rules that a user would notice
**Tile sets**
- Both kinds of file are plain text in formats of our own, which README.md describes.
- A word that begins with `//` is a comment, and never a code. A row that begins with one is skipped
  without a warning, and the rows below are corrected as if they lay one higher.
- A tile set is refused at a line whose first word is exactly `//`, if it would be a well-formed
  tile's line with another code. The names on it aren't checked, so it may even name its own
  terrain.
- A code is any other word but `room`, without a `!` or a control character.
- A tile set is refused at a line where a terrain's or a decoration's name, even in a join or a
  side, has an unprintable character: one that reports replace with U+FFFD. Codes, room names and
  comments aren't checked for those.
- A decoration is part of a picture, such as a lily on water, and is named in the tile set.
- A shape can't name a corner at the end of one of its edges, since the edge covers it.
- After `path joins bridge`, anywhere in the file, a path cell takes bridge cells for its own
  terrain, for edges and inner corners alike. A join goes one way, doesn't chain and may be
  repeated.
- A side such as `n:sand` or `ne:sand` fits only where that edge or corner is, and the cell in
  exactly that direction is sand.
- Once any water tile names sand, no water tile's plain side fits against sand, whatever its ground
  or decoration. A `?` side and `any` fit whatever lies there.
- A tile set is refused if a side has both a name and a `?`, or a colon with no name, if a terrain
  joins itself, or if a side names its tile's own terrain.
- A side can't name a terrain that ends in `?`, since `n:what?` is a name and a `?`. Such a terrain
  can still be joined, and a `?` or a colon elsewhere in a name is part of it.
- A tile set is refused if `rare` comes twice, among the sides, with no shape or after `sketch`. A
  code, a terrain or a decoration may be called `rare`.
- It's also refused if a join or a side names a terrain that no tile has, or if a side names one
  that its tile's terrain joins, which is reported on the tile's line. The earliest of these is
  reported only if there's no other mistake.

**Levels**
- All of a level's rooms are in one file. Rooms in different files are never joined.
- Beyond the last room the terrain goes on, so a path that runs off the map gets no edge there.
- A level is refused if it has no rooms, or has an empty room, rooms that overlap, rows of unequal
  length or an unknown code. Only the first mistake in a file is reported.
- A room's X and Y are from -2147483648 to 2147483647. Rooms may share a name, as the parts of an
  L-shaped one might.

**Shapes that aren't drawn**
- If no picture of a cell's terrain, ground and decoration fits, it's listed on every run, with the
  names that it needs.
- It also gets a stand-in: a picture of that terrain, ground and decoration that names no terrain,
  and would fit if plain sides fitted against everything. A tile that's already one stays, and so
  does any tile if there's none. Otherwise it's chosen by fewest `?` sides and with variety.
- A cell that gets a new stand-in counts as both replaced and not drawn, and `--check` prints its
  lines in that order.
- A pinned tile is never listed, even if it's a sketch or its shape isn't drawn.

**Variety**
- The same files always give the same result. Which picture a cell gets depends on its position in
  the level, and on the order of the tile set's lines.
- Some repeats are allowed, since ruling them out would let an edit reach past the next cell. With
  three shore pictures, `a ~ ~ b` can become `a c c b`. Neighbors can also repeat if their pictures
  only partly overlap, as with some `n se?` and some `n sw?`.
- With four or five shore pictures, a new tile may repeat one that's pinned behind it, since a
  repeat along the shore is worse. It doesn't with six or more, or between two of those pictures.
- In the open, touch-ups use five or more ordinary pictures within a fifth of an even share each,
  over many cells and among finished tiles that are as even. Shores and fewer pictures favor the
  first and the last.
- If a tenth of a lake is sketched again, eight pictures give fewer than one repeat per thousand new
  tiles. Five give about five per thousand, which is a known limit: two new tiles between finished
  ones may each have just one picture left, and neither can see beyond the other.
- With fewer than five loose pictures, such as `n?`, repeats along an edge are avoided before those
  across it.
- A new tile doesn't avoid a neighbor's picture that plainly no longer fits, unless that's pinned or
  may stay as a stand-in.

**Rare pictures**
- `rare` goes straight after the shape. It doesn't change where a picture fits, and a `not drawn`
  line never has it.
- It only matters among the pictures or stand-ins with the fewest `?` sides. If all of those are
  rare, they're varied like any others.
- Otherwise the rare ones go to scattered spots, which depend on position alone and are never within
  three cells of each other. In a large fresh sketch, that's between one in 60 and one in 20 of the
  cells with this choice, and each rare picture is used about equally.
- A spot gets an ordinary picture, even a repeat, if any of the eight cells around it holds a rare
  one, of any terrain and whether or not it fits.
- A neighbor that holds no rare picture keeps one away exactly when it could get a rare one, and
  couldn't get or keep an ordinary one that fits or stands in, whatever lies two or more cells from
  the spot. Any of the tile set's terrains may lie there, named or not, but no other.
- A new rare picture can land two or three cells from one that was typed, or whose room was moved,
  since rule 4 lets no edit reach that far. It can also land near a cell that has only rare pictures
  to choose from, even next to it, if that depends on what lies two or more cells away.
- The other cells get the ordinary pictures, and only those count toward the rules on repeats.

**Saving**
- When a new code has another width, the spaces after it shrink or grow to keep the columns lined
  up, but one always stays. Tabs are left as they are.
- A level that needs no change isn't rewritten. One that does is replaced by a new file with the
  same permissions, and its other hard links keep the old text.
- A read-only level that needs changes is refused for an ordinary user. Only root replaces it. One
  that needs none passes, with its usual report and exit code.
- If I save a level during a run, the run starts again from what I saved. Only a save in the instant
  between its last look at the file and its own save is lost.
- A run that's interrupted may leave a hidden file beside the level, which the next run removes.
