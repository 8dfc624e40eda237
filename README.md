# tilefix
tilefix corrects the edge and corner tiles in hand-edited game levels. You sketch a pond, a path or
a wall by typing any of its tile codes, and tilefix replaces each tile that doesn't suit its eight
neighbors, even across the borders of rooms. It varies the pictures so that they don't obviously
repeat, and it lists the shapes that nobody has drawn yet.

## A first pond
In example/pond.level, `..` is grass, `~~` is sketched water and `L5` is water with a lily:

    room pond at 0 0
    .. .. .. .. .. .. ..
    .. ~~ ~~ ~~ ~~ ~~ ..
    .. ~~ ~~ L5 ~~ ~~ ..
    .. ~~ ~~ ~~ ~~ ~~ ..
    .. .. .. .. .. .. ..

The tile set example/village.tiles says where each picture fits. These commands build tilefix and
correct a copy of the pond:

    $ stet release -o out/tilefix
    $ cp example/pond.level out/pond.level
    $ out/tilefix example/village.tiles out/pond.level
    out/pond.level: 14 tiles replaced, 0 not drawn

The pond now has its shores and corners, and the lily is where it was. The north shore and the open
water each have several pictures, so they get a mix:

    room pond at 0 0
    .. .. .. .. .. .. ..
    .. w7 wN wn wN w9 ..
    .. w4 wM L5 wm w6 ..
    .. w1 w2 w2 w2 w3 ..
    .. .. .. .. .. .. ..

## Running it
    tilefix TILESET LEVEL...            corrects each level file in place
    tilefix --check TILESET LEVEL...    lists what it would replace, and changes nothing

If no picture fits a cell, tilefix says where the cell is. The larger example has one such wall:

    $ cp example/village.level out/village.level
    $ out/tilefix example/village.tiles out/village.level
    out/village.level:15: room orchard, row 4, column 7: not drawn: wall blocked e s w
    out/village.level: 38 tiles replaced, 1 not drawn

What follows `not drawn:` is the line that the tile set lacks. Once an artist has drawn that
picture, add the line to the tile set with a code before it, and run tilefix again.

| Exit code | What it means |
|-|-|
| 0 | All is well. |
| 1 | A shape isn't drawn, or `--check` found a tile to replace. |
| 2 | The command line is wrong, a file can't be used, or the report can't be written. |

A file that can't be used is left alone, and the other levels are still corrected. Levels are also
corrected when the report can't be written. A read-only level is only refused if it needs changes.
A level of a million cells takes a second or two, and about 200 to 400 MB.

## Levels
Levels and tile sets are both UTF-8 text, in which a word that begins with `//` starts a comment.

A level file has all of the level's rooms. Each has a heading and then rows of tile codes. `at X Y`
places the room's top left cell, with X growing to the right and Y downward. Rooms that touch are
joined. A `!` after a code pins that tile, so that it's never replaced.

    room green at 0 0
    .. .. ..
    .. ~~ ~~

    room orchard at 3 0
    ..  ..
    w5! ..

## Tile sets
A tile set has a line for each tile. The line gives the tile's code, its terrain, its ground
(`walkable` or `blocked`), its shape and perhaps a decoration, such as a lily in the picture:

    ..  grass  walkable  any
    ~~  water  blocked   sketch
    w7  water  blocked   n w
    w5  water  blocked   middle
    L5  water  blocked   middle +lily
    ==  water  walkable  n? s?          // a bridge

The shape says where the picture fits. For example, `w7` is a pond's northwest corner, since it has
another terrain to its north and to its west.

| Shape | The picture fits where |
|-|-|
| `n` `e` `s` `w` | another terrain lies on these sides, and on no side that isn't named |
| `ne` `se` `sw` `nw` | there's an inner corner: another terrain lies diagonally, but on neither side next to it |
| `n:sand`, `ne:sand` and so on | that edge or corner is there, with sand across it (see below) |
| `n?`, `se?` and so on | that edge or corner is there, and also where it isn't |
| `middle` | there's no edge or corner |
| `any` | anything surrounds it |
| `sketch` | nowhere, so it's replaced wherever a picture fits |

A tile is only replaced by one with the same terrain, ground and decoration. Of those that fit, the
ones with the fewest `?` sides are interchangeable, and tilefix varies them. A tile that already
fits is always kept, so fill an area with a `sketch` tile to get a mix.

### Avoiding repeats
Draw three pictures for a straight edge, and five for the middle. A fresh sketch then never has the
same picture twice side by side, as long as both cells choose among the same pictures.

When you touch up a finished area, each new tile also avoids the pictures beside it. But two new
tiles next to each other can still repeat, because neither can see what lies beyond the other. More
pictures help:
- Along an edge, four pictures without a `?` fill any gap with no repeat. One of them may still
  match a tile that's pinned behind the edge.
- In the open, five or more pictures are used about equally. If you sketch a tenth of a lake again,
  eight pictures give fewer than one repeat per thousand new tiles. Five pictures give about five
  per thousand, which is a known limit.

### Rare pictures
Mark a picture as `rare` if it should only turn up now and then, as a fish might. The word goes
straight after the shape and before any decoration. A `sketch` tile can't be rare.

    wF  water  blocked  middle rare
    L8  water  blocked  n rare +lily

The word doesn't change where a picture fits. It only matters when a cell has both rare and ordinary
pictures to choose from. About one such cell in 32 gets a rare picture, and the rest get ordinary
ones. Only the ordinary ones count toward the numbers above. If all of a cell's choices are rare,
they're varied like any others.

The cells that are picked for a rare picture are scattered, and never within three cells of each
other, whatever their terrain or room. A cell is also passed over if a neighbor already has a rare
picture, or if a neighbor could get a rare picture and no ordinary one, whatever lay beyond it.

Since tilefix only looks at a cell's eight neighbors, rare pictures can still end up close together:
- A new one can land two or three cells from one that was already there.
- A new one can land near a cell that has only rare pictures to choose from. It can even land next
  to that cell, if another terrain beyond the cell would have given it an ordinary picture.

### Joins
A line of three words, anywhere in the tile set, lets one terrain run on into another:

    path joins bridge

A path cell then takes bridge cells for its own terrain, for edges and inner corners alike. The
bridge still has an edge toward the path, unless it joins that too. Joins don't chain.

### Edges for one neighbor
A side may name a terrain. It fits only where that edge or corner is, and the cell in exactly that
direction has that terrain:

    s7  water  blocked   n:sand w
    sb  water  blocked   ne:sand

Once any water tile names sand, the plain sides of all water tiles no longer fit against sand,
whatever their ground or decoration. So painting a beach beside a finished pond changes its shore.
Plain sides still fit against the terrains that no water tile names, and `?` and `any` against all.

A join or a side has to name another terrain, which some tile has. A side can't have both a name and
a `?`, or name a terrain that its own joins.

### Stand-ins
Where no picture fits, the cell is listed with the names that it needs, as in
`not drawn: water blocked n:sand w`. Meanwhile it gets a stand-in. That's a picture with its
terrain, ground and decoration that names no terrain, and would fit if plain sides fitted against
everything. A tile that's already such a picture stays, and so does any tile if there's none.
Stand-ins are chosen and varied just as pictures that fit are.

A cell that gets a new stand-in counts as both replaced and not drawn. It's listed on every run,
with exit code 1, until its picture is drawn, and then gets that picture.

### What codes and names can hold
A code can be any word but `room`, as long as it holds no `!` or control character and doesn't begin
with `//`. A line such as `// slope walkable any` is refused, since it would be a tile's line with
another code in place of the `//`. Every other comment is skipped with no warning. That includes
`//s slope walkable any`, and any row of a level that begins with `//`.

The name of a terrain or a decoration can't hold a character that a report would replace with
U+FFFD. Those are control characters, line separators and invisible direction marks, which can come
with pasted Hebrew or Arabic. The refusal gives the character's number, as in `U+200F`.

## What's proved and what's tested
The rules below are proved for every tile set and level, as long as the run finishes. It isn't
proved that a run can't crash or run out of memory, but a level is only saved once all of its
corrections are ready. Here, a cell's pictures are those with its terrain, ground and decoration.

**Reading**
- A tile set that's accepted has a tile or a join for each line, just as it's written, and no
  others. Each tile is found under its own code.
- A level is accepted exactly when it has a room, each room has a proper heading and rows of one
  length, no rooms overlap and every code is known. Each cell then lies where the file puts it.

**Fixing**
- No cell changes its terrain, its decoration, its pin or whether it can be walked on.
- Pinned tiles and tiles that already fit are kept.
- Every tile that isn't pinned ends up fitting its neighbors, unless none of the cell's pictures
  fits. Exactly those cells are marked as not drawn, with the shape and the names that they need.
- Such a cell ends up with a stand-in if there's one. Its tile is kept if it's already a stand-in,
  or if there's none.
- An edge or corner that names a terrain is never put against another, and is only left there if
  it's pinned or marked as not drawn.
- A new tile has the fewest `?` sides of those that fit, or of the stand-ins if none does.
- Editing one cell changes the outcome only for that cell and the eight around it.
- In a fresh sketch, two cells side by side get different pictures if they choose among the same
  ones and there are enough: three along an edge, right to its ends, or five in the open. That goes
  for stand-ins too. Rare pictures only count if there's no ordinary one. Fresh means that every
  cell in the level with that terrain, ground and decoration is an unpinned `sketch` tile.
- Along an edge, two new tiles side by side differ if they choose among the same four or more
  pictures without a `?`, whatever lies around them. Rare pictures count as above. That a new tile
  also differs from a kept one beside it is only tested.
- A rare picture that's chosen over an ordinary one is never next to a rare one that was there
  before, or within three cells of another that the same run chose that way. It can still land two
  or three cells from one that was there before, or right next to a new one in a cell that had only
  rare pictures to choose from.

**Writing**
- The corrected text is a valid level, and reads back as exactly the tiles that the fixer chose. So
  all of the above holds of the file.
- Only the codes of replaced tiles change, and the spaces after them. If no tile is replaced, the
  text stays the same. A second run never changes it.
- The report is made from a list that has each replaced cell once and each cell that's not drawn
  once, in the file's order, with the right line number and codes or shape. A cell with a new
  stand-in is there as replaced, and then as not drawn. Printing that list is only tested.
- Nothing is saved but the corrected text of the level that was just read, so a level with a mistake
  is left alone. `--check` writes no file.

For the proofs, what a file means is defined in src/layout.stet, the end of src/lines.stet and the
spec functions in src/tiles.stet. A fitting tile and a stand-in are defined by `suits` and
`can_stand_in` in src/grid.stet. The proofs rely on Stet's `io.update` to do the saving.

**Only tested**

Tests check the following on examples and generated inputs, but no proof covers them:
- Which way each side points, that a join goes one way and doesn't chain, and which terrains count
  as named. The proofs look these up with the program's own code, so they'd share a mistake there.
- That a valid tile set is accepted and a faulty one refused, and every mistake's wording and line.
  That includes `//` as a code, and a name that a report can't print.
- That the report is printed in full, with the right totals, rooms, rows, columns and wording, and
  that a `not drawn` line, copied as printed and given a code, makes a picture that fits.
- Exactly which picture each cell gets. Checksums record the whole text and findings for several
  hundred random levels, so that no change to them goes unnoticed.
- That rare pictures do turn up, how often and how evenly, and which neighbors without one keep one
  away. That pictures which are all rare are varied like any others.
- That columns stay lined up, that pictures are used about equally, in touch-ups too, and the rest
  of the variety beside finished tiles.
- The command line, the exit codes, a report that can't be written, and that level files are
  independent.
- That the corrected text does get saved, that a level that needs no change isn't rewritten and
  passes even if it's read-only, and that only root replaces a read-only one. An ordinary user is
  only simulated.
- Saving under kills, power cuts, disk failures, two runs at once and an editor's save meanwhile.

Generated tile sets and levels are compared with a plain model, from text to text, with joins,
names, rare pictures, codes of several widths, mixed spacing and rooms in any arrangement.

To check the proofs, run `stet prove --thorough`. To run the tests, run
`stet test --thorough --scripts`.
