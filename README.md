# tilefix
Corrects the edge and corner tiles in hand-edited game levels. Sketch a pond, a path or a wall with
any of its tiles, and tilefix replaces those that don't suit their eight neighbors, even across the
borders of rooms. It varies interchangeable pictures, and lists the shapes that nobody has drawn.

    tilefix TILESET LEVEL...            corrects each level file in place
    tilefix --check TILESET LEVEL...    lists what it would replace, and changes nothing

It exits with 0 if all is well, with 1 if a shape isn't drawn or `--check` found a tile to replace,
and with 2 if a file can't be used. Such a file is left alone, and other levels are still corrected.

To build it and try the example:

    $ stet release -o out/tilefix
    $ cp example/village.level out/village.level
    $ out/tilefix example/village.tiles out/village.level
    out/village.level:15: room orchard, row 4, column 7: not drawn: wall blocked e s w
    out/village.level: 38 tiles replaced, 1 not drawn

What follows `not drawn:` is the line that the tile set lacks, once an artist puts a code before it.

## Tile sets
Both kinds of file are UTF-8 text. A word that begins with `//` starts a comment. A tile set has a
line for each tile, with its code, terrain, ground, shape and perhaps a decoration:

    ..  grass  walkable  any
    ~~  water  blocked   sketch
    w7  water  blocked   n w
    w5  water  blocked   middle
    L5  water  blocked   middle +lily
    ==  water  walkable  n? s?          // a bridge

| Shape | The picture fits where |
|-|-|
| `n` `e` `s` `w` | another terrain lies on these sides, and on no side that isn't named |
| `ne` `se` `sw` `nw` | there's an inner corner: another terrain lies diagonally, but on neither side next to it |
| `n?`, `se?` and so on | that edge or corner is there, and also where it isn't |
| `middle` | there's no edge or corner |
| `any` | anything surrounds it |
| `sketch` | nowhere, so it's replaced wherever a picture fits |

A tile is only replaced by one with the same terrain, ground and decoration. Of those that fit, the
ones with the fewest `?` sides are interchangeable. A tile that fits is never varied, so fill an
area with a `sketch` tile to get a mix. In a fresh sketch, three pictures never repeat side by side
along a straight edge, and five never do in the open. Beside finished tiles, repeats are avoided
where that's possible without looking further than the next cell.

## Levels
A level file has all of the level's rooms. `at X Y` places a room's top left cell, with X growing to
the right and Y downward. Rooms that touch are joined. A `!` after a code pins that tile.

    room green at 0 0
    .. .. ..
    .. ~~ ~~

    room orchard at 3 0
    ..  ..
    w5! ..

## What's proved and what's tested
Once the files have been read, these are proved for every tile set and level, when the fixer returns:
- No cell changes its terrain, its decoration or whether it can be walked on.
- Pinned tiles and tiles that already fit are kept.
- Every tile that isn't pinned ends up fitting its neighbors, unless the tile set has no picture for
  it. Exactly those cells are marked as not drawn, and they're kept.
- Editing one cell changes the outcome only for that cell and the eight around it.
- Fixing a fixed level changes nothing.

It's also proved that `--check` writes no file.

The rest is only tested: reading both files, placing rooms, writing the codes back, the printed
list, preferring the closest picture, and variety. Generated levels are compared with a plain model,
from text to text. Saving is tested under kills, power cuts, disk failures and two runs at once. A
level of a million cells takes about a second and 300 MB.
