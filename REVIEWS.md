# Reviews

## 2027-01-07, of 5d2b214
No bug found. The gaps under "For the owner to decide" are real, but NOTES.md names them all.

**Tried, on the built program**
- 2,000 random tile sets and levels against a model written for this review, with joins, names,
  stand-ins, rare pictures, pins and shuffled rooms. Tiles, listed cells and exit codes agreed, and
  no second run changed anything.
- Rare pictures: 400 lakes of 900 cells, at random places, got 20 to 37 fish each. Two to eight rare
  pictures were used about equally, and added no repeats. A misplaced `rare` was always refused.
- Files: links, pipes, one level named twice, files cut short or doubled, other line endings and
  encodings, odd names, a lost report, eight runs at once, kills, and a save or a delete mid-run.
- Size: a million cells as a square, a row and a column, 250,000 rooms, 500 pictures of one shape
  and 5,000 terrains. The slowest took 3 s, and the largest 350 MB.
- Not tried: a read-only level as an ordinary user, since the review ran as root.

**For the owner to decide**

The first two break the ticket's "don't put a rare picture within three cells of any other", without
a warning. They're the open question in NOTES.md. Both use this tile set:

    ..  grass  walkable  any
    ~~  water  blocked   sketch
    w5  water  blocked   middle
    wm  water  blocked   middle
    wF  water  blocked   middle rare
    L5  water  blocked   middle +lily
    L8  water  blocked   n rare +lily

1. **A new fish lands two or three cells from one that's already there.** In `room a at 3 5`, the
   row `wF! ~~ ~~` becomes `wF! wm wF`. This is the usual outcome: of 1,000 fish pinned in sketched
   water, 796 got another within three cells. Moving a finished room and sketching part of it again
   can do the same. SPEC.md's limit on the reach of an edit rules out looking that far.
2. **One run can put two new rare pictures side by side,** if one of them had no ordinary picture to
   choose. In `room a at 5 3`, the three rows `..`, `L5` and `~~` become `..`, `L8` and `wF`. With
   `w8 water blocked n rare` as the only north shore, a fresh sketch 3,000 cells wide got 99 fish
   right below that shore, as many as in the rows further out.

These were kept on purpose, but can cost a designer work:

3. **A row that begins with `//` vanishes without a warning.** If a designer uses `//` as a slope's
   code, the rows `.. ..`, `// ..` and `~~ ~~` are read as two, and the water gets a shore against
   the top row. The tile set's line for `//` is skipped too, and the exit code is 0.
4. **A level's other hard links keep the old text** after it's corrected.
5. **An editor's save in the instant before tilefix's own is lost.** I couldn't hit that instant.
   Saves earlier in a run were kept and corrected.

## 2027-01-07, of 64449f6
Two small bugs, both in the choice among pictures that fit. Neither loses work or leaves a misfit.

**Bug 1. Rare pictures never turn up beside some cells that get only ordinary ones.**

    ,,  sand   walkable  any
    ~~  water  blocked   sketch
    w5  water  blocked   middle
    wF  water  blocked   middle rare
    LL  water  blocked   sketch +lily
    S8  water  blocked   n:sand +lily
    L8  water  blocked   n rare +lily

- Input: `room a at 0 0`, with a row of 3,000 `,,`, then one of 3,000 `LL` and one of 3,000 `~~`.
- Right answer: 50 to 150 fish. It's a large fresh sketch, where the ticket wants a rare picture in
  between one in 60 and one in 20 of the cells with that choice. Every lily becomes the ordinary
  `S8`, so NOTES.md's exception for a neighbor that "plainly has only rare ones" doesn't apply.
- What it did: no fish, and no other rare picture, with exit code 0. There are 99 fish if the unused
  `L8` loses its `rare`, or if an ordinary `middle +lily` is added. Without the sand row, the lilies
  stay `LL` as not drawn, and again there are no fish.

**Bug 2. Four shore pictures don't fill a gap that has a pinned shore tile behind it.**

    ..  grass  walkable  any
    ~~  water  blocked   sketch
    w5  water  blocked   middle
    na  water  blocked   n
    nb  water  blocked   n
    nc  water  blocked   n
    nd  water  blocked   n

- Input: this level, as when a pond has grown by a row past a pinned piece of its old shore.

      room a at 0 0
      .. .. ..  ..
      na ~~ ~~  nc
      w5 w5 nd! w5

- Right answer: no repeat along the shore, since README.md says "Along an edge, four pictures
  without a `?` fill any gap". `na nd nb nc` would repeat nothing, not even the pinned tile.
- What it did: `na nb nb nc`. Five pictures can repeat in this way too. Without such a pin, I saw
  no repeat with four or more.

**Tried, on the built program**
- Variety beside finished tiles: gaps in north and west shores of 30,000 cells, with three to six
  pictures, among old shores, pins, lilies, rare pictures and stand-ins. Open water with 2 to 20.
- 600 random tile sets and levels, with no fault found. Without `rare`, the files and reports were
  those of a build of 9303903. None of 3,000 edits reached past the next cell. `--check` foretold
  each run, columns stayed lined up, and adding the `not drawn` lines always finished the level.
- Rare pictures along diagonals, rows, columns and regular grids, and at both ends of the range of
  positions: always between one in 28 and one in 40.
- Misplaced and misspelled options, bad paths among good ones, closed standard streams, a save that
  hits a limit on file size, 5,000 levels in one run, and wide, combining and emoji codes.
- A million cells with every shape drawn four times: 3 s with 188 pictures, and 12 s with 3,196.
- Still not tried: a read-only level as an ordinary user, since this review ran as root too.

**For the owner to decide,** besides the five above

6. **Touch-ups favor the first and last of a shape's pictures.** With a tenth of a finished lake's
   cells sketched again at random, those two of eight pictures were used twice as often as the
   middle ones (about 1,600 times each, against 800). Fresh sketches are even.
7. **A `not drawn` line can't be copied if a name in it has an invisible direction mark,** such as
   the U+200F that can come with pasted Hebrew or Arabic. The report prints U+FFFD in its place.
