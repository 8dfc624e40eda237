# Reviews

## 2027-01-07, of 5d2b214
No bug found. The gaps under "For the owner to decide" are real, but NOTES.md names them all.

**Tried, on the built program**
- 2,000 random tile sets and levels against a model written for this review, with joins, names,
  stand-ins, rare pictures, pins and shuffled rooms. Tiles, listed cells and exit codes agreed, and
  no second run changed anything.
- Rare pictures: 400 lakes of 900 cells, at random places, got 20 to 37 fish each. Two to eight rare
  pictures were used about equally, and added no repeats. A misplaced `rare` was always refused.
- Files: links, pipes, one level named twice, files cut short or doubled, other line endings and
  encodings, odd names, a lost report, eight runs at once, kills, and a save or a delete mid-run.
- Size: a million cells as a square, a row and a column, 250,000 rooms, 500 pictures of one shape
  and 5,000 terrains. The slowest took 3 s, and the largest 350 MB.
- Not tried: a read-only level as an ordinary user, since the review ran as root.

**For the owner to decide**

The first two break the ticket's "don't put a rare picture within three cells of any other", without
a warning. They're the open question in NOTES.md. Both use this tile set:

    ..  grass  walkable  any
    ~~  water  blocked   sketch
    w5  water  blocked   middle
    wm  water  blocked   middle
    wF  water  blocked   middle rare
    L5  water  blocked   middle +lily
    L8  water  blocked   n rare +lily

1. **A new fish lands two or three cells from one that's already there.** In `room a at 3 5`, the
   row `wF! ~~ ~~` becomes `wF! wm wF`. This is the usual outcome: of 1,000 fish pinned in sketched
   water, 796 got another within three cells. Moving a finished room and sketching part of it again
   can do the same. SPEC.md's limit on the reach of an edit rules out looking that far.
2. **One run can put two new rare pictures side by side,** if one of them had no ordinary picture to
   choose. In `room a at 5 3`, the three rows `..`, `L5` and `~~` become `..`, `L8` and `wF`. With
   `w8 water blocked n rare` as the only north shore, a fresh sketch 3,000 cells wide got 99 fish
   right below that shore, as many as in the rows further out.

These were kept on purpose, but can cost a designer work:

3. **A row that begins with `//` vanishes without a warning.** If a designer uses `//` as a slope's
   code, the rows `.. ..`, `// ..` and `~~ ~~` are read as two, and the water gets a shore against
   the top row. The tile set's line for `//` is skipped too, and the exit code is 0.
4. **A level's other hard links keep the old text** after it's corrected.
5. **An editor's save in the instant before tilefix's own is lost.** I couldn't hit that instant.
   Saves earlier in a run were kept and corrected.
