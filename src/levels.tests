import ./tiles

const tile_text = """
  .    grass walkable any
  ~    water blocked  sketch
  w1   water blocked  n
  é    water blocked  s
  long water blocked  e
  """

fn level_of(file: Str) -> Level { parse(tiles.parse(tile_text), file) }

// Rewrites the file with one code in place of another.
fn swapped(file: Str, was: Str, now: Str) -> Text {
  tile = tiles.parse(tile_text).find(now) else panic("the test's tile set has each code")
  level = level_of(file)
  var fixed = copy level.grid
  for _, edit cell in fixed {
    if cell.tile.code == was { cell.tile = tile }
  }

  level.rewritten(fixed)
}

test "each room's cells land at its place on the grid" {
  level = level_of("room yard at -2 5\n. ~!\n\n// the bank\nw1 .\nroom hall at 0 6\né\n")
  expect level.grid.map((at, cell) => "{at.x},{at.y}={cell.tile.code}").join(" ")
    == "-2,5=. -1,5=~ -2,6=w1 -1,6=. 0,6=é"
  expect level.grid.filter((_, cell) => cell.is_pinned).keys() == [Position { x: -1, y: 5 }]
  expect level.describe(level.spots[2]) == "room yard, row 2, column 1"
  expect level.describe(level.spots[4]) == "room hall, row 1, column 1"
  expect level.spots.map(spot => spot.line_number) == [2, 2, 5, 5, 7]
}

test "rooms may share a name, and each counts its own rows and columns" {
  level = level_of("room hall at 0 0\n. .\nroom hall at 1 1\n~\n")
  expect level.spots.map(spot => "{spot.at.x},{spot.at.y}").join(" ") == "0,0 1,0 1,1"
  expect level.describe(level.spots[2]) == "room hall, row 1, column 1"
}

test "the lowest and highest X and Y are accepted, and a room may reach past them" {
  x = each(-2147483648, 2147483647)
  y = each(-2147483648, 2147483647)
  expect level_of("room a at {x} {y}\n. .\n. .\n").spots.map(spot => (spot.at.x, spot.at.y))
    == [(x, y), (x + 1, y), (x, y + 1), (x + 1, y + 1)]
}

test "a mistake in a level is refused with its line" {
  (file, line, complaint) = each(
    ("// nothing yet\n", 1, "the level has no rooms"),
    (". .\n", 1, "before the first row"),
    ("room a\n.\n", 1, "expected 'room NAME at X Y'"),
    ("room a by 0 0\n.\n", 1, "expected 'room NAME at X Y'"),
    ("room a at 0 x\n.\n", 1, "but found 'x'"),
    ("room a at 9223372036854775807 0\n. .\n", 1, "from -2147483648 to 2147483647"),
    ("room a at 2147483648 0\n.\n", 1, "but found '2147483648'"),
    ("room a at -2147483649 0\n.\n", 1, "but found '-2147483649'"),
    ("room a at 0 2147483648\n.\n", 1, "but found '2147483648'"),
    ("room a at 0 -2147483649\n.\n", 1, "but found '-2147483649'"),
    ("room a at 0 0\n.\nroom b at 1 1\n", 3, "room 'b' has no rows"),
    ("room a at 0 0\nroom b at 1 1\n.\n", 1, "room 'a' has no rows"),
    ("room a at 0 0\nroom b at 1 1\n?\n", 1, "room 'a' has no rows"),
    ("room a at 0 0\n. .\n.\n", 3, "this row has 1 tile, but the first of room 'a' has 2"),
    ("room a at 0 0\n.\n. .\n", 3, "this row has 2 tiles"),
    ("room a at 0 0\n. w2\n", 2, "'w2' isn't in the tile set"),
    ("room a at 0 0\n.!!\n", 2, "'.!!' isn't in the tile set"),
    ("room a at 0 0\n. .\nroom b at 1 -1\n.\n.\n", 5, "room 'b' overlaps room 'a' at 1 0"),
  )
  expect level_of(file) fails Mistake { line_number, message }
    and line_number == line
    and message.contains(complaint)
}

table Sample | text: Str {
  near       | "room a at 0 0"
  far        | "room b at 9 9"
  unplaced   | "room c"
  narrow     | "."
  wide       | ". ~"
  unknown    | "?"
  comment    | "// room"
}

test "no mistake comes before the one that's reported" (samples: List<Sample>) {
  rows = ["room first at 5 5", "."] + samples.map(sample => sample.text)
  _ = level_of(rows.join("\n")) catch mistake {
    // A row with a mistake in it is still a row, so its room isn't empty.
    var above = copy rows[..mistake.line_number - 1]
    if not rows[above.size].starts_with("room") {
      while above.last() is some(last) and last.starts_with("//") { _ = above.pop() }
      if above.last() is some(last) and last.starts_with("room") { _ = above.pop() }
    }

    expect level_of(above.join("\n")).rooms.size > 0
  }
}

test "comments, pins, tabs and line endings are written back as they were" {
  expect swapped("\u{feff}room ~ at 0 0\r\n\t~\t.! // ~ \r\n\r\n . ~", "~", "é")
    == "\u{feff}room ~ at 0 0\r\n\té\t.! // ~ \r\n\r\n . é"
}

test "columns stay lined up where the spaces allow it" {
  expect swapped("room a at 0 0\n~  ~  ~\n", "~", "w1") == "room a at 0 0\nw1 w1 w1\n"
  expect swapped("room a at 0 0\nw1 w1 w1\n", "w1", "é") == "room a at 0 0\né  é  é\n"
  expect swapped("room a at 0 0\n~  ~ // c\n", "~", "long") == "room a at 0 0\nlong long // c\n"
}
