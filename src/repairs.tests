// Checks whole level files against a plain model, which shares no code with the program.
import ./tiles

// The model spells a shape as one character for each of n e s w ne se sw nw: # for a border, . for
// none and ? for either. Some shapes have several pictures, some a loose one and some none.
table Picture | line: Str                       | kind: Str               | pattern: Str {
  g0          | "grass walkable any"            | "grass walkable"        | "????????"
  g1          | "grass walkable any +daisy"     | "grass walkable +daisy" | "????????"
  ws          | "water blocked sketch"          | "water blocked"         | ""
  w0          | "water blocked middle"          | "water blocked"         | "........"
  w1          | "water blocked middle"          | "water blocked"         | "........"
  w2          | "water blocked middle"          | "water blocked"         | "........"
  w3          | "water blocked n"               | "water blocked"         | "#......."
  w4          | "water blocked n"               | "water blocked"         | "#......."
  w5          | "water blocked n e? w? se? sw?" | "water blocked"         | "#?.?.??."
  w6          | "water blocked s e nw?"         | "water blocked"         | ".##....?"
  w7          | "water blocked w"               | "water blocked"         | "...#...."
  w8          | "water blocked ne"              | "water blocked"         | "....#..."
  w9          | "water blocked se sw nw?"       | "water blocked"         | ".....##?"
  l0          | "water blocked middle +lily"    | "water blocked +lily"   | "........"
  l1          | "water blocked e +lily"         | "water blocked +lily"   | ".#......"
  b0          | "water walkable n? s?"          | "water walkable"        | "?.?....."
  b1          | "water walkable w n? s?"        | "water walkable"        | "?.?#...."
  r0          | "rock blocked n e s w"          | "rock blocked"          | "####...."
}

const width = 6
const height = 5

type Pin = u8 where it < 8  // 0 pins the tile.
type Column = Int where 0 <= it < width
type Row = Int where 0 <= it < height
data Typed { picture: Picture, pin: Pin }

// The level is cut into four rooms before `cut_x` and `cut_y`, and may lack the last of them.
data World {
  cells: [[Typed; width]; height],
  cut_x: Column,
  cut_y: Row,
  has_gap: Bool,
  left: i8,
  top: i8,
}

fn World.cell(self, x: Int, y: Int) -> Typed? {
  if @has_gap and x >= max(@cut_x, 1) and y >= @cut_y { return none }
  try (try @cells.get(y)).get(x)
}

// Returns each room's corner and size.
fn World.rooms(self) -> List<(Int, Int, Int, Int)> {
  cut_x = max(@cut_x, 1)
  [
    (cut_x, 0, width - cut_x, @cut_y),
    (0, @cut_y, cut_x, height - @cut_y),
    (0, 0, cut_x, @cut_y),
    (cut_x, @cut_y, width - cut_x, height - @cut_y),
  ].filter(((x, y, _, rows)) => rows > 0 and @cell(x, y) is not none)
}

// Returns the level's text, and each cell's x, y, line number and place in the order of that text.
fn World.written(self) -> (Text, List<(Int, Int, Int, Text)>) {
  var text = "", spots = List<(Int, Int, Int, Text)>()
  for index, (left, top, columns, rows) in @rooms() {
    text.add("room r{index} at {left + @left} {top + @top}\n")
    for y in top..top + rows {
      for x in left..left + columns {
        cell = @cells[y][x]
        text.add(cell.picture.name + if cell.pin == 0 { "! " } else { "  " })
        place = "room r{index}, row {y - top + 1}, column {x - left + 1}"
        spots.push((x, y, text.count("\n") + 1, place))
      }

      text.add("// w0\n")
    }
  }

  (text, spots)
}

fn World.is_foreign(self, x: Int, y: Int, dx: Int, dy: Int) -> Bool {
  other = @cell(x + dx, y + dy) else return false
  other.picture.kind.cut(' ').0 != @cells[y][x].picture.kind.cut(' ').0
}

fn World.shape(self, x: Int, y: Int) -> List<Bool> {
  [(0, -1), (1, 0), (0, 1), (-1, 0), (1, -1), (1, 1), (-1, 1), (-1, -1)].map(((dx, dy)) => {
    is_covered = dx != 0 and dy != 0 and (@is_foreign(x, y, dx, 0) or @is_foreign(x, y, 0, dy))
    @is_foreign(x, y, dx, dy) and not is_covered
  })
}

fn Picture.suits(self, shape: [Bool]) -> Bool {
  @pattern != "" and every i in 0..8 { @pattern[i] == '?' or (@pattern[i] == '#') == shape[i] }
}

fn repaired(world: World) -> Repair {
  tile_set = tiles.parse(Picture.all.map(picture => "{picture.name} {picture.line}\n").join(""))
  repair(tile_set, world.written().0)
}

// Reads a repaired level's pictures back into the world that it came from.
fn World.with_pictures_of(self, text: Str) -> World {
  var world = self
  codes = text.lines()
    .filter(line => not line.starts_with("room"))
    .flat_map(line => line.cut('/').0.words().list())
  for index, (x, y, _, _) in @written().1 {
    world.cells[y][x].picture =
      Picture.from_name(codes[index].trim_suffix("!")) else panic("a known code")
  }

  world
}

test "every cell and every finding is what the model allows" (world: World) {
  repair = repaired(world)
  after = world.with_pictures_of(repair.text)
  expect repair.text == after.written().0

  var findings = List<Finding>()
  for (x, y, line_number, place) in world.written().1 {
    was = world.cells[y][x].picture
    now = after.cells[y][x].picture
    shape = world.shape(x, y)
    suitable = Picture.all.filter(other => other.kind == was.kind and other.suits(shape))
    if world.cells[y][x].pin == 0 or was.suits(shape) {
      expect now == was
    } else if suitable.is_empty() {
      expect now == was
      findings.push(Finding { line_number, place, event: :not_drawn(lacking_line(was, shape)) })
    } else {
      expect suitable.has(now)
      expect suitable.all(other => other.pattern.count("?") >= now.pattern.count("?"))
      findings.push(Finding { line_number, place, event: :replaced(was.name, now.name) })
    }
  }

  expect repair.findings == findings
  expect repaired(after).text == repair.text
}

fn lacking_line(picture: Picture, shape: [Bool]) -> Text {
  var words = picture.kind.words().list().map(word => copy word), sides = List<Text>()
  for i, name in ["n", "e", "s", "w", "ne", "se", "sw", "nw"] {
    if shape[i] { sides.push(name) }
  }

  words.insert(2, if sides.is_empty() { "middle" } else { sides.join(" ") })
  words.join(" ")
}

test "an edit reaches no further than the next cell" (
  world: World,
  at_x: Column,
  at_y: Row,
  typed: Typed,
) {
  var edited = world
  edited.cells[at_y][at_x] = typed
  first = world.with_pictures_of(repaired(world).text)
  second = edited.with_pictures_of(repaired(edited).text)
  for (x, y, _, _) in world.written().1 {
    if (x - at_x).abs() > 1 or (y - at_y).abs() > 1 {
      expect first.cells[y][x] == second.cells[y][x]
    }
  }
}

test "it makes no difference where the rooms' borders run" (
  world: World,
  cut_x: Column,
  cut_y: Row,
) {
  whole = World { ..world, has_gap: false }
  recut = World { ..whole, cut_x, cut_y }
  expect whole.with_pictures_of(repaired(whole).text).cells
    == recut.with_pictures_of(repaired(recut).text).cells
}
