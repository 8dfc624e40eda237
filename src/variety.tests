import random
import ./drawing { cell_of, fixed, fixed_with, grid_of, sketched_lake, tiles_of }
import ./grid { Cell, Grid }
import ./fixer
import ./repairs
import ./tiles

fn has_repeat(row: Str) -> Bool {
  any i in 1..row.size { row[i - 1] == row[i] }
}

test "three pictures never repeat along a straight edge, and are used about equally" {
  shore = fixed([".".repeat(600), "~".repeat(600)], tiles_of("abc", "n"))[1]
  expect not has_repeat(shore)
  for letter in ["a", "b", "c"] { expect 160 <= shore.count(letter) <= 240 }

  bank = fixed(List.filled(200, ".~"), tiles_of("abc", "w")).join("").replace(".", "")
  expect not has_repeat(bank)
}

test "three loose pictures never repeat along an edge, right to its ends" {
  (grass, water) = (".".repeat(700), ".~~~~~~".repeat(100))
  height = each(1, 3)
  rows = [grass] + List.filled(height, water) + [grass]
  expect not has_repeat(fixed(rows, tiles_of("abc", "any"))[1])
}

test "five pictures never repeat in open water" {
  lake = fixed(sketched_lake(40), tiles_of("abcde", "middle"))
  expect not lake.any(has_repeat)
  for y in 1..40 {
    for x in 0..40 { expect lake[y][x] != lake[y - 1][x] }
  }

  expect Set.of(lake).size == 40
}

test "two pictures neither run on nor just take turns" {
  shore = fixed([".".repeat(600), "~".repeat(600)], tiles_of("ab", "n"))[1]
  expect has_repeat(shore) and not shore.contains("aaaa") and not shore.contains("bbbb")
}

test "a new tile differs from the designer's beside it, and from the next new one" {
  rows = [".".repeat(300), each("a~~", "b~~", "a~b~").repeat(100).first_bytes(300)]
  expect not has_repeat(fixed(rows, tiles_of("abc", "n"))[1])
}

test "two new tiles between finished ones differ, given a fourth picture" {
  expect not has_repeat(fixed([".".repeat(300), "a~~b~~".repeat(50)], tiles_of("abcd", "n"))[1])
}

test "a pond that grows by a row gets as varied a shore as a fresh one" {
  letters = each("ab", "abc")
  (grass, sketch) = (".".repeat(60), "~".repeat(60))
  old_shore = each("a".repeat(60), fixed([grass, grass, sketch], tiles_of(letters, "n"))[2])
  expect fixed([grass, sketch, old_shore], tiles_of(letters, "n"))[1]
    == fixed([grass, sketch], tiles_of(letters, "n"))[1]
}

test "a loose picture is repeated across its edge sooner than along it" {
  (grass, behind) = (".".repeat(300), "b".repeat(300))
  expect fixed([grass, " a~".repeat(100), behind], tiles_of("ab", "any"))[1] == " ab".repeat(100)
  expect not has_repeat(fixed([grass, "~".repeat(300), behind], tiles_of("abc", "n?"))[1])
}

test "the designer's own repeats are kept" {
  expect fixed(["...", "aaa"], tiles_of("abc", "n"))[1] == "aaa"
}

test "a lone picture is used even beside itself" {
  expect fixed(["a~~"], tiles_of("a", "middle")) == ["aaa"]
}

const size = 8
type Offset = i32 where it <= i32.max_value() - size
type Cut = Int where 0 < it < size

// Where a square level lies, and where it's cut into four rooms.
data Site { left: Offset, top: Offset, cut_x: Cut, cut_y: Cut }

// Like `fixed`, but goes through a level file.
fn Site.fixed(self, rows: [Text], letters: Str, shape: Str) -> List<Text> {
  var file = "", cells = List<(Int, Int)>()
  for (top, bottom) in [(Int(@cut_y), size), (0, Int(@cut_y))] {
    for (left, right) in [(0, Int(@cut_x)), (Int(@cut_x), size)] {
      file.add("room r at {left + @left} {top + @top}\n")
      for y in top..bottom {
        for x in left..right {
          file.add("{rows[y][x..x + 1]} ")
          cells.push((x, y))
        }

        file.add("\n")
      }
    }
  }

  codes = repairs.repair(tiles.parse(tiles_of(letters, shape)), file).text
    .lines()
    .filter(line => not line.starts_with("room"))
    .flat_map(line => line.words().map(word => copy word))
  var after = List.filled(size, List.filled(size, ""))
  for index, (x, y) in cells { after[y][x] = codes[index] }
  after.map(row => row.join(""))
}

fn transposed(rows: [Text]) -> List<Text> {
  List.filled_by(size, x => rows.map(row => row[x..x + 1]).join(""))
}

test "three pictures never repeat along any straight edge, wherever its rooms lie" (site: Site) {
  for (shape, is_upright, row_kinds, shore) in [
    ("n", false, ".~~~~~~~", 1),
    ("s", false, "~~~~~...", 4),
    ("w", true, "...~~~~~", 3),
    ("e", true, "~~~~~~~.", 6),
    ("n s", false, "..~.....", 2),
    ("e w", true, "..~.....", 2),
    // These pictures also fit elsewhere, so they could repeat on more sides.
    ("n?", false, ".~~~~~~~", 1),
    ("e? w?", true, "..~.....", 2),
    ("any", false, "~~~~~...", 4),
    ("any", true, "...~~~~~", 3),
  ] {
    rows = row_kinds.char_list().map(kind => "{kind}".repeat(size))
    after = if is_upright {
      transposed(site.fixed(transposed(rows), "abc", shape))
    } else {
      site.fixed(rows, "abc", shape)
    }

    expect not has_repeat(after[shore]) and not after[shore].contains("~")
  }
}

test "five pictures never repeat in the open, wherever its rooms lie" (site: Site) {
  for shape in ["middle", "n? se?", "any"] {
    lake = site.fixed(sketched_lake(size), "abcde", shape)
    expect not (lake + transposed(lake)).any(row => has_repeat(row) or row.contains("~"))
  }
}

type Finished = a | b | c | d | e
type Place = Int where 0 <= it < size

test "in the open, new tiles repeat only each other, and only if both touch a finished one" (
  site: Site,
  finished: List<(Place, Place, Finished)>,
) {
  typed = List.filled_by(
    size,
    y => List
      .filled_by(size, x => {
        finished.first_where(((at_x, at_y, _)) => at_x == x and at_y == y)?.2.name else "~"
      })
      .join(""),
  )

  lake = site.fixed(typed, "abcde", "middle")
  for (before, after) in [(typed, lake), (transposed(typed), transposed(lake))] {
    for y in 0..size {
      for x in 1..size {
        if after[y][x - 1] != after[y][x] { continue }
        expect before[y][x - 1..=x] != "~~"
          or (touches_finished(before, x - 1, y) and touches_finished(before, x, y))
        expect (before[y][x - 1] == '~') == (before[y][x] == '~')
      }
    }
  }
}

// With three pictures, 'a ~ ~ b' can't always be filled by cells that each see just one end.
test "along an edge, a new tile repeats only in a gap of two cells, with just three pictures" (
  site: Site,
  finished: [Finished?; size],
) {
  for letters in ["abc", "abcd", "abcde"] {
    typed = finished
      .map(code => if code is some(letter) and letters.contains(letter.name) {
        letter.name
      } else {
        "~"
      })
      .join("")
    rows = [".".repeat(size), typed] + List.filled(size - 2, "~".repeat(size))
    for shore in [
      site.fixed(rows, letters, "n")[1],
      transposed(site.fixed(transposed(rows), letters, "w"))[1],
    ] {
      for x in 1..size {
        if shore[x - 1] != shore[x] or not typed[x - 1..=x].contains("~") { continue }
        expect letters.size == 3 and 2 <= x < size - 1
        expect typed[x - 1..=x] == "~~" and typed[x - 2] != '~' and typed[x + 1] != '~'
      }
    }
  }
}

test "a new edge of three or four loose pictures never repeats, whatever lies behind it" (
  site: Site,
  behind: [Place; size],
) {
  for letters in ["abc", "abcd"] {
    codes = "{letters}~.{letters}"
    row = behind.map(index => codes[index..index + 1]).join("")
    rows = [".".repeat(size), "~".repeat(size)] + List.filled(size - 2, row)
    expect not has_repeat(site.fixed(rows, letters, "any")[1])
    expect not has_repeat(transposed(site.fixed(transposed(rows), letters, "any"))[1])
  }
}

// Lays a long shore that faces `land`, with some of it finished, some of it left over from another
// shape, and any tile behind it. Returns each shore cell as it was and as it is, and what's behind.
fn patchy_shore(tile_text: Str, letters: Str, land: Str, facing: Side) -> List<(Cell, Cell, Cell)> {
  tile_set = tiles.parse("{tile_text}m water blocked middle\nl water blocked any +lily")
  codes = "{letters}{letters}ml{"~".repeat(2 * letters.size)}"
  var rng = random.new(2), grid = Grid(), shore = List<(Position, Position)>()
  for along in -1500..1500 {
    (x, y) = if facing.dx == 0 { (along, 0) } else { (0, along) }
    (at, behind) = (Position { x, y }, Position { x: x - facing.dx, y: y - facing.dy })
    shore.push((at, behind))
    grid[at.step(facing)] = cell_of(tile_set, land)
    for (place, pins_in_ten) in [(at, 1), (behind, 8)] {
      index = rng.below(codes.size)
      grid[place] = cell_of(tile_set, codes[index..=index], rng.below(10) < pins_in_ten)
    }
  }

  after = fixer.fix(tile_set, grid).grid
  shore.map(((at, behind)) => (grid[at], after[at], after[behind]))
}

test "four or more pictures without a '?' fill any gap in a shore, whatever lies behind it" {
  letters = each("abcd", "abcde", "abcdef")
  facing = each(Side.n, :e, :s, :w)

  // Along the beach, the pictures either name the sand or only stand in.
  (land, name) = each((".", ""), (",", ":sand"), (",", ""))
  shape = "{facing.name}{name}"
  more = "L water walkable n:sand\nR water blocked {shape} rare\n"
  shore = patchy_shore(tiles_of(letters, shape) + more, letters, land, facing)
  for index in 1..shore.size {
    ((was, now, _), (next_was, next, _)) = (shore[index - 1], shore[index])
    expect now.tile != next.tile or now.tile.code == "l" or (now == was and next == next_was)
  }
}

test "a pin behind the shore is avoided, given six pictures or finished tiles on both sides" {
  letters = each("abcd", "abcde", "abcdef")
  shore = patchy_shore(tiles_of(letters, "n"), letters, ".", :n)
  for index in 1..shore.size - 1 {
    (was, now, behind) = shore[index]
    is_alone = [index - 1, index + 1].all(other => shore[other].0 == shore[other].1)
    if now != was and (is_alone or letters.size == 6) { expect now.tile != behind.tile }
  }
}

fn touches_finished(rows: [Text], x: Int, y: Int) -> Bool {
  [(0, -1), (1, 0), (0, 1), (-1, 0)].any(((dx, dy)) => {
    rows.get(y + dy) is some(row) and row.get(x + dx) is some(code) and code != '~'
  })
}

// How often each letter was used in a touch-up, and how many new tiles repeat a neighbor.
data TouchUp { uses: List<Int>, repeats: Int }

// Finishes a square lake, moves it 1,000 cells east, and sketches some of its cells again.
fn TouchUp.of(tile_text: Str, letters: Str, width: Int, percent: Int) -> TouchUp {
  tile_set = tiles.parse(tile_text)
  sketch = cell_of(tile_set, "~")
  var rng = random.new(4), moved = Grid()
  for at, cell in fixer.fix(tile_set, grid_of(tile_set, sketched_lake(width))).grid {
    moved[Position { x: at.x + 1000, y: at.y }] = if rng.below(100) < percent {
      sketch
    } else {
      cell
    }
  }

  after = fixer.fix(tile_set, moved).grid
  var touch_up = TouchUp { uses: List.filled(letters.size, 0), repeats: 0 }
  for at, cell in after {
    if moved[at] == sketch and letters.find(cell.tile.code[0]) is some(index) {
      touch_up.uses[index] += 1
    }

    touch_up.repeats += [Side.e, :s].count(side => after.get(at.step(side)) == cell)
  }

  touch_up
}

// True if each picture is within a fifth of an even share.
fn TouchUp.is_even(self) -> Bool {
  total = @uses.sum()
  @uses.all(count => 4 * total <= 5 * count * @uses.size <= 6 * total)
}

test "touching up a tenth of a lake uses eight pictures evenly, and hardly ever repeats" {
  touch_up = TouchUp.of(tiles_of("abcdefgh", "middle"), "abcdefgh", 300, 10)
  expect touch_up.is_even()
  expect touch_up.repeats * 1000 < touch_up.uses.sum()
}

test "touch-ups in the open are even with any five or more pictures, however much is sketched" {
  letters = "abcdefghijklmnop"[..each(5, 6, 7, 9, 12, 16)]
  (shape, width, percent) = each(("middle", 240, 10), ("any", 120, 40), ("n? se?", 90, 80))
  tile_text = "{tiles_of(letters, shape)}F water blocked {shape} rare"
  touch_up = TouchUp.of(tile_text, letters, width, percent)
  expect touch_up.is_even()

  // Two new tiles that are hemmed in by finished ones may be left with the same picture.
  per_thousand = if letters.size == 5 { 20 } else if letters.size == 6 { 5 } else { 1 }
  expect touch_up.repeats * 1000 < touch_up.uses.sum() * per_thousand
}

// A sketched cell and a neighbor of the same terrain. Each bit of `near` says whether one of the
// nine cells in the middle is grass, and each of `far` does so for the three beyond the neighbor.
data Patch { side: Side, near: Int, far: Int = 0 }

fn is_set(bits: Int, index: Int) -> Bool { ((bits >> index) & 1) == 1 }

fn Patch.is_grass(self, x: Int, y: Int) -> Bool {
  if x.abs() <= 1 and y.abs() <= 1 { return is_set(@near, 4 + 3 * y + x) }
  along = if @side.dx == 0 { x } else { y }
  along.abs() <= 1 and is_set(@far, along + 1)
}

// Types this code for the neighbor, and returns what the cell and the neighbor become.
fn Patch.fixed(self, tile_set: tiles.TileSet, code: Str) -> (Text, Text) {
  var cells =
    List.filled_by(5, y => List.filled_by(5, x => if @is_grass(x - 2, y - 2) { '.' } else { '~' }))

  cells[2 + @side.dy][2 + @side.dx] = code.char_list()[0]
  rows = cells.map(row => row.map(cell => "{cell}").join(""))
  after = fixed_with(rows, tile_set)
  (x, y) = (2 + @side.dx, 2 + @side.dy)
  (after[2][2..=2], after[y][x..=x])
}

test "a neighbor's picture is avoided, unless it would be replaced whatever lay beyond it" {
  shape = each(
    "middle",
    "n",
    "e w",
    "ne",
    "s ne?",
    "n? e? w?",
    "w? nw? se?",
    "n:grass",
    "n? se:grass",
    "e? s:grass w?",
  )
  side = each(Side.n, :e, :s, :w)
  tile_set = tiles.parse("{tiles_of("abcde", shape)}x water blocked any\n")
  for near in 0..512 {
    patch = Patch { side, near }
    if patch.is_grass(0, 0) or patch.is_grass(side.dx, side.dy) { continue }
    (usual, _) = patch.fixed(tile_set, "~")
    if usual == "x" { continue }

    outcomes = List.filled_by(8, far => Patch { ..patch, far }.fixed(tile_set, usual))
    can_stay = outcomes.any(((_, neighbor)) => neighbor == usual)
    expect outcomes.all(((middle, _)) => (middle != usual) == can_stay)
  }
}

test "a neighbor's picture is avoided if it fits only because of a join" {
  rows = [".".repeat(60), "a~".repeat(30)]
  expect fixed(rows, "{tiles_of("ab", "middle")}water joins grass") == [rows[0], "ab".repeat(30)]
}

test "three pictures that name a terrain never repeat along it" {
  tile_text = tiles_of("abc", each("n:grass", "n:grass e? w?"))
  rows = [".".repeat(300), each("~", "a~~", "a~b~").repeat(300).first_bytes(300)]
  shore = fixed(rows, tile_text)[1]
  expect not has_repeat(shore) and not shore.contains("~")
}

// Once a lily names sand, these pictures are only stand-ins along a beach.
fn beach_tiles(letters: Str, shape: Str) -> Text {
  "{tiles_of(letters, shape)}L water blocked n:sand +lily\n"
}

test "stand-ins are varied just as pictures that fit are, beside finished ones too" {
  letters = each("ab", "abc", "abcd")
  shape = each("n", "n e? w?")
  shore = each("~~~~~~", "a~a~b~", "a~~b~~", "ab~~~~").repeat(20)
  for land in [",".repeat(120), ",,.,.".repeat(24)] {
    expect fixed([land, shore], beach_tiles(letters, shape))[1]
      == fixed([".".repeat(120), shore], tiles_of(letters, shape))[1]
  }
}

test "a plain picture isn't avoided where a new beach is sure to replace it" {
  land = ".,".repeat(60)
  tile_text = "{beach_tiles("abc", "n")}s water blocked n:sand"
  expect fixed([land, "~a".repeat(60)], tile_text) == fixed([land, "~~".repeat(60)], tile_text)
}

test "a stand-in is avoided if it stays only because of what lies beyond it" {
  tile_text = "{beach_tiles("ab", "n e?")}s water blocked n:sand\nt water blocked n:sand e"
  expect fixed([".., ".repeat(60), " ~a,".repeat(60)], tile_text)[1] == " ba,".repeat(60)
}
