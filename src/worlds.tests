// Generated tile sets and levels, and a plain model of their text. It shares no code with the
// program.

// Codes of several widths, some of which look like other parts of a file.
pub table Code | text: Str   | width: Int {
  letter       | "a"         | 1
  capital      | "A"         | 1
  longer       | "aa"        | 2
  dots         | ".."        | 2
  tilde        | "~"         | 1
  zero         | "0"         | 1
  negative     | "-1"        | 2
  at           | "at"        | 2
  rooms        | "rooms"     | 5
  slash        | "/"         | 1
  slashes      | "a//"       | 3
  plus         | "+lily"     | 5
  shape        | "n?"        | 2
  accent       | "é"         | 1
  combining    | "e\u{301}"  | 1
  wide         | "水"        | 2
  no_break     | "a\u{a0}b"  | 3
  long         | "long-code" | 9
}

// The model spells a shape as one character for each of n e s w ne se sw nw: # for a border, . for
// none and ? for either, or the initial of the terrain that it names. Some shapes have several
// pictures, some a loose one and some none.
pub table Stock | line: Str                       | kind: Str               | pattern: Str {
  g0            | "grass walkable any"            | "grass walkable"        | "????????"
  g1            | "grass walkable any +daisy"     | "grass walkable +daisy" | "????????"
  ws            | "water blocked sketch"          | "water blocked"         | ""
  w0            | "water blocked middle"          | "water blocked"         | "........"
  w1            | "water blocked middle"          | "water blocked"         | "........"
  w2            | "water blocked middle"          | "water blocked"         | "........"
  w3            | "water blocked n"               | "water blocked"         | "#......."
  w4            | "water blocked n"               | "water blocked"         | "#......."
  w5            | "water blocked n e? w? se? sw?" | "water blocked"         | "#?.?.??."
  w6            | "water blocked s e nw?"         | "water blocked"         | ".##....?"
  w7            | "water blocked w"               | "water blocked"         | "...#...."
  w8            | "water blocked ne"              | "water blocked"         | "....#..."
  w9            | "water blocked se sw nw?"       | "water blocked"         | ".....##?"
  l0            | "water blocked middle +lily"    | "water blocked +lily"   | "........"
  l1            | "water blocked e +lily"         | "water blocked +lily"   | ".#......"
  b0            | "water walkable n? s?"          | "water walkable"        | "?.?....."
  b1            | "water walkable w n? s?"        | "water walkable"        | "?.?#...."
  r0            | "rock blocked n e s w"          | "rock blocked"          | "####...."
}

pub table Terrain | initial: Str {
  grass           | "g"
  water           | "w"
  rock            | "r"
}

pub data Join { terrain: Terrain, other: Terrain, before: Stock }
pub type Joins = List<Join> where it.size <= 3

pub data Picture { code: Code, line: Text, kind: Text, pattern: Text, is_rare: Bool = false }

// Puts a new picture in the place of a stock one. Many of its sides are left open, so it often
// fits.
pub data Redrawing { replaced: Stock, kind_of: Stock, marks: [Mark; 8] }

pub table Mark | text: Str {
  open         | "?"
  absent       | "."
  drawn        | "#"
  open_too     | "?"
  open_three   | "?"
  grass        | "g"
  water        | "w"
  rock         | "r"
}

pub table Gap | spaces: Int | rest: Str {
  one         | 1           | ""
  two         | 2           | ""
  six         | 6           | ""
  tab         | 0           | "\t"
  before_tab  | 2           | "\t"
  after_tab   | 0           | "\t "
}

// What follows a row's last code. If `has_gap`, that code's Gap comes first.
pub table Ending | has_gap: Bool | text: Str {
  bare           | false         | "\n"
  spaced         | true          | "\n"
  windows        | false         | "\r\n"
  comment        | true          | "// a  aa ~! room\n"
  blank_lines    | true          | "\r\n \n//room a at 0 0\n"
}

pub const width = 6
pub const height = 5

pub type Pin = u8 where it < 8  // 0 pins the tile.
pub type Column = Int where 0 <= it < width
pub type Row = Int where 0 <= it < height
pub type Offset = i32 where it <= i32.max_value() - width
pub data Typed { picture: Stock, pin: Pin, gap: Gap }

// The cells from `x` and `y` to `more_x` and `more_y` further on.
pub data Area { x: Column, y: Row, more_x: Column, more_y: Row }
pub type Holes = List<Area> where it.size <= 2

// `ending` and `indent` are for every other row, and the rest are plain.
pub data Room { area: Area, name: Code, indent: Gap?, ending: Ending }

pub data World {
  redrawings: List<Redrawing>,
  wished_joins: Joins,
  is_rare: [Bool; 18],  // for each Stock
  first_code: Code,
  first_picture: Stock,
  cells: [[Typed; width]; height],
  holes: Holes,
  wished_rooms: List<Room>,
  left: Offset,
  top: Offset,
  has_byte_order_mark: Bool,
  has_last_newline: Bool,
}

pub data Spot { x: Int, y: Int, line_number: Int, place: Text }

// Returns the picture that stands for each Stock.
pub fn World.pictures(self) -> List<Picture> {
  var pictures = Stock.all.map(stock => {
    code = Code.all[(Int(@first_code) + Int(stock)) % Code.all.size]
    Picture { code, line: stock.line, kind: stock.kind, pattern: stock.pattern }
  })

  for redrawing in @redrawings {
    var marks = redrawing.marks
    for corner, (first, second) in [(0, 1), (2, 1), (2, 3), (0, 3)] {
      if [first, second].any(edge => not ".?".contains(marks[edge].text)) {
        marks[4 + corner] = :absent
      }
    }

    edit picture = pictures[Int(redrawing.replaced)]
    picture.kind = redrawing.kind_of.kind
    picture.pattern = marks.map(mark => mark.text).join("")
    picture.line = line_for(picture.kind, picture.pattern)
  }

  // A tile set is refused if a side names its own terrain, or one that no tile has.
  for index in 0..pictures.size {
    for terrain in Terrain.all {
      is_known = pictures.any(other => other.terrain() == terrain.name)
      edit picture = pictures[index]
      if picture.pattern.contains(terrain.initial)
          and (picture.terrain() == terrain.name or not is_known) {
        picture.pattern = picture.pattern.replace(terrain.initial, "#")
        picture.line = line_for(picture.kind, picture.pattern)
      }
    }
  }

  for index, edit picture in pictures {
    picture.is_rare = @is_rare[index] and picture.pattern != ""
    if not picture.is_rare { continue }
    (look, decoration) = picture.line.cut('+')
    picture.line = if decoration is some(name) { "{look}rare +{name}" } else { "{look} rare" }
  }

  pictures
}

// Returns a tile set's line, without the code.
pub fn line_for(kind: Str, pattern: Str) -> Text {
  var words = kind.words().list().map(word => copy word), sides = List<Text>()
  for i, name in ["n", "e", "s", "w", "ne", "se", "sw", "nw"] {
    if pattern[i] == '#' { sides.push(name) }
    if pattern[i] == '?' { sides.push("{name}?") }
    for terrain in Terrain.all {
      if pattern[i..=i] == terrain.initial { sides.push("{name}:{terrain.name}") }
    }
  }

  words.insert(2, if sides.is_empty() { "middle" } else { sides.join(" ") })
  words.join(" ")
}

fn Picture.terrain(self) -> Str { @kind.cut(' ').0 }

fn is_named(pictures: [Picture], own: Str, other: Str) -> Bool {
  pictures.any(picture => picture.terrain() == own and picture.pattern.contains(other[..1]))
}

// Leaves out the joins for which a tile set is refused.
fn World.joins(self, pictures: [Picture]) -> List<Join> {
  @wished_joins.filter(join => {
    join.terrain != join.other
      and not is_named(pictures, join.terrain.name, join.other.name)
      and [join.terrain, join.other].all(end => pictures.any(other => other.terrain() == end.name))
  })
}

pub fn Picture.suits(self, shape: Str) -> Bool {
  @pattern != "" and every i in 0..8 { @pattern[i] == '?' or @pattern[i] == shape[i] }
}

pub fn Picture.stands_in(self, shape: Str) -> Bool {
  @pattern != "" and every i in 0..8 {
    @pattern[i] == '?' or @pattern[i] == if shape[i] == '.' { '.' } else { '#' }
  }
}

pub fn World.tile_text(self) -> Text {
  pictures = @pictures()
  var lines = pictures.map(picture => "{picture.code.text} {picture.line}\n")
  for join in @joins(pictures) {
    lines[Int(join.before)].insert(0, "{join.terrain.name} joins {join.other.name}\n")
  }

  lines[Int(@first_picture)..].join("") + lines[..Int(@first_picture)].join("")
}

// The top left cell is never a hole, so that there's always a room.
fn World.has_cell(self, x: Int, y: Int) -> Bool {
  0 <= x < width and 0 <= y < height and (x + y == 0 or not @holes.any(hole => hole.has(x, y)))
}

fn Area.has(self, x: Int, y: Int) -> Bool { @x <= x <= @x + @more_x and @y <= y <= @y + @more_y }

// Each wished room gets as much of its area as is still free, and plain rooms take up the rest.
fn World.rooms(self) -> List<Room> {
  var wishes = copy @wished_rooms, rooms = List<Room>()
  for y in 0..height {
    for x in 0..width {
      area = Area { x, y, more_x: width - 1, more_y: height - 1 }
      wishes.push(Room { area, name: :letter, indent: none, ending: :spaced })
    }
  }

  for wish in wishes {
    var area = Area { ..wish.area, more_x: 0, more_y: 0 }
    if not @is_free(rooms, area.x, area.y) { continue }
    while area.more_x < wish.area.more_x and @is_free(rooms, area.x + area.more_x + 1, area.y) {
      area.more_x += 1
    }

    while area.more_y < wish.area.more_y
        and every dx in 0..=area.more_x { @is_free(rooms, area.x + dx, area.y + area.more_y + 1) } {
      area.more_y += 1
    }

    rooms.push(Room { ..wish, area })
  }

  rooms
}

fn World.is_free(self, rooms: [Room], x: Int, y: Int) -> Bool {
  @has_cell(x, y) and not rooms.any(room => room.area.has(x, y))
}

// Returns the level's text with the pictures of `after`, and its cells in the order of that text.
pub fn World.written(self, after: World) -> (Text, List<Spot>) {
  pictures = @pictures()
  var text = "", spots = List<Spot>()
  if @has_byte_order_mark { text.add("\u{feff}") }
  for room in @rooms() {
    area = room.area
    text.add("room {room.name.text} at {Int(@left) + area.x} {Int(@top) + area.y}\n")
    for row in 0..=area.more_y {
      ending = if row % 2 == 0 { room.ending } else { Ending.bare }
      if row % 2 == 0 and room.indent is some(gap) { text.add(" ".repeat(gap.spaces) + gap.rest) }
      for column in 0..=area.more_x {
        (x, y) = (area.x + column, area.y + row)
        place = "room {room.name.text}, row {row + 1}, column {column + 1}"
        spots.push(Spot { x, y, line_number: text.count("\n") + 1, place })

        cell = @cells[y][x]
        was = pictures[Int(cell.picture)].code
        now = pictures[Int(after.cells[y][x].picture)].code
        text.add(now.text + if cell.pin == 0 { "!" } else { "" })
        if column == area.more_x and not ending.has_gap { continue }
        if cell.gap.spaces > 0 {
          text.add(" ".repeat(max(cell.gap.spaces + was.width - now.width, 1)))
        }

        text.add(cell.gap.rest)
      }

      text.add(ending.text)
    }
  }

  (if @has_last_newline { text } else { text.trim_suffix("\n") }, spots)
}

// Reads a repaired level's pictures back into the world that it came from.
pub fn World.with_pictures_of(self, text: Str) -> World {
  var world = self, codes = List<Str>()
  for line in text.trim_prefix("\u{feff}").lines() {
    words = line.words().list()
    if words.first() == "room" { continue }
    codes.extend(words[..words.find_where(word => word.starts_with("//")) else words.size])
  }

  pictures = @pictures()
  for index, spot in @written(self).1 {
    found = pictures.find_where(picture => picture.code.text == codes[index].trim_suffix("!"))
    world.cells[spot.y][spot.x].picture = Stock.all[found else panic("a known code")]
  }

  world
}

// Returns the shape that a cell needs, as a pattern.
pub fn World.shape(self, pictures: [Picture], x: Int, y: Int) -> Text {
  [(0, -1), (1, 0), (0, 1), (-1, 0), (1, -1), (1, 1), (-1, 1), (-1, -1)]
    .map(((dx, dy)) => {
      is_covered = dx != 0
        and dy != 0
        and (@is_foreign(pictures, x, y, dx, 0) or @is_foreign(pictures, x, y, 0, dy))
      if is_covered or not @is_foreign(pictures, x, y, dx, dy) { return "." }
      other = @terrain(pictures, x + dx, y + dy)
      if is_named(pictures, @terrain(pictures, x, y), other) { "{other[..1]}" } else { "#" }
    })
    .join("")
}

fn World.is_foreign(self, pictures: [Picture], x: Int, y: Int, dx: Int, dy: Int) -> Bool {
  if not @has_cell(x + dx, y + dy) { return false }
  (own, other) = (@terrain(pictures, x, y), @terrain(pictures, x + dx, y + dy))
  other != own
    and not @joins(pictures).any(join => join.terrain.name == own and join.other.name == other)
}

fn World.terrain(self, pictures: [Picture], x: Int, y: Int) -> Text {
  pictures[Int(@cells[y][x].picture)].terrain()
}
