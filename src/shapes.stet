// The edges and corners that a cell needs, and those that a picture fits.

// North is up, and y grows downward, as the lines of a file do.
pub table Side | dx: Int | dy: Int {
  n            | 0       | -1
  e            | 1       | 0
  s            | 0       | 1
  w            | -1      | 0
  ne           | 1       | -1
  se           | 1       | 1
  sw           | -1      | 1
  nw           | -1      | -1
}

pub const edges = [Side.n, :e, :s, :w]

// Returns the two edges that meet at a corner, or none if this side is itself an edge.
pub table adjoining_edges(side: Side) -> (Side, Side)? {
  :ne  => (:n, :e)
  :se  => (:s, :e)
  :sw  => (:s, :w)
  :nw  => (:n, :w)
  else => none
}

// The terrain that's named on each Side. Most shapes name none, and then need no memory for it.
pub data Names { by_side: Frozen<[Text?; 8]>? = none }

pub fn Names.of(take by_side: [Text?; 8]) -> Names {
  if by_side.all(name => name is none) { Names {} } else { Names { by_side: Frozen.of(by_side) } }
}

pub fn Names.is_empty(self) -> Bool { @by_side is none }

pub fn Names.on(self, side: Side) -> read Text? { (try @by_side).value[Int(side)] }

pub spec fn Names.listed(self) -> [Text?; 8] {
  if @by_side is some(names) { names.value } else { [none; 8] }
}

// For each Side, whether a cell needs an edge or an inner corner there. `names` has the terrain
// across each of those that a plain side doesn't fit.
pub data Shape { borders: [Bool; 8], names: Names = Names {} }

// `is_foreign` says whether the neighbor on a side has another terrain. An edge covers the corners
// at its ends, which leaves 47 shapes of the 256 arrangements of neighbors.
pub inline fn Shape.among(is_foreign: fn(Side) -> Bool) -> Shape {
  n = is_foreign(:n)
  e = is_foreign(:e)
  s = is_foreign(:s)
  w = is_foreign(:w)
  ne = is_foreign(:ne) and not n and not e
  se = is_foreign(:se) and not s and not e
  sw = is_foreign(:sw) and not s and not w
  nw = is_foreign(:nw) and not n and not w
  Shape { borders: [n, e, s, w, ne, se, sw, nw] }
}

pub fn Shape.has(self, side: Side) -> Bool { @borders[Int(side)] }

// Returns the same edges and corners, each with the name that `name_on` gives it, if any.
pub fn Shape.with_names(self, name_on: fn(Side) -> Text?) -> Shape {
  claim result.borders == @borders
  claim every side: Side {
    result.names.on(side) == if @has(side) { name_on(side) } else { none }
  }

  var by_side: [Text?; 8] = [none; 8]
  for side in Side.all {
    if @has(side) { by_side[Int(side)] = name_on(side) }
  }

  Shape { borders: @borders, names: Names.of(by_side) }
}

// Returns the shape without its names. The pictures that fit this are its stand-ins.
pub fn Shape.plain(self) -> Shape { Shape { borders: @borders } }

// Whether the shape has no edge, though it may have inner corners.
pub fn Shape.is_open(self) -> Bool { not edges.any(side => @has(side)) }

// Whether one of the shape's edges leads on to this side, as both of a corner's do. In the open,
// that's true of all four sides.
pub fn Shape.runs_toward(self, side: Side) -> Bool {
  has_horizontal = @has(:n) or @has(:s)
  has_vertical = @has(:e) or @has(:w)
  not @has(side) and match side {
    :n | :s => has_vertical or not has_horizontal
    :e | :w => has_horizontal or not has_vertical
    :ne | :se | :sw | :nw => false
  }
}

// Spells the shape as a tile set does, so that an artist can copy it there.
pub fn Shape.spelling(self) -> Text {
  words = Side.all.filter(side => @has(side)).map(side => {
    if @names.on(side) is some(terrain) { "{side.name}:{terrain}" } else { "{side.name}" }
  })

  if words.is_empty() { "middle" } else { words.join(" ") }
}

// Whether a picture has a border on a side. With `either`, it looks right both ways.
pub type Border = drawn | absent | either

// The shapes that a picture fits, as a Border for each Side. `names` has the terrain of each border
// that was drawn for just one.
pub data Fit { borders: [Border; 8], names: Names = Names {} }

pub fn Fit.border(self, side: Side) -> Border { @borders[Int(side)] }

// Every picture of a kind is tried for each cell, and few get as far as the names.
pub inline fn Fit.accepts(self, shape: Shape) -> Bool {
  @accepts_borders(shape)
    and ((@names.is_empty() and shape.names.is_empty()) or @accepts_names(shape))
}

pub inline fn Fit.accepts_borders(self, shape: Shape) -> Bool {
  Side.all.all(side => @border(side) == :either or (@border(side) == :drawn) == shape.has(side))
}

fn Fit.accepts_names(self, shape: Shape) -> Bool {
  Side.all.all(side => @accepts_name(side, shape.names.on(side)))
}

// `needed` is the name that a shape has on this side, if any.
pub inline fn Fit.accepts_name(self, side: Side, needed: Str?) -> Bool {
  name = @names.on(side) else return @border(side) == :either or needed is none
  needed == name
}
