// The edges and corners that a cell needs, and those that a picture fits.

// North is up, and y grows downward, as the lines of a file do.
pub table Side | dx: Int | dy: Int {
  n            | 0       | -1
  e            | 1       | 0
  s            | 0       | 1
  w            | -1      | 0
  ne           | 1       | -1
  se           | 1       | 1
  sw           | -1      | 1
  nw           | -1      | -1
}

pub const edges = [Side.n, :e, :s, :w]

// Returns the two edges that meet at a corner, or none if this side is itself an edge.
pub table adjoining_edges(side: Side) -> (Side, Side)? {
  :ne  => (:n, :e)
  :se  => (:s, :e)
  :sw  => (:s, :w)
  :nw  => (:n, :w)
  else => none
}

// For each Side, whether a cell needs an edge or an inner corner there.
pub data Shape { borders: [Bool; 8] }

// `is_foreign` says whether the neighbor on a side has another terrain. An edge covers the corners
// at its ends, which leaves 47 shapes of the 256 arrangements of neighbors.
pub fn Shape.among(is_foreign: fn(Side) -> Bool) -> Shape {
  n = is_foreign(:n)
  e = is_foreign(:e)
  s = is_foreign(:s)
  w = is_foreign(:w)
  ne = is_foreign(:ne) and not n and not e
  se = is_foreign(:se) and not s and not e
  sw = is_foreign(:sw) and not s and not w
  nw = is_foreign(:nw) and not n and not w
  Shape { borders: [n, e, s, w, ne, se, sw, nw] }
}

pub fn Shape.has(self, side: Side) -> Bool { @borders[Int(side)] }

// Whether one of the shape's edges leads on to this side, as both of a corner's do. In the open,
// that's true of all four sides.
pub fn Shape.runs_toward(self, side: Side) -> Bool {
  has_horizontal = @has(:n) or @has(:s)
  has_vertical = @has(:e) or @has(:w)
  not @has(side) and match side {
    :n | :s => has_vertical or not has_horizontal
    :e | :w => has_horizontal or not has_vertical
    :ne | :se | :sw | :nw => false
  }
}

// Spells the shape as a tile set does, so that an artist can copy it there.
pub fn Shape.spelling(self) -> Text {
  names = Side.all.filter(side => @has(side)).map(side => side.name)
  if names.is_empty() { "middle" } else { names.join(" ") }
}

// Whether a picture has a border on a side. With `either`, it looks right both ways.
pub type Border = drawn | absent | either

// The shapes that a picture fits, as a Border for each Side.
pub data Fit { borders: [Border; 8] }

pub fn Fit.border(self, side: Side) -> Border { @borders[Int(side)] }

pub fn Fit.accepts(self, shape: Shape) -> Bool {
  Side.all.all(side => @border(side) == :either or (@border(side) == :drawn) == shape.has(side))
}
