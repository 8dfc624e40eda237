// The edges and corners that a cell needs, and those that a picture fits.
import arrays

// North is up, and y grows downward, as the lines of a file do.
pub table Side | dx: Int | dy: Int {
  n            | 0       | -1
  e            | 1       | 0
  s            | 0       | 1
  w            | -1      | 0
  ne           | 1       | -1
  se           | 1       | 1
  sw           | -1      | 1
  nw           | -1      | -1
}

pub const edges = [Side.n, :e, :s, :w]

// Returns the two edges that meet at a corner, or none if this side is itself an edge.
pub table adjoining_edges(side: Side) -> (Side, Side)? {
  :ne  => (:n, :e)
  :se  => (:s, :e)
  :sw  => (:s, :w)
  :nw  => (:n, :w)
  else => none
}

// What a picture shows on a side, or a cell needs there. `drawn` is a plain edge or inner corner,
// and `against` is one for a single terrain. With `either`, a picture looks right whatever lies
// there.
pub type Border = drawn | against(Text) | absent | either

pub fn Border.is_drawn(self) -> Bool { self is :drawn | :against(_) }

// The Border that a cell needs on each Side, which is never `either`.
pub data Shape { borders: [Border; 8] }

// `toward` says which border the neighbor on a side calls for. An edge covers the corners at its
// ends, which leaves 47 shapes of the 256 arrangements of neighbors, if no terrain is named.
pub fn Shape.among(toward: fn(Side) -> Border) -> Shape {
  n = toward(:n)
  e = toward(:e)
  s = toward(:s)
  w = toward(:w)
  ne = if n.is_drawn() or e.is_drawn() { Border.absent } else { toward(:ne) }
  se = if s.is_drawn() or e.is_drawn() { Border.absent } else { toward(:se) }
  sw = if s.is_drawn() or w.is_drawn() { Border.absent } else { toward(:sw) }
  nw = if n.is_drawn() or w.is_drawn() { Border.absent } else { toward(:nw) }
  Shape { borders: [n, e, s, w, ne, se, sw, nw] }
}

pub fn Shape.has(self, side: Side) -> Bool { @borders[Int(side)].is_drawn() }

// Returns the shape without its names. A picture that fits this names no terrain, so it can stand
// in.
pub fn Shape.plain(self) -> Shape {
  Shape {
    borders: arrays.map(@borders, border => if border.is_drawn() { :drawn } else { :absent }),
  }
}

// Whether one of the shape's edges leads on to this side, as both of a corner's do. In the open,
// that's true of all four sides.
pub fn Shape.runs_toward(self, side: Side) -> Bool {
  has_horizontal = @has(:n) or @has(:s)
  has_vertical = @has(:e) or @has(:w)
  not @has(side) and match side {
    :n | :s => has_vertical or not has_horizontal
    :e | :w => has_horizontal or not has_vertical
    :ne | :se | :sw | :nw => false
  }
}

// Spells the shape as a tile set does, so that an artist can copy it there.
pub fn Shape.spelling(self) -> Text {
  words = Side.all.filter(side => @has(side)).map(side => {
    if @borders[Int(side)] is :against(terrain) { "{side.name}:{terrain}" } else { "{side.name}" }
  })

  if words.is_empty() { "middle" } else { words.join(" ") }
}

// The shapes that a picture fits, as a Border for each Side.
pub data Fit { borders: [Border; 8] }

pub fn Fit.border(self, side: Side) -> read Border { @borders[Int(side)] }

pub fn Fit.accepts(self, shape: Shape) -> Bool {
  Side.all.all(side => @border(side) is :either or @border(side) == shape.borders[Int(side)])
}
