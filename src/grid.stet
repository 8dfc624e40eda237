// All of a level's cells on one grid. It knows nothing of rooms, so a neighbor across a room's
// border is a neighbor like any other.
import ./shapes { Border, Shape, Side }
import ./tiles { Tile, TileSet }

pub data Position { x: Int, y: Int }
pub data Cell { tile: Frozen<Tile>, is_pinned: Bool }
pub type Grid = Map<Position, Cell>

pub fn Position.step(self, side: Side) -> Position { Position { x: @x + side.dx, y: @y + side.dy } }

// All that a decision about a cell may look at. `around` has the cell on each Side, or none where
// the level ends.
pub data Neighborhood { tile_set: read TileSet, at: Position, cell: Cell, around: [Cell?; 8] }

pub fn Neighborhood.of(tile_set: TileSet, grid: Grid, at: Position) -> Neighborhood {
  from tile_set
  claim every tile: Tile { tile.fits(result.shape()) == suits(tile_set, tile, grid, at) }
  claim every tile: Tile {
    tile.fits(result.shape().plain()) == can_stand_in(tile_set, tile, grid, at)
  }

  around = [
    cell_beside(grid, at, :n),
    cell_beside(grid, at, :e),
    cell_beside(grid, at, :s),
    cell_beside(grid, at, :w),
    cell_beside(grid, at, :ne),
    cell_beside(grid, at, :se),
    cell_beside(grid, at, :sw),
    cell_beside(grid, at, :nw),
  ]

  Neighborhood { tile_set, at, cell: grid[at], around }
}

fn cell_beside(grid: Grid, at: Position, side: Side) -> Cell? { grid.get(at.step(side)) }

// Where the level ends, the cell's own terrain is taken to go on.
pub fn Neighborhood.shape(self) -> Shape {
  Shape.among(side => @cell.border_toward(@around[Int(side)], @tile_set))
}

fn Cell.border_toward(self, neighbor: Cell?, tile_set: TileSet) -> Border {
  other = neighbor else return :absent
  (own, faced) = (@tile.kind.terrain[..], other.tile.kind.terrain[..])
  if faced == own or tile_set.joins(own, faced) { return :absent }
  if tile_set.names(own, faced) { :against(faced) } else { :drawn }
}

// Whether the neighbor to the north, east, south or west may keep its tile, if only as a stand-in.
// Three of its own neighbors can't be seen from here, so this tries all eight ways for them to be
// foreign or not.
pub fn Neighborhood.may_keep(self, side: Side) -> Bool {
  require side is :n | :e | :s | :w
  claim never panics
  claim terminates

  neighbor = @around[Int(side)] else return false
  if neighbor.is_pinned { return true }
  fit = neighbor.tile.fit else return false
  for unseen in 0..8 {
    // What can't be seen may be the very terrain that the picture was drawn for.
    shape = @shape_beside(neighbor, side, unseen, onward => {
      if fit.border(onward).is_drawn() { fit.border(onward) } else { :drawn }
    })

    if fit.accepts(shape) { return true }
    if not fit.accepts(shape.plain()) { continue }

    // Or it may be one that nothing was drawn for, which leaves a stand-in where it is.
    undrawn = @shape_beside(neighbor, side, unseen, _ => :against(""))
    if not @tile_set.of_kind(neighbor.tile.kind).any(tile => tile.fits(undrawn)) { return true }
  }

  false
}

// Returns the shape of the neighbor on `side`. Each bit of `unseen` says whether one of the three
// cells beyond it is foreign, and `guess` gives the border that it then calls for.
fn Neighborhood.shape_beside(
  self,
  neighbor: Cell,
  side: Side,
  unseen: Int,
  guess: fn(Side) -> Border,
) -> Shape {
  Shape.among(onward => {
    (dx, dy) = (side.dx + onward.dx, side.dy + onward.dy)
    if dx.abs() < 2 and dy.abs() < 2 { return neighbor.border_toward(@cell_at(dx, dy), @tile_set) }

    across = if dx.abs() == 2 { dy } else { dx }
    if ((unseen >> (across + 1)) & 1) == 1 { guess(onward) } else { :absent }
  })
}

fn Neighborhood.cell_at(self, dx: Int, dy: Int) -> Cell? {
  if dx == 0 and dy == 0 { return @cell }
  @around[try Side.all.find_where(side => side.dx == dx and side.dy == dy)]
}

// For claims, this says what it means for a tile to fit at a position, straight from the grid.
pub spec fn suits(tile_set: TileSet, tile: Tile, grid: Grid, at: Position) -> Bool {
  own = grid.get(at)?.tile.kind.terrain else return false
  fit = tile.fit else return false
  every side: Side {
    faced = terrain_faced(tile_set, grid, at, side)
    match fit.border(side) {
      :drawn => faced is some(other) and not tile_set.names(own, other)
      :against(name) => faced == name and tile_set.names(own, name)
      :absent => faced is none
      :either => true
    }
  }
}

// True if the tile names no terrain, and would fit if plain sides fitted against everything.
pub spec fn can_stand_in(tile_set: TileSet, tile: Tile, grid: Grid, at: Position) -> Bool {
  fit = tile.fit else return false
  grid.has(at) and every side: Side {
    faced = terrain_faced(tile_set, grid, at, side)
    match fit.border(side) {
      :drawn => faced is not none
      :against(_) => false
      :absent => faced is none
      :either => true
    }
  }
}

// This is why one pass is enough: replacing a neighbor's picture can't make a tile stop fitting.
pub proof fn only_terrain_matters(tile_set: TileSet, first: Grid, second: Grid) {
  require every at: Position {
    first.get(at)?.tile.kind.terrain == second.get(at)?.tile.kind.terrain
  }

  claim every at: Position {
    every tile: Tile {
      suits(tile_set, tile, first, at) == suits(tile_set, tile, second, at)
        and can_stand_in(tile_set, tile, first, at) == can_stand_in(tile_set, tile, second, at)
    }
  }
}

// Returns the terrain across a cell's edge or inner corner, or none if this side has neither.
spec fn terrain_faced(tile_set: TileSet, grid: Grid, at: Position, side: Side) -> Text? {
  is_covered = side.dx != 0
    and side.dy != 0
    and (foreign_terrain(tile_set, grid, at, side.dx, 0) is not none
      or foreign_terrain(tile_set, grid, at, 0, side.dy) is not none)
  if is_covered { none } else { foreign_terrain(tile_set, grid, at, side.dx, side.dy) }
}

spec fn foreign_terrain(tile_set: TileSet, grid: Grid, at: Position, dx: Int, dy: Int) -> Text? {
  x = try Int.of(at.x + dx)
  y = try Int.of(at.y + dy)
  own = try grid.get(at)?.tile.kind.terrain
  other = try grid.get(Position { x, y })?.tile.kind.terrain
  if other == own or tile_set.joins(own, other) { none } else { other }
}
