// All of a level's cells on one grid. It knows nothing of rooms, so a neighbor across a room's
// border is a neighbor like any other.
import ./shapes { Border, Shape, Side }
import ./tiles { Tile, TileSet }

pub data Position { x: Int, y: Int }
pub data Cell { tile: Frozen<Tile>, is_pinned: Bool }
pub type Grid = Map<Position, Cell>

pub fn Position.step(self, side: Side) -> Position { Position { x: @x + side.dx, y: @y + side.dy } }

// All that a decision about a cell may look at. `around` has the cell on each Side, or none where
// the level ends.
pub data Neighborhood { tile_set: read TileSet, at: Position, cell: Cell, around: [Cell?; 8] }

pub fn Neighborhood.of(tile_set: TileSet, grid: Grid, at: Position) -> Neighborhood {
  from tile_set
  claim every tile: Tile { tile.fits(result.shape()) == suits(tile_set, tile, grid, at) }

  around = [
    cell_beside(grid, at, :n),
    cell_beside(grid, at, :e),
    cell_beside(grid, at, :s),
    cell_beside(grid, at, :w),
    cell_beside(grid, at, :ne),
    cell_beside(grid, at, :se),
    cell_beside(grid, at, :sw),
    cell_beside(grid, at, :nw),
  ]

  Neighborhood { tile_set, at, cell: grid[at], around }
}

fn cell_beside(grid: Grid, at: Position, side: Side) -> Cell? { grid.get(at.step(side)) }

// Where the level ends, the cell's own terrain is taken to go on.
pub fn Neighborhood.shape(self) -> Shape {
  Shape.among(side => @around[Int(side)] is some(other) and @cell.borders_on(other, @tile_set))
}

fn Cell.borders_on(self, other: Cell, tile_set: TileSet) -> Bool {
  (own, faced) = (@tile.kind.terrain[..], other.tile.kind.terrain[..])
  faced != own and not tile_set.joins(own, faced)
}

// Whether the neighbor to the north, east, south or west may keep its tile. Three of its own
// neighbors can't be seen from here, so this tries all eight ways for them to be foreign or not.
pub fn Neighborhood.may_keep(self, side: Side) -> Bool {
  require side is :n | :e | :s | :w
  claim never panics
  claim terminates

  neighbor = @around[Int(side)] else return false
  if neighbor.is_pinned { return true }
  for unseen in 0..8 {
    shape = Shape.among(onward => {
      (dx, dy) = (side.dx + onward.dx, side.dy + onward.dy)
      if dx.abs() == 2 { return ((unseen >> (dy + 1)) & 1) == 1 }
      if dy.abs() == 2 { return ((unseen >> (dx + 1)) & 1) == 1 }
      @cell_at(dx, dy) is some(other) and neighbor.borders_on(other, @tile_set)
    })

    if neighbor.tile.fits(shape) { return true }
  }

  false
}

fn Neighborhood.cell_at(self, dx: Int, dy: Int) -> Cell? {
  if dx == 0 and dy == 0 { return @cell }
  @around[try Side.all.find_where(side => side.dx == dx and side.dy == dy)]
}

// For claims, this says what it means for a tile to fit at a position, straight from the grid.
pub spec fn suits(tile_set: TileSet, tile: Tile, grid: Grid, at: Position) -> Bool {
  n = is_foreign(tile_set, grid, at, 0, -1)
  e = is_foreign(tile_set, grid, at, 1, 0)
  s = is_foreign(tile_set, grid, at, 0, 1)
  w = is_foreign(tile_set, grid, at, -1, 0)
  tile.fit is some(fit)
    and agrees(fit.border(:n), n)
    and agrees(fit.border(:e), e)
    and agrees(fit.border(:s), s)
    and agrees(fit.border(:w), w)
    and agrees(fit.border(:ne), not n and not e and is_foreign(tile_set, grid, at, 1, -1))
    and agrees(fit.border(:se), not s and not e and is_foreign(tile_set, grid, at, 1, 1))
    and agrees(fit.border(:sw), not s and not w and is_foreign(tile_set, grid, at, -1, 1))
    and agrees(fit.border(:nw), not n and not w and is_foreign(tile_set, grid, at, -1, -1))
}

// This is why one pass is enough: replacing a neighbor's picture can't make a tile stop fitting.
pub proof fn only_terrain_matters(tile_set: TileSet, first: Grid, second: Grid) {
  require every at: Position {
    first.get(at)?.tile.kind.terrain == second.get(at)?.tile.kind.terrain
  }

  claim every at: Position {
    every tile: Tile {
      suits(tile_set, tile, first, at) == suits(tile_set, tile, second, at)
    }
  }
}

spec fn agrees(border: Border, is_needed: Bool) -> Bool {
  border != if is_needed { :absent } else { :drawn }
}

spec fn is_foreign(tile_set: TileSet, grid: Grid, at: Position, dx: Int, dy: Int) -> Bool {
  x = Int.of(at.x + dx) else return false
  y = Int.of(at.y + dy) else return false
  grid.get(at) is some(cell)
    and grid.get(Position { x, y }) is some(other)
    and other.tile.kind.terrain != cell.tile.kind.terrain
    and not tile_set.joins(cell.tile.kind.terrain, other.tile.kind.terrain)
}
