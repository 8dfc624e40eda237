// All of a level's cells on one grid. It knows nothing of rooms, so a neighbor across a room's
// border is a neighbor like any other.
import arrays
import ./shapes { Shape, Side }
import ./tiles { Tile }

pub data Position { x: Int, y: Int }
pub data Cell { tile: Frozen<Tile>, is_pinned: Bool }
pub type Grid = Map<Position, Cell>

pub fn Position.step(self, side: Side) -> Position { Position { x: @x + side.dx, y: @y + side.dy } }

// All that a decision about a cell may look at. `around` has the tile on each Side, or none where
// the level ends.
pub data Neighborhood { at: Position, cell: Cell, around: [Frozen<Tile>?; 8] }

pub fn Neighborhood.of(grid: Grid, at: Position) -> Neighborhood {
  Neighborhood {
    at,
    cell: grid[at],
    around: arrays.map(Side.all, side => grid.get(at.step(side))?.tile),
  }
}

// Where the level ends, the cell's own terrain is taken to go on.
pub fn Neighborhood.shape(self) -> Shape {
  Shape.among(
    side => @around[Int(side)] is some(tile) and tile.kind.terrain != @cell.tile.kind.terrain
  )
}
