// All of a level's cells on one grid. It knows nothing of rooms, so a neighbor across a room's
// border is a neighbor like any other.
import random
import ./shapes { Border, Shape, Side }
import ./tiles { Tile, TileSet }

pub data Position { x: Int, y: Int }
pub data Cell { tile: Frozen<Tile>, is_pinned: Bool }
pub type Grid = Map<Position, Cell>

pub fn Position.step(self, side: Side) -> Position { Position { x: @x + side.dx, y: @y + side.dy } }

// Each position has a die for each purpose, so that one roll says nothing about another. Putting
// these in another order would change the pictures that levels get.
pub type Die = picture | turn | rare_picture | detour

// Returns a number below `count`, which is the same on every run.
pub fn Position.roll(self, die: Die, count: Int) -> Int {
  var rng = random.stream(i128(@x) * (1 << 32) + @y, Int(die))
  rng.below(count)
}

// All that a decision about a cell may look at. `around` has the cell on each Side, or none where
// the level ends, and `shape` is what the cell needs among them.
pub data Neighborhood {
  tile_set: read TileSet,
  at: Position,
  cell: Cell,
  around: [Cell?; 8],
  shape: Shape,
}

pub fn Neighborhood.of(tile_set: TileSet, grid: Grid, at: Position) -> Neighborhood {
  from tile_set
  claim every tile: Tile { tile.fits(result.shape) == suits(tile_set, tile, grid, at) }
  claim every tile: Tile {
    tile.fits(result.shape.plain()) == can_stand_in(tile_set, tile, grid, at)
  }

  around = [
    cell_beside(grid, at, :n),
    cell_beside(grid, at, :e),
    cell_beside(grid, at, :s),
    cell_beside(grid, at, :w),
    cell_beside(grid, at, :ne),
    cell_beside(grid, at, :se),
    cell_beside(grid, at, :sw),
    cell_beside(grid, at, :nw),
  ]

  cell = grid[at]
  var shape = Shape.among(side => cell.borders_on(around[Int(side)], tile_set))
  if tile_set.has_names() {
    shape = shape.with_names(side => cell.name_for(around[Int(side)], tile_set))
  }

  Neighborhood { tile_set, at, cell, around, shape }
}

fn cell_beside(grid: Grid, at: Position, side: Side) -> Cell? { grid.get(at.step(side)) }

// Where the level ends, the cell's own terrain is taken to go on.
pub fn Cell.borders_on(self, neighbor: Cell?, tile_set: TileSet) -> Bool {
  other = neighbor else return false
  (own, faced) = (@tile.kind.terrain[..], other.tile.kind.terrain[..])
  faced != own and not tile_set.joins(own, faced)
}

// Returns the neighbor's terrain, if this cell needs a side that names it.
pub fn Cell.name_for(self, neighbor: Cell?, tile_set: TileSet) -> Text? {
  faced = (try neighbor).tile.kind.terrain
  if tile_set.has_side_naming(@tile.kind.terrain, faced) { faced } else { none }
}

// Returns the cell at this offset from the middle, or none if the level ends or it's out of sight.
pub fn Neighborhood.cell_at(self, dx: Int, dy: Int) -> Cell? {
  if dx == 0 and dy == 0 { return @cell }
  @around[try Side.all.find_where(side => side.dx == dx and side.dy == dy)]
}

// For claims, this says what it means for a tile to fit at a position, straight from the grid.
pub spec fn suits(tile_set: TileSet, tile: Tile, grid: Grid, at: Position) -> Bool {
  own = grid.get(at)?.tile.kind.terrain else return false
  fit = tile.fit else return false
  every side: Side {
    faced = terrain_faced(tile_set, grid, at, side)
    needs_name = faced is some(other) and tile_set.has_side_naming(own, other)
    agrees(fit.border(side), faced is not none)
      and if fit.names.on(side) is some(name) {
        needs_name and faced == name
      } else {
        not needs_name or fit.border(side) == :either
      }
  }
}

// True if the tile names no terrain, and would fit if plain sides fitted against everything.
pub spec fn can_stand_in(tile_set: TileSet, tile: Tile, grid: Grid, at: Position) -> Bool {
  fit = tile.fit else return false
  grid.has(at) and every side: Side {
    fit.names.on(side) is none
      and agrees(fit.border(side), terrain_faced(tile_set, grid, at, side) is not none)
  }
}

// This is why one pass is enough: replacing a neighbor's picture can't make a tile stop fitting.
pub proof fn only_terrain_matters(tile_set: TileSet, first: Grid, second: Grid) {
  require every at: Position {
    first.get(at)?.tile.kind.terrain == second.get(at)?.tile.kind.terrain
  }

  claim every at: Position {
    every tile: Tile {
      suits(tile_set, tile, first, at) == suits(tile_set, tile, second, at)
        and can_stand_in(tile_set, tile, first, at) == can_stand_in(tile_set, tile, second, at)
    }
  }
}

spec fn agrees(border: Border, is_needed: Bool) -> Bool {
  border != if is_needed { :absent } else { :drawn }
}

// Returns the terrain across a cell's edge or inner corner, or none if this side has neither.
spec fn terrain_faced(tile_set: TileSet, grid: Grid, at: Position, side: Side) -> Text? {
  is_covered = side.dx != 0
    and side.dy != 0
    and (foreign_terrain(tile_set, grid, at, side.dx, 0) is not none
      or foreign_terrain(tile_set, grid, at, 0, side.dy) is not none)
  if is_covered { none } else { foreign_terrain(tile_set, grid, at, side.dx, side.dy) }
}

spec fn foreign_terrain(tile_set: TileSet, grid: Grid, at: Position, dx: Int, dy: Int) -> Text? {
  x = try Int.of(at.x + dx)
  y = try Int.of(at.y + dy)
  own = try grid.get(at)?.tile.kind.terrain
  other = try grid.get(Position { x, y })?.tile.kind.terrain
  if other == own or tile_set.joins(own, other) { none } else { other }
}
