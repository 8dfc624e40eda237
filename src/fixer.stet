// Decides which tile belongs in each cell.
import ./grid { Cell, Grid, Neighborhood, Position, suits }
import ./shapes { Shape }
import ./tiles { Tile, TileSet }
import ./variety

// `not_drawn` means that the tile doesn't fit, and stays because no picture of its kind does.
type Verdict = keep | replace(Frozen<Tile>) | not_drawn(Shape)

pub data Outcome { grid: Grid, not_drawn: Map<Position, Shape> }

pub fn fix(tile_set: TileSet, grid: Grid) -> Outcome {
  // No cell appears or vanishes, or changes its terrain, its ground, its decoration or its pin.
  claim every at: Position { result.grid.has(at) == grid.has(at) }
  claim every at, cell in grid {
    result.grid[at].tile.kind == cell.tile.kind and result.grid[at].is_pinned == cell.is_pinned
  }

  // Pinned tiles and tiles that already fit are kept.
  claim every at, cell in grid {
    if cell.is_pinned or suits(cell.tile, grid, at) { result.grid[at] == cell }
  }

  // Every other cell now fits the corrected level, or is listed.
  claim every at, cell in result.grid {
    cell.is_pinned or suits(cell.tile, result.grid, at) or result.not_drawn.has(at)
  }

  // A cell is listed only if it needs a picture that doesn't exist, and then it's left alone.
  claim every at, _ in result.not_drawn {
    grid.get(at) is some(cell)
      and result.grid[at] == cell
      and not cell.is_pinned
      and not suits(cell.tile, grid, at)
      and every tile in tile_set.of_kind(cell.tile.kind) { not suits(tile, grid, at) }
  }

  var fixed = copy grid, not_drawn = Map<Position, Shape>()
  for at, _ in grid {
    invariant every other: Position { fixed.has(other) == grid.has(other) }
    invariant every other, _ in not_drawn { grid.has(other) and not _rest.has(other) }
    invariant every other, cell in grid {
      if _rest.has(other) {
        fixed[other] == cell
      } else {
        is_settled(tile_set, grid, other, fixed[other], not_drawn.has(other))
      }
    }

    // This reads `grid` and never `fixed`, or one edit could ripple across the level.
    match judge(tile_set, Neighborhood.of(grid, at)) {
      :keep => {}
      :replace(tile) => fixed[at] = Cell { tile, is_pinned: false }
      :not_drawn(shape) => not_drawn[at] = shape
    }
  }

  Outcome { grid: fixed, not_drawn }
}

spec fn is_settled(
  tile_set: TileSet,
  grid: Grid,
  at: Position,
  now: Cell,
  is_listed: Bool,
) -> Bool {
  was = grid.get(at) else return false
  if was.is_pinned or suits(was.tile, grid, at) { return now == was and not is_listed }
  if is_listed {
    return now == was
      and every tile in tile_set.of_kind(was.tile.kind) { not suits(tile, grid, at) }
  }

  now.tile.kind == was.tile.kind and not now.is_pinned and suits(now.tile, grid, at)
}

fn judge(tile_set: TileSet, place: Neighborhood) -> Verdict {
  spec was = place.cell.tile
  claim (result is :keep) == (place.cell.is_pinned or was.fits(place.shape()))
  claim if result is :replace(tile) { tile.kind == was.kind and tile.fits(place.shape()) }
  claim if result is :not_drawn(_) {
    every tile in tile_set.of_kind(was.kind) { not tile.fits(place.shape()) }
  }

  shape = place.shape()
  if place.cell.is_pinned or place.cell.tile.fits(shape) { return :keep }

  choices = best_fits(tile_set.of_kind(place.cell.tile.kind), shape)
  if choices.is_empty() { :not_drawn(shape) } else { :replace(variety.choose(choices, place)) }
}

// A picture that fits loosely is only a fallback for one that was drawn for this very shape.
fn best_fits(tiles: [Frozen<Tile>], shape: Shape) -> List<Frozen<Tile>> {
  claim every tile in result { tiles.has(tile) and tile.fits(shape) }
  claim if result.is_empty() {
    every tile in tiles { not tile.fits(shape) }
  }

  fitting = tiles.filter(tile => tile.fits(shape))
  best = fitting.min_by(tile => tile.looseness()) else return []
  fitting.filter(tile => tile.looseness() == best.looseness())
}
