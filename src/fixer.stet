// Decides which tile belongs in each cell.
import ./grid { Cell, Grid, Neighborhood, Position }
import ./shapes { Shape }
import ./tiles { Tile, TileSet }
import ./variety

// `not_drawn` means that the tile doesn't fit, and stays because no picture of its kind does.
type Verdict = keep | replace(Frozen<Tile>) | not_drawn(Shape)

pub data Outcome { grid: Grid, not_drawn: Map<Position, Shape> }

pub fn fix(tile_set: TileSet, grid: Grid) -> Outcome {
  var fixed = copy grid, not_drawn = Map<Position, Shape>()
  for at, _ in grid {
    // This reads `grid` and never `fixed`, or one edit could ripple across the level.
    match judge(tile_set, Neighborhood.of(grid, at)) {
      :keep => {}
      :replace(tile) => fixed[at] = Cell { tile, is_pinned: false }
      :not_drawn(shape) => not_drawn[at] = shape
    }
  }

  Outcome { grid: fixed, not_drawn }
}

fn judge(tile_set: TileSet, place: Neighborhood) -> Verdict {
  shape = place.shape()
  if place.cell.is_pinned or place.cell.tile.fits(shape) { return :keep }

  choices = best_fits(tile_set.of_kind(place.cell.tile.kind), shape)
  if choices.is_empty() { :not_drawn(shape) } else { :replace(variety.choose(choices, place)) }
}

// A picture that fits loosely is only a fallback for one that was drawn for this very shape.
fn best_fits(tiles: [Frozen<Tile>], shape: Shape) -> List<Frozen<Tile>> {
  fitting = tiles.filter(tile => tile.fits(shape))
  best = fitting.min_by(tile => tile.looseness()) else return []
  fitting.filter(tile => tile.looseness() == best.looseness())
}
