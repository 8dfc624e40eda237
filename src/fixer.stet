// Decides which tile belongs in each cell. `judge` does that for one cell, and `fix` for a level.
//
// The claims on `fix` say what one run does to a cell. Those that compare two runs or two cells are
// in these parts, each with its proof.
part proofs/runs, proofs/rare_pictures, proofs/repeats

import ./grid { Cell, Grid, Neighborhood, Position, can_stand_in, only_terrain_matters, suits }
import ./rarity { is_mixed, rare_or_varied }
import ./scatter
import ./shapes { Shape, Side, edges }
import ./tiles { Tile, TileSet, are_distinct }
import ./variety

// `not_drawn` is the shape that the cell needs, if no picture of its kind fits. A `new_tile` is
// then only a stand-in.
data Verdict { new_tile: Frozen<Tile>? = none, not_drawn: Shape? = none }

// Decides what becomes of one cell. It's kept if it's pinned or fits, and otherwise gets the
// closest picture that fits. If there's none, it's listed as not drawn, and may get a stand-in.
fn judge(place: Neighborhood) -> Verdict {
  spec was = place.cell.tile
  spec pictures = place.tile_set.of_kind(was.kind)
  spec needed = place.shape
  spec is_settled = place.cell.is_pinned or was.fits(needed)
  spec is_drawn = any tile in pictures { tile.fits(needed) }

  // This is the shape that the cell's picture is chosen for.
  spec wanted = if is_drawn { needed } else { needed.plain() }
  claim (result.not_drawn is none) == (is_settled or is_drawn)
  claim result.not_drawn is none or result.not_drawn == needed
  claim (result.new_tile is none)
    == (is_settled or was.fits(wanted) or every tile in pictures { not tile.fits(wanted) })
  claim if result.new_tile is some(chosen) {
    pictures.has(chosen) and chosen.fits(wanted) and every tile in pictures {
      not tile.fits(wanted) or chosen.looseness() <= tile.looseness()
    }
  }

  shape = place.shape
  if place.cell.is_pinned or place.cell.tile.fits(shape) { return Verdict {} }
  if best_tile(place, shape) is some(tile) { return Verdict { new_tile: tile } }

  plain = shape.plain()
  stand_in = if shape.names.is_empty() or place.cell.tile.fits(plain) {
    none
  } else {
    best_tile(place, plain)
  }

  Verdict { new_tile: stand_in, not_drawn: shape }
}

fn best_tile(place: Neighborhood, shape: Shape) -> Frozen<Tile>? {
  choices = best_fits(place.tile_set.of_kind(place.cell.tile.kind), shape)
  if choices.is_empty() { none } else { rare_or_varied(choices, place) }
}

// A picture that fits loosely is only a fallback for one that was drawn for this very shape.
fn best_fits(tiles: [Frozen<Tile>], shape: Shape) -> List<Frozen<Tile>> {
  claim every tile in result { tiles.has(tile) and tile.fits(shape) }
  claim every chosen in result {
    every tile in tiles {
      not tile.fits(shape) or chosen.looseness() <= tile.looseness()
    }
  }

  claim every best in tiles {
    if best.fits(shape)
        and every tile in tiles { not tile.fits(shape) or best.looseness() <= tile.looseness() } {
      result.has(best)
    }
  }

  claim if are_distinct(tiles) { are_distinct(result) }
  claim if result.is_empty() {
    every tile in tiles { not tile.fits(shape) }
  }

  fitting = tiles.filter(tile => tile.fits(shape))
  best = fitting.min_by(tile => tile.looseness()) else return []
  fitting.filter(tile => tile.looseness() == best.looseness())
}

pub data Outcome { grid: Grid, not_drawn: Map<Position, Shape> }

// Judges every cell of the grid, in one pass.
pub fn fix(tile_set: TileSet, grid: Grid) -> Outcome {
  // No cell appears or vanishes, or changes its terrain, its ground, its decoration or its pin.
  claim every at: Position { result.grid.has(at) == grid.has(at) }
  claim every at, cell in grid {
    result.grid[at].tile.kind == cell.tile.kind and result.grid[at].is_pinned == cell.is_pinned
  }

  // Pinned tiles and tiles that already fit are kept.
  claim every at, cell in grid {
    if cell.is_pinned or suits(tile_set, cell.tile, grid, at) { result.grid[at] == cell }
  }

  // Where no picture of its kind fits, so is a stand-in, and any tile if there's no stand-in.
  claim every at, cell in grid {
    if lacks_picture(tile_set, grid, at)
        and (can_stand_in(tile_set, cell.tile, grid, at) or lacks_stand_in(tile_set, grid, at)) {
      result.grid[at] == cell
    }
  }

  // Every cell that's listed ends up with a stand-in, if there is one.
  claim every at, _ in result.not_drawn {
    can_stand_in(tile_set, result.grid[at].tile, grid, at) or lacks_stand_in(tile_set, grid, at)
  }

  // Every cell that isn't pinned now fits the corrected level, or is listed.
  claim every at, cell in result.grid {
    cell.is_pinned or suits(tile_set, cell.tile, result.grid, at) or result.not_drawn.has(at)
  }

  // A cell is listed exactly when it needs a picture that doesn't exist.
  claim every at: Position {
    result.not_drawn.has(at)
      == (grid.get(at) is some(cell)
        and not cell.is_pinned
        and not suits(tile_set, cell.tile, grid, at)
        and lacks_picture(tile_set, grid, at))
  }

  // The shape that's listed is the one that the cell needs, so a picture drawn for it would suit.
  claim every at, shape in result.not_drawn {
    every tile: Tile { tile.fits(shape) == suits(tile_set, tile, result.grid, at) }
  }

  // An edge that names a terrain is never put against another, and is only left there if it's
  // pinned or listed.
  claim every at, cell in result.grid {
    not is_against_another(cell.tile, result.grid, at)
      or (cell == grid[at] and (cell.is_pinned or result.not_drawn.has(at)))
  }

  // Any new tile comes from the tile set.
  claim every at, cell in grid {
    result.grid[at] == cell or tile_set.of_kind(cell.tile.kind).has(result.grid[at].tile)
  }

  // No picture that suits the cell leaves fewer sides open than its new one. Nor does any stand-in,
  // if that's what it got.
  claim every at, cell in grid {
    result.grid[at] == cell or every tile in tile_set.of_kind(cell.tile.kind) {
      if suits(tile_set, tile, grid, at)
          or (result.not_drawn.has(at) and can_stand_in(tile_set, tile, grid, at)) {
        result.grid[at].tile.looseness() <= tile.looseness()
      }
    }
  }

  // The proofs in the parts rest on this: what becomes of a cell depends on its neighborhood alone.
  claim every at, _ in grid {
    is_as_judged(tile_set, grid, at, result.grid[at], result.not_drawn.get(at))
  }

  var fixed = copy grid, not_drawn = Map<Position, Shape>()
  for at, _ in grid {
    invariant every other: Position { fixed.has(other) == grid.has(other) }
    invariant every other, _ in not_drawn { grid.has(other) and not _rest.has(other) }
    invariant every other, cell in grid {
      if _rest.has(other) {
        fixed[other] == cell
      } else {
        is_as_judged(tile_set, grid, other, fixed[other], not_drawn.get(other))
      }
    }

    // This reads `grid` and never `fixed`, or one edit could ripple across the level.
    verdict = judge(Neighborhood.of(tile_set, grid, at))
    if verdict.new_tile is some(tile) { fixed[at] = Cell { tile, is_pinned: false } }
    if verdict.not_drawn is some(shape) { not_drawn[at] = shape }
  }

  // The claim on what's listed takes a long search without this step.
  prove every at, cell in grid {
    not_drawn.has(at)
      == (not cell.is_pinned
        and not suits(tile_set, cell.tile, grid, at)
        and lacks_picture(tile_set, grid, at))
  } by {
    listed_if_lacking(tile_set, grid, at, fixed[at], not_drawn.get(at))
  }

  proof only_terrain_matters(tile_set, grid, fixed)
  Outcome { grid: fixed, not_drawn }
}

// The rest of this file is only for the claims on `fix`.

spec fn is_against_another(tile: Tile, grid: Grid, at: Position) -> Bool {
  any side: Side {
    tile.name_on(side) is some(name)
      and not (Int.of(at.x + side.dx) is some(x)
        and Int.of(at.y + side.dy) is some(y)
        and grid.get(Position { x, y })?.tile.kind.terrain == name)
  }
}

spec fn lacks_picture(tile_set: TileSet, grid: Grid, at: Position) -> Bool {
  grid.get(at) is some(cell)
    and every tile in tile_set.of_kind(cell.tile.kind) { not suits(tile_set, tile, grid, at) }
}

spec fn lacks_stand_in(tile_set: TileSet, grid: Grid, at: Position) -> Bool {
  grid.get(at) is some(cell) and every tile in tile_set.of_kind(cell.tile.kind) {
    not can_stand_in(tile_set, tile, grid, at)
  }
}

spec fn is_as_judged(
  tile_set: TileSet,
  grid: Grid,
  at: Position,
  now: Cell,
  listed: Shape?,
) -> Bool {
  if not (Neighborhood.of(tile_set, grid, at) returns _) { return false }
  place = Neighborhood.of(tile_set, grid, at)
  if not (judge(place) returns _) { return false }
  verdict = judge(place)
  listed == verdict.not_drawn
    and if verdict.new_tile is some(tile) {
      now.tile == tile and not now.is_pinned
    } else {
      now == place.cell
    }
}

proof fn listed_if_lacking(tile_set: TileSet, grid: Grid, at: Position, now: Cell, listed: Shape?) {
  require grid.has(at) and is_as_judged(tile_set, grid, at, now, listed)
  claim (listed is not none)
    == (not grid[at].is_pinned
      and not suits(tile_set, grid[at].tile, grid, at)
      and lacks_picture(tile_set, grid, at))
}
