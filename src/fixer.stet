// Decides which tile belongs in each cell.
part proofs/fixer

import ./grid { Cell, Grid, Neighborhood, Position, can_stand_in, only_terrain_matters, suits }
import ./rarity { is_mixed, rare_or_varied }
import ./scatter
import ./shapes { Shape, Side, edges }
import ./tiles { Tile, TileSet, are_distinct }
import ./variety

// `not_drawn` is the shape that the cell needs, if no picture of its kind fits. A `new_tile` is
// then only a stand-in.
data Verdict { new_tile: Frozen<Tile>? = none, not_drawn: Shape? = none }

pub data Outcome { grid: Grid, not_drawn: Map<Position, Shape> }

pub fn fix(tile_set: TileSet, grid: Grid) -> Outcome {
  // No cell appears or vanishes, or changes its terrain, its ground, its decoration or its pin.
  claim every at: Position { result.grid.has(at) == grid.has(at) }
  claim every at, cell in grid {
    result.grid[at].tile.kind == cell.tile.kind and result.grid[at].is_pinned == cell.is_pinned
  }

  // Pinned tiles and tiles that already fit are kept.
  claim every at, cell in grid {
    if cell.is_pinned or suits(tile_set, cell.tile, grid, at) { result.grid[at] == cell }
  }

  // Where no picture of its kind fits, so is a stand-in, and any tile if there's no stand-in.
  claim every at, cell in grid {
    if lacks_picture(tile_set, grid, at)
        and (can_stand_in(tile_set, cell.tile, grid, at) or lacks_stand_in(tile_set, grid, at)) {
      result.grid[at] == cell
    }
  }

  // Every cell that's listed ends up with a stand-in, if there is one.
  claim every at, _ in result.not_drawn {
    can_stand_in(tile_set, result.grid[at].tile, grid, at) or lacks_stand_in(tile_set, grid, at)
  }

  // Every cell that isn't pinned now fits the corrected level, or is listed.
  claim every at, cell in result.grid {
    cell.is_pinned or suits(tile_set, cell.tile, result.grid, at) or result.not_drawn.has(at)
  }

  // A cell is listed exactly when it needs a picture that doesn't exist.
  claim every at: Position {
    result.not_drawn.has(at)
      == (grid.get(at) is some(cell)
        and not cell.is_pinned
        and not suits(tile_set, cell.tile, grid, at)
        and lacks_picture(tile_set, grid, at))
  }

  // The shape that's listed is the one that the cell needs, so a picture drawn for it would suit.
  claim every at, shape in result.not_drawn {
    every tile: Tile { tile.fits(shape) == suits(tile_set, tile, result.grid, at) }
  }

  // An edge that names a terrain is never put against another, and is only left there if it's
  // pinned or listed.
  claim every at, cell in result.grid {
    not is_against_another(cell.tile, result.grid, at)
      or (cell == grid[at] and (cell.is_pinned or result.not_drawn.has(at)))
  }

  // Any new tile comes from the tile set.
  claim every at, cell in grid {
    result.grid[at] == cell or tile_set.of_kind(cell.tile.kind).has(result.grid[at].tile)
  }

  claim every at, cell in grid {
    result.grid[at] == cell or tile_set.has(result.grid[at].tile)
  }

  // No picture that suits the cell leaves fewer sides open than its new one. Nor does any stand-in,
  // if that's what it got.
  claim every at, cell in grid {
    result.grid[at] == cell or every tile in tile_set.of_kind(cell.tile.kind) {
      if suits(tile_set, tile, grid, at)
          or (result.not_drawn.has(at) and can_stand_in(tile_set, tile, grid, at)) {
        result.grid[at].tile.looseness() <= tile.looseness()
      }
    }
  }

  // The lemmas below rest on this: what becomes of a cell depends on its neighborhood alone.
  claim every at, _ in grid {
    is_as_judged(tile_set, grid, at, result.grid[at], result.not_drawn.get(at))
  }

  var fixed = copy grid, not_drawn = Map<Position, Shape>()
  for at, _ in grid {
    invariant every other: Position { fixed.has(other) == grid.has(other) }
    invariant every other, _ in not_drawn { grid.has(other) and not _rest.has(other) }
    invariant every other, cell in grid {
      if _rest.has(other) {
        fixed[other] == cell
      } else {
        is_as_judged(tile_set, grid, other, fixed[other], not_drawn.get(other))
      }
    }

    // This reads `grid` and never `fixed`, or one edit could ripple across the level.
    verdict = judge(Neighborhood.of(tile_set, grid, at))
    if verdict.new_tile is some(tile) { fixed[at] = Cell { tile, is_pinned: false } }
    if verdict.not_drawn is some(shape) { not_drawn[at] = shape }
  }

  // The claim on what's listed takes a long search without this step.
  prove every at, cell in grid {
    not_drawn.has(at)
      == (not cell.is_pinned
        and not suits(tile_set, cell.tile, grid, at)
        and lacks_picture(tile_set, grid, at))
  } by {
    listed_if_lacking(tile_set, grid, at, fixed[at], not_drawn.get(at))
  }

  proof only_terrain_matters(tile_set, grid, fixed)
  Outcome { grid: fixed, not_drawn }
}

proof fn listed_if_lacking(tile_set: TileSet, grid: Grid, at: Position, now: Cell, listed: Shape?) {
  require grid.has(at) and is_as_judged(tile_set, grid, at, now, listed)
  claim (listed is not none)
    == (not grid[at].is_pinned
      and not suits(tile_set, grid[at].tile, grid, at)
      and lacks_picture(tile_set, grid, at))
}

// Editing, adding or removing one cell affects only that cell and the eight around it.
pub proof fn an_edit_stays_local(
  tile_set: TileSet,
  before: Grid,
  after: Grid,
  edited: Position,
  far: Position,
) {
  require every at: Position { at == edited or before.get(at) == after.get(at) }
  require (far.x - edited.x).abs() > 1 or (far.y - edited.y).abs() > 1

  claim fix(tile_set, before).grid.get(far) == fix(tile_set, after).grid.get(far)
  claim fix(tile_set, before).not_drawn.get(far) == fix(tile_set, after).not_drawn.get(far)

  first = fix(tile_set, before)
  second = fix(tile_set, after)
  if before.has(far) {
    prove is_as_judged(tile_set, before, far, first.grid[far], first.not_drawn.get(far))
    prove is_as_judged(tile_set, after, far, second.grid[far], second.not_drawn.get(far))
    (was, now) = (Neighborhood.of(tile_set, before, far), Neighborhood.of(tile_set, after, far))
    prove was.cell == now.cell and was.around == now.around
    prove identical(was, now)
  }
}

// `again` is the fixed grid as a second run reads it, perhaps with its cells in another order.
pub proof fn a_second_run_changes_nothing(tile_set: TileSet, grid: Grid, again: Grid) {
  require again == fix(tile_set, grid).grid
  claim fix(tile_set, again).grid == again

  once = fix(tile_set, grid)
  twice = fix(tile_set, again)
  only_terrain_matters(tile_set, grid, again)
  only_terrain_matters(tile_set, once.grid, again)
  prove every at, _ in grid { twice.grid[at] == again[at] } by {
    prove again[at] == once.grid[at]
    if once.not_drawn.has(at) {
      prove lacks_picture(tile_set, again, at)
      prove can_stand_in(tile_set, again[at].tile, again, at) or lacks_stand_in(tile_set, again, at)
    }
  }
}

// Two rare pictures that one run chose over ordinary ones are never within three cells of each
// other, and neither is next to a cell that held a rare picture.
pub proof fn rare_pictures_keep_apart(tile_set: TileSet, grid: Grid, at: Position, near: Position) {
  spec distance = max((near.x - at.x).abs(), (near.y - at.y).abs())

  require 1 <= distance <= 3 and grid.has(at) and grid.has(near)
  require is_rare_by_choice(tile_set, grid, at, fix(tile_set, grid).grid[at])

  claim not is_rare_by_choice(tile_set, grid, near, fix(tile_set, grid).grid[near])
  claim distance > 1 or not grid[near].tile.is_rare

  outcome = fix(tile_set, grid)
  chosen_at_a_spot(tile_set, grid, at, outcome.grid[at], outcome.not_drawn.get(at))
  if is_rare_by_choice(tile_set, grid, near, outcome.grid[near]) {
    chosen_at_a_spot(tile_set, grid, near, outcome.grid[near], outcome.not_drawn.get(near))
    scatter.spots_keep_apart(at, near)
  }
}

// True if the cell now has a new rare picture, where an ordinary one would have done just as well.
spec fn is_rare_by_choice(tile_set: TileSet, grid: Grid, at: Position, now: Cell) -> Bool {
  was = grid.get(at) else return false
  now != was and now.tile.is_rare and any tile in tile_set.of_kind(was.tile.kind) {
    not tile.is_rare
      and tile.looseness() == now.tile.looseness()
      and (suits(tile_set, tile, grid, at)
        or (lacks_picture(tile_set, grid, at) and can_stand_in(tile_set, tile, grid, at)))
  }
}

// In a fresh sketch, two cells side by side that choose among the same pictures get different ones,
// given three along an edge, right to its ends, or five in the open. That goes for stand-ins too.
// Rare pictures only count where there's no ordinary one.
pub proof fn a_fresh_sketch_never_repeats(tile_set: TileSet, grid: Grid, at: Position, side: Side) {
  require side is :e | :s and grid.has(at) and grid.has(at.step(side))

  spec kind = grid[at].tile.kind
  spec shape = Neighborhood.of(tile_set, grid, at).shape
  spec next_shape = Neighborhood.of(tile_set, grid, at.step(side)).shape
  spec wanted = shape_wanted(tile_set.of_kind(kind), shape)
  spec next_wanted = shape_wanted(tile_set.of_kind(kind), next_shape)

  require every _, cell in grid {
    tile_set.has(cell.tile)
      and (cell.tile.kind != kind or (cell.tile.fit is none and not cell.is_pinned))
  }

  spec choices = usual(best_fits(tile_set.of_kind(kind), wanted))

  require grid[at.step(side)].tile.kind == kind
    and usual(best_fits(tile_set.of_kind(kind), next_wanted)) == choices
  require variety.are_enough(choices.size, shape, next_shape, side)

  claim fix(tile_set, grid).grid[at].tile.code != fix(tile_set, grid).grid[at.step(side)].tile.code

  next = at.step(side)
  outcome = fix(tile_set, grid)
  (first, second) = (Neighborhood.of(tile_set, grid, at), Neighborhood.of(tile_set, grid, next))

  // Each cell is judged by itself, and no picture that it could get is anywhere in the sketch.
  prove is_as_judged(tile_set, grid, at, outcome.grid[at], outcome.not_drawn.get(at))
  prove is_as_judged(tile_set, grid, next, outcome.grid[next], outcome.not_drawn.get(next))
  prove every tile in choices {
    every _, cell in grid { cell.tile.code != tile.code }
  }

  prove every tile in choices {
    not variety.is_beside(first, tile) and not variety.is_beside(second, tile)
  }

  (best, next_best) =
    (best_fits(tile_set.of_kind(kind), wanted), best_fits(tile_set.of_kind(kind), next_wanted))
  prove judge(first).new_tile == outcome.grid[at].tile
  prove judge(second).new_tile == outcome.grid[next].tile
  varied_but_at_a_spot(best, choices, first, outcome.grid[at].tile)
  varied_but_at_a_spot(next_best, choices, second, outcome.grid[next].tile)
  is_chosen = is_mixed(best) and outcome.grid[at].tile.is_rare
  is_next_chosen = is_mixed(next_best) and outcome.grid[next].tile.is_rare
  if is_chosen and is_next_chosen { scatter.spots_keep_apart(at, next) }
  if not is_chosen and not is_next_chosen {
    variety.neighbors_differ(choices, best, first, next_best, second, side)
  }

  prove outcome.grid[at].tile != outcome.grid[next].tile
}

// Along an edge, two new tiles side by side differ if they choose among the same four or more
// pictures without a `?`, whatever lies around them.
pub proof fn a_gap_never_repeats(tile_set: TileSet, grid: Grid, at: Position, side: Side) {
  spec next = at.step(side)

  require side is :e | :s and grid.has(at) and grid.has(next)
  require tile_set.has(grid[at].tile) and tile_set.has(grid[next].tile)
  require fix(tile_set, grid).grid[at] != grid[at] and fix(tile_set, grid).grid[next] != grid[next]

  spec pictures = tile_set.of_kind(grid[at].tile.kind)
  spec shape = Neighborhood.of(tile_set, grid, at).shape
  spec next_shape = Neighborhood.of(tile_set, grid, next).shape
  spec best = best_fits(pictures, shape_wanted(pictures, shape))

  require grid[next].tile.kind == grid[at].tile.kind
    and best_fits(pictures, shape_wanted(pictures, next_shape)) == best
  require usual(best).size >= 4 and every tile in best { tile.looseness() == 0 }
  require any edge in edges { shape.has(edge) }

  claim fix(tile_set, grid).grid[at].tile.code != fix(tile_set, grid).grid[next].tile.code

  outcome = fix(tile_set, grid)
  (first, second) = (Neighborhood.of(tile_set, grid, at), Neighborhood.of(tile_set, grid, next))
  new_neighbors_differ(best, first, second, side, outcome.grid[at].tile, outcome.grid[next].tile)
}

// Returns the ordinary pictures, or all of them if they're all rare.
spec fn usual(choices: [Frozen<Tile>]) -> [Frozen<Tile>] {
  claim every tile in result { choices.has(tile) }
  claim if are_distinct(choices) { are_distinct(result) }

  has_both = (any tile in choices { tile.is_rare }) and any tile in choices { not tile.is_rare }
  if has_both { choices.filter(tile => not tile.is_rare) } else { choices }
}

// Returns the shape that a cell's picture is chosen for, which is the plain one for a stand-in.
spec fn shape_wanted(pictures: [Frozen<Tile>], needed: Shape) -> Shape {
  if any tile in pictures { tile.fits(needed) } { needed } else { needed.plain() }
}

spec fn is_against_another(tile: Tile, grid: Grid, at: Position) -> Bool {
  any side: Side {
    tile.name_on(side) is some(name)
      and not (Int.of(at.x + side.dx) is some(x)
        and Int.of(at.y + side.dy) is some(y)
        and grid.get(Position { x, y })?.tile.kind.terrain == name)
  }
}

spec fn lacks_picture(tile_set: TileSet, grid: Grid, at: Position) -> Bool {
  grid.get(at) is some(cell)
    and every tile in tile_set.of_kind(cell.tile.kind) { not suits(tile_set, tile, grid, at) }
}

spec fn lacks_stand_in(tile_set: TileSet, grid: Grid, at: Position) -> Bool {
  grid.get(at) is some(cell) and every tile in tile_set.of_kind(cell.tile.kind) {
    not can_stand_in(tile_set, tile, grid, at)
  }
}

spec fn is_as_judged(
  tile_set: TileSet,
  grid: Grid,
  at: Position,
  now: Cell,
  listed: Shape?,
) -> Bool {
  if not (Neighborhood.of(tile_set, grid, at) returns _) { return false }
  place = Neighborhood.of(tile_set, grid, at)
  if not (judge(place) returns _) { return false }
  verdict = judge(place)
  listed == verdict.not_drawn
    and if verdict.new_tile is some(tile) {
      now.tile == tile and not now.is_pinned
    } else {
      now == place.cell
    }
}

fn judge(place: Neighborhood) -> Verdict {
  spec was = place.cell.tile
  spec pictures = place.tile_set.of_kind(was.kind)
  spec needed = place.shape
  spec is_settled = place.cell.is_pinned or was.fits(needed)
  spec is_drawn = any tile in pictures { tile.fits(needed) }

  // This is the shape that the cell's picture is chosen for.
  spec wanted = if is_drawn { needed } else { needed.plain() }
  claim (result.not_drawn is none) == (is_settled or is_drawn)
  claim result.not_drawn is none or result.not_drawn == needed
  claim (result.new_tile is none)
    == (is_settled or was.fits(wanted) or every tile in pictures { not tile.fits(wanted) })
  claim if result.new_tile is some(chosen) {
    pictures.has(chosen) and chosen.fits(wanted) and every tile in pictures {
      not tile.fits(wanted) or chosen.looseness() <= tile.looseness()
    }
  }

  shape = place.shape
  if place.cell.is_pinned or place.cell.tile.fits(shape) { return Verdict {} }
  if best_tile(place, shape) is some(tile) { return Verdict { new_tile: tile } }

  plain = shape.plain()
  stand_in = if shape.names.is_empty() or place.cell.tile.fits(plain) {
    none
  } else {
    best_tile(place, plain)
  }

  Verdict { new_tile: stand_in, not_drawn: shape }
}

fn best_tile(place: Neighborhood, shape: Shape) -> Frozen<Tile>? {
  choices = best_fits(place.tile_set.of_kind(place.cell.tile.kind), shape)
  if choices.is_empty() { none } else { rare_or_varied(choices, place) }
}

// A picture that fits loosely is only a fallback for one that was drawn for this very shape.
fn best_fits(tiles: [Frozen<Tile>], shape: Shape) -> List<Frozen<Tile>> {
  claim every tile in result { tiles.has(tile) and tile.fits(shape) }
  claim every chosen in result {
    every tile in tiles {
      not tile.fits(shape) or chosen.looseness() <= tile.looseness()
    }
  }

  claim every best in tiles {
    if best.fits(shape)
        and every tile in tiles { not tile.fits(shape) or best.looseness() <= tile.looseness() } {
      result.has(best)
    }
  }

  claim if are_distinct(tiles) { are_distinct(result) }
  claim if result.is_empty() {
    every tile in tiles { not tile.fits(shape) }
  }

  fitting = tiles.filter(tile => tile.fits(shape))
  best = fitting.min_by(tile => tile.looseness()) else return []
  fitting.filter(tile => tile.looseness() == best.looseness())
}
