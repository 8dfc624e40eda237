// Why two new tiles side by side differ, in a fresh sketch or in a shore's gap. This carries the
// lemmas of proofs/variety.stet over to a whole level, where some pictures may be rare.
part of fixer

// In a fresh sketch, two cells side by side that choose among the same pictures get different ones,
// given three along an edge, right to its ends, or five in the open. That goes for stand-ins too.
// Rare pictures only count where there's no ordinary one.
pub proof fn a_fresh_sketch_never_repeats(tile_set: TileSet, grid: Grid, at: Position, side: Side) {
  require side is :e | :s and grid.has(at) and grid.has(at.step(side))

  spec kind = grid[at].tile.kind
  spec shape = Neighborhood.of(tile_set, grid, at).shape
  spec next_shape = Neighborhood.of(tile_set, grid, at.step(side)).shape
  spec wanted = shape_wanted(tile_set.of_kind(kind), shape)
  spec next_wanted = shape_wanted(tile_set.of_kind(kind), next_shape)

  require every _, cell in grid {
    tile_set.has(cell.tile)
      and (cell.tile.kind != kind or (cell.tile.fit is none and not cell.is_pinned))
  }

  spec choices = usual(best_fits(tile_set.of_kind(kind), wanted))

  require grid[at.step(side)].tile.kind == kind
    and usual(best_fits(tile_set.of_kind(kind), next_wanted)) == choices
  require variety.are_enough(choices.size, shape, next_shape, side)

  claim fix(tile_set, grid).grid[at].tile.code != fix(tile_set, grid).grid[at.step(side)].tile.code

  next = at.step(side)
  outcome = fix(tile_set, grid)
  (first, second) = (Neighborhood.of(tile_set, grid, at), Neighborhood.of(tile_set, grid, next))

  // Each cell is judged by itself, and no picture that it could get is anywhere in the sketch.
  prove is_as_judged(tile_set, grid, at, outcome.grid[at], outcome.not_drawn.get(at))
  prove is_as_judged(tile_set, grid, next, outcome.grid[next], outcome.not_drawn.get(next))
  prove every tile in choices {
    every _, cell in grid { cell.tile.code != tile.code }
  }

  prove every tile in choices {
    not variety.is_beside(first, tile) and not variety.is_beside(second, tile)
  }

  (best, next_best) =
    (best_fits(tile_set.of_kind(kind), wanted), best_fits(tile_set.of_kind(kind), next_wanted))
  prove judge(first).new_tile == outcome.grid[at].tile
  prove judge(second).new_tile == outcome.grid[next].tile
  varied_but_at_a_spot(best, choices, first, outcome.grid[at].tile)
  varied_but_at_a_spot(next_best, choices, second, outcome.grid[next].tile)
  is_chosen = is_mixed(best) and outcome.grid[at].tile.is_rare
  is_next_chosen = is_mixed(next_best) and outcome.grid[next].tile.is_rare
  if is_chosen and is_next_chosen { scatter.spots_keep_apart(at, next) }
  if not is_chosen and not is_next_chosen {
    variety.neighbors_differ(choices, best, first, next_best, second, side)
  }

  prove outcome.grid[at].tile != outcome.grid[next].tile
}

// Along an edge, two new tiles side by side differ if they choose among the same four or more
// pictures without a `?`, whatever lies around them.
pub proof fn a_gap_never_repeats(tile_set: TileSet, grid: Grid, at: Position, side: Side) {
  spec next = at.step(side)

  require side is :e | :s and grid.has(at) and grid.has(next)
  require tile_set.has(grid[at].tile) and tile_set.has(grid[next].tile)
  require fix(tile_set, grid).grid[at] != grid[at] and fix(tile_set, grid).grid[next] != grid[next]

  spec pictures = tile_set.of_kind(grid[at].tile.kind)
  spec shape = Neighborhood.of(tile_set, grid, at).shape
  spec next_shape = Neighborhood.of(tile_set, grid, next).shape
  spec best = best_fits(pictures, shape_wanted(pictures, shape))

  require grid[next].tile.kind == grid[at].tile.kind
    and best_fits(pictures, shape_wanted(pictures, next_shape)) == best
  require usual(best).size >= 4 and every tile in best { tile.looseness() == 0 }
  require any edge in edges { shape.has(edge) }

  claim fix(tile_set, grid).grid[at].tile.code != fix(tile_set, grid).grid[next].tile.code

  outcome = fix(tile_set, grid)
  (first, second) = (Neighborhood.of(tile_set, grid, at), Neighborhood.of(tile_set, grid, next))
  new_neighbors_differ(best, first, second, side, outcome.grid[at].tile, outcome.grid[next].tile)
}

// Returns the ordinary pictures, or all of them if they're all rare.
spec fn usual(choices: [Frozen<Tile>]) -> [Frozen<Tile>] {
  claim every tile in result { choices.has(tile) }
  claim if are_distinct(choices) { are_distinct(result) }

  has_both = (any tile in choices { tile.is_rare }) and any tile in choices { not tile.is_rare }
  if has_both { choices.filter(tile => not tile.is_rare) } else { choices }
}

// Returns the shape that a cell's picture is chosen for, which is the plain one for a stand-in.
spec fn shape_wanted(pictures: [Frozen<Tile>], needed: Shape) -> Shape {
  if any tile in pictures { tile.fits(needed) } { needed } else { needed.plain() }
}

proof fn varied_but_at_a_spot(
  best: [Frozen<Tile>],
  choices: [Frozen<Tile>],
  place: Neighborhood,
  chosen: Frozen<Tile>,
) {
  spec pictures = place.tile_set.of_kind(place.cell.tile.kind)

  require usual(best) == choices
  require judge(place) returns _ and judge(place).new_tile == chosen
  require best == best_fits(pictures, shape_wanted(pictures, place.shape))

  claim if is_mixed(best) and chosen.is_rare {
    scatter.is_spot(place.at) returns _
      and scatter.is_spot(place.at)
      and every tile in choices { not tile.is_rare }
  } else {
    variety.choose(choices, best, place) returns _
      and chosen == variety.choose(choices, best, place)
      and choices.has(chosen)
  }
}

// True if the cell gets `chosen` from among `best`, which are the closest pictures for it.
spec fn gets(place: Neighborhood, chosen: Frozen<Tile>, best: [Frozen<Tile>]) -> Bool {
  pictures = place.tile_set.of_kind(place.cell.tile.kind)
  place.tile_set.has(place.cell.tile)
    and (judge(place) returns _)
    and judge(place).new_tile == chosen
    and best == best_fits(pictures, shape_wanted(pictures, place.shape))
}

proof fn is_about_to_get(place: Neighborhood, chosen: Frozen<Tile>, best: [Frozen<Tile>]) {
  require gets(place, chosen, best) and every tile in best { tile.looseness() == 0 }
  claim not place.cell.is_pinned and are_distinct(best) and place.tile_set.has(chosen)
  claim every tile in best { tile.code != place.cell.tile.code }
  claim every tile in best { variety.is_exact(tile, place.shape) }

  wanted = shape_wanted(place.tile_set.of_kind(place.cell.tile.kind), place.shape)
  prove every tile in best { variety.is_exact(tile, place.shape) } by { fits_exactly(tile, wanted) }
}

proof fn fits_exactly(tile: Tile, shape: Shape) {
  require tile.fits(shape) and tile.looseness() == 0
  claim variety.is_exact(tile, shape)
}

proof fn new_neighbors_differ(
  best: [Frozen<Tile>],
  first: Neighborhood,
  second: Neighborhood,
  side: Side,
  chosen: Frozen<Tile>,
  next_chosen: Frozen<Tile>,
) {
  spec back = if side == :e { Side.w } else { Side.n }

  require side is :e | :s and second.at == first.at.step(side)
  require identical(first.tile_set, second.tile_set)
    and first.cell.tile.kind == second.cell.tile.kind
  require first.around[Int(side)] == second.cell and not first.shape.has(side)
  require second.around[Int(back)] == first.cell and not second.shape.has(back)
  require gets(first, chosen, best) and gets(second, next_chosen, best)
  require usual(best).size >= 4 and every tile in best { tile.looseness() == 0 }
  require any edge in edges { first.shape.has(edge) }

  claim chosen.code != next_chosen.code

  choices = usual(best)
  is_about_to_get(first, chosen, best)
  is_about_to_get(second, next_chosen, best)
  varied_but_at_a_spot(best, choices, first, chosen)
  varied_but_at_a_spot(best, choices, second, next_chosen)
  is_chosen = is_mixed(best) and chosen.is_rare
  is_next_chosen = is_mixed(best) and next_chosen.is_rare
  if is_chosen and is_next_chosen { scatter.spots_keep_apart(first.at, second.at) }
  if not is_chosen and not is_next_chosen {
    prove variety.is_exact(choices[0], first.shape) and variety.is_exact(choices[0], second.shape)
    prove every each_side: Side { first.shape.has(each_side) == second.shape.has(each_side) }
    variety.gap_neighbors_differ(choices, best, first, second, side)
  }
}
