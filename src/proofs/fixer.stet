// Why rare pictures keep apart, and leave the rules on repeats as they were.
part of fixer

proof fn chosen_at_a_spot(tile_set: TileSet, grid: Grid, at: Position, now: Cell, listed: Shape?) {
  require grid.has(at) and is_as_judged(tile_set, grid, at, now, listed)
  require is_rare_by_choice(tile_set, grid, at, now)
  claim scatter.is_spot(at) returns _ and scatter.is_spot(at)
  claim every near, cell in grid {
    max((near.x - at.x).abs(), (near.y - at.y).abs()) != 1 or not cell.tile.is_rare
  }

  place = Neighborhood.of(tile_set, grid, at)
  pictures = tile_set.of_kind(place.cell.tile.kind)
  choices = best_fits(pictures, shape_wanted(pictures, place.shape))
  prove now.tile == rare_or_varied(choices, place)
  prove is_mixed(choices)
}

proof fn varied_but_at_a_spot(
  best: [Frozen<Tile>],
  choices: [Frozen<Tile>],
  place: Neighborhood,
  chosen: Frozen<Tile>,
) {
  spec pictures = place.tile_set.of_kind(place.cell.tile.kind)

  require usual(best) == choices
  require judge(place) returns _ and judge(place).new_tile == chosen
  require best == best_fits(pictures, shape_wanted(pictures, place.shape))

  claim if is_mixed(best) and chosen.is_rare {
    scatter.is_spot(place.at) returns _
      and scatter.is_spot(place.at)
      and every tile in choices { not tile.is_rare }
  } else {
    variety.choose(choices, best, place) returns _
      and chosen == variety.choose(choices, best, place)
      and choices.has(chosen)
  }
}

// True if the cell gets `chosen` from among `best`, which are the closest pictures for it.
spec fn gets(place: Neighborhood, chosen: Frozen<Tile>, best: [Frozen<Tile>]) -> Bool {
  pictures = place.tile_set.of_kind(place.cell.tile.kind)
  place.tile_set.has(place.cell.tile)
    and (judge(place) returns _)
    and judge(place).new_tile == chosen
    and best == best_fits(pictures, shape_wanted(pictures, place.shape))
}

proof fn is_about_to_get(place: Neighborhood, chosen: Frozen<Tile>, best: [Frozen<Tile>]) {
  require gets(place, chosen, best) and every tile in best { tile.looseness() == 0 }
  claim not place.cell.is_pinned and are_distinct(best) and place.tile_set.has(chosen)
  claim every tile in best { tile.code != place.cell.tile.code }
  claim every tile in best { variety.is_exact(tile, place.shape) }

  wanted = shape_wanted(place.tile_set.of_kind(place.cell.tile.kind), place.shape)
  prove every tile in best { variety.is_exact(tile, place.shape) } by { fits_exactly(tile, wanted) }
}

proof fn fits_exactly(tile: Tile, shape: Shape) {
  require tile.fits(shape) and tile.looseness() == 0
  claim variety.is_exact(tile, shape)
}

proof fn new_neighbors_differ(
  best: [Frozen<Tile>],
  first: Neighborhood,
  second: Neighborhood,
  side: Side,
  chosen: Frozen<Tile>,
  next_chosen: Frozen<Tile>,
) {
  spec back = if side == :e { Side.w } else { Side.n }

  require side is :e | :s and second.at == first.at.step(side)
  require identical(first.tile_set, second.tile_set)
    and first.cell.tile.kind == second.cell.tile.kind
  require first.around[Int(side)] == second.cell and not first.shape.has(side)
  require second.around[Int(back)] == first.cell and not second.shape.has(back)
  require gets(first, chosen, best) and gets(second, next_chosen, best)
  require usual(best).size >= 4 and every tile in best { tile.looseness() == 0 }
  require any edge in edges { first.shape.has(edge) }

  claim chosen.code != next_chosen.code

  choices = usual(best)
  is_about_to_get(first, chosen, best)
  is_about_to_get(second, next_chosen, best)
  varied_but_at_a_spot(best, choices, first, chosen)
  varied_but_at_a_spot(best, choices, second, next_chosen)
  is_chosen = is_mixed(best) and chosen.is_rare
  is_next_chosen = is_mixed(best) and next_chosen.is_rare
  if is_chosen and is_next_chosen { scatter.spots_keep_apart(first.at, second.at) }
  if not is_chosen and not is_next_chosen {
    prove variety.is_exact(choices[0], first.shape) and variety.is_exact(choices[0], second.shape)
    prove every each_side: Side { first.shape.has(each_side) == second.shape.has(each_side) }
    variety.gap_neighbors_differ(choices, best, first, second, side)
  }
}
