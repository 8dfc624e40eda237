// Why rare pictures keep apart, and leave the rules on repeats as they were.
part of fixer

proof fn chosen_at_a_spot(tile_set: TileSet, grid: Grid, at: Position, now: Cell, listed: Shape?) {
  require grid.has(at) and is_as_judged(tile_set, grid, at, now, listed)
  require is_rare_by_choice(tile_set, grid, at, now)
  claim scatter.is_spot(at) returns _ and scatter.is_spot(at)
  claim every near, cell in grid {
    max((near.x - at.x).abs(), (near.y - at.y).abs()) != 1 or not cell.tile.is_rare
  }

  place = Neighborhood.of(tile_set, grid, at)
  pictures = tile_set.of_kind(place.cell.tile.kind)
  choices = best_fits(pictures, shape_wanted(pictures, place.shape))
  prove now.tile == choose(choices, place)
  prove is_mixed(choices)
}

proof fn varied_but_at_a_spot(
  best: [Frozen<Tile>],
  choices: [Frozen<Tile>],
  place: Neighborhood,
  chosen: Frozen<Tile>,
) {
  spec pictures = place.tile_set.of_kind(place.cell.tile.kind)

  require usual(best) == choices
  require judge(place) returns _ and judge(place).new_tile == chosen
  require best == best_fits(pictures, shape_wanted(pictures, place.shape))

  claim if is_mixed(best) and chosen.is_rare {
    scatter.is_spot(place.at) returns _
      and scatter.is_spot(place.at)
      and every tile in choices { not tile.is_rare }
  } else {
    variety.choose(choices, best, place) returns _
      and chosen == variety.choose(choices, best, place)
      and choices.has(chosen)
  }
}
