// Why rare pictures keep apart.
part of fixer

// Two rare pictures that one run chose over ordinary ones are never within three cells of each
// other, and neither is next to a cell that held a rare picture.
pub proof fn rare_pictures_keep_apart(tile_set: TileSet, grid: Grid, at: Position, near: Position) {
  spec distance = max((near.x - at.x).abs(), (near.y - at.y).abs())

  require 1 <= distance <= 3 and grid.has(at) and grid.has(near)
  require is_rare_by_choice(tile_set, grid, at, fix(tile_set, grid).grid[at])

  claim not is_rare_by_choice(tile_set, grid, near, fix(tile_set, grid).grid[near])
  claim distance > 1 or not grid[near].tile.is_rare

  outcome = fix(tile_set, grid)
  chosen_at_a_spot(tile_set, grid, at, outcome.grid[at], outcome.not_drawn.get(at))
  if is_rare_by_choice(tile_set, grid, near, outcome.grid[near]) {
    chosen_at_a_spot(tile_set, grid, near, outcome.grid[near], outcome.not_drawn.get(near))
    scatter.spots_keep_apart(at, near)
  }
}

// True if the cell now has a new rare picture, where an ordinary one would have done just as well.
spec fn is_rare_by_choice(tile_set: TileSet, grid: Grid, at: Position, now: Cell) -> Bool {
  was = grid.get(at) else return false
  now != was and now.tile.is_rare and any tile in tile_set.of_kind(was.tile.kind) {
    not tile.is_rare
      and tile.looseness() == now.tile.looseness()
      and (suits(tile_set, tile, grid, at)
        or (lacks_picture(tile_set, grid, at) and can_stand_in(tile_set, tile, grid, at)))
  }
}

proof fn chosen_at_a_spot(tile_set: TileSet, grid: Grid, at: Position, now: Cell, listed: Shape?) {
  require grid.has(at) and is_as_judged(tile_set, grid, at, now, listed)
  require is_rare_by_choice(tile_set, grid, at, now)
  claim scatter.is_spot(at) returns _ and scatter.is_spot(at)
  claim every near, cell in grid {
    max((near.x - at.x).abs(), (near.y - at.y).abs()) != 1 or not cell.tile.is_rare
  }

  place = Neighborhood.of(tile_set, grid, at)
  pictures = tile_set.of_kind(place.cell.tile.kind)
  choices = best_fits(pictures, shape_wanted(pictures, place.shape))
  prove now.tile == rare_or_varied(choices, place)
  prove is_mixed(choices)
}
