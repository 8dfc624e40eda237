// How two runs compare: an edit stays local, and a second run changes nothing.
part of fixer

// Editing, adding or removing one cell affects only that cell and the eight around it.
pub proof fn an_edit_stays_local(
  tile_set: TileSet,
  before: Grid,
  after: Grid,
  edited: Position,
  far: Position,
) {
  require every at: Position { at == edited or before.get(at) == after.get(at) }
  require (far.x - edited.x).abs() > 1 or (far.y - edited.y).abs() > 1

  claim fix(tile_set, before).grid.get(far) == fix(tile_set, after).grid.get(far)
  claim fix(tile_set, before).not_drawn.get(far) == fix(tile_set, after).not_drawn.get(far)

  first = fix(tile_set, before)
  second = fix(tile_set, after)
  if before.has(far) {
    prove is_as_judged(tile_set, before, far, first.grid[far], first.not_drawn.get(far))
    prove is_as_judged(tile_set, after, far, second.grid[far], second.not_drawn.get(far))
    (was, now) = (Neighborhood.of(tile_set, before, far), Neighborhood.of(tile_set, after, far))
    prove was.cell == now.cell and was.around == now.around
    prove identical(was, now)
  }
}

// `again` is the fixed grid as a second run reads it, perhaps with its cells in another order.
pub proof fn a_second_run_changes_nothing(tile_set: TileSet, grid: Grid, again: Grid) {
  require again == fix(tile_set, grid).grid
  claim fix(tile_set, again).grid == again

  once = fix(tile_set, grid)
  twice = fix(tile_set, again)
  only_terrain_matters(tile_set, grid, again)
  only_terrain_matters(tile_set, once.grid, again)
  prove every at, _ in grid { twice.grid[at] == again[at] } by {
    prove again[at] == once.grid[at]
    if once.not_drawn.has(at) {
      prove lacks_picture(tile_set, again, at)
      prove can_stand_in(tile_set, again[at].tile, again, at) or lacks_stand_in(tile_set, again, at)
    }
  }
}
