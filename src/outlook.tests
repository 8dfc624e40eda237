import ./drawing { grid_of, tiles_of }
import ./grid { Position }
import ./tiles

test "some guess at what lies beyond a neighbor gives it the shape that it has" (
  is_grass: [[Bool; 5]; 5],
) {
  tile_set = tiles.parse(tiles_of("a", "middle"))
  rows = is_grass.map(row => row.map(cell => if cell { "." } else { "~" }).join(""))
  grid = grid_of(tile_set, rows)
  place = Neighborhood.of(tile_set, grid, Position { x: 2, y: 2 })
  for side in Side.all {
    neighbor = Neighborhood.of(tile_set, grid, place.at.step(side))
    expect any_guess(place, neighbor.cell, side, guess => guess.shape == neighbor.shape)
  }
}

test "only may_keep counts on a terrain that the tile set doesn't have" {
  (land, is_known) = each(("", false), (". grass walkable any", true))
  tile_set = tiles.parse("~ water blocked sketch\nn water blocked n\n{land}")
  grid = grid_of(tile_set, ["n", "~"])
  place = Neighborhood.of(tile_set, grid, Position { x: 0, y: 1 })
  expect may_keep(place, :n)
  expect could_have(place, grid[place.at.step(:n)], :n, is_rare: false) == is_known
}
