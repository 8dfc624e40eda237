// Lets a test draw a grid as rows of one-character codes. A space is a hole in the level.
import ./grid { Cell, Grid, Position }
import ./tiles { TileSet }

pub fn grid_of(tile_set: TileSet, rows: [Str]) -> Grid {
  var grid = Grid()
  for y, row in rows {
    for x, code in row.char_list() {
      if code == ' ' { continue }
      tile = tile_set.find("{code}") else panic("the test's tile set has each code")
      grid[Position { x, y }] = Cell { tile, is_pinned: false }
    }
  }

  grid
}

// Returns the rows, with a slash between them.
pub fn drawn(grid: Grid) -> Text {
  var rows = List<Text>()
  for at, cell in grid {
    rows.grow_to(at.y + 1, "")
    rows[at.y] = rows[at.y].pad_end(at.x) + cell.tile.code
  }

  rows.join("/")
}
