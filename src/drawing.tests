// Lets a test draw a grid as rows of one-character codes, fix it and read it back. A space is a
// hole in the level.
import ./fixer
import ./grid { Cell, Grid, Position }
import ./tiles { TileSet }

// Returns a tile set that has a water picture of this shape for each letter. Capitals are rare.
pub fn tiles_of(letters: Str, shape: Str) -> Text {
  pictures = letters.char_list().map(letter => {
    "{letter} water blocked {shape} {if letter is 'A'..='Z' { "rare" } else { "" }}\n"
  })

  ". grass walkable any\n, sand walkable any\n~ water blocked sketch\n{pictures.join("")}"
}

// Returns the rows as the fixer leaves them.
pub fn fixed(rows: [Text], tile_text: Str) -> List<Text> {
  fixed_with(rows, tiles.parse(tile_text))
}

pub fn fixed_with(rows: [Text], tile_set: TileSet) -> List<Text> {
  rows_of(fixer.fix(tile_set, grid_of(tile_set, rows)).grid)
}

pub fn cell_of(tile_set: TileSet, code: Str, is_pinned: Bool = false) -> Cell {
  Cell { tile: tile_set.find(code) else panic("the test's tile set has each code"), is_pinned }
}

pub fn grid_of(tile_set: TileSet, rows: [Text]) -> Grid {
  var grid = Grid()
  for y, row in rows {
    for x, code in row.char_list() {
      if code != ' ' { grid[Position { x, y }] = cell_of(tile_set, "{code}") }
    }
  }

  grid
}

pub fn rows_of(grid: Grid) -> List<Text> {
  var rows = List<Text>()
  for at, cell in grid {
    rows.grow_to(at.y + 1, "")
    rows[at.y] = rows[at.y].pad_end(at.x) + cell.tile.code
  }

  rows
}

pub fn sketched_lake(size: Int) -> List<Text> { List.filled(size, "~".repeat(size)) }
