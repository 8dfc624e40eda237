// Says, for claims, which texts are levels and what cells they hold. Lines count from 0 here.
import ./grid { Cell, Grid, Position }
import ./lines { line_count, words_on }
import ./tiles { TileSet }

pub spec fn is_level(file: [u8], tile_set: TileSet) -> Bool {
  is_laid_out(file) and every line in 0..line_count(file) {
    every at: Position {
      if covers(file, line, at) {
        any cell: Cell {
          tile_set.has(cell.tile) and word_for(file, line, at) == spelling(cell)
        }
      }
    }
  }
}

// True if the file is a level, and this is its grid: each word of each row is the cell at its
// position, and there are no other cells.
pub spec fn spells_level(file: [u8], tile_set: TileSet, grid: Grid) -> Bool {
  opaque

  claim if result { is_level(file, tile_set) }

  is_laid_out(file) and spells_cells(file, line_count(file), tile_set, grid)
}

// The same for the first `count` lines, without asking whether they make a level.
pub spec fn spells_cells(file: [u8], count: Int, tile_set: TileSet, grid: Grid) -> Bool {
  (every line in 0..count {
    every at: Position {
      if covers(file, line, at) {
        grid.get(at) is some(cell)
          and tile_set.has(cell.tile)
          and word_for(file, line, at) == spelling(cell)
      }
    }
  })
    and every at, _ in grid {
      any line in 0..count { covers(file, line, at) }
    }
}

pub spec fn spelling(cell: Cell) -> [u8] {
  if cell.is_pinned { cell.tile.code.bytes + ['!'] } else { cell.tile.code.bytes }
}

// True if there's a room, and every room has rows, all of one length, that overlap no others.
pub spec fn is_laid_out(file: [u8]) -> Bool {
  count = line_count(file)
  is_in_order(file, count) and not has_empty_room(file, count) and next_row(file, count).width > 0
}

pub spec fn is_in_order(file: [u8], count: Int) -> Bool {
  every line in 0..count { is_well_formed(file, line) and not overlaps(file, line) }
}

pub spec fn is_well_formed(file: [u8], line: Int) -> Bool {
  words = words_on(file, line)
  row = next_row(file, line)
  if is_heading(words) {
    words.size == 5
      and words[2] == "at".bytes
      and is_coordinate(words[3])
      and is_coordinate(words[4])
  } else {
    words.is_empty() or (row.has_room and (row.width == 0 or row.width == words.size))
  }
}

pub spec fn is_coordinate(word: [u8]) -> Bool {
  parsed_int(word) is some(number) and -2147483648 <= number <= 2147483647
}

pub spec fn overlaps(file: [u8], line: Int) -> Bool {
  any above in 0..line {
    any at: Position { covers(file, above, at) and covers(file, line, at) }
  }
}

// True if one of the first `count` lines is a heading that comes straight after another.
pub spec fn has_empty_room(file: [u8], count: Int) -> Bool {
  any line in 0..count {
    is_heading(words_on(file, line))
      and next_row(file, line).has_room
      and next_row(file, line).width == 0
  }
}

pub spec fn is_heading(words: [[u8]]) -> Bool { words.size > 0 and words[0] == "room".bytes }
pub spec fn is_row(words: [[u8]]) -> Bool { words.size > 0 and not is_heading(words) }

// Where a row begins, and how long the one above it in its room is, or 0 if there's none.
pub spec data Row { has_room: Bool, x: Int, y: Int, width: Int }

// Says where a row would go after the first `count` lines.
pub spec fn next_row(file: [u8], count: Int) -> Row {
  decreases count

  if count <= 0 { return Row { has_room: false, x: 0, y: 0, width: 0 } }
  words = words_on(file, count - 1)
  if is_heading(words) {
    return Row { has_room: true, x: number_in(words, 3), y: number_in(words, 4), width: 0 }
  }

  above = next_row(file, count - 1)
  if words.is_empty() { above } else { Row { ..above, y: above.y + 1, width: words.size } }
}

spec fn number_in(words: [[u8]], column: Int) -> Int {
  parsed_int(words.get(column) else []) else 0
}

// True if this line is a row with a word for this position.
pub spec fn covers(file: [u8], line: Int, at: Position) -> Bool {
  words = words_on(file, line)
  is_row(words) and at.y == next_row(file, line).y and 0 <= column_of(file, line, at) < words.size
}

pub spec fn column_of(file: [u8], line: Int, at: Position) -> Int { at.x - next_row(file, line).x }

pub spec fn word_for(file: [u8], line: Int, at: Position) -> [u8] {
  words_on(file, line).get(column_of(file, line, at)) else []
}

// True if the files differ at most in which words fill their rows.
pub spec fn have_same_layout(first: [u8], second: [u8]) -> Bool {
  line_count(first) == line_count(second) and every line in 0..line_count(first) {
    was = words_on(first, line)
    now = words_on(second, line)
    was.size == now.size and is_heading(was) == is_heading(now) and (is_row(was) or was == now)
  }
}

pub proof fn cells_stay_in_place(first: [u8], second: [u8]) {
  require have_same_layout(first, second)
  claim every count in 0..=line_count(first) { next_row(first, count) == next_row(second, count) }
  claim every line in 0..line_count(first) {
    every at: Position { covers(first, line, at) == covers(second, line, at) }
  }

  claim if is_laid_out(first) { is_laid_out(second) }

  prove every count in 0..=line_count(first) { next_row(first, count) == next_row(second, count) }
  prove every line in 0..line_count(first) {
    every at: Position { covers(first, line, at) == covers(second, line, at) }
  }
}

// So a file can be read in only one way.
pub proof fn a_level_has_one_grid(file: [u8], tile_set: TileSet, first: Grid, second: Grid) {
  require spells_level(file, tile_set, first) and spells_level(file, tile_set, second)
  claim first == second

  prove every at, cell in first {
    second.has(at)
      and spelling(cell) == spelling(second[at])
      and tile_set.has(cell.tile)
      and tile_set.has(second[at].tile)
  }

  prove every at, cell in first { cell == second[at] } by {
    a_word_has_one_cell(tile_set, cell, second[at])
  }
}

proof fn a_word_has_one_cell(tile_set: TileSet, first: Cell, second: Cell) {
  require tile_set.has(first.tile)
    and tile_set.has(second.tile)
    and spelling(first) == spelling(second)
  claim first == second
}
