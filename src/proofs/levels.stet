// Lemmas about writing a level back.
part of levels

// A cell's code is at its spot, and the spaces after it end before the next cell's.
proof fn code_is_written(level: Level, index: Int) {
  require level.has_codes() and 0 <= index < level.spots.size

  spec spot = level.spots[index]
  claim level.grid.has(spot.at)
    and is_run_at(level.file, spot.offset, spelling(level.grid[spot.at]))
  claim end_of_spaces(level.file, spot.offset + level.grid[spot.at].tile.code.size)
    <= level.start_of(index + 1)
    <= level.file.size

  claim index + 1 == level.spots.size
    or spot.offset + spelling(level.grid[spot.at]).size < level.start_of(index + 1)

  file = level.file.bytes
  line = spot.line_number - 1
  if level.spots.get(index + 1) is some(next) {
    next_line = next.line_number - 1
    lines.words_are_in_order(
      file,
      spot.offset,
      word_for(file, line, spot.at),
      line,
      column_of(file, line, spot.at),
      next.offset,
      word_for(file, next_line, next.at),
      next_line,
      column_of(file, next_line, next.at),
    )
  }
}

pub proof fn a_level_is_read_as_written(tile_set: TileSet, file: Str, grid: Grid) {
  require spells_level(file, tile_set, grid)
  claim not (parse(tile_set, file) fails)
  claim if parse(tile_set, file) returns level { level.grid == grid }

  if parse(tile_set, file) returns level {
    layout.a_level_has_one_grid(file, tile_set, level.grid, grid)
  }
}

// A level that's written back is still a level, and has exactly the cells that were to be written.
pub proof fn rewritten_reads_back(tile_set: TileSet, level: Level, fixed: Grid, text: [u8]) {
  require spells_level(level.file, tile_set, level.grid) and level.has_codes()
  require keeps_pins(level.grid, fixed)
  require every at, cell in level.grid { fixed[at] == cell or tile_set.has(fixed[at].tile) }
  require level.is_rewritten_as(fixed, text)
  claim spells_level(text, tile_set, fixed)

  file = level.file.bytes
  prove every at, cell in fixed { level.grid.has(at) and tile_set.has(cell.tile) }
  prove every cut: Cut {
    if level.is_made_of(fixed, cut.pieces, text) { has_new_codes(level, fixed, 0, text) }
  } by {
    if level.is_made_of(fixed, cut.pieces, text) {
      later_codes_are_written(level, fixed, cut.pieces, 0)
    }
  }

  layout.cells_stay_in_place(file, text)

  prove every line in 0..line_count(file) {
    every at: Position {
      if covers(file, line, at) {
        level.spots.any(spot => spot.at == at and spot.line_number == line + 1)
      }
    }
  }
}

// True if `text` is laid out as the level is, and has the new codes from the spot at `start` on.
spec fn has_new_codes(level: Level, fixed: Grid, start: Int, text: [u8]) -> Bool {
  have_same_layout(level.file, text) and every index, spot in level.spots {
    line = spot.line_number - 1
    index < start
      or (fixed.get(spot.at) is some(cell)
        and words_on(text, line).get(column_of(level.file, line, spot.at)) == spelling(cell))
  }
}

// This goes from the last spot to the first, so that what comes before a spot is still the old
// text.
proof fn later_codes_are_written(level: Level, fixed: Grid, pieces: [[u8]], start: Int) {
  require level.has_codes() and keeps_pins(level.grid, fixed)
  require every _, cell in fixed { is_code(cell.tile.code) }
  require pieces.size == level.spots.size and 0 <= start <= pieces.size
  require every index, piece in pieces { level.is_piece(fixed, index, piece) }
  decreases pieces.size - start
  claim has_new_codes(
    level,
    fixed,
    start,
    level.file.bytes[..level.start_of(start)] + joined(pieces[start..]),
  )

  if start == pieces.size { return }

  later_codes_are_written(level, fixed, pieces, start + 1)
  prove pieces[start..] == [pieces[start]] + pieces[start + 1..]
  rest = joined(pieces[start + 1..])
  one_code_is_written(level, fixed, start, pieces[start], rest)
}

proof fn one_code_is_written(level: Level, fixed: Grid, index: Int, piece: [u8], rest: [u8]) {
  require level.has_codes() and keeps_pins(level.grid, fixed)
  require every _, cell in fixed { is_code(cell.tile.code) }
  require 0 <= index < level.spots.size and level.is_piece(fixed, index, piece)
  require index + 1 < level.spots.size or rest.is_empty()

  spec first = level.file.bytes[..level.start_of(index + 1)] + rest
  spec second = level.file.bytes[..level.start_of(index)] + piece + rest

  require has_new_codes(level, fixed, index + 1, first)

  claim has_new_codes(level, fixed, index, second)

  code_is_written(level, index)
  file = level.file.bytes
  spot = level.spots[index]
  line = spot.line_number - 1
  column = column_of(file, line, spot.at)
  (was, now) = (spelling(level.grid[spot.at]), spelling(fixed[spot.at]))
  (word_end, end) = (spot.offset + was.size, level.start_of(index + 1))
  before = file[..spot.offset]
  prove is_word(now) and now != "room".bytes
  prove spot.offset > 0
  prove 0 <= column < words_on(first, line).size

  is_kept = fixed[spot.at].tile.code == level.grid[spot.at].tile.code
  gap_end = if is_kept { word_end } else { end_of_spaces(file, word_end) }
  old_spaces = gap_end - word_end
  new_spaces = piece.size - now.size - (end - gap_end)
  tail = file[gap_end..end] + rest
  prove first == before + was + repeated_byte(' ', old_spaces) + tail
  prove second == before + now + repeated_byte(' ', new_spaces) + tail
  lines.one_word_changes(before, was, old_spaces, now, new_spaces, tail, line, column)
  prove have_same_layout(file, second)
}
