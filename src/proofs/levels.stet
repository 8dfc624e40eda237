// Lemmas about writing a level back.
part of levels

// A cell's code is at its spot, and the spaces after it end before the next cell's.
proof fn code_is_written(level: Level, index: Int) {
  require level.has_codes() and 0 <= index < level.spots.size

  spec spot = level.spots[index]
  claim level.grid.has(spot.at)
    and is_run_at(level.file, spot.offset, spelling(level.grid[spot.at]))
  claim end_of_spaces(level.file, spot.offset + level.grid[spot.at].tile.code.size)
    <= level.start_of(index + 1)
    <= level.file.size

  file = level.file.bytes
  line = spot.line_number - 1
  if level.spots.get(index + 1) is some(next) {
    next_line = next.line_number - 1
    prove spot.is_before(next)
    lines.words_are_in_order(
      file,
      spot.offset,
      word_for(file, line, spot.at),
      line,
      column_of(file, line, spot.at),
      next.offset,
      word_for(file, next_line, next.at),
      next_line,
      column_of(file, next_line, next.at),
    )
    prove file[next.offset] == word_for(file, next_line, next.at)[0]
  }
}
