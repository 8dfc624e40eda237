// A level file: rooms, each of which is a line `room NAME at X Y` and then its rows of tile codes.
part proofs/levels

import unicode
import ./grid { Cell, Grid, Position }
import ./layout {
  column_of, covers, has_empty_room, have_same_layout, is_coordinate, is_heading, is_in_order,
  is_level, is_row, is_well_formed, next_row, overlaps, spelling, spells_cells, spells_level,
  word_for,
}
import ./lines { Line, Mistake, Word, is_run_at, is_word, leads_to, line_count, words_on }
import ./tiles { TileSet, is_code, pin_mark, room_keyword }

// `origin` is the position of the room's top left cell.
pub data Room { name: Text, origin: Position, line_number: Int, width: Int = 0, height: Int = 0 }

// Where a cell is written in the file.
pub data Spot { at: Position, room_index: Int, line_number: Int, offset: Int }

// `spots` has one for each cell, in the order of the file.
pub type Level {
  pub readonly file: Str,
  pub readonly rooms: List<Room> = [],
  pub readonly spots: List<Spot> = [],
  pub readonly grid: Grid = Map(),
}

pub fn parse(tile_set: TileSet, file: Str) -> Level {
  from file

  // Every level is accepted and nothing else is, and its cells are where the file puts them.
  claim succeeds == is_level(file, tile_set)
  claim if succeeds { spells_level(file, tile_set, result.grid) }

  // There's a spot for each cell, which says where its code is written.
  claim if succeeds { result.file == file and result.has_codes() }

  var level = Level { file }
  for line in lines.of(file) {
    invariant _rest.file == file and level.file == file and 0 <= _rest.done <= line_count(file)
    invariant level.has_spots_for(_rest.done)
    invariant is_in_order(file, _rest.done)
    invariant spells_cells(file, _rest.done, tile_set, level.grid)
    invariant level.is_ready_for(_rest.done)
    invariant not has_empty_room(file, _rest.done)

    if line.words.is_empty() { continue }
    if line.words[0].text == room_keyword {
      level.check_last_room()
      level.rooms.push(parse_room(line))
    } else {
      level.add_row(tile_set, line)
    }
  }

  if level.rooms.is_empty() {
    fail Mistake { line_number: 1, message: "the level has no rooms" }
  }

  level.check_last_room()
  level
}

// Fails if the room that's being read has no rows.
fn Level.check_last_room(self) {
  if @rooms.last() is some(room) and room.height == 0 {
    fail Mistake { line_number: room.line_number, message: "room '{room.name}' has no rows" }
  }
}

// True if the spots are those of the cells on the first `count` lines, in the order of the file.
spec fn Level.has_spots_for(self, count: Int) -> Bool {
  (every spot in @spots { 1 < spot.line_number <= count and spot.is_in(@file) })
    and (every index in 1..@spots.size { @spots[index - 1].is_before(@spots[index]) })
    and every at, _ in @grid { @spots.any(spot => spot.at == at) }
}

spec fn Spot.is_before(self, other: Spot) -> Bool {
  @line_number < other.line_number or (@line_number == other.line_number and @at.x < other.at.x)
}

spec fn Spot.is_in(self, file: [u8]) -> Bool {
  line = @line_number - 1
  word = word_for(file, line, @at)
  covers(file, line, @at)
    and is_word(word)
    and is_run_at(file, @offset, word)
    and leads_to(file[..@offset], line, column_of(file, line, @at))
}

// True if the last room is the one that the first `count` lines end in.
spec fn Level.is_ready_for(self, count: Int) -> Bool {
  row = next_row(@file, count)
  room = @rooms.last() else return not row.has_room and row.width == 0
  row.has_room
    and row.x == room.origin.x
    and row.y == room.origin.y + room.height
    and row.width == room.width
    and room.height >= 0
    and room.width >= 0
    and (room.height == 0) == (room.width == 0)
}

fn parse_room(line: Line) -> Room {
  spec words = line.words
  claim succeeds
    == (words.size == 5
      and words[2].text == "at"
      and is_coordinate(words[3].text)
      and is_coordinate(words[4].text))
  claim if succeeds {
    result.origin.x == parsed_int(words[3].text)
      and result.origin.y == parsed_int(words[4].text)
      and result.width == 0
      and result.height == 0
  }

  [_, name, "at", x, y] =
    line.words.map(word => word.text) else fail line.mistake("expected 'room NAME at X Y'")

  origin = Position { x: parse_coordinate(line, x), y: parse_coordinate(line, y) }
  Room { name, origin, line_number: line.number }
}

// The range leaves space to count across a room of any size without overflow.
fn parse_coordinate(line: Line, word: Str) -> i32 {
  if word.to_int() is some(number) and i32.of(number) is some(coordinate) { return coordinate }
  fail line.mistake(
    "expected a whole number from {i32.min_value()} to {i32.max_value()}, but found '{word}'"
  )
}

fn Level.add_row(edit self, tile_set: TileSet, line: Line) {
  spec done = line.number - 1
  proved require line.is_from(@file) and is_row(words_on(@file, done))
  proved require @has_spots_for(done)
  proved require @is_ready_for(done) and spells_cells(@file, done, tile_set, @grid)
  claim @file == old @file and @rooms.size == (old @rooms).size
  claim every index in 0..@rooms.size - 1 { @rooms[index] == (old @rooms)[index] }
  claim if succeeds { @has_spots_for(done + 1) }

  claim if succeeds { is_well_formed(@file, done) and not overlaps(@file, done) }
  claim if succeeds {
    @is_ready_for(done + 1) and spells_cells(@file, done + 1, tile_set, @grid)
  }

  claim if is_level(@file, tile_set) { succeeds }

  room = @rooms.last() else fail line.mistake("expected 'room NAME at X Y' before the first row")
  if room.height > 0 and line.words.size != room.width {
    fail line.mistake(
      "this row has {line.words.size.with_noun("tile", "tiles")}, but the first of room '{room.name}' has {room.width}"
    )
  }

  room_index = @rooms.size - 1
  for column, word in line.words {
    invariant every other: Position {
      if covers(@file, done, other) and column_of(@file, done, other) < column {
        not (old @grid).has(other)
          and @grid.get(other) is some(cell)
          and tile_set.has(cell.tile)
          and word_for(@file, done, other) == spelling(cell)
      } else {
        @grid.get(other) == (old @grid).get(other)
      }
    }

    invariant @has_spots_for(done + 1)
    invariant every spot in @spots {
      spot.line_number <= done or spot.at.x < room.origin.x + column
    }

    at = Position { x: room.origin.x + column, y: room.origin.y + room.height }
    if @room_at(at) is some(other) {
      fail line.mistake("room '{room.name}' overlaps room '{other.name}' at {at.x} {at.y}")
    }

    @grid[at] = parse_cell(tile_set, line, word)
    @spots.push(Spot { at, room_index, line_number: line.number, offset: word.offset })
  }

  @rooms[room_index].width = line.words.size
  @rooms[room_index].height += 1
}

fn Level.room_at(self, at: Position) -> read Room? {
  if not @grid.has(at) { return none }
  @rooms[(try @spots.first_where(spot => spot.at == at)).room_index]
}

fn parse_cell(tile_set: TileSet, line: Line, word: Word) -> Cell {
  claim if succeeds {
    tile_set.has(result.tile) and word.text.bytes == spelling(result)
  }

  claim every cell: Cell {
    if tile_set.has(cell.tile) and word.text.bytes == spelling(cell) { succeeds }
  }

  tile = tile_set.find(word.text.trim_suffix(pin_mark))
    else fail line.mistake("'{word.text}' isn't in the tile set")

  Cell { tile, is_pinned: word.text.ends_with(pin_mark) }
}

// Names a cell as its designer would find it, counting from 1 within its room.
pub fn Level.describe(self, spot: Spot) -> Text {
  room = @rooms[spot.room_index]
  "room {room.name}, row {spot.at.y - room.origin.y + 1}, column {spot.at.x - room.origin.x + 1}"
}

// Returns the file with the codes of `fixed`, which has the same cells as the level's own grid.
pub fn Level.rewritten(self, fixed: Grid) -> Text {
  proved require @has_codes() and keeps_pins(@grid, fixed)
  claim @is_rewritten_as(fixed, result)
  claim if every at, cell in @grid { fixed[at].tile.code == cell.tile.code } { result == @file }

  var output = "", copied_to = 0
  spec var pieces: List<List<u8>> = []
  for index, spot in @spots {
    invariant pieces.size == index
    invariant every done in 0..index { @is_piece(fixed, done, pieces[done]) }
    invariant output.bytes + @file.bytes[copied_to..@start_of(index)]
      == @file.bytes[..@start_of(0)] + joined(pieces)

    proof code_is_written(self, index)
    was = @grid[spot.at].tile.code
    now = fixed[spot.at].tile.code
    if now == was {
      spec pieces = pieces + [@file.bytes[spot.offset..@start_of(index + 1)]]
      continue
    }

    code_end = spot.offset + was.size
    gap_end = @file.skip(code_end, " ")
    spaces = resized_gap(gap_end - code_end, was, now)
    output.add(@file[copied_to..spot.offset])
    output.add(now)
    output.add(" ".repeat(spaces))
    copied_to = gap_end
    spec pieces =
      pieces + [now.bytes + repeated_byte(' ', spaces) + @file.bytes[gap_end..@start_of(index + 1)]]
  }

  output.add(@file[copied_to..])
  spec cut = Cut { pieces }
  prove @is_made_of(fixed, cut.pieces, output)
  output
}

// True if `text` is the level's file, but for the codes that `fixed` changes and the spaces after
// them.
pub spec fn Level.is_rewritten_as(self, fixed: Grid, text: [u8]) -> Bool {
  any cut: Cut { @is_made_of(fixed, cut.pieces, text) }
}

// Each piece runs from one cell's code up to the next one's, or to the end of the file.
spec data Cut { pieces: List<List<u8>> }

spec fn Level.is_made_of(self, fixed: Grid, pieces: [[u8]], text: [u8]) -> Bool {
  opaque
  pieces.size == @spots.size
    and 0 <= @start_of(0) <= @file.size
    and text == @file.bytes[..@start_of(0)] + joined(pieces)
    and every index, piece in pieces { @is_piece(fixed, index, piece) }
}

spec fn Level.is_piece(self, fixed: Grid, index: Int, piece: [u8]) -> Bool {
  opaque
  spot = @spots.get(index) else return false
  was = @grid.get(spot.at)?.tile.code else return false
  now = fixed.get(spot.at)?.tile.code else return false
  code_end = spot.offset + was.size
  gap_end = end_of_spaces(@file, code_end)
  end = @start_of(index + 1)
  if not (0 <= spot.offset and gap_end <= end <= @file.size) { return false }
  if now == was { return piece == @file.bytes[spot.offset..end] }

  spaces = piece.size - now.size - (end - gap_end)
  piece == now.bytes + repeated_byte(' ', spaces) + @file.bytes[gap_end..end]
    and (spaces > 0) == (gap_end > code_end)
}

spec fn Level.start_of(self, index: Int) -> Int { @spots.get(index)?.offset else @file.size }
spec fn joined(pieces: [[u8]]) -> [u8] { pieces.flat_map(piece => piece) }

spec fn end_of_spaces(file: [u8], from: Int) -> Int {
  decreases file.size - from
  claim result >= from and file.get(result) != ' '
  claim every offset in from..result { file.get(offset) == ' ' }

  if file.get(from) == ' ' { end_of_spaces(file, from + 1) } else { from }
}

// True if each cell has a spot, at which its code is written.
pub spec fn Level.has_codes(self) -> Bool {
  opaque
  @has_spots_for(line_count(@file)) and every spot in @spots {
    @grid.get(spot.at) is some(cell)
      and word_for(@file, spot.line_number - 1, spot.at) == spelling(cell)
  }
}

// True if the grids have the same cells and pins, and each pinned tile is kept.
pub spec fn keeps_pins(grid: Grid, fixed: Grid) -> Bool {
  (every at: Position { fixed.has(at) == grid.has(at) }) and every at, cell in grid {
    if cell.is_pinned { fixed[at] == cell } else { not fixed[at].is_pinned }
  }
}

// The spaces after a code make up for a change in its width, so that columns stay lined up.
fn resized_gap(spaces: Int, was: Str, now: Str) -> Int {
  if spaces == 0 { return 0 }
  max(spaces + unicode.display_width(was) - unicode.display_width(now), 1)
}
