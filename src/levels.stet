// A level file: rooms, each of which is a line `room NAME at X Y` and then its rows of tile codes.
import unicode
import ./grid { Cell, Grid, Position }
import ./layout {
  column_of, covers, has_empty_room, is_coordinate, is_heading, is_in_order, is_row, is_well_formed,
  next_row, overlaps, spelling, spells_cells, spells_level, word_for,
}
import ./lines { Line, Mistake, Word, line_count, words_on }
import ./tiles { TileSet, pin_mark, room_keyword }

// `origin` is the position of the room's top left cell.
pub data Room { name: Text, origin: Position, line_number: Int, width: Int = 0, height: Int = 0 }

// Where a cell is written in the file.
pub data Spot { at: Position, room_index: Int, line_number: Int, offset: Int }

// `spots` has one for each cell, in the order of the file.
pub type Level {
  file: Str,
  pub readonly rooms: List<Room> = [],
  pub readonly spots: List<Spot> = [],
  pub readonly grid: Grid = Map(),
}

pub fn parse(tile_set: TileSet, file: Str) -> Level {
  from file

  // What's accepted is a level, and its cells are where the file puts them.
  claim if succeeds { spells_level(file, tile_set, result.grid) }

  // No level is refused.
  claim every grid: Grid {
    if spells_level(file, tile_set, grid) { succeeds }
  }

  var level = Level { file }
  for line in lines.of(file) {
    invariant _rest.file == file and level.file == file and 0 <= _rest.done <= line_count(file)
    invariant every at, _ in level.grid { level.spots.any(spot => spot.at == at) }
    invariant is_in_order(file, _rest.done)
    invariant spells_cells(file, _rest.done, tile_set, level.grid)
    invariant level.is_ready_for(_rest.done)
    invariant has_empty_room(file, _rest.done)
      == any index in 0..level.rooms.size - 1 { level.rooms[index].height == 0 }

    if line.words.is_empty() { continue }
    if line.words[0].text == room_keyword {
      level.rooms.push(parse_room(line))
    } else {
      level.add_row(tile_set, line)
    }
  }

  if level.rooms.is_empty() {
    fail Mistake { line_number: 1, message: "the level has no rooms" }
  }

  if level.rooms.first_where(room => room.height == 0) is some(empty) {
    fail Mistake { line_number: empty.line_number, message: "room '{empty.name}' has no rows" }
  }

  level
}

// True if the last room is the one that the first `count` lines end in.
spec fn Level.is_ready_for(self, count: Int) -> Bool {
  row = next_row(@file, count)
  room = @rooms.last() else return not row.has_room and row.width == 0
  row.has_room
    and row.x == room.origin.x
    and row.y == room.origin.y + room.height
    and row.width == room.width
    and room.height >= 0
    and room.width >= 0
    and (room.height == 0) == (room.width == 0)
}

fn parse_room(line: Line) -> Room {
  spec words = line.words
  claim succeeds
    == (words.size == 5
      and words[2].text == "at"
      and is_coordinate(words[3].text)
      and is_coordinate(words[4].text))
  claim if succeeds {
    result.origin.x == parsed_int(words[3].text)
      and result.origin.y == parsed_int(words[4].text)
      and result.width == 0
      and result.height == 0
  }

  [_, name, "at", x, y] =
    line.words.map(word => word.text) else fail line.mistake("expected 'room NAME at X Y'")

  origin = Position { x: parse_coordinate(line, x), y: parse_coordinate(line, y) }
  Room { name, origin, line_number: line.number }
}

// The range leaves space to count across a room of any size without overflow.
fn parse_coordinate(line: Line, word: Str) -> i32 {
  if word.to_int() is some(number) and i32.of(number) is some(coordinate) { return coordinate }
  fail line.mistake(
    "expected a whole number from {i32.min_value()} to {i32.max_value()}, but found '{word}'"
  )
}

fn Level.add_row(edit self, tile_set: TileSet, line: Line) {
  spec done = line.number - 1
  proved require line.is_from(@file) and is_row(words_on(@file, done))
  proved require every at, _ in @grid { @spots.any(spot => spot.at == at) }
  proved require @is_ready_for(done) and spells_cells(@file, done, tile_set, @grid)
  claim @file == old @file and @rooms.size == (old @rooms).size
  claim every index in 0..@rooms.size - 1 { @rooms[index] == (old @rooms)[index] }
  claim if succeeds {
    every at, _ in @grid { @spots.any(spot => spot.at == at) }
  }

  claim if succeeds { is_well_formed(@file, done) and not overlaps(@file, done) }
  claim if succeeds {
    @is_ready_for(done + 1) and spells_cells(@file, done + 1, tile_set, @grid)
  }

  claim every grid: Grid {
    if spells_level(@file, tile_set, grid) { succeeds }
  }

  room = @rooms.last() else fail line.mistake("expected 'room NAME at X Y' before the first row")
  if room.height > 0 and line.words.size != room.width {
    fail line.mistake(
      "this row has {line.words.size.with_noun("tile", "tiles")}, but the first of room '{room.name}' has {room.width}"
    )
  }

  room_index = @rooms.size - 1
  for column, word in line.words {
    invariant every other: Position {
      if covers(@file, done, other) and column_of(@file, done, other) < column {
        not (old @grid).has(other)
          and @grid.get(other) is some(cell)
          and tile_set.has(cell.tile)
          and word_for(@file, done, other) == spelling(cell)
      } else {
        @grid.get(other) == (old @grid).get(other)
      }
    }

    invariant every other, _ in @grid { @spots.any(spot => spot.at == other) }

    at = Position { x: room.origin.x + column, y: room.origin.y + room.height }
    if @room_at(at) is some(other) {
      fail line.mistake("room '{room.name}' overlaps room '{other.name}' at {at.x} {at.y}")
    }

    @grid[at] = parse_cell(tile_set, line, word)
    @spots.push(Spot { at, room_index, line_number: line.number, offset: word.offset })
  }

  @rooms[room_index].width = line.words.size
  @rooms[room_index].height += 1
}

fn Level.room_at(self, at: Position) -> read Room? {
  if not @grid.has(at) { return none }
  @rooms[(try @spots.first_where(spot => spot.at == at)).room_index]
}

fn parse_cell(tile_set: TileSet, line: Line, word: Word) -> Cell {
  claim if succeeds {
    tile_set.has(result.tile) and word.text.bytes == spelling(result)
  }

  claim every cell: Cell {
    if tile_set.has(cell.tile) and word.text.bytes == spelling(cell) { succeeds }
  }

  tile = tile_set.find(word.text.trim_suffix(pin_mark))
    else fail line.mistake("'{word.text}' isn't in the tile set")

  Cell { tile, is_pinned: word.text.ends_with(pin_mark) }
}

// Names a cell as its designer would find it, counting from 1 within its room.
pub fn Level.describe(self, spot: Spot) -> Text {
  room = @rooms[spot.room_index]
  "room {room.name}, row {spot.at.y - room.origin.y + 1}, column {spot.at.x - room.origin.x + 1}"
}

// Returns the file with the codes of `fixed`, which has the same cells as the level's own grid.
pub fn Level.rewritten(self, fixed: Grid) -> Text {
  var output = "", copied_to = 0
  for spot in @spots {
    was = @grid[spot.at].tile.code
    now = fixed[spot.at].tile.code
    if now == was { continue }

    code_end = spot.offset + was.size
    gap_end = @file.skip(code_end, " ")
    output.add(@file[copied_to..spot.offset])
    output.add(now)
    output.add(" ".repeat(resized_gap(gap_end - code_end, was, now)))
    copied_to = gap_end
  }

  output.add(@file[copied_to..])
  output
}

// The spaces after a code make up for a change in its width, so that columns stay lined up.
fn resized_gap(spaces: Int, was: Str, now: Str) -> Int {
  if spaces == 0 { return 0 }
  max(spaces + unicode.display_width(was) - unicode.display_width(now), 1)
}
