// A tile set, which has a line for each tile:
//   CODE TERRAIN walkable|blocked SHAPE... [rare] [+DECORATION]
// Among them may be joins: TERRAIN joins TERRAIN
import ./lines { Line, Mistake, comment_mark, is_word, line_count, words_on }
import ./shapes { Border, Fit, Names, Shape, Side, adjoining_edges }

// In a level, this word begins a room, and this mark after a code pins the tile.
pub const room_keyword = "room"
pub const pin_mark = "!"

pub type Ground = walkable | blocked

// What a tile means to the game and the designer, which is all of it but its edges and corners.
pub data Kind { terrain: Text, ground: Ground, decoration: Text? }

// A sketch tile has no `fit`. It suits no place, so it's always replaced.
pub data Tile { code: Text, kind: Kind, fit: Fit?, is_rare: Bool }

pub inline fn Tile.fits(self, shape: Shape) -> Bool { @fit is some(fit) and fit.accepts(shape) }

// Returns the terrains that the tile's sides name.
fn Tile.named_terrains(self) -> List<Text> { Side.all.filter_map(side => @name_on(side)) }

pub fn Tile.name_on(self, side: Side) -> Text? { (try @fit).names.on(side) }

// Counts the sides that the tile leaves open. The fewer, the more exactly it was drawn for a place.
pub fn Tile.looseness(self) -> Int {
  claim if @fit is some(fit) { result == fit.borders.count(border => border == :either) }

  Side.all.count(side => @fit is none or @fit?.border(side) == :either)
}

pub type TileSet {
  by_code: Map<Text, Frozen<Tile>> = Map(),
  by_kind: Map<Kind, List<Frozen<Tile>>> = Map(),
  terrains: Set<Text> = Set(),
  joined: Map<Text, Set<Text>> = Map(),
  named: Map<Text, Set<Text>> = Map(),
}
  claim every kind, family in @by_kind {
    every tile in family { tile.kind == kind }
  }

  claim every _, tile in @by_code { @by_kind.get(tile.kind) is some(family) and family.has(tile) }

  // A tile is found under its own code, so writing that code in a level means that very tile.
  claim every code, tile in @by_code { tile.code == code and is_code(code) }
  claim every _, family in @by_kind {
    every tile in family { @by_code.get(tile.code) == tile }
  }

  claim every _, family in @by_kind { are_distinct(family) }

  // `named` has just the terrains that the tiles' sides name.
  claim every _, tile in @by_code {
    every other: Text {
      if tile.has_name(other) {
        @named.get(tile.kind.terrain) is some(others) and others.has(other)
      }
    }
  }

  claim every terrain, others in @named {
    every other in others {
      any _, tile in @by_code { tile.kind.terrain == terrain and tile.has_name(other) }
    }
  }

spec fn Tile.has_name(self, terrain: Text) -> Bool {
  any side: Side { @name_on(side) == terrain }
}

pub spec fn are_distinct(tiles: [Frozen<Tile>]) -> Bool {
  every index, tile in tiles {
    every earlier in 0..index { tiles[earlier].code != tile.code }
  }
}

// True of a word that a level can't take for a comment, a room's heading or a pinned tile.
pub spec fn is_code(word: [u8]) -> Bool {
  is_word(word) and word != room_keyword.bytes and not word.has('!')
}

pub spec fn TileSet.has(self, tile: Frozen<Tile>) -> Bool { @by_code.get(tile.code) == tile }

pub fn TileSet.find(self, code: Str) -> read Frozen<Tile>? {
  claim if result is some(tile) { @has(tile) and tile.code == code }

  @by_code.get(code)
}

// Returns the tiles of one kind, in the order of the file.
pub fn TileSet.of_kind(self, kind: Kind) -> [Frozen<Tile>] {
  claim every tile in result { tile.kind == kind and @has(tile) }
  claim are_distinct(result)
  claim every _, tile in @by_code { tile.kind != kind or result.has(tile) }

  @by_kind.get(kind) else []
}

// Whether cells of `terrain` take those of `other` for their own.
pub fn TileSet.joins(self, terrain: Str, other: Str) -> Bool {
  not @joined.is_empty() and @joined.get(terrain) is some(others) and others.has(other)
}

// Whether any tile of `terrain`, whatever its ground or decoration, has a side that names `other`.
pub fn TileSet.has_side_naming(self, terrain: Str, other: Str) -> Bool {
  @named.get(terrain) is some(others) and others.has(other)
}

pub fn TileSet.has_names(self) -> Bool { not @named.is_empty() }

// Counts the terrains that the tiles of `terrain` name.
pub fn TileSet.name_count(self, terrain: Str) -> Int { @named.get(terrain)?.size else 0 }

// Whether there's another terrain that `terrain` neither joins nor names, for a plain side to face.
// It never does both, and does neither to itself.
pub fn TileSet.faces_unnamed(self, terrain: Str) -> Bool {
  @terrains.size > 1 + (@joined.get(terrain)?.size else 0) + @name_count(terrain)
}

fn TileSet.add_join(edit self, terrain: Str, other: Str) {
  @joined.get_or_insert(terrain, Set()).add(other)
}

fn TileSet.add(edit self, take tile: Tile) {
  proved require is_code(tile.code) and not @by_code.has(tile.code)

  @terrains.add(tile.kind.terrain)
  names = tile.named_terrains()
  if not names.is_empty() { @named.get_or_insert(tile.kind.terrain, Set()).extend(names) }
  shared_tile = Frozen.of(tile)
  @by_code[shared_tile.code] = shared_tile
  @by_kind.get_or_insert(shared_tile.kind, []).push(shared_tile)
}

pub fn parse(file: Str) -> TileSet {
  // Every line gives a tile or a join that's as it was written, and there are no others.
  claim if succeeds {
    every line in 0..line_count(file) { result.has_line(words_on(file, line)) }
  }

  claim if succeeds { result.is_from_lines(file, line_count(file)) }

  var tile_set = TileSet {}
  for line in lines.of(file) {
    invariant _rest.file == file and tile_set.is_from_lines(file, _rest.done)
    invariant every done in 0.._rest.done { tile_set.has_line(words_on(file, done)) }

    if line.words.is_empty() {
      check_comment(line)
      continue
    }

    if join_on(line) is some((terrain, other)) {
      check_join(line, terrain, other)
      tile_set.add_join(terrain, other)
      continue
    }

    tile = parse_tile(line, line.words.map(word => word.text))

    // The invariant on `has_line` takes a long search without this step.
    prove tile.is_written_as(words_on(file, line.number - 1))

    check_names_printable(line, tile)
    check_sides_name_others(line, tile)
    if tile_set.find(tile.code) is not none {
      fail line.mistake("the code '{tile.code}' is defined twice")
    }

    tile_set.add(tile)
  }

  tile_set.check_terrains(file)
  tile_set
}

// Fails if a line without words was meant for a tile with the code `//`. A level would lose every
// row that began with it.
fn check_comment(line: Line) {
  words = line.words_if_uncommented()
  if words.first() != comment_mark { return }

  // If it's not a well-formed tile's line, it's an ordinary comment.
  _ = parse_tile(line, words) catch Mistake(_) { return }
  fail line.mistake("'{comment_mark}' can't be a code, since it begins a comment")
}

// Returns the terrain that joins and the one that's joined, or none if the line isn't a join.
fn join_on(line: Line) -> (Str, Str)? {
  [terrain, verb, other] = line.words else return none
  if verb.text == "joins" { (terrain.text, other.text) } else { none }
}

fn check_join(line: Line, terrain: Str, other: Str) {
  check_printable(line, terrain)
  check_printable(line, other)
  if terrain == other { fail line.mistake("'{terrain}' can't join itself") }
}

// Fails at the first of the mistakes that only show once the whole file has been read.
fn TileSet.check_terrains(self, file: Str) {
  for line in lines.of(file) {
    if join_on(line) is some((terrain, other)) {
      check_known(line, @terrains, terrain)
      check_known(line, @terrains, other)
    } else if line.words.first() is some(code) {
      tile = @by_code[code.text]
      for name in tile.named_terrains() {
        check_known(line, @terrains, name)
        if @joins(tile.kind.terrain, name) {
          fail line.mistake("a side can't name '{name}', since '{tile.kind.terrain}' joins it")
        }
      }
    }
  }
}

fn check_known(line: Line, terrains: Set<Text>, name: Str) {
  if not terrains.has(name) { fail line.mistake("no tile has the terrain '{name}'") }
}

spec fn TileSet.has_line(self, words: [[u8]]) -> Bool {
  words.is_empty()
    or (any _, tile in @by_code { tile.is_written_as(words) })
    or any terrain, others in @joined {
      any other in others { is_join(words, terrain, other) }
    }
}

spec fn TileSet.is_from_lines(self, file: [u8], count: Int) -> Bool {
  (every _, tile in @by_code {
    any line in 0..count { tile.is_written_as(words_on(file, line)) }
  })
    and every terrain, others in @joined {
      every other in others {
        any line in 0..count { is_join(words_on(file, line), terrain, other) }
      }
    }
}

spec fn is_join(words: [[u8]], terrain: [u8], other: [u8]) -> Bool {
  words.size == 3 and words[0] == terrain and words[1] == "joins".bytes and words[2] == other
}

spec fn Tile.is_written_as(self, words: [[u8]]) -> Bool {
  opaque
  if words.size < 4 { return false }
  last = words[words.size - 1]
  words[0] == @code.bytes
    and words[1] == @kind.terrain.bytes
    and words[2] == @kind.ground.name.bytes
    and if @kind.decoration is some(name) {
      last == ['+'] + name.bytes and is_look(@fit, @is_rare, words[3..words.size - 1])
    } else {
      not last.starts_with("+") and is_look(@fit, @is_rare, words[3..])
    }
}

// True if the words are this shape, followed by `rare` for a rare picture.
spec fn is_look(fit: Fit?, is_rare: Bool, words: [[u8]]) -> Bool {
  if words.last() != "rare".bytes { return not is_rare and is_spelled(fit, words) }
  is_rare and words.size > 1 and fit is not none and is_spelled(fit, words[..words.size - 1])
}

spec fn is_spelled(fit: Fit?, words: [[u8]]) -> Bool {
  if words == ["sketch".bytes] { return fit is none }
  sides = fit else return false
  if words == ["middle".bytes] { return sides == Fit { borders: [:absent; 8] } }
  if words == ["any".bytes] { return sides == Fit { borders: [:either; 8] } }
  has_sides(sides.borders, sides.names.listed(), words)
}

// True if each side that has a border or a name is among the words, and each word is such a side.
spec fn has_sides(borders: [Border; 8], names: [Text?; 8], words: [[u8]]) -> Bool {
  (every side: Side {
    (borders[Int(side)] == :absent and names[Int(side)] is none)
      or any word in words { spells(word, side, borders[Int(side)], names[Int(side)]) }
  })
    and every word in words {
      any side: Side { spells(word, side, borders[Int(side)], names[Int(side)]) }
    }
}

spec fn spells(word: [u8], side: Side, border: Border, name: Text?) -> Bool {
  if name is some(terrain) {
    return border == :drawn and word == side.name.bytes + [':'] + terrain.bytes
  }

  match border {
    :drawn => word == side.name.bytes
    :either => word == side.name.bytes + ['?']
    :absent => false
  }
}

fn parse_tile(line: Line, words: [Str]) -> Tile {
  claim if succeeds and is_word(words[0]) { is_code(result.code) }
  claim if succeeds { result.is_written_as(words.map(word => word.bytes)) }

  [code, terrain, ground_name, _, ..] = words
    else fail line.mistake("expected CODE TERRAIN walkable|blocked SHAPE... [rare] [+DECORATION]")

  if code == room_keyword or code.contains(pin_mark) or code.has_controls() {
    fail line.mistake(
      "a code can't be '{room_keyword}', or hold '{pin_mark}' or a control character"
    )
  }

  ground = Ground.from_name(ground_name)
    else fail line.mistake("expected 'walkable' or 'blocked', but found '{ground_name}'")

  decoration = words[words.size - 1].strip_prefix("+")
  if decoration == "" { fail line.mistake("expected a decoration's name after '+'") }
  look_end = if decoration is none { words.size } else { words.size - 1 }

  (fit, is_rare) = parse_look(line, words[3..look_end])
  Tile { code, kind: Kind { terrain, ground, decoration }, fit, is_rare }
}

fn check_names_printable(line: Line, tile: Tile) {
  check_printable(line, tile.kind.terrain)
  for name in tile.named_terrains() { check_printable(line, name) }
  if tile.kind.decoration is some(name) { check_printable(line, name) }
}

fn check_sides_name_others(line: Line, tile: Tile) {
  terrain = tile.kind.terrain
  if tile.named_terrains().any(name => name == terrain) {
    fail line.mistake("a side can't name '{terrain}', which is the tile's own terrain")
  }
}

// Reports replace such a character, so a `not drawn` line would have another name.
fn check_printable(line: Line, name: Str) {
  char = name.chars.first_where(char => char.is_unsafe_to_print()) else return
  number = Int(char).hex(4).upper_ascii()
  fail line.mistake("the name '{name}' holds U+{number}, which a report can't print")
}

// Reads the words between the ground and the decoration: a shape, and whether it's rare.
fn parse_look(line: Line, words: [Str]) -> (Fit?, Bool) {
  claim if succeeds { is_look(result.0, result.1, words.map(word => word.bytes)) }

  at = words.find_where(word => word == "rare") else return (parse_fit(line, words), false)
  if at == 0 or at != words.size - 1 or words[at - 1].starts_with("+") {
    fail line.mistake("expected 'rare' just once, straight after the shape")
  }

  fit = parse_fit(line, words[..at]) else fail line.mistake("a sketch tile can't be rare")
  (fit, true)
}

fn parse_fit(line: Line, words: [Str]) -> Fit? {
  claim if succeeds { is_spelled(result, words.map(word => word.bytes)) }

  match words {
    [] => fail line.mistake("expected a shape before the decoration")
    ["sketch"] => none
    ["middle"] => Fit { borders: [:absent; 8] }
    ["any"] => Fit { borders: [:either; 8] }
    else => parse_sides(line, words)
  }
}

fn parse_sides(line: Line, words: [Str]) -> Fit {
  claim if succeeds {
    has_sides(result.borders, result.names.listed(), words.map(word => word.bytes))
  }

  var fit = Fit { borders: [Border.absent; 8] }, names: [Text?; 8] = [none; 8]
  for index, word in words {
    invariant has_sides(fit.borders, names, words[..index].map(done => done.bytes))

    (side, border, name) = parse_side(line, word)
    if fit.border(side) != :absent { fail line.mistake("the side '{side.name}' is named twice") }
    fit.borders[Int(side)] = border
    names[Int(side)] = name
  }

  for corner in Side.all {
    (first, second) = adjoining_edges(corner) else continue
    is_covered = fit.border(first) == :drawn or fit.border(second) == :drawn
    if is_covered and fit.border(corner) != :absent {
      fail line.mistake("an edge already covers the corner '{corner.name}', so leave that out")
    }
  }

  Fit { borders: fit.borders, names: Names.of(names) }
}

// Returns a side, its border and the terrain that it names, if any.
fn parse_side(line: Line, word: Str) -> (Side, Border, Text?) {
  claim if succeeds { spells(word, result.0, result.1, result.2) }

  (head, name) = word.cut(':')
  side = Side.from_name(head.trim_suffix("?")) else fail line.mistake(
    "expected sides such as 'n se w?', or just 'middle', 'any' or 'sketch', but found '{word}'"
  )

  terrain = name else return (side, if head.ends_with("?") { :either } else { :drawn }, none)
  if terrain.is_empty() {
    fail line.mistake("expected a terrain's name after '{word}'")
  }

  if head.ends_with("?") or terrain.ends_with("?") {
    fail line.mistake("a side can't have both a name and a '?', as '{word}' does")
  }

  (side, :drawn, copy terrain)
}
