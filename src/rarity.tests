import random
import ./drawing { cell_of, fixed, sketched_lake, tiles_of }
import ./fixer { fix, tile_after }
import ./grid { Grid, Position }
import ./shapes
import ./tiles { TileSet }

fn rare_in(rows: [Text]) -> List<Position> {
  var found = List<Position>()
  for y, row in rows {
    for x, code in row.bytes {
      if code is 'A'..='Z' { found.push(Position { x, y }) }
    }
  }

  found
}

fn are_apart(cells: [Position]) -> Bool {
  cells.all(at => cells.count(to => (to.x - at.x).abs() <= 3 and (to.y - at.y).abs() <= 3) == 1)
}

// Types a code near a cell that gets a fish in a fresh sketch, and returns what that cell gets now.
fn at_a_spot(code: Str, dx: Int, dy: Int, more_tiles: Str = "") -> Text {
  tile_text = tiles_of("aF", "any") + more_tiles
  var rows = sketched_lake(16)
  spot = rare_in(fixed(rows, tile_text)).first_where(at => 3 <= at.x < 13 and 3 <= at.y < 13)
    else panic("a lake of this size has a fish")

  row = rows[spot.y + dy]
  rows[spot.y + dy] = "{row[..spot.x + dx]}{code}{row[spot.x + dx + 1..]}"
  fixed(rows, tile_text)[spot.y][spot.x..=spot.x]
}

// Returns a shape with many open sides, which may name these terrains.
fn random_shape(edit rng: random.Rng, names: [Text]) -> Text {
  var words = List<Text>(), drawn_edges = List<Side>()
  for side in Side.all {
    if shapes.adjoining_edges(side) is some((first, second))
        and (drawn_edges.has(first) or drawn_edges.has(second)) {
      continue
    }

    roll = rng.below(10)
    if roll < 7 { words.push("{side.name}?") }
    if roll < 8 { continue }
    name = if names.get(rng.below(names.size + 1)) is some(terrain) { ":{terrain}" } else { "" }
    words.push("{side.name}{name}")
    drawn_edges.push(side)
  }

  if words.is_empty() { "middle" } else { words.join(" ") }
}

// Returns a tile set with a sketch tile for each of two to four terrains, whose name is its code. A
// lake has a fish, and a rock has the pictures r0, r1 and so on.
fn random_rocks(edit rng: random.Rng) -> (TileSet, List<Text>) {
  all: List<Text> = ["rock", "lake", "grass", "sand"]
  terrains = all[..rng.between(2, 4)]
  var text = "w lake blocked any\nfish lake blocked any rare\n", names = List<Text>()
  for terrain in terrains {
    text.add("{terrain} {terrain} blocked sketch\n")
    if terrain == "rock" { continue }
    match rng.below(6) {
      0 => text.add("rock joins {terrain}\n")
      1 | 2 => text.add("{terrain}-moss rock blocked n:{terrain} +moss\n")
      else => names.push(terrain)
    }
  }

  for index in 0..rng.between(2, 8) {
    text.add("r{index} rock blocked {random_shape(edit rng, names)}")
    text.add(if rng.below(3) == 0 { "\n" } else { " rare\n" })
  }

  (tiles.parse(text), copy terrains)
}

test "rare pictures turn up in a large lake, apart and about equally" {
  lake = fixed(sketched_lake(120), tiles_of(each("aFGH", "FaGbcHde"), "middle"))
  fish = rare_in(lake)
  expect 120 * 120 / 60 <= fish.size <= 120 * 120 / 20 and are_apart(fish)
  for letter in ["F", "G", "H"] {
    expect fish.size * 27 / 100 <= lake.join("").count(letter) <= fish.size * 40 / 100
  }
}

test "rare pictures turn up along a shore and keep apart there, as stand-ins too" {
  land = each(".", ",")
  tile_text = "{tiles_of("abcR", "n")}l water blocked n:sand +lily"
  reeds = rare_in(fixed([land.repeat(1800), "~".repeat(1800)], tile_text))
  expect 30 <= reeds.size <= 90 and are_apart(reeds)
}

test "rare pictures of different shapes and terrains keep apart" {
  tile_text = """
    {tiles_of("aF", "middle")}
    n water blocked n s?
    N water blocked n s? rare
    : path walkable sketch
    p path walkable any
    P path walkable any rare
    """
  rows = List.filled_by(60, y => (if y % 4 == 0 { ":" } else { "~" }).repeat(60))
  after = fixed(rows, tile_text)
  expect are_apart(rare_in(after)) and ["F", "N", "P"].all(code => after.join("").contains(code))
}

test "cells of a fresh sketch that get no rare picture get what they would if there were none" {
  letters = each("ab", "abc", "abcde")
  rows = [".".repeat(50)] + sketched_lake(50)
  shape = each("middle", "n", "any")
  usual = fixed(rows, tiles_of(letters, shape))
  var after = fixed(rows, tiles_of("F{letters}G", shape))
  for at in rare_in(after) {
    row = after[at.y]
    after[at.y] = "{row[..at.x]}{usual[at.y][at.x..=at.x]}{row[at.x + 1..]}"
  }

  expect after == usual
}

test "pictures that are all rare are varied like ordinary ones" {
  rows = [".".repeat(60), each("~~~~~~", "A~~B~~", "A~A~~~").repeat(10), "~B~".repeat(20)]
  (letters, shape) = (each("AB", "ABC", "ABCDE"), each("n", "middle", "any"))
  expect fixed(rows, tiles_of(letters, shape)).join("/").lower_ascii()
    == fixed(rows.map(row => row.lower_ascii()), tiles_of(letters.lower_ascii(), shape)).join("/")
}

test "a rare picture that fits more loosely than an ordinary one is never chosen" {
  tile_text = "{tiles_of("a", "middle")}F water blocked n? rare"
  expect rare_in(fixed(sketched_lake(30), tile_text)).is_empty()
}

test "a new tile takes a rare neighbor for finished, and still avoids the picture behind it" {
  rows = [".".repeat(300), "F~".repeat(150), "a".repeat(300)]
  expect not fixed(rows, tiles_of("abcF", "any"))[1].contains("a")
}

test "no rare picture is put next to another, of any terrain" {
  side = each(Side.all)
  more = "S rock blocked any rare\ns rock blocked any"
  for code in ["F", "S"] { expect at_a_spot(code, side.dx, side.dy, more) == "a" }
  for code in ["a", "s"] { expect at_a_spot(code, side.dx, side.dy, more) == "F" }
}

test "no rare picture is put next to a cell that plainly has only rare ones to choose from" {
  side = each(Side.all)
  (rock, outcome) = each(
    ("S rock blocked any rare", "a"),
    ("S rock blocked n e s w rare\ns rock blocked middle", "a"),
    ("S rock blocked any rare\ns rock blocked n:water +moss", "a"),
    ("S rock blocked any rare\ns rock blocked any", "F"),
    ("S rock blocked any rare\ns rock blocked n e s w", "F"),
    ("S rock blocked middle rare", "F"),
    ("S rock blocked any rare +moss", "F"),
  )
  expect at_a_spot("#", side.dx, side.dy, "# rock blocked sketch\n{rock}") == outcome
}

test "a neighbor that keeps an ordinary picture lets a rare one in, even if rare ones fit it better" {
  side = each(Side.all)
  more = "S rock blocked n e s w rare\ns rock blocked any"
  expect at_a_spot("s", side.dx, side.dy, more) == "F"
}

test "a neighbor keeps a fish away exactly when, whatever lies beyond, it gets only rare pictures" {
  side = each(Side.all)
  (spot, rock) = (Position { x: 5, y: 5 }, Position { x: 5, y: 5 }.step(side))
  unseen = Side.all
    .map(onward => rock.step(onward))
    .filter(at => max((at.x - spot.x).abs(), (at.y - spot.y).abs()) == 2)
  var rng = random.new(Int(side)), times_barred = 0
  for _ in 0..600 {
    (tile_set, terrains) = random_rocks(edit rng)
    var grid = Grid()
    for near in Side.all {
      terrain = terrains[if rng.below(2) == 0 { 0 } else { rng.below(terrains.size) }]
      grid[spot.step(near)] = cell_of(tile_set, terrain, is_pinned: true)
    }

    grid[spot] = cell_of(tile_set, "lake")
    grid[rock] = cell_of(tile_set, if rng.below(3) == 0 { "r0" } else { "rock" })
    if grid[rock].tile.is_rare { continue }

    // The rock is judged with every mix of terrains beyond it.
    var may_be_rare = false, may_be_ordinary = false
    for digits in 0..terrains.size.pow(unseen.size) {
      for index, at in unseen {
        terrain = terrains[digits / terrains.size.pow(index) % terrains.size]
        grid[at] = cell_of(tile_set, terrain, is_pinned: true)
      }

      place = Neighborhood.of(tile_set, grid, rock)
      tile = tile_after(place)
      if not tile.fits(place.shape) and not tile.fits(place.shape.plain()) { continue }
      if tile.is_rare { may_be_rare = true } else { may_be_ordinary = true }
    }

    is_barred = may_be_rare and not may_be_ordinary
    expect fix(tile_set, grid).grid[spot].tile.code == if is_barred { "w" } else { "fish" }
    if is_barred { times_barred += 1 }
  }

  expect 50 <= times_barred <= 350
}

test "a lake gets fish even if all of its shores are rare" {
  shores = "N water blocked n rare\nE water blocked e rare\nC water blocked ne rare"
  expect fixed(sketched_lake(30), tiles_of("aF", "middle") + shores)
    == fixed(sketched_lake(30), tiles_of("aF", "middle"))
}

test "typing a rare picture affects no cell two or three away, even one that gets another" {
  (dx, dy) = (each(-3..=3), each(-3..=3))
  if max(dx.abs(), dy.abs()) > 1 { expect at_a_spot("F", dx, dy) == "F" }
}
