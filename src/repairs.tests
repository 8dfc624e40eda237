// Checks whole level files against a plain model.
import crc
import random
import ./tiles
import ./worlds { Column, Room, Row, Stock, Typed, World, line_for }

fn repaired(world: World) -> Repair {
  repair(tiles.parse(world.tile_text()), world.written(world).0)
}

fn corrected(world: World) -> World { world.with_pictures_of(repaired(world).text) }

fn distance(from: worlds.Spot, to: worlds.Spot) -> Int {
  max((from.x - to.x).abs(), (from.y - to.y).abs())
}

test "every cell and every finding is what the model allows" (world: World) {
  check_by_model(world)
}

// Few cells of a generated world choose between a rare picture and an ordinary one, as most do
// here.
test "a sketched lake with rare pictures is corrected as the model allows" (world: World) {
  var lake = World { ..world, redrawings: [], is_rare: [false; 18] }
  for stock in [Stock.w0, :w3] { lake.is_rare[Int(stock)] = true }
  for edit row in lake.cells {
    for edit cell in row {
      if cell.picture is not :g1 | :w0 | :w1 { cell.picture = :ws }
    }
  }

  check_by_model(lake)
}

fn check_by_model(world: World) {
  first = repaired(world)
  after = world.with_pictures_of(first.text)
  (text, spots) = world.written(after)
  expect first.text == text

  pictures = world.pictures()
  var findings = List<Finding>(), singled_out = List<worlds.Spot>()
  for spot in spots {
    was = pictures[Int(world.cells[spot.y][spot.x].picture)]
    now = pictures[Int(after.cells[spot.y][spot.x].picture)]
    shape = world.shape(pictures, spot.x, spot.y)
    if world.cells[spot.y][spot.x].pin == 0 or was.suits(shape) {
      expect now == was
      continue
    }

    family = pictures.filter(other => other.kind == was.kind)
    is_drawn = family.any(other => other.suits(shape))
    suitable =
      family.filter(other => if is_drawn { other.suits(shape) } else { other.stands_in(shape) })
    var events = List<Event>()
    if suitable.is_empty() or suitable.has(was) {
      expect now == was
    } else {
      expect suitable.has(now)
      expect suitable.all(other => other.pattern.count("?") >= now.pattern.count("?"))
      events.push(:replaced(was.code.text, now.code.text))
      closest = suitable.filter(other => other.pattern.count("?") == now.pattern.count("?"))
      if now.is_rare and closest.any(other => not other.is_rare) { singled_out.push(spot) }
    }

    if not is_drawn { events.push(:not_drawn(line_for(was.kind, shape))) }
    for event in events {
      findings.push(Finding { line_number: spot.line_number, place: spot.place, event })
    }
  }

  for spot in singled_out {
    expect singled_out.count(other => distance(spot, other) <= 3) == 1
    for other in spots.filter(other => distance(spot, other) == 1) {
      expect not pictures[Int(world.cells[other.y][other.x].picture)].is_rare
    }
  }

  expect first.findings == findings
  expect repair(tiles.parse(world.tile_text()), text)
    == Repair { text, findings: findings.filter(finding => finding.event is :not_drawn(_)) }
}

test "an edit reaches no further than the next cell" (
  world: World,
  at_x: Column,
  at_y: Row,
  typed: Typed,
) {
  var edited = copy world
  edited.cells[at_y][at_x] = typed
  first = corrected(world)
  second = corrected(edited)
  for spot in world.written(world).1 {
    if (spot.x - at_x).abs() > 1 or (spot.y - at_y).abs() > 1 {
      expect first.cells[spot.y][spot.x] == second.cells[spot.y][spot.x]
    }
  }
}

test "it makes no difference where the rooms' borders run" (
  world: World,
  wished_rooms: List<Room>,
) {
  expect corrected(world).cells == corrected(World { ..world, wished_rooms }).cells
}

test "whatever its neighbors, a cell is fixed once the line that was listed for it is added" {
  for kind in ["water blocked sketch", "water walkable sketch +lily"] {
    tile_text = ". grass walkable any\n~ {kind}\n"
    for bits in 0..256 {
      codes = List.filled_by(8, i => if ((bits >> i) & 1) == 1 { ".!" } else { "~!" })
      level =
        "room a at -1 -1\n{codes[..3].join(" ")}\n{codes[3]} ~ {codes[4]}\n{codes[5..].join(" ")}"
      [Finding { event: :not_drawn(line), .. }] =
        repair(tiles.parse(tile_text), level).findings else panic("the middle cell alone is listed")

      expect repair(tiles.parse("{tile_text}N {line}"), level).text == level.replace(" ~ ", " N ")
    }
  }
}

test "a listed line with names fixes its cell, even if only a tile of another kind has those names" {
  tile_text = ". grass walkable any\n, sand walkable any\n~ water blocked sketch\nL water walkable ne:sand +lily\n"
  tile_set = tiles.parse(tile_text)
  for digits in 0..Int(3).pow(8) {
    codes = List.filled_by(8, i => ["~!", ".!", ",!"][digits / Int(3).pow(i) % 3])
    level =
      "room a at -1 -1\n{codes[..3].join(" ")}\n{codes[3]} ~ {codes[4]}\n{codes[5..].join(" ")}"
    [Finding { event: :not_drawn(line), .. }] =
      repair(tile_set, level).findings else panic("the middle cell alone is listed")

    expect repair(tiles.parse("{tile_text}N {line}"), level).text == level.replace(" ~ ", " N ")
  }
}

// The model allows any of the best pictures, so the tests below record the very ones that are
// chosen. Each checksum covers the whole corrected text and every finding of 100 random levels. If
// one changes, designers get other results from the same files, so only update it if that's
// intended.
const plain_shapes: List<Text> = [
  "middle", "n", "w", "n w", "ne", "n?", "n se? sw?", "n? e? w?", "s e? nw?", "any",
]

const named_shapes: List<Text> = ["n:sand", "n:sand e? w?", "w:sand n?", "ne:sand"]
const all_shapes = plain_shapes + named_shapes

test "a tile set with no joins or names gives the recorded text and findings" {
  expect Sample { shapes: plain_shapes }.checksum() == 1822010591
}

test "a tile set with names or a join gives the recorded text and findings" {
  expect Sample {}.checksum() == 769249074
  expect Sample { more_lines: "water joins grass\n" }.checksum() == 688785793
}

test "a fresh sketch with a rare picture gives the recorded text and findings" {
  fish = "f water blocked middle rare\nw water blocked middle\n"
  expect Sample { more_lines: fish, is_fresh: true }.checksum() == 1181245721
}

test "rare pictures among finished tiles give the recorded text and findings" {
  expect Sample { rare_one_in: 3, width: 30 }.checksum() == 3709590865
}

test "a few rare pictures and a join give the recorded text and findings" {
  joined = Sample { rare_one_in: 8, width: 30, more_lines: "water joins grass\n" }
  expect joined.checksum() == 31024126
}

test "touch-ups with many pictures give the recorded text and findings" {
  many = Sample { shapes: ["middle", "n", "w", "any"], most_alike: 9, width: 30 }
  expect many.checksum() == 1225970063
}

// Says how to draw random tile sets, and a square level for each.
data Sample {
  shapes: List<Text> = all_shapes,  // Each tile set has pictures for four of these.
  most_alike: Int = 5,              // the most pictures for each of the four
  rare_one_in: Int? = none,
  more_lines: Text = "",
  width: Int = 10,
  is_fresh: Bool = false,
}

fn Sample.checksum(self) -> u32 {
  var rng = random.new(11), checksum: u32 = 0
  for _ in 0..100 {
    (tile_text, codes) = @random_tiles(edit rng)
    Repair { text, findings } = repair(tiles.parse(tile_text), @random_level(edit rng, codes))
    checksum = crc.crc32(checksum, "{text}{findings}")
  }

  checksum
}

// Returns a tile set, and the codes of its water pictures.
fn Sample.random_tiles(self, edit rng: random.Rng) -> (Text, List<Text>) {
  var tile_text = ". grass walkable any\n, sand walkable any\n~ water blocked sketch\n"
  var codes = List<Text>()
  for _ in 0..4 {
    shape = @shapes[rng.below(@shapes.size)]
    for _ in 0..rng.between(1, @most_alike) {
      rarity = if @rare_one_in is some(odds) and rng.below(odds) == 0 { " rare" } else { "" }
      tile_text.add("w{codes.size} water blocked {shape}{rarity}\n")
      codes.push("w{codes.size}")
    }
  }

  (tile_text + @more_lines, codes)
}

fn Sample.random_level(self, edit rng: random.Rng, codes: [Text]) -> Text {
  var level = "room a at -3 -3\n"
  for cell in 1..=@width * @width {
    code = codes[rng.below(codes.size)]
    typed = [".", ",", "~", "~", "~", "~", code, code, code, "{code}!"][rng.below(10)]
    level.add(if @is_fresh and typed.starts_with("w") { "~" } else { typed })

    // A second space lets a longer code keep the columns lined up.
    level.add(if cell % @width == 0 { "\n" } else if cell % 3 == 0 { "  " } else { " " })
  }

  level
}
