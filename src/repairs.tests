// Checks whole level files against a plain model.
import crc
import random
import ./grid { Neighborhood }
import ./shapes { edges }
import ./tiles { Tile }
import ./worlds { Column, Room, Row, Stock, Typed, World, line_for }

fn repaired(world: World) -> Repair {
  repair(tiles.parse(world.tile_text()), world.written(world).0)
}

fn corrected(world: World) -> World { world.with_pictures_of(repaired(world).text) }

fn distance(from: worlds.Spot, to: worlds.Spot) -> Int {
  max((from.x - to.x).abs(), (from.y - to.y).abs())
}

test "every cell and every finding is what the model allows" (world: World) {
  check_by_model(world)
}

// Few cells of a generated world choose between a rare picture and an ordinary one, as most do
// here.
test "so it is in a sketched lake with a rare picture for the middle and the shore" (world: World) {
  var lake = World { ..world, redrawings: [], is_rare: [false; 18] }
  for stock in [Stock.w0, :w3] { lake.is_rare[Int(stock)] = true }
  for edit row in lake.cells {
    for edit cell in row {
      if cell.picture is not :g1 | :w0 | :w1 { cell.picture = :ws }
    }
  }

  check_by_model(lake)
}

fn check_by_model(world: World) {
  first = repaired(world)
  after = world.with_pictures_of(first.text)
  (text, spots) = world.written(after)
  expect first.text == text

  pictures = world.pictures()
  var findings = List<Finding>(), singled_out = List<worlds.Spot>()
  for spot in spots {
    was = pictures[Int(world.cells[spot.y][spot.x].picture)]
    now = pictures[Int(after.cells[spot.y][spot.x].picture)]
    shape = world.shape(pictures, spot.x, spot.y)
    if world.cells[spot.y][spot.x].pin == 0 or was.suits(shape) {
      expect now == was
      continue
    }

    family = pictures.filter(other => other.kind == was.kind)
    is_drawn = family.any(other => other.suits(shape))
    suitable =
      family.filter(other => if is_drawn { other.suits(shape) } else { other.stands_in(shape) })
    var events = List<Event>()
    if suitable.is_empty() or suitable.has(was) {
      expect now == was
    } else {
      expect suitable.has(now)
      expect suitable.all(other => other.pattern.count("?") >= now.pattern.count("?"))
      events.push(:replaced(was.code.text, now.code.text))
      closest = suitable.filter(other => other.pattern.count("?") == now.pattern.count("?"))
      if now.is_rare and closest.any(other => not other.is_rare) { singled_out.push(spot) }
    }

    if not is_drawn { events.push(:not_drawn(line_for(was.kind, shape))) }
    for event in events {
      findings.push(Finding { line_number: spot.line_number, place: spot.place, event })
    }
  }

  for spot in singled_out {
    expect singled_out.count(other => distance(spot, other) <= 3) == 1
    for other in spots.filter(other => distance(spot, other) == 1) {
      expect not pictures[Int(world.cells[other.y][other.x].picture)].is_rare
    }
  }

  expect first.findings == findings
  expect repair(tiles.parse(world.tile_text()), text)
    == Repair { text, findings: findings.filter(finding => finding.event is :not_drawn(_)) }
}

test "an edit reaches no further than the next cell" (
  world: World,
  at_x: Column,
  at_y: Row,
  typed: Typed,
) {
  var edited = copy world
  edited.cells[at_y][at_x] = typed
  first = corrected(world)
  second = corrected(edited)
  for spot in world.written(world).1 {
    if (spot.x - at_x).abs() > 1 or (spot.y - at_y).abs() > 1 {
      expect first.cells[spot.y][spot.x] == second.cells[spot.y][spot.x]
    }
  }
}

test "it makes no difference where the rooms' borders run" (
  world: World,
  wished_rooms: List<Room>,
) {
  expect corrected(world).cells == corrected(World { ..world, wished_rooms }).cells
}

test "whatever its neighbors, a cell is fixed once the line that was listed for it is added" {
  for kind in ["water blocked sketch", "water walkable sketch +lily"] {
    tile_text = ". grass walkable any\n~ {kind}\n"
    for bits in 0..256 {
      codes = List.filled_by(8, i => if ((bits >> i) & 1) == 1 { ".!" } else { "~!" })
      level =
        "room a at -1 -1\n{codes[..3].join(" ")}\n{codes[3]} ~ {codes[4]}\n{codes[5..].join(" ")}"
      [Finding { event: :not_drawn(line), .. }] =
        repair(tiles.parse(tile_text), level).findings else panic("the middle cell alone is listed")

      expect repair(tiles.parse("{tile_text}N {line}"), level).text == level.replace(" ~ ", " N ")
    }
  }
}

test "so is one that needs names, even if only a tile of another kind has them" {
  tile_text = ". grass walkable any\n, sand walkable any\n~ water blocked sketch\nL water walkable ne:sand +lily\n"
  tile_set = tiles.parse(tile_text)
  for digits in 0..Int(3).pow(8) {
    codes = List.filled_by(8, i => ["~!", ".!", ",!"][digits / Int(3).pow(i) % 3])
    level =
      "room a at -1 -1\n{codes[..3].join(" ")}\n{codes[3]} ~ {codes[4]}\n{codes[5..].join(" ")}"
    [Finding { event: :not_drawn(line), .. }] =
      repair(tile_set, level).findings else panic("the middle cell alone is listed")

    expect repair(tiles.parse("{tile_text}N {line}"), level).text == level.replace(" ~ ", " N ")
  }
}

// The model allows any of the best pictures, so these pin the very ones that are chosen. Each
// checksum comes from an earlier program, whose results have to stay.
const plain_shapes: List<Text> = [
  "middle", "n", "w", "n w", "ne", "n?", "n se? sw?", "n? e? w?", "s e? nw?", "any",
]

const named_shapes: List<Text> = ["n:sand", "n:sand e? w?", "w:sand n?", "ne:sand"]

test "a tile set with no joins or names gives the results that it always gave" {
  expect checksum_of_repairs(plain_shapes, "") == 3721217698
}

test "a tile set with no rare pictures gives the results that it always gave" {
  expect checksum_of_repairs(plain_shapes + named_shapes, "") == 404601008
  expect checksum_of_repairs(plain_shapes + named_shapes, "water joins grass\n") == 3009960341
}

test "a fresh sketch gets the tiles that it always got" {
  fish = "f water blocked middle rare\nw water blocked middle\n"
  expect checksum_of_repairs(plain_shapes + named_shapes, fish, is_fresh: true) == 4158893192
}

fn checksum_of_repairs(shapes: [Text], more_lines: Str, is_fresh: Bool = false) -> u32 {
  var rng = random.new(11), checksum: u32 = 0
  for _ in 0..100 {
    var tile_text = ". grass walkable any\n, sand walkable any\n~ water blocked sketch\n"
    var codes = List<Text>()
    for _ in 0..4 {
      shape = shapes[rng.below(shapes.size)]
      for _ in 0..rng.between(1, 5) {
        tile_text.add("w{codes.size} water blocked {shape}\n")
        codes.push("w{codes.size}")
      }
    }

    var level = "room a at -3 -3\n"
    for cell in 1..=100 {
      code = codes[rng.below(codes.size)]
      typed = [".", ",", "~", "~", "~", "~", code, code, code, "{code}!"][rng.below(10)]
      level.add(if is_fresh and typed.starts_with("w") { "~" } else { typed })
      level.add(if cell % 10 == 0 { "\n" } else { " " })
    }

    tile_set = tiles.parse(tile_text + more_lines)
    Repair { text, findings } = repair(tile_set, level)
    before = levels.parse(tile_set, level).grid
    for at, cell in levels.parse(tile_set, text).grid {
      if cell != before[at] and may_differ(Neighborhood.of(tile_set, before, at), cell.tile) {
        continue
      }

      checksum = crc.crc32(checksum, "{cell.tile.code} ")
    }

    checksum = crc.crc32(checksum, "{findings.filter(finding => finding.event is :not_drawn(_))}")
  }

  checksum
}

// True of the new tiles that NOTES.md's rule 8 lets differ from an earlier program's.
fn may_differ(place: Neighborhood, tile: Tile) -> Bool {
  wanted = if tile.fits(place.shape) { place.shape } else { place.shape.plain() }
  choices = place.tile_set.of_kind(tile.kind)
    .filter(other => other.fits(wanted) and other.looseness() == tile.looseness())
  finished = edges.filter(side => {
    place.around[Int(side)] is some(neighbor) and choices.has(neighbor.tile)
  })

  if not edges.any(side => wanted.has(side)) { return choices.size >= 5 and finished.size > 0 }
  tile.looseness() == 0 and choices.size >= 4 and finished.any(side => {
    not wanted.runs_toward(side) and place.around[Int(side)]?.is_pinned == true
  })
}
