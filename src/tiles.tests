import ./lines { Mistake }

const sample = """
  // code terrain ground shape
  ..  grass  walkable  any
  ~~  water  blocked   sketch
  w0  water  blocked   middle
  w1  water  blocked   n se?  // a shore
  wL  water  blocked   middle +lily
  ==  water  walkable  n s
  """

test "each part of a tile is read" {
  tile_set = parse(sample)
  expect tile_set.find("wL") is some(lily)
    and lily.kind == Kind { terrain: "water", ground: :blocked, decoration: "lily" }
    and lily.fit == Fit { borders: [:absent; 8] }
  expect tile_set.find("w1")?.fit
    == Fit { borders: [:drawn, :absent, :absent, :absent, :absent, :either, :absent, :absent] }
  expect tile_set.find("..")?.fit == Fit { borders: [:either; 8] }
  expect tile_set.find("~~") is some(sketch) and sketch.fit is none
  expect tile_set.find("w1")?.looseness() == 1 and tile_set.find("..")?.looseness() == 8
  expect tile_set.find("w9") is none
}

test "a bridge and a lily aren't of the same kind as plain water" {
  tile_set = parse(sample)
  water = Kind { terrain: "water", ground: :blocked, decoration: none }
  expect tile_set.of_kind(water).map(tile => tile.code).join(" ") == "~~ w0 w1"
  expect tile_set.of_kind(Kind { ..water, terrain: "lava" }).is_empty()
}

test "a mistake is refused with its line" {
  (line, complaint) = each(
    ("a grass walkable any", "defined twice"),
    ("b grass walkable", "expected CODE TERRAIN"),
    ("room grass walkable any", "a code can't be"),
    ("b! grass walkable any", "a code can't be"),
    ("b\u{1b} grass walkable any", "a code can't be"),
    ("b grass open any", "found 'open'"),
    ("b grass walkable any +", "decoration's name"),
    ("b grass walkable +daisy", "expected a shape"),
    ("b grass walkable north", "found 'north'"),
    ("b grass walkable middle n", "found 'middle'"),
    ("b grass walkable n n?", "'n' is named twice"),
    ("b grass walkable ne n", "covers the corner 'ne'"),
    ("b grass walkable w sw?", "covers the corner 'sw'"),
    ("grass joins", "expected CODE TERRAIN"),
    ("grass joins grass too", "found 'grass'"),
    ("grass joins grass", "'grass' can't join itself"),
    ("grass joins lava", "no tile has the terrain 'lava'"),
    ("lava joins grass", "no tile has the terrain 'lava'"),
  )
  expect parse("a grass walkable any\n\n{line}\n") fails Mistake { line_number: 3, message }
    and message.contains(complaint)
}

test "a join may come anywhere and be repeated, and goes one way" {
  tile_set = parse("water joins grass // a ford\n{sample}\nwater joins grass")
  expect tile_set.joins("water", "grass") and not tile_set.joins("grass", "water")
  expect tile_set.find("water") is none
}

test "'joins' and 'room' can still be terrains" {
  tile_set = parse("a joins walkable any\njoins room blocked any\nroom joins joins")
  expect tile_set.find("a")?.kind.terrain == "joins" and tile_set.joins("room", "joins")
}
