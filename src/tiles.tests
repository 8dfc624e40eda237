import ./lines { Mistake }
import ./worlds { Ending, Gap, Stock, World }

const sample = """
  // code terrain ground shape
  ..  grass  walkable  any
  ~~  water  blocked   sketch
  w0  water  blocked   middle
  w1  water  blocked   n se?  // a shore
  wL  water  blocked   middle +lily
  ==  water  walkable  n s
  """

test "each part of a tile is read" {
  tile_set = parse(sample)
  expect tile_set.find("wL") is some(lily)
    and lily.kind == Kind { terrain: "water", ground: :blocked, decoration: "lily" }
    and lily.fit == Fit { borders: [:absent; 8] }
  expect tile_set.find("w1")?.fit
    == Fit { borders: [:drawn, :absent, :absent, :absent, :absent, :either, :absent, :absent] }
  expect tile_set.find("..")?.fit == Fit { borders: [:either; 8] }
  expect tile_set.find("~~") is some(sketch) and sketch.fit is none
  expect tile_set.find("w1")?.looseness() == 1 and tile_set.find("..")?.looseness() == 8
  expect tile_set.find("w9") is none
}

test "a bridge and a lily aren't of the same kind as plain water" {
  tile_set = parse(sample)
  water = Kind { terrain: "water", ground: :blocked, decoration: none }
  expect tile_set.of_kind(water).map(tile => tile.code).join(" ") == "~~ w0 w1"
  expect tile_set.of_kind(Kind { ..water, terrain: "lava" }).is_empty()
}

test "a mistake in a tile set is refused with its line" {
  (line, complaint) = each(
    ("a grass walkable any", "defined twice"),
    ("b grass walkable", "expected CODE TERRAIN"),
    ("room grass walkable any", "a code can't be"),
    ("b! grass walkable any", "a code can't be"),
    ("b\u{1b} grass walkable any", "a code can't be"),
    ("b grass open any", "found 'open'"),
    ("b grass walkable any +", "decoration's name"),
    ("b grass walkable +daisy", "expected a shape"),
    ("b grass walkable north", "found 'north'"),
    ("b grass walkable middle n", "found 'middle'"),
    ("b grass walkable n n?", "'n' is named twice"),
    ("b grass walkable ne n", "covers the corner 'ne'"),
    ("b grass walkable w sw?", "covers the corner 'sw'"),
    ("b water blocked n:grass?", "both a name and a '?'"),
    ("b water blocked n?:grass", "both a name and a '?'"),
    ("b water blocked n:?", "both a name and a '?'"),
    ("b water blocked n:", "expected a terrain's name after 'n:'"),
    ("b water blocked n: grass", "expected a terrain's name after 'n:'"),
    ("b water blocked :grass", "found ':grass'"),
    ("b water blocked any:grass", "found 'any:grass'"),
    ("b water blocked n:grass n", "'n' is named twice"),
    ("b water blocked n:grass ne", "covers the corner 'ne'"),
    ("b water blocked n ne:grass", "covers the corner 'ne'"),
    ("b water blocked n:water", "the tile's own terrain"),
    ("b water blocked n:grass sw:lava", "no tile has the terrain 'lava'"),
    ("b water blocked n:grass\nwater joins grass", "since 'water' joins it"),
    ("b water blocked n:what?\nc what? blocked any", "both a name and a '?'"),
    ("b water blocked rare", "straight after the shape"),
    ("b water blocked rare +lily", "straight after the shape"),
    ("b water blocked rare n", "straight after the shape"),
    ("b water blocked n rare w", "straight after the shape"),
    ("b water blocked n rare rare", "'rare' just once"),
    ("b water blocked n rare w rare +lily", "'rare' just once"),
    ("b water blocked middle +lily rare", "straight after the shape"),
    ("b water blocked n rare?", "found 'rare?'"),
    ("b water blocked sketch rare", "a sketch tile can't be rare"),
    ("b water blocked sketch rare +lily", "a sketch tile can't be rare"),
    ("b water rare middle", "found 'rare'"),
    ("b water blocked n:grass\u{200e}", "U+200E"),
    ("b water blocked any +\u{10fe80}", "U+10FE80"),
    ("grass\u{61c} joins grass", "U+061C"),
    ("grass joins", "expected CODE TERRAIN"),
    ("grass joins grass too", "found 'grass'"),
    ("grass joins grass", "'grass' can't join itself"),
    ("grass joins lava", "no tile has the terrain 'lava'"),
    ("lava joins grass", "no tile has the terrain 'lava'"),
  )
  expect parse("a grass walkable any\n\n{line}\n") fails Mistake { line_number: 3, message }
    and message.contains(complaint)
}

test "a join may come anywhere and be repeated, and goes one way" {
  tile_set = parse("water joins grass // a ford\n{sample}\nwater joins grass")
  expect tile_set.joins("water", "grass") and not tile_set.joins("grass", "water")
  expect tile_set.find("water") is none
}

test "'joins' and 'room' can still be terrains" {
  tile_set = parse("a joins walkable any\njoins room blocked any\nroom joins joins")
  expect tile_set.find("a")?.kind.terrain == "joins" and tile_set.joins("room", "joins")
}

test "a rare picture has the kind and the shape that it would have without the word" {
  shape = each("middle", "any", "n", "n:rare w se?")
  decoration = each("", "+lily", "+rare")
  tile_set = parse(
    "rare rare walkable any\na water blocked {shape} {decoration}\nb water blocked {shape} rare {decoration}"
  )
  expect tile_set.find("a") is some(ordinary)
    and not ordinary.is_rare
    and tile_set.find("b")?.value == Tile { ..ordinary.value, code: "b", is_rare: true }
  expect tile_set.find("rare")?.is_rare == false
}

test "a side may name a terrain that comes later, or that joins the tile's own" {
  tile_set = parse(
    "a water blocked w:a:b?c n? se:sand\nb a:b?c blocked any\nc sand blocked sketch\nsand joins water"
  )
  expect tile_set.find("a")?.fit == Fit {
    borders: [:either, :absent, :absent, :drawn, :absent, :drawn, :absent, :absent],
    names: Names.of([none, none, none, "a:b?c", none, "sand", none, none]),
  }

  expect tile_set.has_side_naming("water", "sand") and not tile_set.has_side_naming("sand", "water")
}

test "a mistake that needs the whole file is reported only if there's no other, earliest first" {
  late = ["grass joins lava", "a grass walkable n:lava", "b grass walkable n:sand"]
  early = ["lava joins lava", "c lava blocked n:lava", "c grass walkable n:", "c grass"]
  (first, second) = (each(0..3), each(0..3))
  if first == second { return }
  file = "grass joins sand\n{late[first]}\n{late[second]}\n, sand walkable any\n"
  expect parse(file) fails Mistake { line_number: 2, .. }
  for line in early {
    expect parse(file + line) fails Mistake { line_number: 5, .. }
  }
}

test "no tile's line is lost for a comment, but one can still be commented out" (
  world: World,
  stock: Stock,
  indent: Gap?,
  gap: Gap,
  ending: Ending,
) {
  picture = world.pictures()[Int(stock)]
  start = if indent is some(blanks) { " ".repeat(blanks.spaces) + blanks.rest } else { "" }
  space = " ".repeat(gap.spaces) + gap.rest
  rest = "{space}{picture.line}{if ending.has_gap { space[..] } else { "" }}{ending.text}"
  others = world.tile_text()
  for before in ["", "\u{feff}", others] {
    expect parse("{before}{start}//{rest}{others}") fails Mistake { line_number, message }
      and line_number == before.count("\n") + 1
      and message.contains("'//' can't be a code")
  }

  code = picture.code.text
  for comment in ["//{code}", "//{space}{code}", "//{space}//", "///"] {
    expect parse("{start}{comment}{rest}{others}") == parse(others)
  }
}

test "a line with '//' for a code is refused whatever terrains it names" {
  shape = each("n:lava", "n:slope", "n:grass", "n:a\u{200f}")
  expect parse("a grass walkable any\nslope joins grass\n// slope walkable {shape}") fails Mistake {
    line_number: 3,
    message,
  } and message.contains("'//' can't be a code")
}

test "a comment that's nearly a tile's line stays a comment" {
  words = each(
    "slope walkable",
    "slope walkable // any",
    "slope open any",
    "slope walkable any more",
    "slope walkable any +",
    "slope walkable n n",
    "slope walkable n ne",
    "slope walkable n:",
    "slope walkable sketch rare",
    "slope joins grass",
  )
  expect parse("// {words}\n{sample}") == parse(sample)
}
