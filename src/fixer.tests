import ./drawing { fixed, grid_of, rows_of }
import ./tiles

// The pond's pictures are laid out like a number pad.
const pond_tiles = """
  . grass walkable any
  * grass walkable any +daisy
  ~ water blocked sketch
  7 water blocked n w
  8 water blocked n
  9 water blocked n e
  4 water blocked w
  5 water blocked middle
  6 water blocked e
  1 water blocked s w
  2 water blocked s
  3 water blocked e s
  r water blocked nw
  L water blocked middle +lily
  N water blocked n +lily
  = water walkable middle
  [ water walkable w
  ] water walkable e
  """

// Returns the tile that a cell ends up with, without fixing the rest of its level.
pub fn tile_after(place: Neighborhood) -> Frozen<Tile> {
  judge(place).new_tile else place.cell.tile
}

test "a sketched pond gets its shores" {
  expect fixed([".....", ".~~~.", ".~~~.", ".~~~*", "....."], pond_tiles)
    == [".....", ".789.", ".456.", ".123*", "....."]
}

test "a shore that the pond has outgrown is replaced" {
  expect fixed(["....", ".79~", ".13~"], pond_tiles) == ["....", ".788", ".455"]
}

test "a diagonal neighbor makes an inner corner" {
  expect fixed([".~", "~~"], pond_tiles) == [".4", "8r"]
}

test "the terrain goes on where the level ends" {
  expect fixed(["~ .", "~ ."], pond_tiles) == ["5 .", "5 ."]
}

test "a bridge stays a bridge, and the river runs on under it" {
  expect fixed([".~~~.", ".===.", ".~~~."], pond_tiles) == [".456.", ".[=].", ".456."]
}

test "a lily is kept when its tile changes shape" {
  expect fixed(["..", "L~", "N~"], pond_tiles) == ["..", "N8", "L5"]
}

test "a pinned tile is kept and not listed, and its neighbors still see its terrain" {
  tile_set = tiles.parse(pond_tiles)
  var grid = grid_of(tile_set, [".~~"])
  grid[Position { x: 1, y: 0 }].is_pinned = true
  outcome = fix(tile_set, grid)
  expect rows_of(outcome.grid) == [".~5"] and outcome.not_drawn.is_empty()
}

test "a shape that isn't drawn, or not with its decoration, is listed and left alone" {
  tile_set = tiles.parse(pond_tiles)
  outcome = fix(tile_set, grid_of(tile_set, [".5.L~"]))
  expect rows_of(outcome.grid) == [".5.L5"]
  expect outcome.not_drawn.map((at, shape) => "{at.x}: {shape.spelling()}").join(", ")
    == "1: e w, 3: w"
}

test "a loose picture is placed only where no closer one fits, but is kept where it was typed" {
  with_fallback = "? water blocked any\n{pond_tiles}"
  expect fixed([".~.~~"], with_fallback) == [".?.45"]
  expect fixed([".??"], with_fallback) == [".??"]
}

// Sand is named, but only by a bridge's picture, so no shore is drawn for it.
const beach_tiles =
  "{pond_tiles}\n, sand walkable any\nb water walkable s:sand\no water blocked n se?"

test "the closest stand-in is placed, but a looser one is kept where it was typed" {
  expect fixed([",,,", "~o5"], beach_tiles) == [",,,", "8o8"]
}

test "a picture that fits, however loosely, comes before a stand-in" {
  expect fixed([",,,", "~o8"], "{beach_tiles}\n? water blocked any") == [",,,", "???"]
}

test "a picture that names a terrain never stands in, even where that side is right" {
  tile_text =
    ". grass walkable any\n, sand walkable any\n~ water blocked sketch\ns water blocked n:sand s"
  expect fixed([",,", "~s", ",,"], tile_text) == [",,", "~s", ",,"]
  expect fixed([",,", "~s", ",,"], "{tile_text}\np water blocked n s") == [",,", "pp", ",,"]
}

test "an empty grid stays empty" { expect fixed([], pond_tiles) == [] }
