// Guesses what could become of a neighbor, some of whose own neighbors are out of sight: three
// beyond an edge, and five beyond a corner.
//
// `may_keep` and `could_have` both try every guess at which of those cells are foreign to the
// neighbor. They differ in the terrains that they allow there:
// - `may_keep` allows any terrain that would let the neighbor keep its tile, even if the tile set
//   has no such terrain. A needless yes only makes a new tile avoid one more picture.
// - `could_have` allows just the tile set's own terrains. Its answer decides whether a rare picture
//   may be placed, so a needless yes or no would put one in the wrong place, or leave one out.
import ./grid { Cell, Neighborhood }
import ./shapes { Shape, Side }
import ./tiles { Tile, TileSet }

// Whether the neighbor to the north, east, south or west may keep its tile, if only as a stand-in.
pub fn may_keep(place: Neighborhood, side: Side) -> Bool {
  require side is :n | :e | :s | :w
  claim never panics
  claim terminates

  neighbor = place.around[Int(side)] else return false
  if neighbor.is_pinned { return true }
  if neighbor.tile.fit is none { return false }
  any_guess(place, neighbor, side, guess => {
    // What can't be seen may be the very terrain that the picture was drawn for.
    if guess.may_fit(neighbor.tile) { return true }

    // Or it may be one that nothing was drawn for, which leaves a stand-in where it is.
    neighbor.tile.fits(guess.shape.plain())
      and not place.tile_set.of_kind(neighbor.tile.kind).any(tile => guess.must_fit(tile))
  })
}

// Whether the neighbor, if it isn't pinned, could get or keep a picture that fits or stands in, and
// is of this rarity. One that ties with a picture of the other rarity counts.
pub fn could_have(place: Neighborhood, neighbor: Cell, side: Side, is_rare: Bool) -> Bool {
  pictures = place.tile_set.of_kind(neighbor.tile.kind)
  any_guess(place, neighbor, side, guess => {
    // These have the right edges and corners, so only names can rule them out.
    var candidates = pictures.filter(tile => tile.fit?.accepts_borders(guess.shape) == true)
    stand_ins = candidates.filter(tile => tile.fits(guess.shape.plain()))
    candidates.retain(tile => guess.may_fit(tile))

    search = Search { tile_set: place.tile_set, held: neighbor.tile, is_rare, stand_ins }
    search.succeeds(candidates, guess.unseen)
  })
}

// A shape that the neighbor may need. `unseen` are those of its edges and corners that face a cell
// out of sight. Their terrains are still unknown, so `shape` has no names there.
data Guess { shape: Shape, unseen: List<Side> }

// Whether any guess about the neighbor on `side` passes the test.
fn any_guess(place: Neighborhood, neighbor: Cell, side: Side, test: fn(Guess) -> Bool) -> Bool {
  foreign_beyond[Int(side)].any(foreign => test(Guess.of(place, neighbor, side, foreign)))
}

// For the neighbor on each Side, every way to choose which of its unseen sides are foreign.
const foreign_beyond =
  Side.all.map(side => subsets_of(Side.all.filter(onward => is_unseen(side, onward))))

fn subsets_of(sides: [Side]) -> List<List<Side>> {
  var subsets: List<List<Side>> = [[]]
  for side in sides { subsets += subsets.map(subset => subset + [side]) }
  subsets
}

// Whether the cell that lies `onward` from the neighbor on `side` is out of sight.
fn is_unseen(side: Side, onward: Side) -> Bool {
  (side.dx + onward.dx).abs() == 2 or (side.dy + onward.dy).abs() == 2
}

// Supposes that of the cells out of sight, just those on the neighbor's `foreign` sides are
// foreign.
fn Guess.of(place: Neighborhood, neighbor: Cell, side: Side, foreign: [Side]) -> Guess {
  plain = Shape.among(onward => {
    if is_unseen(side, onward) { return foreign.has(onward) }
    neighbor.borders_on(cell_beyond(place, side, onward), place.tile_set)
  })

  shape = plain.with_names(onward => {
    if is_unseen(side, onward) { return none }
    neighbor.name_for(cell_beyond(place, side, onward), place.tile_set)
  })

  Guess { shape, unseen: foreign.filter(onward => plain.has(onward)) }
}

// Returns the cell that lies `onward` from the neighbor on `side`, if it's in sight.
fn cell_beyond(place: Neighborhood, side: Side, onward: Side) -> Cell? {
  place.cell_at(side.dx + onward.dx, side.dy + onward.dy)
}

// Whether the picture fits, given the right terrains on the unseen sides.
fn Guess.may_fit(self, tile: Tile) -> Bool {
  tile.fit is some(fit)
    and fit.accepts_borders(@shape)
    and Side.all.all(side => @unseen.has(side) or fit.accepts_name(side, @shape.names.on(side)))
}

// Whether the picture fits, whatever terrains lie on the unseen sides.
fn Guess.must_fit(self, tile: Tile) -> Bool { tile.fits(@shape) and leaves_open(tile, @unseen) }

fn leaves_open(tile: Tile, sides: [Side]) -> Bool {
  sides.all(side => tile.fit?.border(side) == :either)
}

// Looks among the tile set's terrains for some to put across a guess's unseen edges and corners.
data Search {
  tile_set: read TileSet,
  held: Frozen<Tile>,
  is_rare: Bool,
  stand_ins: List<Frozen<Tile>>,
}

// `candidates` fit on every side but the `unseen` ones, which still need a terrain.
fn Search.succeeds(self, candidates: [Frozen<Tile>], unseen: [Side]) -> Bool {
  // These fit whatever is put there. Once every side has a terrain, that's all of them.
  sure = candidates.filter(tile => leaves_open(tile, unseen))
  has_hope =
    @has_winner(candidates, sure) or (sure.is_empty() and @has_winner(@stand_ins, @stand_ins))
  if not has_hope { return false }

  side = unseen.first() else return true
  open = candidates.filter(tile => tile.fit?.border(side) == :either)

  // Each of the others needs one terrain there, or if its side is plain, any that isn't named.
  terrain = @held.kind.terrain
  has_unnamed = @tile_set.faces_unnamed(terrain)
  groups = candidates
    .filter(tile => tile.fit?.border(side) == :drawn)
    .filter(tile => has_unnamed or tile.name_on(side) is not none)
    .group_by(tile => tile.name_on(side))

  // There may also be a terrain that none of them was drawn for.
  has_undrawn = groups.size < @tile_set.name_count(terrain) + if has_unnamed { 1 } else { 0 }
  (has_undrawn and @succeeds(open, unseen[1..]))
    or groups.any((_, group) => @succeeds(copy open + copy group, unseen[1..]))
}

// Whether one of these has the right rarity, and is already there or is as close as any rival.
fn Search.has_winner(self, tiles: [Frozen<Tile>], rivals: [Frozen<Tile>]) -> Bool {
  closest = rivals.map(rival => rival.looseness()).min()
  tiles.any(tile => {
    tile.is_rare == @is_rare
      and (tile.code == @held.code or not (closest is some(least) and least < tile.looseness()))
  })
}
