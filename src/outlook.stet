// What could become of a neighbor, given that any of the tile set's terrains may lie out of sight
// beyond it.
import ./grid { Cell, Neighborhood, guess_count, is_unseen }
import ./shapes { Side }
import ./tiles { Tile, TileSet }

// Whether the neighbor, if it isn't pinned, could get or keep a picture that fits or stands in, and
// is of this rarity. One that ties with a picture of the other rarity counts.
pub fn could_have(place: Neighborhood, neighbor: Cell, side: Side, is_rare: Bool) -> Bool {
  pictures = place.tile_set.of_kind(neighbor.tile.kind)
  for guess in 0..guess_count {
    shape = place.shape_beside(neighbor, side, guess)
    unseen = Side.all.filter(onward => shape.has(onward) and is_unseen(side, onward))

    // These have the right edges and corners, so only names can rule them out.
    var candidates = pictures.filter(tile => tile.fit?.accepts_borders(shape) == true)
    stand_ins = candidates.filter(tile => tile.fits(shape.plain()))
    for onward in Side.all.filter(onward => not unseen.has(onward)) {
      candidates.retain(tile => tile.fit?.accepts_name(onward, shape.names.on(onward)) == true)
    }

    search = Search { tile_set: place.tile_set, held: neighbor.tile, is_rare, stand_ins }
    if search.succeeds(candidates, unseen) { return true }
  }

  false
}

// Looks for terrains to put across the neighbor's unseen edges and corners.
data Search {
  tile_set: read TileSet,
  held: Frozen<Tile>,
  is_rare: Bool,
  stand_ins: List<Frozen<Tile>>,
}

// `candidates` fit on every side but the `unseen` ones, which still need a terrain.
fn Search.succeeds(self, candidates: [Frozen<Tile>], unseen: [Side]) -> Bool {
  // These fit whatever is put there. Once every side has a terrain, that's all of them.
  sure = candidates.filter(tile => unseen.all(side => tile.fit?.border(side) == :either))
  has_hope =
    @has_winner(candidates, sure) or (sure.is_empty() and @has_winner(@stand_ins, @stand_ins))
  if not has_hope { return false }

  side = unseen.first() else return true
  open = candidates.filter(tile => tile.fit?.border(side) == :either)

  // Each of the others needs one terrain there, or if its side is plain, any that isn't named.
  terrain = @held.kind.terrain
  has_unnamed = @tile_set.faces_unnamed(terrain)
  groups = candidates
    .filter(tile => tile.fit?.border(side) == :drawn)
    .filter(tile => has_unnamed or tile.name_on(side) is not none)
    .group_by(tile => tile.name_on(side))

  // There may also be a terrain that none of them was drawn for.
  has_undrawn = groups.size < @tile_set.name_count(terrain) + if has_unnamed { 1 } else { 0 }
  (has_undrawn and @succeeds(open, unseen[1..]))
    or groups.any((_, group) => @succeeds(copy open + copy group, unseen[1..]))
}

// Whether one of these has the right rarity, and is already there or is as close as any rival.
fn Search.has_winner(self, tiles: [Frozen<Tile>], rivals: [Frozen<Tile>]) -> Bool {
  closest = rivals.map(rival => rival.looseness()).min()
  tiles.any(tile => {
    tile.is_rare == @is_rare
      and (tile.code == @held.code or not (closest is some(least) and least < tile.looseness()))
  })
}
