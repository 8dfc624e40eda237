// Decides whether a cell gets a rare picture, where it could also get an ordinary one.
import ./grid { Neighborhood }
import ./outlook
import ./scatter
import ./shapes { Side }
import ./tiles { Tile }
import ./variety

// Returns one of the interchangeable pictures: a rare one at a spot that's free, and otherwise
// whichever variety.stet chooses.
pub fn rare_or_varied(choices: [Frozen<Tile>], place: Neighborhood) -> Frozen<Tile> {
  require not choices.is_empty()
  claim choices.has(result)
  claim if is_mixed(choices) and result.is_rare {
    scatter.is_spot(place.at) and every side: Side { place.around[Int(side)]?.tile.is_rare != true }
  }

  if not is_mixed(choices) { return variety.choose(choices, choices, place) }
  if scatter.is_spot(place.at) and not Side.all.any(side => keeps_rare_away(place, side)) {
    rare = choices.filter(tile => tile.is_rare)
    return rare[place.at.roll(:rare_picture, rare.size)]
  }

  variety.choose(choices.filter(tile => not tile.is_rare), choices, place)
}

pub fn is_mixed(choices: [Frozen<Tile>]) -> Bool {
  choices.any(tile => tile.is_rare) and choices.any(tile => not tile.is_rare)
}

// A neighbor keeps a rare picture away if it holds one, or if it could get one and no ordinary one,
// whatever lies beyond it. A cell two or three away can't count, or typing it would affect cells
// that far off.
fn keeps_rare_away(place: Neighborhood, side: Side) -> Bool {
  claim result or place.around[Int(side)]?.tile.is_rare != true

  neighbor = place.around[Int(side)] else return false
  if neighbor.tile.is_rare { return true }
  pictures = place.tile_set.of_kind(neighbor.tile.kind)
  if neighbor.is_pinned or not pictures.any(tile => tile.is_rare) { return false }
  not outlook.could_have(place, neighbor, side, is_rare: false)
    and outlook.could_have(place, neighbor, side, is_rare: true)
}
