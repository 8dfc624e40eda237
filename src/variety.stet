// Chooses among interchangeable pictures so that they don't obviously repeat.
//
// Looking at what was just chosen next door would let one edit ripple along a whole shore. So each
// cell follows a plan that depends on its position alone, which its neighbors can work out too.
//
// A cell only leaves the plan if a neighbor already holds its planned picture and may keep it, and
// not always then (see `Plan.stays_put`). It makes a detour to the picture with the lowest `Cost`.
// A new neighbor may be making a detour too, for a reason that can't be seen from here, so both
// follow a `Tactic` to keep out of each other's way.
part proofs/variety

import ./grid { Neighborhood, Position }
import ./outlook
import ./shapes { Border, Shape, Side, adjoining_edges, edges }
import ./tiles { Tile }

// With this many pictures, a cell has one left over whatever its four neighbors have.
const plenty = 5

// With this many, two new neighbors can each have a planned picture and a spare one.
const enough_to_share = 4

// Touch-ups lean toward one picture within a patch, so in a wide one that would show.
const patch_width = 4

// Returns the cell's picture. `choices` are those of the `interchangeable` pictures that this cell
// may get.
pub fn choose(
  choices: [Frozen<Tile>],
  interchangeable: [Frozen<Tile>],
  place: Neighborhood,
) -> Frozen<Tile> {
  require not choices.is_empty()
  claim choices.has(result)

  // A picture that's next door along the edge, or anywhere in the open, is only taken if all are.
  claim not is_along(place, result) or every tile in choices { is_along(place, tile) }
  claim if every tile in choices { not is_beside(place, tile) } {
    result == choices[Plan.of(choices, place.shape).planned_index(place.at)]
  }

  choices[Plan.of(choices, place.shape).final_index(choices, interchangeable, place)]
}

// True if this many pictures are enough to keep a cell from repeating its neighbor on `side`: three
// if an edge runs along both of them, and five in the open.
pub spec fn are_enough(count: Int, first: Shape, second: Shape, side: Side) -> Bool {
  flanks = if side is :n | :s { [Side.e, :w] } else { [Side.n, :s] }
  (count >= 3 and any flank in flanks { first.has(flank) and second.has(flank) })
    or (count >= 5 and every edge in edges { not first.has(edge) and not second.has(edge) })
}

// The plan

// `count` is the number of pictures, and `rival_sides` are where they could repeat. A loose
// picture, such as `n?`, can repeat across an edge as well as along it.
data Plan { count: Int, rival_sides: List<Side>, shape: Shape }

fn Plan.of(choices: [Frozen<Tile>], shape: Shape) -> Plan {
  rival_sides = edges.filter(side => can_repeat(choices, shape, side))
  Plan { count: choices.size, rival_sides, shape: shape.plain() }
}

// A north shore can repeat to its east and west, but not above or below itself. No picture can
// repeat in another terrain.
fn can_repeat(choices: [Frozen<Tile>], shape: Shape, side: Side) -> Bool {
  axis = if side is :n | :s { [Side.n, :s] } else { [Side.e, :w] }
  not shape.has(side) and choices.any(tile => axis.all(end => tile.fit?.border(end) != :drawn))
}

// A neighbor that may get one of the same pictures, and the index of the one that's planned for it.
// `is_along` says whether it lies along the cell's edge, as every side does in the open.
data Rival { side: Side, planned: Int, is_along: Bool }

fn Plan.rival_on(self, side: Side, planned: Int) -> Rival {
  Rival { side, planned, is_along: @shape.runs_toward(side) }
}

// How many neighbors a picture would repeat. A repeat along the edge outranks any other.
data Repeats { along: Int, anywhere: Int }

Repeats is Ordered

// Returns the index of the picture that the plan gives this position, whatever its neighbors hold.
//
// Think of a chessboard. The light squares roll a die, and each dark square takes the picture that
// its light neighbors rolled least. With more pictures than rivals, that leaves no repeat at all.
// With fewer, it matters most that there's none along the cell's edge.
fn Plan.planned_index(self, at: Position) -> Int {
  claim 0 <= result < @count
  claim not is_light(at) or result == @roll(at)
  claim if not is_light(at) and @count > @rival_sides.count(side => @shape.runs_toward(side)) {
    every side in @rival_sides {
      not @shape.runs_toward(side) or result != @roll(at.step(side))
    }
  }

  if is_light(at) { return @roll(at) }
  rivals = @rival_sides.map(side => @rival_on(side, @roll(at.step(side))))
  best = cheapest(@count, @roll(at), index => repeats(rivals, index))

  spec free = unplanned(rivals, @count)
  prove if free is some(index) {
    repeats(rivals, index).along == 0 and not (repeats(rivals, index) < repeats(rivals, best))
  }

  prove if free is not none { repeats(rivals, best).along == 0 }
  prove if free is not none {
    every rival in rivals { not rival.is_along or rival.planned != best }
  }

  best
}

fn is_light(at: Position) -> Bool { (at.x % 2 == 0) == (at.y % 2 == 0) }

// Counts the rivals that this picture is planned for.
fn repeats(rivals: [Rival], index: Int) -> Repeats {
  Repeats {
    along: rivals.count(rival => rival.is_along and rival.planned == index),
    anywhere: rivals.count(rival => rival.planned == index),
  }
}

fn Plan.roll(self, at: Position) -> Int { at.roll(:picture, @count) }

// Leaving the plan

// Decides whether the cell follows the plan or leaves it, and returns the index of its picture.
fn Plan.final_index(
  self,
  choices: [Frozen<Tile>],
  interchangeable: [Frozen<Tile>],
  place: Neighborhood,
) -> Int {
  proved require @count == choices.size
  claim 0 <= result < @count
  claim not is_along(place, choices[result]) or every tile in choices { is_along(place, tile) }
  claim is_beside(place, choices[@planned_index(place.at)]) or result == @planned_index(place.at)

  planned = @planned_index(place.at)
  held = held_beside(place, choices[planned])
  if held.anywhere == 0 { return planned }

  rivals = @rival_sides
    .filter(side => is_unsettled(interchangeable, place, side))
    .map(side => @rival_on(side, @planned_index(place.at.step(side))))
  if @stays_put(place.at, held, rivals) { return planned }
  @detour_index(choices, place, planned, rivals)
}

// Whether the cell keeps its planned picture although a neighbor holds it. Two new neighbors that
// both leave the plan may well meet, if they have few pictures. So for a repeat across their edge,
// only the dark square leaves it.
fn Plan.stays_put(self, at: Position, held: Repeats, rivals: [Rival]) -> Bool {
  held.along == 0 and @count < plenty and is_light(at) and rivals.any(rival => rival.is_along)
}

// What counts against a picture in a detour. Each field outranks all of those below it.
data Cost {
  held_along: Int,        // neighbors along the edge that hold it
  planned_along: Int,     // rivals along the edge that it's planned for
  trespasses: Bool,       // whether it's in a rival's share
  held_anywhere: Int,     // neighbors on any side that hold it
  planned_anywhere: Int,  // rivals on any side that it's planned for
  risk: Int,              // how likely a rival is to leave the plan for it too
}

Cost is Ordered

// How two new neighbors that both leave the plan try to get different pictures.
type Tactic =
  | opposite_ends   // Light squares prefer the first pictures, and dark ones the last.
  | own_shares      // The same, but each also keeps to its own share of them.
  | dark_gives_way  // The dark square avoids what the light one would try first.

// `opposite_ends` is the fallback. It favors the first and last pictures, and a pin behind a shore
// can still drive two neighbors to the same one. The other tactics need more pictures.
fn Plan.tactic(self, choices: [Frozen<Tile>]) -> Tactic {
  if @shape.is_open() {
    if @count >= plenty { :dark_gives_way } else { :opposite_ends }
  } else if @count >= enough_to_share and choices[0].looseness() == 0 {
    :own_shares
  } else {
    :opposite_ends
  }
}

// Returns the index of the picture that's least likely to repeat. The `rivals` are about to get one
// too.
fn Plan.detour_index(
  self,
  choices: [Frozen<Tile>],
  place: Neighborhood,
  planned: Int,
  rivals: [Rival],
) -> Int {
  proved require @count == choices.size
  claim 0 <= result < @count
  claim not is_along(place, choices[result]) or every tile in choices { is_along(place, tile) }
  claim if @tactic(choices) == :own_shares {
    every free in 0..@count {
      if not is_along(place, choices[free])
          and repeats(rivals, free).along == 0
          and not @trespasses(place.at, free, planned, rivals) {
        not @trespasses(place.at, result, planned, rivals)
      }
    }
  }

  tactic = @tactic(choices)
  cheapest(@count, @first_tried(place.at), index => {
    (held, planned_beside) = (held_beside(place, choices[index]), repeats(rivals, index))
    Cost {
      held_along: held.along,
      planned_along: planned_beside.along,
      trespasses: tactic == :own_shares and @trespasses(place.at, index, planned, rivals),
      held_anywhere: held.anywhere,
      planned_anywhere: planned_beside.anywhere,
      risk: match tactic {
        :opposite_ends | :own_shares => risk_at_opposite_ends(place.at, index)
        :dark_gives_way => @risk_when_giving_way(place, rivals, index, choices[index])
      },
    }
  })
}

// A cell that leaves the plan tries the pictures in turn, starting from this one. It's the same
// across a small patch, since a dark square can best keep out of the way of neighbors that agree.
fn Plan.first_tried(self, at: Position) -> Int {
  patch = Position { x: at.x.floor_div(patch_width), y: at.y.floor_div(patch_width) }
  patch.roll(:detour, @count)
}

fn risk_at_opposite_ends(at: Position, index: Int) -> Int {
  if is_light(at) { index } else { -index }
}

// For a dark square, a picture is riskier the sooner one of its rivals would try it.
fn Plan.risk_when_giving_way(
  self,
  place: Neighborhood,
  rivals: [Rival],
  index: Int,
  tile: Tile,
) -> Int {
  if is_light(place.at) { return 0 }
  turns = rivals
    .filter(rival => not is_flanked(place, rival.side, tile))
    .map(rival => (index - @first_tried(place.at.step(rival.side))).floor_mod(@count))
  @count - (turns.min() else @count)
}

// Whether the neighbor on `side` can be seen to have this picture next to it, and so will avoid it.
fn is_flanked(place: Neighborhood, side: Side, tile: Tile) -> Bool {
  Side.all.any(corner => {
    adjoining_edges(corner) is some((first, second))
      and (side == first or side == second)
      and place.around[Int(corner)]?.tile.code == tile.code
  })
}

// Whether this picture lies in a new neighbor's share.
fn Plan.trespasses(self, at: Position, index: Int, own: Int, rivals: [Rival]) -> Bool {
  require 0 <= index < @count
  claim never panics
  claim terminates

  rivals.any(rival => not @is_share(at, index, own, rival.planned))
}

// Two new neighbors share out the pictures. Each has the one that's planned for it, `own` here and
// `other` next door. Of the rest, the light square has the first half and the dark one the second.
fn Plan.is_share(self, at: Position, index: Int, own: Int, other: Int) -> Bool {
  if index == own or index == other { return index == own }
  rank = index - (if own < index { 1 } else { 0 }) - (if other < index { 1 } else { 0 })
  (rank < (@count - 1) / 2) == is_light(at)
}

// Returns the index below `count` that costs least. A tie goes to the first from `start` on.
fn cheapest<T: Ordered>(count: Int, start: Int, cost: fn(Int) -> T) -> Int {
  require 0 <= start < count
  claim 0 <= result < count
  claim every index in 0..count { not (cost(index) < cost(result)) }

  if count == 1 { return start }
  var best = start, least = cost(start)
  for step in 1..count {
    invariant 0 <= best < count and identical(least, cost(best))
    invariant every index in 0..count {
      if (start <= index < start + step) or index + count < start + step {
        not (cost(index) < cost(best))
      }
    }

    index = (start + step) % count
    price = cost(index)
    if price < least { (best, least) = (index, price) }
  }

  best
}

// What the neighbors hold

// Whether the neighbor may be about to get one of these pictures. One that already holds one of
// them is likely to keep it, whatever the plan says.
fn is_unsettled(choices: [Frozen<Tile>], place: Neighborhood, side: Side) -> Bool {
  require side is :n | :e | :s | :w
  claim never panics
  claim terminates

  place.around[Int(side)] is some(other)
    and other.tile.kind == place.cell.tile.kind
    and not other.is_pinned
    and not choices.any(tile => holds(place, side, tile))
}

// True if this picture is above, below, left or right of the cell, and may stay there.
pub spec fn is_beside(place: Neighborhood, tile: Tile) -> Bool {
  any side in edges { holds(place, side, tile) }
}

spec fn is_along(place: Neighborhood, tile: Tile) -> Bool {
  any side in edges { place.shape.runs_toward(side) and holds(place, side, tile) }
}

// A picture that's about to be replaced, such as a shore that the pond has outgrown, can't repeat.
fn holds(place: Neighborhood, side: Side, tile: Tile) -> Bool {
  place.around[Int(side)] is some(other)
    and other.tile.code == tile.code
    and outlook.may_keep(place, side)
}

// Counts the neighbors that hold this picture.
fn held_beside(place: Neighborhood, tile: Tile) -> Repeats {
  claim 0 <= result.along <= result.anywhere
  claim (result.along > 0) == is_along(place, tile)
    and (result.anywhere > 0) == is_beside(place, tile)

  sides = edges.filter(side => holds(place, side, tile))
  Repeats { along: sides.count(side => place.shape.runs_toward(side)), anywhere: sides.size }
}
