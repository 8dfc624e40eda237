// Chooses among interchangeable pictures so that they don't obviously repeat.
//
// Looking at what was just chosen next door would let one edit ripple along a whole shore. So each
// cell follows a plan that depends on its position alone, which its neighbors can work out too.
import random
import ./grid { Neighborhood, Position }
import ./shapes { Shape, Side }
import ./tiles { Tile }

pub fn choose(choices: [Frozen<Tile>], place: Neighborhood) -> Frozen<Tile> {
  require not choices.is_empty()
  claim choices.has(result)

  plan = Plan.of(choices, place.shape())
  planned = plan.choice(place.at)
  if times_beside(place, choices[planned]) == 0 { return choices[planned] }

  // The designer has put that picture next door, so take one that isn't there or planned there.
  // A neighbor that already holds one of the pictures is likely to keep it, whatever the plan says.
  unsettled = plan.rivals.filter(side => not choices.any(tile => holds(place, side, tile)))
  planned_beside = unsettled.map(side => plan.choice(place.at.step(side)))
  choices[
    cheapest(choices.size, planned, index => {
      (times_beside(place, choices[index]), planned_beside.count(other => other == index))
    })
  ]
}

fn holds(place: Neighborhood, side: Side, tile: Tile) -> Bool {
  place.around[Int(side)] is some(other) and other.code == tile.code
}

fn times_beside(place: Neighborhood, tile: Tile) -> Int {
  [Side.n, :e, :s, :w].count(side => holds(place, side, tile))
}

// A north shore can repeat to its east and west, but not above or below itself.
fn sides_that_can_repeat(choices: [Frozen<Tile>]) -> List<Side> {
  var sides = List<Side>()
  for axis in [[Side.n, :s], [Side.e, :w]] {
    if choices.any(tile => axis.all(side => tile.fit?.border(side) != :drawn)) {
      sides.extend(axis)
    }
  }

  sides
}

// `count` is the number of pictures, and `rivals` are the sides on which they could repeat. A loose
// picture, such as `n?`, can repeat across an edge as well as along it.
data Plan { count: Int, rivals: List<Side>, shape: Shape }

fn Plan.of(choices: [Frozen<Tile>], shape: Shape) -> Plan {
  Plan { count: choices.size, rivals: sides_that_can_repeat(choices), shape }
}

// Think of a chessboard. The light squares roll a die, and each dark square takes the picture that
// its light neighbors rolled least. With more pictures than rivals, that leaves no repeat at all.
// With fewer, it matters most that there's none along the cell's edge.
fn Plan.choice(self, at: Position) -> Int {
  if (at.x + at.y) % 2 == 0 { return @roll(at) }
  rolls = @rivals.map(side => (@roll(at.step(side)), @shape.runs_toward(side)))
  cheapest(@count, @roll(at), index => {
    (
      rolls.count(((roll, is_along)) => is_along and roll == index),
      rolls.count(((roll, _)) => roll == index),
    )
  })
}

fn Plan.roll(self, at: Position) -> Int {
  var die = random.new(i128(at.x) * (1 << 32) + at.y)
  die.below(@count)
}

// Returns the index below `count` that costs least. A tie goes to the first from `start` on.
fn cheapest<Cost: Ordered>(count: Int, start: Int, cost: fn(Int) -> Cost) -> Int {
  var best = start
  for step in 1..count {
    index = (start + step) % count
    if cost(index) < cost(best) { best = index }
  }

  best
}
