// Why pictures don't repeat where the designer has placed none of them.
part of variety

pub proof fn neighbors_differ(
  choices: [Frozen<Tile>],
  first: Neighborhood,
  second: Neighborhood,
  side: Side,
) {
  require second.at == first.at.step(side)
    and first.shape() == second.shape()
    and first.shape().runs_toward(side)
  require tiles.are_distinct(choices) and choices.size >= pictures_needed(first.shape())
  require every tile in choices {
    tile.fits(first.shape()) and not is_beside(first, tile) and not is_beside(second, tile)
  }

  claim choose(choices, first).code != choose(choices, second).code

  plan = Plan.of(choices, first.shape())
  back = match side {
    :n => Side.s
    :s => Side.n
    :e => Side.w
    else => Side.e
  }

  prove plan.rivals.has(side) and plan.rivals.has(back) and plan.shape.runs_toward(back)
  prove plan.choice(first.at) != plan.choice(second.at)
}

// Finds a picture that no neighbor along the edge rolled. There's one if they're fewer than
// `count`.
spec fn unrolled(rolls: [(Int, Bool)], count: Int) -> Int? {
  decreases count
  claim if result is some(index) {
    0 <= index < count and rolls.count(((roll, is_along)) => is_along and roll == index) == 0
  } else {
    rolls.count(((roll, is_along)) => is_along and roll < count) >= count
  }

  if count <= 0 { return none }
  if rolls.count(((roll, is_along)) => is_along and roll == count - 1) == 0 {
    count - 1
  } else {
    unrolled(rolls, count - 1)
  }
}
