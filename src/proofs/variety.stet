// Why pictures don't repeat where the designer has placed none of them.
part of variety

pub proof fn neighbors_differ(
  choices: [Frozen<Tile>],
  first_all: [Frozen<Tile>],
  first: Neighborhood,
  second_all: [Frozen<Tile>],
  second: Neighborhood,
  side: Side,
) {
  spec back = if side == :e { Side.w } else { Side.n }

  require side is :e | :s and second.at == first.at.step(side)
  require not first.shape.has(side) and not second.shape.has(back)
  require tiles.are_distinct(choices) and are_enough(choices.size, first.shape, second.shape, side)
  require every tile in choices {
    (tile.fits(first.shape) or tile.fits(first.shape.plain()))
      and (tile.fits(second.shape) or tile.fits(second.shape.plain()))
      and not is_beside(first, tile)
      and not is_beside(second, tile)
  }

  claim choose(choices, first_all, first).code != choose(choices, second_all, second).code

  (plan, next_plan) = (Plan.of(choices, first.shape), Plan.of(choices, second.shape))
  prove plan.shape.runs_toward(side) and next_plan.shape.runs_toward(back)
  prove plan.rivals.has(side) and next_plan.rivals.has(back)
  prove plan.count > plan.rivals.count(rival => plan.shape.runs_toward(rival))
  prove next_plan.count > next_plan.rivals.count(rival => next_plan.shape.runs_toward(rival))
  prove plan.choice(first.at) != next_plan.choice(second.at)
}

// Finds a picture that no neighbor along the edge rolled. There's one if they're fewer than
// `count`.
spec fn unrolled(rolls: [(Int, Bool)], count: Int) -> Int? {
  decreases count
  claim if result is some(index) {
    0 <= index < count and rolls.count(((roll, is_along)) => is_along and roll == index) == 0
  } else {
    rolls.count(((roll, is_along)) => is_along and roll < count) >= count
  }

  if count <= 0 { return none }
  if rolls.count(((roll, is_along)) => is_along and roll == count - 1) == 0 {
    count - 1
  } else {
    unrolled(rolls, count - 1)
  }
}
