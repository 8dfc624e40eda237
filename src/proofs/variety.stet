// Why two neighbors choose different pictures, in a fresh sketch or in a shore's gap.
part of variety

pub proof fn neighbors_differ(
  choices: [Frozen<Tile>],
  first_all: [Frozen<Tile>],
  first: Neighborhood,
  second_all: [Frozen<Tile>],
  second: Neighborhood,
  side: Side,
) {
  spec back = if side == :e { Side.w } else { Side.n }

  require side is :e | :s and second.at == first.at.step(side)
  require not first.shape.has(side) and not second.shape.has(back)
  require tiles.are_distinct(choices) and are_enough(choices.size, first.shape, second.shape, side)
  require every tile in choices {
    (tile.fits(first.shape) or tile.fits(first.shape.plain()))
      and (tile.fits(second.shape) or tile.fits(second.shape.plain()))
      and not is_beside(first, tile)
      and not is_beside(second, tile)
  }

  claim choose(choices, first_all, first).code != choose(choices, second_all, second).code

  (plan, next_plan) = (Plan.of(choices, first.shape), Plan.of(choices, second.shape))
  prove plan.shape.runs_toward(side) and next_plan.shape.runs_toward(back)
  prove plan.rival_sides.has(side) and next_plan.rival_sides.has(back)
  prove plan.count > plan.rival_sides.count(toward => plan.shape.runs_toward(toward))
  prove next_plan.count > next_plan.rival_sides.count(toward => next_plan.shape.runs_toward(toward))
  plans_differ(plan, next_plan, first.at, second.at, side)
}

// True if the plan has a picture that no light neighbor rolled along the edge, which runs on to
// `side`.
spec fn Plan.has_room(self, side: Side) -> Bool {
  @rival_sides.has(side)
    and @shape.runs_toward(side)
    and @count > @rival_sides.count(toward => @shape.runs_toward(toward))
}

spec fn opposite(side: Side) -> Side {
  match side {
    :n => :s
    :e => :w
    :s => :n
    else => :e
  }
}

proof fn plans_differ(plan: Plan, next_plan: Plan, at: Position, next: Position, side: Side) {
  require side is :n | :e | :s | :w and next == at.step(side) and plan.count == next_plan.count
  require plan.has_room(side) and next_plan.has_room(opposite(side))
  require plan.planned_index(at) returns _
  require next_plan.planned_index(next) returns _
  claim plan.planned_index(at) != next_plan.planned_index(next)
}

// True if the cell lies on an edge that runs on to `side`, where a neighbor is about to get one of
// the same four or more pictures, and those have no `?`.
pub spec fn is_in_gap(
  choices: [Frozen<Tile>],
  interchangeable: [Frozen<Tile>],
  place: Neighborhood,
  side: Side,
) -> Bool {
  choices.size >= 4
    and tiles.are_distinct(choices)
    and side is :n | :e | :s | :w
    and not place.shape.has(side)
    and not place.shape.has(opposite(side))
    and (any edge in edges { place.shape.has(edge) })
    and (every tile in choices { interchangeable.has(tile) and is_exact(tile, place.shape) })
    and place.around[Int(side)] is some(other)
    and other.tile.kind == place.cell.tile.kind
    and not other.is_pinned
    and every tile in interchangeable { tile.code != other.tile.code }
}

// True if the picture has just the edges and corners of this shape, and no `?`.
pub spec fn is_exact(tile: Tile, shape: Shape) -> Bool {
  tile.fit is some(fit) and every side: Side {
    fit.border(side) == if shape.has(side) { Border.drawn } else { Border.absent }
  }
}

pub proof fn gap_neighbors_differ(
  choices: [Frozen<Tile>],
  interchangeable: [Frozen<Tile>],
  first: Neighborhood,
  second: Neighborhood,
  side: Side,
) {
  spec back = if side == :e { Side.w } else { Side.n }

  require side is :e | :s and second.at == first.at.step(side)
  require first.shape.borders == second.shape.borders
  require is_in_gap(choices, interchangeable, first, side)
  require is_in_gap(choices, interchangeable, second, back)

  claim choose(choices, interchangeable, first).code
    != choose(choices, interchangeable, second).code

  plan = Plan.of(choices, first.shape)
  prove Plan.of(choices, second.shape) == plan
  a_shore_has_two_rivals(choices, interchangeable, first, side)
  plans_differ(plan, plan, first.at, second.at, side)
  keeps_to_its_share(plan, choices, interchangeable, first, second.at, side)
  keeps_to_its_share(plan, choices, interchangeable, second, first.at, back)
  prove plan.final_index(choices, interchangeable, first)
    != plan.final_index(choices, interchangeable, second)
}

spec fn Plan.is_for_shore(self, side: Side) -> Bool {
  @count >= 4
    and @has_room(side)
    and @has_room(opposite(side))
    and every toward in @rival_sides { toward == side or toward == opposite(side) }
}

proof fn a_shore_has_two_rivals(
  choices: [Frozen<Tile>],
  interchangeable: [Frozen<Tile>],
  place: Neighborhood,
  side: Side,
) {
  require is_in_gap(choices, interchangeable, place, side)
  claim Plan.of(choices, place.shape).is_for_shore(side)

  prove every edge in edges {
    can_repeat(choices, place.shape, edge) == (edge == side or edge == opposite(side))
  }
}

proof fn keeps_to_its_share(
  plan: Plan,
  choices: [Frozen<Tile>],
  interchangeable: [Frozen<Tile>],
  place: Neighborhood,
  next: Position,
  side: Side,
) {
  spec at = place.at

  require choices.size <= Size.max_items() and interchangeable.size <= Size.max_items()
  require is_in_gap(choices, interchangeable, place, side) and next == at.step(side)
  require plan.count == choices.size and plan.shape == place.shape.plain()
  require plan.is_for_shore(side)
  require plan.planned_index(next) returns _
  require plan.final_index(choices, interchangeable, place) returns _

  claim plan.is_share(
    at,
    plan.final_index(choices, interchangeable, place),
    plan.planned_index(at),
    plan.planned_index(next),
  )

  (own, other) = (plan.planned_index(at), plan.planned_index(next))
  picked = plan.final_index(choices, interchangeable, place)
  if picked == own { return }

  back = opposite(side)
  plans_differ(plan, plan, at, next, side)
  prove every tile in interchangeable { not holds(place, side, tile) }
  prove is_unsettled(interchangeable, place, side)
  prove choices[0].looseness() == 0 and not plan.shape.is_open()
  new_sides = plan.rival_sides.filter(toward => is_unsettled(interchangeable, place, toward))
  prove new_sides.has(side)
  rivals = new_sides.map(toward => plan.rival_on(toward, plan.planned_index(at.step(toward))))
  prove rivals.has(Rival { side, planned: other, is_along: true })
  if new_sides.has(back) { plans_differ(plan, plan, at, at.step(back), back) }

  // Either the planned picture is free, or it's on the far side and the share's next one is.
  first = if own != 0 and other != 0 { 0 } else if own != 1 and other != 1 { 1 } else { 2 }
  top = plan.count - 1
  last = if own != top and other != top {
    top
  } else if own != top - 1 and other != top - 1 {
    top - 1
  } else {
    top - 2
  }

  free = if not is_along(place, choices[own]) { own } else if is_light(at) { first } else { last }
  prove 0 <= free < plan.count and free != other and plan.is_share(at, free, own, other)
  prove free == own or (holds(place, back, choices[own]) and not new_sides.has(back))
  prove not is_along(place, choices[free])
  prove every rival in rivals {
    rival.planned != free and plan.is_share(at, free, own, rival.planned)
  }

  prove repeats(rivals, free).along == 0
  prove held_beside(place, choices[free]).along == 0
  prove not plan.trespasses(at, free, own, rivals)
  prove picked == plan.detour_index(choices, place, own, rivals)
  prove not plan.trespasses(at, picked, own, rivals)
  prove plan.is_share(at, picked, own, other)
}

// Finds a picture that's planned for no rival along the edge. There's one if they're fewer than
// `count`.
spec fn unplanned(rivals: [Rival], count: Int) -> Int? {
  decreases count
  claim if result is some(index) {
    0 <= index < count and rivals.count(rival => rival.is_along and rival.planned == index) == 0
  } else {
    rivals.count(rival => rival.is_along and rival.planned < count) >= count
  }

  if count <= 0 { return none }
  if rivals.count(rival => rival.is_along and rival.planned == count - 1) == 0 {
    count - 1
  } else {
    unplanned(rivals, count - 1)
  }
}
