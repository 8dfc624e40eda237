// The scattered spots where a rare picture may be chosen over an ordinary one.
//
// Looking for rare pictures three cells away would let an edit reach that far. So the spots depend
// on position alone, and keep their distance whatever the level holds.
import ./grid { Position }

// No two spots are within this many cells of each other, across or down.
const clearance = 3

// Every position draws a turn. Those in the first eighth then each become a spot, in that order,
// unless one nearby already has. That makes a spot of about one in 32, along any row or column too.
const turns = 1 << 16
const last_turn = turns / 8

pub fn is_spot(at: Position) -> Bool {
  turn = at.roll(:turn, turns)
  if turn > last_turn { return false }
  for dy in -clearance..=clearance {
    for dx in -clearance..=clearance {
      if dx == 0 and dy == 0 { continue }
      other = Position { x: at.x + dx, y: at.y + dy }
      other_turn = other.roll(:turn, turns)

      // Two that draw the same turn both go without.
      if other_turn == turn or (other_turn < turn and is_spot(other)) { return false }
    }
  }

  true
}
