// The scattered spots where a rare picture may be chosen over an ordinary one.
//
// Looking for rare pictures three cells away would let an edit reach that far. So the spots depend
// on position alone, and keep their distance whatever the level holds.
import ./grid { Position }

// The steps to the other cells of the 7 by 7 square around a cell.
const nearby =
  List.filled_by(49, index => (index % 7 - 3, index / 7 - 3)).filter(step => step != (0, 0))

// Every position draws a turn. Those in the first eighth then each become a spot, in that order,
// unless one nearby already has. That makes a spot of about one in 32, along any row or column too.
const turns = 1 << 16
const last_turn = turns / 8

pub fn is_spot(at: Position) -> Bool {
  turn = at.roll(:turn, turns)
  turn <= last_turn and nearby.all(((dx, dy)) => {
    other = Position { x: at.x + dx, y: at.y + dy }
    other_turn = other.roll(:turn, turns)

    // Two that draw the same turn both go without.
    other_turn > turn or (other_turn < turn and not is_spot(other))
  })
}

pub proof fn spots_keep_apart(first: Position, second: Position) {
  require first != second and (first.x - second.x).abs() <= 3 and (first.y - second.y).abs() <= 3
  claim not (is_spot(first) and is_spot(second))
}
