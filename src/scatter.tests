fn spots_in(left: Int, top: Int, width: Int, height: Int) -> List<Position> {
  var spots = List<Position>()
  for y in top..top + height {
    for x in left..left + width {
      if is_spot(Position { x, y }) { spots.push(Position { x, y }) }
    }
  }

  spots
}

test "no spot has another in the 7 by 7 square around it" (left: i32, top: i32) {
  for spot in spots_in(left, top, 20, 20) {
    expect spots_in(spot.x - 3, spot.y - 3, 7, 7) == [spot]
  }
}

test "between one in 60 and one in 20 cells are spots, in the open and along any edge" {
  start = each(-2147483648, -1000, 0, 2147483647)
  expect 60 <= spots_in(start, start, 60, 60).size <= 180
  for offset in 0..32 {
    line = start + offset
    expect 50 <= spots_in(start, line, 3000, 1).size <= 150
    expect 50 <= spots_in(line, start, 1, 3000).size <= 150
  }

  for slope in [-1, 1] {
    diagonal = List.filled_by(3000, i => Position { x: start + i, y: start + slope * i })
    expect 50 <= diagonal.count(is_spot) <= 150
  }
}

// On a regular grid, some step leads from every spot to another.
test "no step leads from more than a tenth of the spots to another" {
  spots = spots_in(0, 0, 200, 200)
  all = Set.of(spots)
  for dy in 0..=40 {
    for dx in -40..=40 {
      if dx == 0 and dy == 0 { continue }
      expect spots.count(at => all.has(Position { x: at.x + dx, y: at.y + dy })) < spots.size / 10
    }
  }
}
