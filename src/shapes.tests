fn shape_among(foreign: [Side]) -> Shape { Shape.among(side => foreign.has(side)) }

test "a foreign neighbor makes an edge or an inner corner" {
  expect shape_among([]).spelling() == "middle"
  expect shape_among([:w, :n]).spelling() == "n w"
  expect shape_among([:n, :se]).spelling() == "n se"
}

test "an edge covers the corners at its ends" {
  expect shape_among([:nw, :n, :ne]).spelling() == "n"
  expect shape_among(Side.all).spelling() == "n e s w"
}

test "the 256 arrangements of neighbors make 47 shapes" {
  var spellings = Set<Text>()
  for bits in 0..256 {
    spellings.add(Shape.among(side => ((bits >> Int(side)) & 1) == 1).spelling())
  }

  expect spellings.size == 47
}

test "a picture fits when each side that it doesn't leave open agrees" {
  var shore = Fit { borders: [:absent; 8] }
  shore.borders[Int(Side.n)] = :drawn
  shore.borders[Int(Side.se)] = :either
  expect shore.accepts(shape_among([:n])) and shore.accepts(shape_among([:n, :se]))
  expect not shore.accepts(shape_among([])) and not shore.accepts(shape_among([:n, :sw]))
}
