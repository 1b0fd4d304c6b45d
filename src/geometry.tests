fn corners_holding(x: Coordinate, y: Coordinate) -> List<Corner> {
  square = Square { west: 0, south: 0, side: 10.24 }
  Corner.all.filter(corner => square.quarter(corner).holds(Position { x, y }))
}

test "a position on a boundary belongs to the square that's east or north of it" {
  expect corners_holding(0, 0) == [:sw]
  expect corners_holding(5.11, 5.11) == [:sw]
  expect corners_holding(5.12, 5.11) == [:se]
  expect corners_holding(5.11, 5.12) == [:nw]
  expect corners_holding(5.12, 5.12) == [:ne]
  expect corners_holding(10.24, 0).is_empty()
}

test "the first square is larger than the land, so that it holds the far edges" {
  expect Square.around(Rectangle { west: -1, south: 0, east: 9.23, north: 1 }).side == 10.24
  expect Square.around(Rectangle { west: -1, south: 0, east: 9.24, north: 1 }).side == 20.48
}

test "any land can be halved down to one centimeter" (a: Position, b: Position, corner: Corner) {
  var square = Square.around(Rectangle.between(a, b))
  while square.can_split() { square = square.quarter(corner) }
  expect square.side == 0.01
}
