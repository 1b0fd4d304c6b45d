// Positions, rectangles and map squares, on a flat grid that's measured to the centimeter.

pub type Meters = Decimal(2)

// The range is far beyond any place on Earth, and keeps the arithmetic from overflowing.
const max_coordinate: Meters = 1_000_000_000

pub type Coordinate = Meters where -max_coordinate <= it <= max_coordinate

// x grows to the east, and y to the north.
pub data Position { x: Coordinate, y: Coordinate }

pub fn Position.text(self) -> Text { "{@x} {@y}" }

pub fn Position.parse(x: Str, y: Str) -> Position? {
  Position { x: try Coordinate.of(try Meters.read(x)), y: try Coordinate.of(try Meters.read(y)) }
}

// A rectangle includes all four of its edges.
pub data Rectangle { west: Coordinate, south: Coordinate, east: Coordinate, north: Coordinate }
  where west <= east, south <= north

pub const everywhere = Rectangle {
  west: -max_coordinate,
  south: -max_coordinate,
  east: max_coordinate,
  north: max_coordinate,
}

// Takes either pair of opposite corners, in either order.
pub fn Rectangle.between(a: Position, b: Position) -> Rectangle {
  claim result.holds(a) and result.holds(b)

  Rectangle { west: min(a.x, b.x), south: min(a.y, b.y), east: max(a.x, b.x), north: max(a.y, b.y) }
}

pub fn Rectangle.holds(self, position: Position) -> Bool {
  @west <= position.x <= @east and @south <= position.y <= @north
}

pub fn Rectangle.text(self) -> Text { "{@west} {@south} {@east} {@north}" }

const farthest: Meters = 10_000_000_000

type Edge = Meters where -farthest <= it <= farthest
type Side = Meters where 0.01 <= it <= farthest

// A square includes its west and south edges. The other two belong to its neighbors.
pub data Square { west: Edge, south: Edge, side: Side }
  where west + side <= farthest, south + side <= farthest

// The square that all of the land starts in. Its side is a power of two in centimeters, so it can
// be halved exactly all the way down to one centimeter.
pub fn Square.around(land: Rectangle) -> Square {
  claim every position: Position { not land.holds(position) or result.holds(position) }

  extent = max(land.east - land.west, land.north - land.south)
  var side: Side = 0.01
  while side <= extent { side = side * 2 }
  Square { west: land.west, south: land.south, side }
}

pub fn Square.holds(self, position: Position) -> Bool {
  @west <= position.x < @west + @side and @south <= position.y < @south + @side
}

pub fn Square.encloses(self, other: Square) -> Bool {
  @west <= other.west
    and other.west + other.side <= @west + @side
    and @south <= other.south
    and other.south + other.side <= @south + @side
}

pub fn Square.overlaps(self, area: Rectangle) -> Bool {
  // A search may skip a square that doesn't overlap its area.
  claim result or every position: Position { not (@holds(position) and area.holds(position)) }

  @west <= area.east
    and area.west < @west + @side
    and @south <= area.north
    and area.south < @south + @side
}

pub type Corner = sw | se | nw | ne

pub fn Square.can_split(self) -> Bool { @side.units % 2 == 0 }

pub fn Square.quarter(self, corner: Corner) -> Square {
  require @can_split()

  half = @side.div(2, :down)
  Square {
    west: if corner is :se | :ne { @west + half } else { @west },
    south: if corner is :nw | :ne { @south + half } else { @south },
    side: half,
  }
}

// Whether splitting `outer` any number of times, or not at all, can give this square.
pub spec fn Square.comes_from(self, outer: Square) -> Bool {
  decreases outer.side.units

  claim if result { outer.encloses(self) }

  if self == outer { return true }
  outer.can_split()
    and (@comes_from(outer.quarter(:sw))
      or @comes_from(outer.quarter(:se))
      or @comes_from(outer.quarter(:nw))
      or @comes_from(outer.quarter(:ne)))
}

pub fn Square.quarter_holding(self, position: Position) -> Square {
  require @can_split() and @holds(position)

  corner = Corner.all.first_where(each => @quarter(each).holds(position))
    else panic("the quarters leave no gap")
  @quarter(corner)
}

// Whether the position is in any of the squares that come from this one.
pub fn Square.has_any_at(self, position: Position, squares: Set<Square>) -> Bool {
  require @holds(position)
  decreases @side.units

  claim result == any square in squares { square.comes_from(self) and square.holds(position) }

  if squares.is_empty() { return false }
  squares.has(self) or (@can_split() and @quarter_holding(position).has_any_at(position, squares))
}

// Each position of a square is in exactly one of its quarters, and no other position is in any.
pub proof fn quarters_share_out(square: Square, position: Position) {
  require square.can_split()

  claim Corner.all.count(corner => square.quarter(corner).holds(position))
    == if square.holds(position) { 1 } else { 0 }
}
