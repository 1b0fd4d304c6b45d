const root = Square { west: 0, south: 0, side: 0.16 }

// A position in the root, in centimeters.
type Step = Int where 0 <= it < 16
type SmallCapacity = Int where 1 <= it <= 6

fn planted_at(spots: [(Step, Step)]) -> List<Seedling> {
  var seedlings = List<Seedling>()
  for tag, (x, y) in spots {
    position = Position { x: geometry.Meters.units(x), y: geometry.Meters.units(y) }
    seedlings.push(Seedling { tag, position, marked: :alive })
  }

  seedlings
}

fn sizes(spots: [(Step, Step)], were_active: [Square]) -> List<Int> {
  arrange(root, planted_at(spots), 4, were_active).map(sheet => Int(sheet.seedlings.size))
}

test "a square splits when it's over its capacity" {
  expect sizes([(0, 0), (7, 7), (8, 7), (7, 8)], [root]) == [4]
  expect sizes([(0, 0), (7, 7), (8, 7), (7, 8), (8, 8)], [root]) == [2, 1, 1, 1]
}

test "four neighbors rejoin when they hold half the capacity between them" {
  quarters = Corner.all.map(corner => root.quarter(corner))
  expect sizes([(0, 0), (8, 0), (8, 8)], quarters) == [1, 1, 0, 1]
  expect sizes([(0, 0), (8, 0)], quarters) == [2]
}

test "seedlings at one position are only split away from their neighbors" {
  pile = List.filled<(Step, Step)>(500, (0, 0))
  expect sizes(pile, [root]) == [500]
  expect sizes(pile + [(8, 8)], [root]) == [500, 0, 0, 1]
  expect sizes(pile + [(1, 0)], [root]) == [500, 1, 0, 0, 0, 0, 0, 0, 0, 0, 0, 0, 0]
}

// Recovery relies on this to finish an interrupted change with the same squares.
test "arranging again changes nothing" (
  earlier: List<(Step, Step)>,
  spots: List<(Step, Step)>,
  capacity: SmallCapacity,
) {
  first = arrange(root, planted_at(earlier), capacity, [root])
  second = arrange(root, planted_at(spots), capacity, first.map(sheet => sheet.square))
  expect arrange(root, planted_at(spots), capacity, second.map(sheet => sheet.square)) == second
}
