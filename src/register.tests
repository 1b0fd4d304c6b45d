const here = Position { x: 1, y: 2 }
const far_corner = Position { x: 10, y: 10 }
const first = Seedling { tag: 1, position: here, marked: :alive }

fn with_one_seedling() -> Register {
  var register = Register.new(Rectangle { west: 0, south: 0, east: 10, north: 10 })
  register.plant(first)
  register
}

test "a dead seedling stays dead when it's planted again or moved" {
  var register = with_one_seedling()
  register.mark(1, :dead)
  register.plant(first)
  register.move(1, far_corner)
  expect register.by_tag.values() == [Seedling { tag: 1, position: far_corner, marked: :dead }]
}

test "a used tag, an unknown tag and a position off the land are refused" {
  var register = with_one_seedling()
  expect register.plant(Seedling { ..first, position: far_corner }) fails :tag_in_use(_)
  expect register.mark(2, :dead) fails :unknown_tag(2)
  expect register.move(1, Position { x: 10.01, y: 10 }) fails :off_the_land(_, _)
  expect register.by_tag.values() == [first]
}
