const root = Square { west: 0, south: 0, side: 0.16 }

fn children(square: Square) -> List<Square> { Corner.all.map(corner => square.quarter(corner)) }

test "a parent counts until the last of its four children is complete" {
  written = children(root).filter(_ => each(false, true))
  expected: List<Square> = if written.size == 4 { written } else { [root] }
  expect active_squares(root, Set.of(written + [root])) == expected
}

test "a child is covered if its own four children are" {
  leaves = children(root.quarter(:sw)) + children(root)[1..]
  expect active_squares(root, Set.of(leaves + [root])) == leaves
  expect active_squares(root, Set.of(leaves[1..] + [root])) == [root]
}

test "the rule is the same for a parent further down" {
  parent = root.quarter(:sw)
  others = children(root)[1..]
  written = children(parent).filter(_ => each(false, true))
  expected: List<Square> = if written.size == 4 { written } else { [parent] }
  expect active_squares(root, Set.of(written + [parent] + others)) == expected + others

  // None of them counts while the root is waiting for another of its children.
  expect active_squares(root, Set.of(written + [parent, root] + others[1..])) == [root]
}

test "without the parent, a missing child is named" {
  leaves = children(root.quarter(:sw)) + children(root)[1..]
  lost = leaves[each(0..7)]
  files = Set.of(leaves.filter(leaf => leaf != lost))
  expect active_squares(root, files) is none
  expect needed_square(root, files, files.keys()) == lost
  expect needed_square(root, Set(), []) == root
}
