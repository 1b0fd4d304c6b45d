// Why the squares that a search skips make no difference to it.
part of search

spec fn may_skip(square: Square, partial: Contents, area: Rectangle) -> Bool {
  not square.overlaps(area)
    and partial.complete.has(square)
    and not partial.sheets.has(square)
    and every other, _ in partial.sheets {
      every position: Position { not (square.holds(position) and other.holds(position)) }
    }
}

spec fn is_part_of(partial: Contents, whole: Contents, area: Rectangle) -> Bool {
  partial.pending == whole.pending and whole.are_in_their_squares() and every square: Square {
    may_skip(square, partial, area)
      or (partial.sheets.get(square) == whole.sheets.get(square)
        and partial.complete.has(square) == whole.complete.has(square))
  }
}

proof fn a_search_parses_a_part(
  root: Square,
  area: Rectangle,
  wanted: [Square],
  seen: Files,
  all: Files,
) {
  require wanted == squares_to_read(root, all.listed, area), is_reading_of(seen, all, wanted)

  claim if seen.parse(root) returns partial and all.parse(root) returns whole {
    is_part_of(partial, whole, area)
  }

  if seen.parse(root) returns partial and all.parse(root) returns whole {
    prove partial.pending == whole.pending
    prove every square, _ in partial.sheets { wanted.has(square) and all.listed.has(square) }
    prove every square: Square {
      if wanted.has(square) or not all.listed.has(square) {
        partial.sheets.get(square) == whole.sheets.get(square)
          and partial.complete.has(square) == whole.complete.has(square)
      }
    } by {
      prove seen.sheet(square, root) == all.sheet(square, root)
    }
  }
}

proof fn a_part_records_the_same(
  partial: Contents,
  whole: Contents,
  area: Rectangle,
  seedling: Seedling,
) {
  require is_part_of(partial, whole, area)

  claim if partial.records(seedling) { whole.records(seedling) }
  claim if whole.records(seedling) and area.holds(seedling.position) { partial.records(seedling) }
}

proof fn a_part_is_consistent(
  partial: Contents,
  whole: Contents,
  area: Rectangle,
  land: Rectangle,
) {
  require is_part_of(partial, whole, area), whole.is_consistent(land)

  claim partial.is_consistent(land)

  takeover.more_files_cover_it(Square.around(land), whole.complete, partial.complete)
  prove every each: Seedling {
    if partial.records(each) { whole.records(each) }
  }

  prove every square in partial.complete {
    every each: Seedling {
      if partial.records(each) and not partial.overrides(each.tag) {
        partial.lists_rightly(square, each)
      }
    }
  } by {
    cases may_skip(square, partial, area)
  }
}
