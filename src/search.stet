// Decides which squares a search has to read.
part proofs/search

import ./contents { Contents }
import ./formats { Settings }
import ./geometry { Position, Rectangle, Square }
import ./recovery { Files }
import ./seedling { Seedling }
import ./takeover

pub fn squares_to_read(root: Square, listed: [Square], area: Rectangle) -> List<Square> {
  // A square can lie beyond every position, and so outside even the largest area.
  claim if area == geometry.everywhere { result == listed }

  claim every square in result { listed.has(square) }

  // If parents and children lie side by side, it takes their contents to tell which count.
  claim every square in listed {
    result.has(square) or (are_apart(listed) and not square.overlaps(area))
  }

  if area == geometry.everywhere or not is_tidy(root, listed) { return listed }
  listed.filter(square => square.overlaps(area))
}

spec fn are_apart(squares: [Square]) -> Bool {
  every position: Position {
    every a in squares {
      every b in squares { a == b or not (a.holds(position) and b.holds(position)) }
    }
  }
}

// Whether every listed square would be active, if its file were complete.
fn is_tidy(root: Square, listed: [Square]) -> Bool {
  claim if result { are_apart(listed) }

  files = Set.of(listed)
  active = takeover.active_squares(root, files) else return false
  Set.of(active).has_all(files)
}

// `seen` is what's read of a folder that holds `all`, if only the wanted squares are.
spec fn is_reading_of(seen: Files, all: Files, wanted: [Square]) -> Bool {
  seen.listed == all.listed and seen.pending == all.pending and every square: Square {
    all.bytes.has(square) == all.listed.has(square)
      and seen.bytes.get(square) == if wanted.has(square) { all.bytes.get(square) } else { none }
  }
}

// Within its area, a search finds just the seedlings that a reading of every square would.
pub proof fn a_search_misses_nothing(
  settings: Settings,
  area: Rectangle,
  wanted: [Square],
  seen: Files,
  all: Files,
) {
  require wanted == squares_to_read(settings.root(), all.listed, area)
  require is_reading_of(seen, all, wanted)

  claim if recovery.recover(settings, seen) returns partial
      and recovery.recover(settings, all) returns whole {
    every each: Seedling {
      if area.holds(each.position) { partial.register.has(each) == whole.register.has(each) }
    }
  }

  // What it skips never makes consistent files look damaged.
  claim if seen.parse(settings.root()) returns partial
      and all.parse(settings.root()) returns whole {
    if whole.is_consistent(settings.land) { partial.is_consistent(settings.land) }
  }

  a_search_parses_a_part(settings.root(), area, wanted, seen, all)
  if seen.parse(settings.root()) returns partial and all.parse(settings.root()) returns whole {
    if whole.is_consistent(settings.land) {
      a_part_is_consistent(partial, whole, area, settings.land)
    }

    prove every each: Seedling {
      if area.holds(each.position) { partial.records(each) == whole.records(each) }
    } by {
      a_part_records_the_same(partial, whole, area, each)
    }
  }
}
