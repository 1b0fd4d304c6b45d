// Decides which squares are active when parent and child files lie side by side.
import ./geometry { Corner, Position, Square }

// A square is covered if its own file is complete, or if all four of its children are covered.
pub spec fn is_covered(square: Square, files: Set<Square>) -> Bool {
  decreases (square.side.units, 1)

  files.has(square) or has_covered_children(square, files)
}

spec fn has_covered_children(square: Square, files: Set<Square>) -> Bool {
  decreases (square.side.units, 0)

  square.can_split()
    and is_covered(square.quarter(:sw), files)
    and is_covered(square.quarter(:se), files)
    and is_covered(square.quarter(:nw), files)
    and is_covered(square.quarter(:ne), files)
}

// Returns the active squares within `square`, given those whose files are complete. Returns none if
// they leave some of it uncovered.
pub fn active_squares(square: Square, files: Set<Square>) -> List<Square>? {
  decreases square.side.units

  claim (result is not none) == is_covered(square, files)

  // Children take over when all four are covered, and only then.
  claim if result is some(active) {
    if has_covered_children(square, files) { not active.has(square) } else { active == [square] }
  }

  // The same holds at every depth. No square stays active if its four children are covered, and
  // nothing inside a square is active unless they are.
  claim if result is some(active) {
    every each in active { not has_covered_children(each, files) }
  }

  claim if result is some(active) {
    every parent: Square {
      every each in active {
        if parent.comes_from(square) and parent.encloses(each) and each != parent {
          has_covered_children(parent, files)
        }
      }
    }
  }

  // Whatever files a crash left, each position is in exactly one active square, which has a file.
  claim if result is some(active) {
    every position: Position {
      active.count(each => each.holds(position)) == if square.holds(position) { 1 } else { 0 }
    }
  }

  claim if result is some(active) {
    every each in active { files.has(each) and each.comes_from(square) }
  }

  if square.can_split()
      and active_squares(square.quarter(:sw), files) is some(sw)
      and active_squares(square.quarter(:se), files) is some(se)
      and active_squares(square.quarter(:nw), files) is some(nw)
      and active_squares(square.quarter(:ne), files) is some(ne) {
    return sw + se + nw + ne
  }

  if files.has(square) { [square] } else { none }
}

// Returns a square whose file is needed to cover `square`. `listed` also has the squares whose
// files are damaged. Those may hold the seedlings, so they're named before one that has no file.
pub fn needed_square(square: Square, files: Set<Square>, listed: [Square]) -> Square {
  if not listed.any(file => file != square and square.encloses(file)) { return square }
  corner = Corner.all.first_where(each => active_squares(square.quarter(each), files) is none)
    else panic("an uncovered square has an uncovered child")
  inner = needed_square(square.quarter(corner), files, listed)
  if listed.has(square) and not listed.has(inner) { square } else { inner }
}

pub proof fn more_files_cover_it(square: Square, files: Set<Square>, more: Set<Square>) {
  require is_covered(square, files), every file in files { more.has(file) }
  decreases square.side.units

  claim is_covered(square, more)

  if not files.has(square) {
    more_files_cover_it(square.quarter(:sw), files, more)
    more_files_cover_it(square.quarter(:se), files, more)
    more_files_cover_it(square.quarter(:nw), files, more)
    more_files_cover_it(square.quarter(:ne), files, more)
  }
}

pub proof fn some_file_holds(square: Square, files: Set<Square>, position: Position) {
  require is_covered(square, files), square.holds(position)
  decreases square.side.units

  claim any file in files { file.holds(position) }

  if not files.has(square) {
    prove every corner in Corner.all {
      if square.quarter(corner).holds(position) {
        any file in files { file.holds(position) }
      }
    } by {
      some_file_holds(square.quarter(corner), files, position)
    }
  }
}
