// Decides which squares split and which rejoin, and shares the seedlings out among them.
import ./geometry { Corner, Position, Rectangle, Square }
import ./seedling { Seedling, Status }
import ./takeover

// How many seedlings a square holds before it's crowded.
pub type Capacity = Int where it >= 1

// A square with its seedlings, which is what one file holds.
pub data Sheet { square: Square, seedlings: List<Seedling> }

// The sheet has just those of the seedlings that stand in its square.
pub spec fn Sheet.is_part_of(self, all: [Seedling]) -> Bool {
  every each: Seedling {
    @seedlings.count_of(each) == if @square.holds(each.position) { all.count_of(each) } else { 0 }
  }
}

fn is_one_spot(seedlings: [Seedling]) -> Bool {
  seedlings.all(each => each.position == seedlings[0].position)
}

// A square that has split stays so until it's half empty, so that moving one seedling back and
// forth doesn't split and rejoin it each time. No split can separate seedlings at one position.
fn needs_quarters(seedlings: [Seedling], capacity: Capacity, was_split: Bool) -> Bool {
  limit = if was_split { capacity / 2 } else { capacity }
  seedlings.size > limit and not is_one_spot(seedlings)
}

// Returns the squares that should be active within `square`, given those that were.
pub fn arrange(
  square: Square,
  take seedlings: List<Seedling>,
  capacity: Capacity,
  were_active: [Square],
) -> List<Sheet> {
  proved require every each in seedlings { square.holds(each.position) }
  decreases square.side.units

  // The squares leave no gap, and don't overlap.
  claim every position: Position {
    result.count(sheet => sheet.square.holds(position))
      == if square.holds(position) { 1 } else { 0 }
  }

  // Each seedling is on the sheet of the square that it stands in, and none is lost or made up.
  claim every sheet in result {
    every each in sheet.seedlings { sheet.square.holds(each.position) }
  }

  claim every each: Seedling {
    result.sum(sheet => sheet.seedlings.count_of(each)) == seedlings.count_of(each)
  }

  claim every sheet in result {
    square.encloses(sheet.square) and sheet.is_part_of(seedlings)
  }

  // Once they all have files, recovery finds no gap, whatever other files there are.
  claim every files: Set<Square> {
    if every sheet in result { files.has(sheet.square) } { takeover.is_covered(square, files) }
  }

  // No total changes.
  claim every area: Rectangle, status: Status {
    result.sum(sheet => sheet.seedlings.count(each => each.counts_as(status, area)))
      == seedlings.count(each => each.counts_as(status, area))
  }

  // Splitting always ends, and seedlings at one position don't even start it.
  claim terminates
  claim if every a in seedlings {
    every b in seedlings { a.position == b.position }
  } {
    result.size == 1
  }

  // A square is only left crowded if splitting can't help.
  claim every sheet in result {
    sheet.seedlings.size <= capacity or is_one_spot(sheet.seedlings) or not sheet.square.can_split()
  }

  was_split = were_active.any(active => active.side < square.side)
  if not (square.can_split() and needs_quarters(seedlings, capacity, was_split)) {
    return [Sheet { square, seedlings }]
  }

  spec all = seedlings
  var shares = share_out(square, seedlings)
  var sheets = List<Sheet>()
  for at, corner in Corner.all {
    invariant every later in at..4 {
      shares[later] == all.filter(each => square.quarter(Corner.all[later]).holds(each.position))
    }

    invariant every position: Position {
      sheets.count(sheet => sheet.square.holds(position))
        == if is_in_first_quarters(square, at, position) { 1 } else { 0 }
    }

    invariant every each: Seedling {
      sheets.sum(sheet => sheet.seedlings.count_of(each))
        == if is_in_first_quarters(square, at, each.position) { all.count_of(each) } else { 0 }
    }

    invariant every sheet in sheets { square.encloses(sheet.square) and sheet.is_part_of(all) }

    invariant every files: Set<Square> {
      if every sheet in sheets { files.has(sheet.square) } {
        every done in Corner.all[..at] { takeover.is_covered(square.quarter(done), files) }
      }
    }

    invariant every area: Rectangle, status: Status {
      sheets.sum(sheet => sheet.seedlings.count(each => each.counts_as(status, area)))
        == all.count(each => {
          each.counts_as(status, area) and is_in_first_quarters(square, at, each.position)
        })
    }

    quarter = square.quarter(corner)
    inside = replace(edit shares[at], [])
    prove inside == all.filter(each => quarter.holds(each.position))
    sheets += arrange(quarter, inside, capacity, were_active.filter(each => quarter.encloses(each)))
  }

  sheets
}

// Returns the seedlings of each quarter, in the order of `Corner.all`. One pass is much faster than
// a filter for each.
fn share_out(square: Square, take seedlings: List<Seedling>) -> [List<Seedling>; 4] {
  require square.can_split()
  proved require every each in seedlings { square.holds(each.position) }
  claim every at, corner in Corner.all {
    result[at] == (old seedlings).filter(each => square.quarter(corner).holds(each.position))
  }

  middle = square.quarter(:ne)
  var shares: [List<Seedling>; 4] = [[], [], [], []]
  for done, each in take seedlings {
    invariant every at, corner in Corner.all {
      shares[at]
        == (old seedlings)[..done].filter(one => square.quarter(corner).holds(one.position))
    }

    (is_east, is_north) = (each.position.x >= middle.west, each.position.y >= middle.south)
    shares[Int(is_east) + 2 * Int(is_north)].push(each)
  }

  shares
}

spec fn is_in_first_quarters(square: Square, count: Int, position: Position) -> Bool {
  if not square.can_split() { return false }
  (count > 0 and square.quarter(:sw).holds(position))
    or (count > 1 and square.quarter(:se).holds(position))
    or (count > 2 and square.quarter(:nw).holds(position))
    or (count > 3 and square.quarter(:ne).holds(position))
}
