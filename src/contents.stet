// What the complete files in a register's folder hold, and what that means.
import ./geometry { Rectangle, Square }
import ./layout { Sheet }
import ./register { Register }
import ./seedling { Seedling, Tag }
import ./takeover

// A change, as pending.txt records it: the seedlings that it sets, and the tags that it takes out.
pub data Pending { seedlings: List<Seedling> = [], removed: Set<Tag> = Set() }

pub fn Pending.is_empty(self) -> Bool { @seedlings.is_empty() and @removed.is_empty() }

// It doesn't say two things about one tag.
pub spec fn Pending.is_consistent(self) -> Bool {
  @seedlings.all_distinct(each => each.tag)
    and every each in @seedlings { not @removed.has(each.tag) }
}

// The file may give its seedlings back in another order.
pub spec fn Pending.matches(self, other: Pending) -> Bool {
  is_permutation(@seedlings, other.seedlings) and @removed == other.removed
}

pub data Contents {
  // The squares whose files are complete, whether or not they're active.
  complete: Set<Square>,

  // What those files hold. A search leaves out the ones that it didn't read.
  sheets: Map<Square, List<Seedling>>,

  // A change that's recorded, but may not have reached every square. It overrides their files.
  pending: Pending,
}

pub spec fn Contents.was_all_read(self) -> Bool {
  every square: Square { @sheets.has(square) == @complete.has(square) }
}

pub spec fn Contents.are_in_their_squares(self) -> Bool {
  every square, seedlings in @sheets {
    every each in seedlings { square.holds(each.position) }
  }
}

// A file may give its seedlings back in another order.
pub spec fn Contents.has_saved(self, sheet: Sheet) -> Bool {
  @sheets.get(sheet.square) is some(seedlings) and is_permutation(seedlings, sheet.seedlings)
}

pub spec fn Contents.overrides(self, tag: Tag) -> Bool {
  @pending.removed.has(tag) or any each in @pending.seedlings { each.tag == tag }
}

pub fn Contents.pending_tags(self) -> Set<Tag> {
  claim every tag: Tag { result.has(tag) == @overrides(tag) }

  Set.of(@pending.seedlings.map(each => each.tag)).union(@pending.removed)
}

pub spec fn Contents.lists(self, square: Square, seedling: Seedling) -> Bool {
  @sheets.get(square) is some(seedlings) and seedlings.has(seedling)
}

// Whether some file has the seedling, and nothing overrides it there. It's the same whichever
// squares are active.
pub spec fn Contents.records(self, seedling: Seedling) -> Bool {
  @pending.seedlings.has(seedling)
    or (not @overrides(seedling.tag) and any _, seedlings in @sheets { seedlings.has(seedling) })
}

// No seedling that's recorded is missing from the register, and it has no others.
pub spec fn Contents.gives(self, register: Register) -> Bool {
  every seedling: Seedling { register.has(seedling) == @records(seedling) }
}

// The square's file agrees with the register, except about the seedlings that are overridden.
pub spec fn Contents.agrees(self, square: Square, register: Register) -> Bool {
  @sheets.get(square) is some(seedlings) and every each: Seedling {
    @overrides(each.tag)
      or seedlings.count_of(each)
        == if register.has(each) and square.holds(each.position) { 1 } else { 0 }
  }
}

// The files cover the land, and don't contradict each other.
pub spec fn Contents.is_consistent(self, land: Rectangle) -> Bool {
  takeover.is_covered(Square.around(land), @complete)
    and @pending.is_consistent()
    and @could_be_a_register(land)
    and every square in @complete {
      every seedling: Seedling {
        if @records(seedling) and not @overrides(seedling.tag) { @lists_rightly(square, seedling) }
      }
    }
}

pub spec fn Contents.could_be_a_register(self, land: Rectangle) -> Bool {
  every a: Seedling, b: Seedling {
    if @records(a) {
      land.holds(a.position) and if @records(b) and a.tag == b.tag { a == b }
    }
  }
}

// The square's file has the seedling once if it stands in the square, and otherwise not at all.
pub spec fn Contents.lists_rightly(self, square: Square, seedling: Seedling) -> Bool {
  times = if @sheets.get(square) is some(seedlings) { seedlings.count_of(seedling) } else { 0 }
  times == if square.holds(seedling.position) { 1 } else { 0 }
}
