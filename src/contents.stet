// What the complete files in a register's folder hold, and what that means.
import ./geometry { Square }
import ./register { Register }
import ./seedling { Seedling, Tag }

pub data Contents {
  // The squares whose files are complete, whether or not they're active.
  complete: Set<Square>,

  // What those files hold. A search leaves out the ones that it didn't read.
  sheets: Map<Square, List<Seedling>>,

  // A change that's recorded, but may not have reached every square. It overrides their files.
  pending: List<Seedling>,
}

pub spec fn Contents.overrides(self, tag: Tag) -> Bool {
  any each in @pending { each.tag == tag }
}

pub fn Contents.pending_tags(self) -> Set<Tag> {
  claim every tag: Tag { result.has(tag) == @overrides(tag) }

  Set.of(@pending.map(each => each.tag))
}

pub spec fn Contents.lists(self, square: Square, seedling: Seedling) -> Bool {
  @sheets.get(square) is some(seedlings) and seedlings.has(seedling)
}

// Whether some file has the seedling, and nothing overrides it there. It's the same whichever
// squares are active.
pub spec fn Contents.records(self, seedling: Seedling) -> Bool {
  @pending.has(seedling)
    or (not @overrides(seedling.tag) and any _, seedlings in @sheets { seedlings.has(seedling) })
}

// No seedling that's recorded is missing from the register, and it has no others.
pub spec fn Contents.gives(self, register: Register) -> Bool {
  every seedling: Seedling { register.has(seedling) == @records(seedling) }
}
