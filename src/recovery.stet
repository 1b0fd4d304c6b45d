// Works out the register from whatever files are in its folder. It changes none of them.
import ./formats { Damage, Settings }
import ./geometry { Square }
import ./register { Register }
import ./seedling { Seedling, Tag }
import ./takeover

// What's in the folder. A square that's listed but wasn't read is taken to be complete, and its
// seedlings are left out.
pub data Files { listed: List<Square>, contents: Map<Square, List<u8>>, pending: List<u8>? }

pub data Recovered {
  register: Register,
  root: Square,
  active: List<Square>,

  // What each complete file holds, whether or not its square is active.
  sheets: Map<Square, List<Seedling>>,
  incomplete: List<Square>,

  // A change that's recorded, but may not have reached every square. It overrides their files.
  pending: Map<Tag, Seedling>,
}

pub fn recover(settings: Settings, files: Files) -> Recovered {
  root = settings.root()
  var sheets = Map<Square, List<Seedling>>(), incomplete = List<Square>()
  for square, bytes in files.contents {
    if formats.is_complete(bytes) {
      sheets[square] = formats.parse_sheet(formats.name_of(square, root), square, bytes)
    } else {
      incomplete.push(square)
    }
  }

  complete = Set.of(files.listed).difference(Set.of(incomplete))
  active = takeover.active_squares(root, complete) else fail gap(root, complete, files)
  pending: List<Seedling> = if files.pending is some(bytes) {
    formats.parse_pending(bytes)
  } else {
    []
  }

  var recovered = Recovered {
    register: Register.new(settings.land),
    root,
    active,
    sheets,
    incomplete,
    pending: Map.of(pending, each => (each.tag, each)),
  }

  recovered.gather_seedlings(pending)
  recovered.check_leftovers()
  recovered
}

// Explains why the complete files don't cover the land.
fn gap(root: Square, complete: Set<Square>, files: Files) -> Damage {
  square = takeover.missing_square(root, complete)
  file = formats.name_of(square, root)
  bytes = files.contents.get(square) else return Damage { file, problem: "it's missing" }
  _ = formats.parse_sheet(file, square, bytes) catch damage { return damage }
  panic("a complete file leaves no gap")
}

fn Recovered.gather_seedlings(edit self, pending: [Seedling]) {
  for seedling in pending { add_once(edit @register, seedling, formats.pending_name) }
  for square in @active {
    seedlings = @sheets.get(square) else continue
    file = formats.name_of(square, @root)
    for seedling in seedlings {
      if not @pending.has(seedling.tag) { add_once(edit @register, seedling, file) }
    }
  }
}

fn add_once(edit register: Register, seedling: Seedling, file: Str) {
  if register.by_tag.get(seedling.tag) is some(other) {
    fail Damage { file, problem: "seedling {other.tag} is also at {other.position.text()}" }
  }

  register.put(seedling) catch refusal { fail Damage { file, problem: refusal.message() } }
}

// The file of a square that isn't active is going to be removed, so it mustn't say anything that
// the active ones don't. A crash can't cause that, but a file that's restored from a backup can.
fn Recovered.check_leftovers(self) {
  active = Set.of(@active)
  for square, seedlings in @sheets {
    if active.has(square) { continue }
    disputed = seedlings.first_where(each => not @accounts_for(each)) else continue
    fail Damage {
      file: formats.name_of(square, @root),
      problem: "it disagrees with the active squares about seedling {disputed.tag}",
    }
  }
}

fn Recovered.accounts_for(self, seedling: Seedling) -> Bool {
  @pending.has(seedling.tag) or @register.by_tag.get(seedling.tag) == seedling
}

// Returns how many seedlings stand in each active square.
pub fn Recovered.census(self) -> Map<Square, Int> {
  var counts = Map.of(@active, square => (square, 0))
  for _, seedling in @register.by_tag {
    var square = @root
    while not counts.has(square) { square = square.quarter_holding(seedling.position) }

    counts.increment(square)
  }

  counts
}
