// Works out the register from whatever files are in its folder. It changes none of them.
import ./contents { Contents }
import ./formats { Damage, Settings }
import ./geometry { Rectangle, Square }
import ./register { Register }
import ./seedling { Seedling, Tag }
import ./takeover

// What's in the folder. A square that's listed but wasn't read is taken to be complete, and its
// seedlings are left out.
pub data Files { listed: List<Square>, contents: Map<Square, List<u8>>, pending: List<u8>? }

pub type Recovered {
  pub readonly register: Register,
  pub readonly root: Square,
  pub readonly active: List<Square>,
  pub readonly contents: Contents,
  pub readonly incomplete: List<Square>,
}
  // No seedling in any complete file is lost, and none is made up.
  claim @contents.gives(@register)

  // A missing or damaged file is never taken for empty land.
  claim @root == Square.around(@register.land) and takeover.is_complete(@root, @contents.complete)

  // Nothing that counts is going to be set aside.
  claim every square in @incomplete { not @contents.complete.has(square) }

pub fn recover(settings: Settings, files: Files) -> Recovered {
  claim if succeeds { result.register.land == settings.land }

  // The register is made from every complete file that was read, and from nothing else.
  claim if succeeds {
    every square: Square {
      result.contents.sheets.get(square) == files.sheet(square, result.root)
    }
  }

  claim if succeeds {
    every square: Square {
      result.contents.complete.has(square)
        == (files.listed.has(square)
          and (result.contents.sheets.has(square) or not files.contents.has(square)))
    }
  }

  claim if succeeds {
    if files.pending is some(bytes) {
      formats.parse_pending(bytes) returns pending and result.contents.pending == pending
    } else {
      result.contents.pending.is_empty()
    }
  }

  root = settings.root()
  sheets = parse_sheets(root, files)
  incomplete = files.contents.keys().filter(square => not sheets.has(square))
  complete = Set.of(files.listed).difference(Set.of(incomplete))
  active = takeover.active_squares(root, complete) else fail gap(root, complete, files)
  pending: List<Seedling> = if files.pending is some(bytes) {
    formats.parse_pending(bytes)
  } else {
    []
  }

  contents = Contents { complete, sheets, pending }
  register = rebuild(settings.land, contents, active)
  Recovered { register, root, active, contents, incomplete }
}

// What the square's file holds, if it was read and is complete.
pub spec fn Files.sheet(self, square: Square, root: Square) -> List<Seedling>? {
  bytes = @contents.get(square) else return none
  if not formats.is_complete(bytes) { return none }
  if formats.parse_sheet(formats.name_of(square, root), square, bytes) returns seedlings {
    seedlings
  } else {
    none
  }
}

fn parse_sheets(root: Square, files: Files) -> Map<Square, List<Seedling>> {
  claim if succeeds {
    every square: Square { result.get(square) == files.sheet(square, root) }
  }

  var sheets = Map<Square, List<Seedling>>()
  for square, bytes in files.contents {
    invariant every each: Square {
      sheets.get(each) == if _rest.has(each) { none } else { files.sheet(each, root) }
    }

    if not formats.is_complete(bytes) { continue }
    sheets[square] = formats.parse_sheet(formats.name_of(square, root), square, bytes)
  }

  sheets
}

// Explains why the complete files don't cover the land.
fn gap(root: Square, complete: Set<Square>, files: Files) -> Damage {
  square = takeover.missing_square(root, complete)
  file = formats.name_of(square, root)
  bytes = files.contents.get(square) else return Damage { file, problem: "it's missing" }
  _ = formats.parse_sheet(file, square, bytes) catch damage { return damage }
  panic("a complete file leaves no gap")
}

fn rebuild(land: Rectangle, contents: Contents, active: [Square]) -> Register {
  claim if succeeds { result.land == land and contents.gives(result) }

  root = Square.around(land)
  overridden = contents.pending_tags()
  var register = Register.new(land)
  add_new(edit register, contents.pending, Set(), formats.pending_name)
  for at, square in active {
    invariant register.land == land
    invariant every each: Seedling {
      register.has(each)
        == (contents.pending.has(each)
          or (not contents.overrides(each.tag)
            and any done in active[..at] { contents.lists(done, each) }))
    }

    seedlings = contents.sheets.get(square) else continue
    add_new(edit register, seedlings, overridden, formats.name_of(square, root))
  }

  check_leftovers(contents, active, register)
  register
}

// Adds one file's seedlings, except those that are overridden.
fn add_new(edit register: Register, seedlings: [Seedling], overridden: Set<Tag>, file: Str) {
  claim register.land == old register.land
  claim if succeeds {
    every each: Seedling {
      register.has(each)
        == ((old register).has(each) or (seedlings.has(each) and not overridden.has(each.tag)))
    }
  }

  for at, seedling in seedlings {
    invariant register.land == old register.land
    invariant every each: Seedling {
      register.has(each)
        == ((old register).has(each)
          or (seedlings[..at].has(each) and not overridden.has(each.tag)))
    }

    if overridden.has(seedling.tag) { continue }
    if register.by_tag.get(seedling.tag) is some(other) {
      fail Damage { file, problem: "seedling {other.tag} is also at {other.position.text()}" }
    }

    register.put(seedling) catch refusal { fail Damage { file, problem: refusal.message() } }
  }
}

// The file of a square that isn't active is going to be removed, so it mustn't say anything that
// the active ones don't. A crash can't cause that, but a file that's restored from a backup can.
fn check_leftovers(contents: Contents, active: [Square], register: Register) {
  claim succeeds == every square, seedlings in contents.sheets {
    active.has(square)
      or every each in seedlings { contents.overrides(each.tag) or register.has(each) }
  }

  overridden = contents.pending_tags()
  is_active = Set.of(active)
  for square, seedlings in contents.sheets {
    if is_active.has(square) { continue }
    disputed = seedlings.first_where(each => not (overridden.has(each.tag) or register.has(each)))
      else continue
    fail Damage {
      file: formats.name_of(square, Square.around(register.land)),
      problem: "it disagrees with the active squares about seedling {disputed.tag}",
    }
  }
}

// Returns how many seedlings stand in each active square.
pub fn Recovered.census(self) -> Map<Square, Int> {
  var counts = Map.of(@active, square => (square, 0))
  for _, seedling in @register.by_tag {
    var square = @root
    while not counts.has(square) { square = square.quarter_holding(seedling.position) }

    counts.increment(square)
  }

  counts
}
