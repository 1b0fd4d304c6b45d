// Works out the register from whatever files are in its folder. It changes none of them.
part proofs/recovery

import ./checksum
import ./contents { Contents, Pending }
import ./formats { Damage, Settings }
import ./geometry { Rectangle, Square }
import ./register { Register }
import ./seedling { Seedling, Tag }
import ./takeover

// What's in the folder, before it's parsed. A square that's listed but wasn't read is taken to be
// complete, and its seedlings are left out.
pub data Files { listed: List<Square>, bytes: Map<Square, List<u8>>, pending: List<u8>? }

pub type Recovered {
  pub readonly register: Register,
  pub readonly root: Square,
  pub readonly active: List<Square>,
  pub readonly contents: Contents,
  pub readonly incomplete: List<Square>,
}
  // No seedling in any complete file is lost, and none is made up.
  claim @contents.gives(@register)

  // A missing or damaged file is never taken for empty land.
  claim @root == Square.around(@register.land) and takeover.is_covered(@root, @contents.complete)

  claim @contents.are_in_their_squares()
  claim every square, _ in @contents.sheets { square.comes_from(@root) }

  // The takeover rule chose the active squares, and each has just its own seedlings, once each.
  claim takeover.active_squares(@root, @contents.complete) == @active
  claim every square in @active {
    if @contents.sheets.has(square) { @contents.agrees(square, @register) }
  }

  // Nothing that counts is going to be set aside.
  claim every square in @incomplete { not @contents.complete.has(square) }

pub fn recover(settings: Settings, files: Files) -> Recovered {
  claim if succeeds {
    result.register.land == settings.land and identical(result.contents, files.parse(result.root))
  }

  // Every file that was read either counts as complete or is reported as incomplete.
  claim if succeeds {
    every square, _ in files.bytes {
      result.contents.sheets.has(square) or result.incomplete.has(square)
    }
  }

  // Files that cover the land and don't contradict each other are never refused.
  claim if files.parse(settings.root()) returns contents {
    if contents.is_consistent(settings.land) { succeeds }
  }

  root = settings.root()
  contents = files.parse(root)
  active =
    takeover.active_squares(root, contents.complete) else fail gap(root, contents.complete, files)
  Recovered {
    register: rebuild(settings.land, contents, active),
    root,
    active,
    contents,
    incomplete: files.bytes.keys().filter(square => not contents.sheets.has(square)),
  }
}

// Parses every complete file that was read.
pub fn Files.parse(self, root: Square) -> Contents {
  claim if succeeds { result.are_in_their_squares() }
  claim if succeeds {
    every square, _ in result.sheets { square.comes_from(root) }
  }

  claim if succeeds {
    every square: Square {
      result.sheets.get(square) == @sheet(square, root)
        and result.complete.has(square)
          == (@listed.has(square) and (result.sheets.has(square) or not @bytes.has(square)))
    }
  }

  claim if succeeds {
    if @pending is some(bytes) {
      result.pending == formats.parse_pending(bytes)
    } else {
      result.pending.is_empty()
    }
  }

  sheets = parse_sheets(root, self)
  Contents {
    complete: Set.of(@listed.filter(square => sheets.has(square) or not @bytes.has(square))),
    sheets,
    pending: if @pending is some(bytes) { formats.parse_pending(bytes) } else { Pending {} },
  }
}

// What the square's file holds, if it was read and is complete.
pub spec fn Files.sheet(self, square: Square, root: Square) -> List<Seedling>? {
  bytes = @bytes.get(square) else return none
  if not checksum.is_complete(bytes) { return none }
  if formats.parse_sheet(formats.name_of(square, root), square, bytes) returns seedlings {
    seedlings
  } else {
    none
  }
}

fn parse_sheets(root: Square, files: Files) -> Map<Square, List<Seedling>> {
  claim if succeeds {
    every square: Square { result.get(square) == files.sheet(square, root) }
  }

  claim if succeeds {
    every square, _ in result { square.comes_from(root) }
  }

  var sheets = Map<Square, List<Seedling>>()
  for square, bytes in files.bytes {
    invariant every each: Square {
      sheets.get(each) == if _rest.has(each) { none } else { files.sheet(each, root) }
    }

    if not checksum.is_complete(bytes) { continue }
    sheets[square] = formats.parse_sheet(formats.name_of(square, root), square, bytes)
  }

  sheets
}

// Explains why the complete files don't cover the land.
fn gap(root: Square, complete: Set<Square>, files: Files) -> Damage {
  square = takeover.needed_square(root, complete, files.listed)
  file = formats.name_of(square, root)
  bytes = files.bytes.get(square) else return Damage { file, problem: "it's missing" }
  flaw = checksum.flaw_in(bytes) else panic("a complete file leaves no gap")
  Damage { file, problem: flaw.message() }
}

fn rebuild(land: Rectangle, contents: Contents, active: [Square]) -> Register {
  proved require takeover.active_squares(Square.around(land), contents.complete) == active
  claim if succeeds { result.land == land and contents.gives(result) }
  proved require contents.are_in_their_squares()
  claim if contents.is_consistent(land) { succeeds }
  claim if succeeds {
    every square in active {
      if contents.sheets.has(square) { contents.agrees(square, result) }
    }
  }

  root = Square.around(land)
  overridden = contents.pending_tags()
  var register = Register.new(land)
  register.reserve(active.sum(square => contents.sheets.get(square)?.size else 0))
  check_pending(contents.pending)
  add_new(edit register, contents.pending.seedlings, Set(), formats.pending_name)
  for at, square in active {
    invariant register.land == land and has_gathered(register, contents, active[..at])
    invariant every done in active[..at] { repeats_none(contents, done) }

    seedlings = contents.sheets.get(square) else continue
    prove if contents.is_consistent(land) { can_add(register, seedlings, overridden) } by {
      next_sheet_fits(contents, active, at, register, seedlings, overridden)
    }

    add_new(edit register, seedlings, overridden, formats.name_of(square, root))
  }

  prove every each: Seedling {
    if contents.is_consistent(land) and contents.records(each) { register.has(each) }
  } by {
    leftovers_add_nothing(contents, active, register, each)
  }

  prove every square in active {
    if contents.sheets.has(square) { contents.agrees(square, register) }
  } by {
    an_active_file_agrees(contents, active, register, square)
  }

  check_leftovers(contents, active, register)
  register
}

spec fn has_gathered(register: Register, contents: Contents, squares: [Square]) -> Bool {
  every each: Seedling {
    register.has(each)
      == (contents.pending.seedlings.has(each)
        or (not contents.overrides(each.tag)
          and any square in squares { contents.lists(square, each) }))
  }
}

spec fn repeats_none(contents: Contents, square: Square) -> Bool {
  seedlings = contents.sheets.get(square) else return true
  every each: Seedling {
    contents.overrides(each.tag) or seedlings.count_of(each) <= 1
  }
}

spec fn can_add(register: Register, seedlings: [Seedling], overridden: Set<Tag>) -> Bool {
  every at, each in seedlings {
    overridden.has(each.tag)
      or (register.land.holds(each.position)
        and not register.by_tag.has(each.tag)
        and every earlier in 0..at { seedlings[earlier].tag != each.tag })
  }
}

// Adds one file's seedlings, except those that are overridden.
fn add_new(edit register: Register, seedlings: [Seedling], overridden: Set<Tag>, file: Str) {
  claim register.land == old register.land
  claim if can_add(old register, seedlings, overridden) { succeeds }
  claim if succeeds {
    every each: Seedling { overridden.has(each.tag) or seedlings.count_of(each) <= 1 }
  }

  claim if succeeds {
    every each: Seedling {
      register.has(each)
        == ((old register).has(each) or (seedlings.has(each) and not overridden.has(each.tag)))
    }
  }

  for at, seedling in seedlings {
    invariant every each: Seedling {
      register.has(each)
        == ((old register).has(each)
          or (seedlings[..at].has(each) and not overridden.has(each.tag)))
    }

    if overridden.has(seedling.tag) { continue }
    if register.by_tag.get(seedling.tag) is some(other) {
      fail Damage { file, problem: "seedling {other.tag} is also at {other.position.text()}" }
    }

    register.put(seedling) catch refusal { fail Damage { file, problem: refusal.message() } }
  }
}

// Only a repair by hand could both list a seedling and remove it.
fn check_pending(pending: Pending) {
  claim succeeds == every each in pending.seedlings { not pending.removed.has(each.tag) }

  disputed = pending.seedlings.first_where(each => pending.removed.has(each.tag)) else return
  fail Damage {
    file: formats.pending_name,
    problem: "it both lists and removes seedling {disputed.tag}",
  }
}

// The file of a square that isn't active is going to be removed, so it mustn't say anything that
// the active ones don't. A crash can't cause that, but a file that's restored from a backup can.
fn check_leftovers(contents: Contents, active: [Square], register: Register) {
  claim succeeds == every square, seedlings in contents.sheets {
    active.has(square)
      or every each in seedlings { contents.overrides(each.tag) or register.has(each) }
  }

  overridden = contents.pending_tags()
  is_active = Set.of(active)
  for square, seedlings in contents.sheets {
    if is_active.has(square) { continue }
    disputed = seedlings.first_where(each => not (overridden.has(each.tag) or register.has(each)))
      else continue
    fail Damage {
      file: formats.name_of(square, Square.around(register.land)),
      problem: "it disagrees with the active squares about seedling {disputed.tag}",
    }
  }
}

// Returns how many seedlings stand in each active square.
pub fn Recovered.census(self) -> Map<Square, Int> {
  var counts = Map.of(@active, square => (square, 0))
  for _, seedling in @register.by_tag {
    var square = @root
    while not counts.has(square) { square = square.quarter_holding(seedling.position) }

    counts.increment(square)
  }

  counts
}
