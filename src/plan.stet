// Decides which files a change writes and removes. The store module carries that out.
part proofs/plan

import ./contents { Contents, Pending }
import ./formats { Settings }
import ./geometry { Position, Rectangle, Square }
import ./layout { Capacity, Sheet }
import ./recovery { Files, Recovered }
import ./register { Register }
import ./seedling { Seedling, Tag }
import ./takeover

// What it takes to bring the folder up to date.
pub data Plan {
  pending: Pending,
  squares_to_set_aside: List<Square>,
  sheets_to_write: List<Sheet>,
  squares_to_remove: List<Square>,
}

pub fn Plan.new(capacity: Capacity, found: Recovered, changed: Register) -> Plan {
  proved require found.contents.was_all_read() and changed.land == found.register.land

  // Wherever a crash stops it, the files give the changed register, and they're consistent. That's
  // so even if an older file had been put back by hand.
  claim every now: Contents {
    if result.is_underway(found.contents, now) {
      now.gives(changed) and now.is_consistent(changed.land)
    }
  }

  // When it's done, the squares give the changed register without pending.txt.
  claim every now: Contents {
    if result.is_done(found.contents, now) {
      now.gives(changed) and now.is_consistent(changed.land)
    }
  }

  // Every new or changed seedling is recorded as pending, and so is each that still was.
  claim every tag, seedling in changed.by_tag {
    result.pending.seedlings.has(seedling)
      or (found.register.by_tag.get(tag) == seedling and not found.contents.overrides(tag))
  }

  // The same goes for removals, and no other tag is recorded as removed.
  claim every tag: Tag {
    result.pending.removed.has(tag) == is_removed(tag, found, changed)
  }

  // So with nothing to record, the pending.txt that's there needn't be replaced.
  claim if result.pending.is_empty() { found.contents.pending.is_empty() }

  // No file is written only to be removed.
  claim every sheet in result.sheets_to_write { not result.squares_to_remove.has(sheet.square) }

  // The files that it leaves are the sheets that `arrange` chose, and no others.
  claim result.leaves(
    layout.arrange(Square.around(changed.land), changed.by_tag.values(), capacity, found.active),
    found.contents,
  )

  // Every incomplete file is set aside, and no other.
  claim result.squares_to_set_aside == found.incomplete

  seedlings = changed.by_tag.values()
  pending = Pending {
    seedlings: seedlings_to_record(seedlings, found),
    removed: tags_to_remove(found, changed),
  }

  sheets = layout.arrange(Square.around(changed.land), seedlings, capacity, found.active)
  kept = Set.of(sheets.map(sheet => sheet.square))
  plan = Plan {
    pending,
    squares_to_set_aside: found.incomplete,
    sheets_to_write: sheets.filter(
      sheet => found.contents.sheets.get(sheet.square) != sheet.seedlings
    ),
    squares_to_remove: found.contents.sheets.keys().filter(square => not kept.has(square)),
  }

  prove plan.is_right(sheets, found, changed) by {
    register.values_are_listed_once(changed, changed.by_tag.values())
    prove plan.pending.seedlings.all_distinct(each => each.tag)
    prove every each: Seedling {
      plan.pending.seedlings.has(each) == is_pending(each, found, changed)
    }

    prove every sheet in sheets { is_exact(sheet.square, sheet.seedlings, changed) }
  }

  prove if plan.pending.is_empty() { found.contents.pending.is_empty() } by {
    nothing_was_pending(plan, sheets, found, changed)
  }

  prove every now: Contents {
    if plan.is_underway(found.contents, now) {
      now.gives(changed) and now.is_consistent(changed.land)
    }
  } by {
    is_safe_underway(plan, sheets, found, changed, now)
  }

  prove every now: Contents {
    if plan.is_done(found.contents, now) { now.gives(changed) and now.is_consistent(changed.land) }
  } by {
    is_safe_when_done(plan, sheets, found, changed, now)
  }

  plan
}

// Returns the seedlings that some square's file may be wrong about.
fn seedlings_to_record(seedlings: [Seedling], found: Recovered) -> List<Seedling> {
  proved require found.contents.was_all_read()
  proved require every each in seedlings { found.root.holds(each.position) }
  claim every each: Seedling {
    result.count_of(each) == if is_in_doubt(each, found) { seedlings.count_of(each) } else { 0 }
  }

  claim if seedlings.all_distinct(each => each.tag) { result.all_distinct(each => each.tag) }

  overridden = found.contents.pending_tags()

  // A file that isn't active may take over partway through the change, and if it came from a
  // backup, it may lack some of the seedlings that stand in its square.
  leftovers = found.contents.complete.difference(Set.of(found.active))
  prove every square in leftovers { square.comes_from(found.root) }
  var doubted = List<Seedling>()
  for at, each in seedlings {
    if overridden.has(each.tag)
        or found.register.get_likely_at(each.tag, at) != each
        or found.root.has_any_at(each.position, leftovers) {
      doubted.push(each)
    }
  }

  doubted
}

spec fn is_in_doubt(seedling: Seedling, found: Recovered) -> Bool {
  found.contents.overrides(seedling.tag)
    or not found.register.has(seedling)
    or any square in found.contents.complete {
      not found.active.has(square) and square.holds(seedling.position)
    }
}

spec fn is_pending(seedling: Seedling, found: Recovered, changed: Register) -> Bool {
  changed.has(seedling) and is_in_doubt(seedling, found)
}

// Returns the tags that are no longer in use, but that some square's file may still list.
fn tags_to_remove(found: Recovered, changed: Register) -> Set<Tag> {
  claim every tag: Tag { result.has(tag) == is_removed(tag, found, changed) }

  var removed = found.contents.pending.removed.filter(tag => not changed.by_tag.has(tag))
  for at in 0..found.register.by_tag.size {
    invariant every each: Tag {
      removed.has(each)
        == (not changed.by_tag.has(each)
          and (found.contents.pending.removed.has(each)
            or (found.register.by_tag.position(each) is some(earlier) and earlier < at)))
    }

    tag = found.register.by_tag.key_at(at)
    if changed.get_likely_at(tag, at) is none { removed.add(tag) }
  }

  removed
}

spec fn is_removed(tag: Tag, found: Recovered, changed: Register) -> Bool {
  not changed.by_tag.has(tag)
    and (found.register.by_tag.has(tag) or found.contents.pending.removed.has(tag))
}

// Each of the sheets is written unless it's there already, and every other file is removed.
spec fn Plan.leaves(self, sheets: [Sheet], was: Contents) -> Bool {
  every sheet in sheets {
    not @squares_to_remove.has(sheet.square)
      and (@sheets_to_write.has(sheet) or was.sheets.get(sheet.square) == sheet.seedlings)
  }
    and every sheet in @sheets_to_write { sheets.has(sheet) }
    and every square, _ in was.sheets {
      @squares_to_remove.has(square) or any sheet in sheets { sheet.square == square }
    }
}

// What a crash may leave between the saving of pending.txt and its removal.
pub spec fn Plan.is_underway(self, was: Contents, now: Contents) -> Bool {
  now.pending.matches(@pending) and @may_leave_squares(was, now)
}

// Any of the new files may be in place. Once they all are, any of the unwanted ones may be gone.
spec fn Plan.may_leave_squares(self, was: Contents, now: Contents) -> Bool {
  now.was_all_read() and every square: Square {
    now.sheets.get(square) == was.sheets.get(square)
      or any sheet in @sheets_to_write { sheet.square == square and now.has_saved(sheet) }
      or (not now.sheets.has(square) and @squares_to_remove.has(square) and @is_written(now))
  }
}

spec fn Plan.is_written(self, now: Contents) -> Bool {
  every sheet in @sheets_to_write { now.has_saved(sheet) }
}

pub spec fn Plan.is_done(self, was: Contents, now: Contents) -> Bool {
  now.pending.is_empty()
    and @may_leave_squares(was, now)
    and @is_written(now)
    and every square in @squares_to_remove { not now.sheets.has(square) }
}

// Once pending.txt is saved, recovery returns the changed register wherever the plan stopped. The
// files are consistent, so it doesn't refuse them.
pub proof fn a_crash_loses_nothing(
  settings: Settings,
  found: Recovered,
  changed: Register,
  left: Files,
) {
  require changed.land == settings.land and found.register.land == settings.land
  require found.contents.was_all_read()

  claim if Plan(settings.capacity, found, changed) returns plan
      and left.parse(settings.root()) returns now {
    if plan.is_underway(found.contents, now) or plan.is_done(found.contents, now) {
      now.is_consistent(settings.land)
        and if recovery.recover(settings, left) returns again {
          again.contents.is_consistent(settings.land)
            and every each: Seedling { again.register.has(each) == changed.has(each) }
        }
    }
  }
}

// A new register's files are consistent too.
pub proof fn a_new_register_is_consistent(land: Rectangle, contents: Contents) {
  require contents.was_all_read() and contents.pending.is_empty()
  require contents.sheets.has(Square.around(land))
  require every _, seedlings in contents.sheets { seedlings.is_empty() }

  claim contents.is_consistent(land)
}
