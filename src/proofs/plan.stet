// Why the files give the changed register at each point of a plan.
part of plan

// If every file agrees with a register, then any of them that cover the land give that register.
proof fn agreeing_files_give(contents: Contents, register: Register) {
  require takeover.is_covered(Square.around(register.land), contents.complete)
  require contents.was_all_read(), contents.pending.is_consistent()
  require every each in contents.pending.seedlings { register.has(each) }
  require every tag in contents.pending.removed { not register.by_tag.has(tag) }
  require every square in contents.complete { contents.agrees(square, register) }

  claim contents.gives(register) and contents.is_consistent(register.land)

  prove every each: Seedling {
    if contents.records(each) { register.has(each) }
  }

  prove every each: Seedling {
    if register.has(each) { contents.records(each) }
  } by {
    prove Square.around(register.land).holds(each.position)
    takeover.some_file_holds(Square.around(register.land), contents.complete, each.position)
  }
}

spec fn is_exact(square: Square, seedlings: [Seedling], register: Register) -> Bool {
  every each: Seedling {
    seedlings.count_of(each)
      == if register.has(each) and square.holds(each.position) { 1 } else { 0 }
  }
}

// All that the proofs below need to know of a plan.
spec fn Plan.is_right(self, sheets: [Sheet], found: Recovered, changed: Register) -> Bool {
  found.contents.was_all_read()
    and changed.land == found.register.land
    and @leaves(sheets, found.contents)
    and @pending.seedlings.all_distinct(each => each.tag)
    and every each: Seedling {
      @pending.seedlings.has(each) == is_pending(each, found, changed)
    }
    and every tag: Tag { @pending.removed.has(tag) == is_removed(tag, found, changed) }
    and every sheet in sheets { is_exact(sheet.square, sheet.seedlings, changed) }
    and every position: Position {
      if found.root.holds(position) {
        any sheet in sheets { sheet.square.holds(position) }
      }
    }
    and every files: Set<Square> {
      if every sheet in sheets { files.has(sheet.square) } {
        takeover.is_covered(found.root, files)
      }
    }
}

// What isn't pending is the same before and after the change.
proof fn the_rest_is_unchanged(
  plan: Plan,
  sheets: [Sheet],
  found: Recovered,
  changed: Register,
  now: Contents,
  seedling: Seedling,
) {
  require plan.is_right(sheets, found, changed), now.pending.matches(plan.pending)
  require not now.overrides(seedling.tag)

  claim not found.contents.overrides(seedling.tag)
  claim changed.has(seedling) == found.register.has(seedling)

  if changed.by_tag.get(seedling.tag) is some(latest) {
    prove changed.has(latest) and not plan.pending.seedlings.has(latest)
  }
}

// Each tag that was pending is recorded again, as a seedling or as a removal.
proof fn nothing_was_pending(plan: Plan, sheets: [Sheet], found: Recovered, changed: Register) {
  require plan.is_right(sheets, found, changed), plan.pending.is_empty()

  claim found.contents.pending.is_empty()

  prove every tag: Tag { not found.contents.overrides(tag) } by {
    if changed.by_tag.get(tag) is some(latest) {
      prove changed.has(latest) and not is_pending(latest, found, changed)
    }
  }

  if found.contents.pending.seedlings.first() is some(each) {
    prove found.contents.overrides(each.tag)
  }
}

// The old files cover the land until the new ones do.
proof fn the_land_stays_covered(
  plan: Plan,
  sheets: [Sheet],
  found: Recovered,
  changed: Register,
  now: Contents,
) {
  require plan.is_right(sheets, found, changed), plan.may_leave_squares(found.contents, now)

  claim takeover.is_covered(found.root, now.complete)

  if not plan.is_written(now) {
    takeover.more_files_cover_it(found.root, found.contents.complete, now.complete)
  }
}

proof fn each_file_is_old_or_exact(
  plan: Plan,
  sheets: [Sheet],
  found: Recovered,
  changed: Register,
  now: Contents,
  square: Square,
  seedlings: [Seedling],
) {
  require plan.is_right(sheets, found, changed), plan.may_leave_squares(found.contents, now)
  require now.sheets.get(square) == seedlings

  claim found.contents.sheets.get(square) == seedlings or is_exact(square, seedlings, changed)
}

// Once the new files are in place, each arranged square has just its own seedlings.
proof fn written_sheets_are_exact(
  plan: Plan,
  sheets: [Sheet],
  found: Recovered,
  changed: Register,
  now: Contents,
  sheet: Sheet,
) {
  require plan.is_right(sheets, found, changed), plan.may_leave_squares(found.contents, now)
  require plan.is_written(now), sheets.has(sheet)

  claim now.sheets.get(sheet.square) is some(seedlings)
    and is_exact(sheet.square, seedlings, changed)

  prove now.sheets.has(sheet.square)
}

// Old and new files differ only in the seedlings that are pending.
proof fn each_file_agrees(
  plan: Plan,
  sheets: [Sheet],
  found: Recovered,
  changed: Register,
  now: Contents,
  square: Square,
) {
  require plan.is_right(sheets, found, changed), plan.is_underway(found.contents, now)
  require now.complete.has(square)

  claim now.agrees(square, changed)

  if now.sheets.get(square) is some(seedlings) {
    each_file_is_old_or_exact(plan, sheets, found, changed, now, square, seedlings)
    if found.contents.sheets.get(square) == seedlings {
      prove every each: Seedling {
        if not now.overrides(each.tag) {
          seedlings.count_of(each)
            == if changed.has(each) and square.holds(each.position) { 1 } else { 0 }
        }
      } by {
        the_rest_is_unchanged(plan, sheets, found, changed, now, each)
        prove if changed.has(each) {
          not plan.pending.seedlings.has(each) and not is_pending(each, found, changed)
        }

        prove if changed.has(each) and square.holds(each.position) { found.active.has(square) }
      }
    }
  }
}

proof fn is_safe_underway(
  plan: Plan,
  sheets: [Sheet],
  found: Recovered,
  changed: Register,
  now: Contents,
) {
  require plan.is_right(sheets, found, changed), plan.is_underway(found.contents, now)

  claim now.gives(changed) and now.is_consistent(changed.land)

  the_land_stays_covered(plan, sheets, found, changed, now)
  prove every square in now.complete { now.agrees(square, changed) } by {
    each_file_agrees(plan, sheets, found, changed, now, square)
  }

  agreeing_files_give(now, changed)
}

proof fn is_safe_when_done(
  plan: Plan,
  sheets: [Sheet],
  found: Recovered,
  changed: Register,
  now: Contents,
) {
  require plan.is_right(sheets, found, changed), plan.is_done(found.contents, now)

  claim now.gives(changed) and now.is_consistent(changed.land)

  the_land_stays_covered(plan, sheets, found, changed, now)
  prove every square in now.complete { now.agrees(square, changed) } by {
    if sheets.first_where(sheet => sheet.square == square) is some(sheet) {
      written_sheets_are_exact(plan, sheets, found, changed, now, sheet)
    }
  }

  agreeing_files_give(now, changed)
}
