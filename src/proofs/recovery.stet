// Why `rebuild` accepts any files that are consistent.
part of recovery

proof fn is_listed_where_it_stands(
  contents: Contents,
  land: Rectangle,
  square: Square,
  seedling: Seedling,
) {
  require contents.is_consistent(land), contents.complete.has(square)
  require not contents.overrides(seedling.tag)

  claim contents.lists(square, seedling)
    == (contents.records(seedling) and square.holds(seedling.position))
  claim if contents.sheets.get(square) is some(seedlings) { seedlings.count_of(seedling) <= 1 }
}

// A seedling of an active square isn't on the sheet of any earlier one.
proof fn is_listed_first_here(
  contents: Contents,
  land: Rectangle,
  active: [Square],
  at: Int,
  seedling: Seedling,
) {
  require contents.is_consistent(land), not contents.overrides(seedling.tag)
  require takeover.active_squares(Square.around(land), contents.complete) == active
  require 0 <= at < active.size, contents.lists(active[at], seedling)

  claim every earlier in 0..at { not contents.lists(active[earlier], seedling) }

  is_listed_where_it_stands(contents, land, active[at], seedling)
  prove every earlier in 0..at { not active[earlier].holds(seedling.position) }
  prove every earlier in 0..at { not contents.lists(active[earlier], seedling) } by {
    is_listed_where_it_stands(contents, land, active[earlier], seedling)
  }
}

proof fn next_sheet_fits(
  contents: Contents,
  active: [Square],
  at: Int,
  register: Register,
  seedlings: [Seedling],
  overridden: Set<Tag>,
) {
  require contents.is_consistent(register.land)
  require takeover.active_squares(Square.around(register.land), contents.complete) == active
  require 0 <= at < active.size, contents.sheets.get(active[at]) == seedlings
  require every tag: Tag { overridden.has(tag) == contents.overrides(tag) }
  require has_gathered(register, contents, active[..at])

  claim can_add(register, seedlings, overridden)

  prove every _, other in register.by_tag { register.has(other) and contents.records(other) }
  prove every each in seedlings {
    if not overridden.has(each.tag) {
      contents.records(each) and seedlings.count_of(each) <= 1 and not register.has(each)
    }
  } by {
    is_listed_where_it_stands(contents, register.land, active[at], each)
    is_listed_first_here(contents, register.land, active, at, each)
  }
}

// Whatever a leftover file says, the active square that holds the seedling says too.
proof fn leftovers_add_nothing(
  contents: Contents,
  active: [Square],
  register: Register,
  seedling: Seedling,
) {
  require contents.is_consistent(register.land)
  require takeover.active_squares(Square.around(register.land), contents.complete) == active
  require has_gathered(register, contents, active)
  require contents.records(seedling)

  claim register.has(seedling)

  prove active.count(each => each.holds(seedling.position)) == 1

  if not contents.overrides(seedling.tag)
      and active.first_where(each => each.holds(seedling.position)) is some(square) {
    is_listed_where_it_stands(contents, register.land, square, seedling)
  }
}

// A seedling that was gathered came from the one active square that it stands in.
proof fn an_active_file_agrees(
  contents: Contents,
  active: [Square],
  register: Register,
  square: Square,
) {
  require takeover.active_squares(Square.around(register.land), contents.complete) == active
  require contents.are_in_their_squares(), has_gathered(register, contents, active)
  require active.has(square), contents.sheets.has(square), repeats_none(contents, square)

  claim contents.agrees(square, register)

  prove every each: Seedling {
    if register.has(each) and not contents.overrides(each.tag) and square.holds(each.position) {
      contents.lists(square, each)
    }
  }
}
