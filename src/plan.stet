// Decides which files a change writes and removes. The store module carries that out.
import ./contents { Contents }
import ./geometry { Square }
import ./layout { Capacity, Sheet }
import ./recovery { Recovered }
import ./register { Register }
import ./seedling { Seedling }

// What it takes to bring the folder up to date.
pub data Plan {
  pending: List<Seedling>,
  set_aside: List<Square>,
  write: List<Sheet>,
  remove: List<Square>,
}

pub fn Plan.new(capacity: Capacity, found: Recovered, changed: Register) -> Plan {
  // Every new or changed seedling is recorded as pending, and so is each that still was.
  claim every tag, seedling in changed.by_tag {
    result.pending.has(seedling)
      or (found.register.by_tag.get(tag) == seedling and not found.contents.overrides(tag))
  }

  // No file is written only to be removed.
  claim every sheet in result.write { not result.remove.has(sheet.square) }

  // The files that it leaves are the sheets that `arrange` chose, and no others.
  claim result.leaves(
    layout.arrange(Square.around(changed.land), changed.by_tag.values(), capacity, found.active),
    found.contents,
  )

  // Every incomplete file is set aside, and no other.
  claim result.set_aside == found.incomplete

  seedlings = changed.by_tag.values()
  sheets = layout.arrange(Square.around(changed.land), seedlings, capacity, found.active)
  kept = Set.of(sheets.map(sheet => sheet.square))
  overridden = found.contents.pending_tags()
  Plan {
    pending: seedlings.filter(each => overridden.has(each.tag) or not found.register.has(each)),
    set_aside: found.incomplete,
    write: sheets.filter(sheet => found.contents.sheets.get(sheet.square) != sheet.seedlings),
    remove: found.contents.sheets.keys().filter(square => not kept.has(square)),
  }
}

// Each of the sheets is written unless it's there already, and every other file is removed.
spec fn Plan.leaves(self, sheets: [Sheet], was: Contents) -> Bool {
  every sheet in sheets {
    not @remove.has(sheet.square)
      and (@write.has(sheet) or was.sheets.get(sheet.square) == sheet.seedlings)
  }
    and every sheet in @write { sheets.has(sheet) }
    and every square, _ in was.sheets {
      @remove.has(square) or any sheet in sheets { sheet.square == square }
    }
}
