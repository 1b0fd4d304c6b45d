// Carries out a plan, in an order that no crash can spoil. This is the only way to change a
// register that exists.
part of store

// The change happens when the pending file is saved. From then on, each step keeps the folder in a
// state that `Plan.is_underway` allows, and `a_crash_loses_nothing` covers all of those.
fn commit(folder: io.Folder, root: Square, plan: Plan) {
  // No square is written until the change is safely recorded.
  claim before write_sheets(_, _, _) {
    io.Folder.sync returned _ and (plan.pending.is_empty() or io.Folder.save returned _)
  }

  // That record is the plan's, and is saved durably.
  claim before io.Folder.save(_, name, bytes, _, durable) {
    name == formats.pending_name and bytes == formats.pending_text(plan.pending).bytes and durable
  }

  // An incomplete file is out of the way before a square can be written over it.
  claim before write_sheets(_, _, _) {
    every square in plan.squares_to_set_aside { set_aside(square: square) returned _ }
  }

  // Setting it aside replaces no other file.
  claim never uses io.Folder.rename except [io.Folder.save, write_sheets]

  // No file is removed until all of the new squares are on the disk.
  claim before io.Folder.remove(_, _, _) {
    write_sheets(sheets: plan.sheets_to_write) returned _ and file_changes.save_many returned _
  }

  // It writes and removes only what was planned, and nothing once the record has gone.
  claim before write_sheets(_, _, sheets) {
    sheets == plan.sheets_to_write and not remove_pending called
  }

  claim before remove_squares(_, _, squares) {
    squares == plan.squares_to_remove and not remove_pending called
  }

  claim never uses io.Folder.remove except [remove_squares, remove_pending]

  // The record of the change is the last to go.
  claim before remove_pending(_) { remove_squares(squares: plan.squares_to_remove) returned _ }
  claim if succeeds { remove_pending returned _ }

  // A run that was killed may have left names that a power cut would still undo.
  folder.sync()
  if not plan.pending.is_empty() {
    folder.save(formats.pending_name, formats.pending_text(plan.pending))
  }

  for square in plan.squares_to_set_aside { set_aside(folder, root, square) }
  write_sheets(folder, root, plan.sheets_to_write)
  remove_squares(folder, root, plan.squares_to_remove)
  remove_pending(folder)
}

// A file that was set aside earlier may be the only copy of what it holds, so it keeps its name.
fn set_aside(folder: io.Folder, root: Square, square: Square) {
  claim if succeeds {
    any io.Folder.rename_new(_, from, _, _, _) returned _ { from == formats.name_of(square, root) }
  }

  name = formats.name_of(square, root)
  var new_name = "{name}.damaged", number = 1
  while folder.exists(new_name) {
    number += 1
    new_name = "{name}.damaged-{number}"
  }

  folder.rename_new(name, new_name)
}

fn write_sheets(folder: io.Folder, root: Square, sheets: [Sheet]) {
  // It writes these sheets' files and no others.
  claim before file_changes.SaveBatch.stage(_, _, name, _, _) {
    any sheet in sheets { name == formats.name_of(sheet.square, root) }
  }

  claim if succeeds {
    every sheet in sheets {
      any file_changes.SaveBatch.stage(_, _, name, _, _) returned _ {
        name == formats.name_of(sheet.square, root)
      }
    }
  }

  options = file_changes.SaveOptions { mode: 0o666 }
  file_changes.save_many((edit batch) => {
    for sheet in sheets {
      name = formats.name_of(sheet.square, root)
      batch.stage(folder, name, options, add => add(formats.sheet_text(sheet)))
    }
  })
}

fn remove_squares(folder: io.Folder, root: Square, squares: [Square]) {
  // It removes these squares' files and no others, and then makes that last.
  claim before io.Folder.remove(_, name, _) {
    any square in squares { name == formats.name_of(square, root) }
  }

  claim if succeeds {
    every square in squares {
      any io.Folder.remove(_, name, _) returned _ { name == formats.name_of(square, root) }
    }
  }

  claim if succeeds {
    after io.Folder.remove(_, _, _) returned _ { io.Folder.sync returned _ }
  }

  if squares.is_empty() { return }
  for square in squares { folder.remove(formats.name_of(square, root), durable: false) }
  folder.sync()
}

fn remove_pending(folder: io.Folder) {
  claim before io.Folder.remove(_, name, durable) { name == formats.pending_name and durable }
  claim if succeeds { io.Folder.remove returned _ }

  folder.remove(formats.pending_name)
}
