// The register's folder. Each command waits for its turn (store/turns.stet), and then loads the
// register (store/loading.stet). `commit` is the only way to change a register that exists.
part store/loading, store/turns

import file_changes
import io
import system { Disk }
import ./checksum
import ./formats { Damage, Settings }
import ./geometry { Rectangle, Square }
import ./layout { Sheet }
import ./plan { Plan }
import ./recovery { Files, Recovered }
import ./register { Register }
import ./search
import ./seedling { Seedling }

pub type Problem = no_register | other_settings(Settings) | interrupted(io.Error)

// Creating a register again with the same settings changes nothing. If squares have lost their
// settings file, it's restored, as long as the settings fit them.
pub fn create(path: Path, settings: Settings) {
  claim before io.Folder.save(_, _, _, _, _) { io.Folder.lock(shared: false) returned _ }
  claim never uses files except [
    files.read,
    io.make_folders,
    io.Folder.open_to_edit,
    io.Folder.lock,
    Disk.lock,
    io.Folder.sync,
    io.Folder.save,
  ]

  // It writes no square in a folder that's in use, and no settings that the squares don't fit.
  claim before io.Folder.save(_, name, bytes, _, _) {
    last is_unused returned true
      or (name == formats.settings_name
        and bytes == formats.settings_text(settings).bytes
        and load(settings: settings, area: geometry.everywhere) returned _)
  }

  io.make_folders(path)
  folder = io.Folder.open_to_edit(path)
  _lock = wait_for_turn(folder, shared: false)
  if read_if_present(folder, formats.settings_name) is some(bytes) {
    existing = formats.parse_settings(bytes)
    folder.sync()
    if existing != settings { fail Problem.other_settings(existing) }
    return
  }

  root = settings.root()
  if is_unused(folder) {
    folder.save(
      formats.name_of(root, root),
      formats.sheet_text(Sheet { square: root, seedlings: [] }),
    )
  }

  _ = load(folder, settings, geometry.everywhere)
  folder.sync()
  folder.save(formats.settings_name, formats.settings_text(settings))
}

// An interrupted `create` may have left an empty first square, perhaps for other land.
fn is_unused(folder: io.Folder) -> Bool {
  if folder.exists(formats.pending_name) { return false }

  // Only the largest land has a square for every name that some register could have used.
  root = Square.around(geometry.everywhere)
  list_squares(folder, root).all(square => {
    square == root and formats.is_empty_sheet(folder.read(formats.name_of(root, root)))
  })
}

// Reads the register without changing any file, even after a crash. Given an area, it may leave out
// the seedlings that are elsewhere.
pub fn read(path: Path, area: Rectangle = geometry.everywhere) -> Recovered {
  claim never uses files except [files.read, io.Folder.lock, Disk.lock, io.Folder.sync]
  claim before load(_, _, _) { io.Folder.lock returned _ }

  folder = io.Folder.open_to_read(path)
  _lock = wait_for_turn(folder, shared: true)
  load(folder, read_settings(folder), area)
}

pub fn seedlings_within(path: Path, area: Rectangle) -> List<Seedling> {
  read(path, area).register.within(area)
}

// Makes a change completely or not at all, along with any that a crash interrupted.
pub fn change<E>(path: Path, make_change: fn(edit Register) fails E) {
  // It takes the lock for itself alone before it reads the squares.
  claim before load(_, _, _) { io.Folder.lock(shared: false) returned _ }

  // It carries out the plan for what it found, and doesn't succeed until that's done.
  claim before commit(_, root, plan) {
    last load returned found
      and root == found.root
      and last Plan.new(_, from, _) returned made
      and identical(from, found)
      and plan == made
  }

  claim if succeeds { commit returned _ }

  folder = io.Folder.open_to_edit(path)
  _lock = wait_for_turn(folder, shared: false)
  settings = read_settings(folder)
  found = load(folder, settings, geometry.everywhere)
  var changed = copy found.register
  make_change(edit changed)
  _ = file_changes.remove_temps(path)
  commit(folder, found.root, Plan(settings.capacity, found, changed)) catch e {
    fail Problem.interrupted(e)
  }
}

fn read_settings(folder: io.Folder) -> Settings {
  file = formats.settings_name
  if read_if_present(folder, file) is some(bytes) { return formats.parse_settings(bytes) }
  if is_unused(folder) { fail Problem.no_register }
  fail Damage { file, problem: "it's missing; restore it with the same init as before" }
}

// The change happens when the pending file is saved. From then on, each step keeps the folder in a
// state that `Plan.is_underway` allows, and `a_crash_loses_nothing` covers all of those.
fn commit(folder: io.Folder, root: Square, plan: Plan) {
  // No square is written until the change is safely recorded.
  claim before write_sheets(_, _, _) {
    io.Folder.sync returned _ and (plan.pending.is_empty() or io.Folder.save returned _)
  }

  // That record is the plan's, and is saved durably.
  claim before io.Folder.save(_, name, bytes, _, durable) {
    name == formats.pending_name and bytes == formats.pending_text(plan.pending).bytes and durable
  }

  // An incomplete file is out of the way before a square can be written over it.
  claim before write_sheets(_, _, _) {
    every square in plan.squares_to_set_aside { set_aside(square: square) returned _ }
  }

  // Setting it aside replaces no other file.
  claim never uses io.Folder.rename except [io.Folder.save, write_sheets]

  // No file is removed until all of the new squares are on the disk.
  claim before io.Folder.remove(_, _, _) {
    write_sheets(sheets: plan.sheets_to_write) returned _ and file_changes.save_many returned _
  }

  // It writes and removes only what was planned, and nothing once the record has gone.
  claim before write_sheets(_, _, sheets) {
    sheets == plan.sheets_to_write and not remove_pending called
  }

  claim before remove_squares(_, _, squares) {
    squares == plan.squares_to_remove and not remove_pending called
  }

  claim never uses io.Folder.remove except [remove_squares, remove_pending]

  // The record of the change is the last to go.
  claim before remove_pending(_) { remove_squares(squares: plan.squares_to_remove) returned _ }
  claim if succeeds { remove_pending returned _ }

  // A run that was killed may have left names that a power cut would still undo.
  folder.sync()
  if not plan.pending.is_empty() {
    folder.save(formats.pending_name, formats.pending_text(plan.pending))
  }

  for square in plan.squares_to_set_aside { set_aside(folder, root, square) }
  write_sheets(folder, root, plan.sheets_to_write)
  remove_squares(folder, root, plan.squares_to_remove)
  remove_pending(folder)
}

// A file that was set aside earlier may be the only copy of what it holds, so it keeps its name.
fn set_aside(folder: io.Folder, root: Square, square: Square) {
  claim if succeeds {
    any io.Folder.rename_new(_, from, _, _, _) returned _ { from == formats.name_of(square, root) }
  }

  name = formats.name_of(square, root)
  var new_name = "{name}.damaged", number = 1
  while folder.exists(new_name) {
    number += 1
    new_name = "{name}.damaged-{number}"
  }

  folder.rename_new(name, new_name)
}

fn write_sheets(folder: io.Folder, root: Square, sheets: [Sheet]) {
  // It writes these sheets' files and no others.
  claim before file_changes.SaveBatch.stage(_, _, name, _, _) {
    any sheet in sheets { name == formats.name_of(sheet.square, root) }
  }

  claim if succeeds {
    every sheet in sheets {
      any file_changes.SaveBatch.stage(_, _, name, _, _) returned _ {
        name == formats.name_of(sheet.square, root)
      }
    }
  }

  options = file_changes.SaveOptions { mode: 0o666 }
  file_changes.save_many((edit batch) => {
    for sheet in sheets {
      name = formats.name_of(sheet.square, root)
      batch.stage(folder, name, options, add => add(formats.sheet_text(sheet)))
    }
  })
}

fn remove_squares(folder: io.Folder, root: Square, squares: [Square]) {
  // It removes these squares' files and no others, and then makes that last.
  claim before io.Folder.remove(_, name, _) {
    any square in squares { name == formats.name_of(square, root) }
  }

  claim if succeeds {
    every square in squares {
      any io.Folder.remove(_, name, _) returned _ { name == formats.name_of(square, root) }
    }
  }

  claim if succeeds {
    after io.Folder.remove(_, _, _) returned _ { io.Folder.sync returned _ }
  }

  if squares.is_empty() { return }
  for square in squares { folder.remove(formats.name_of(square, root), durable: false) }
  folder.sync()
}

fn remove_pending(folder: io.Folder) {
  claim before io.Folder.remove(_, name, durable) { name == formats.pending_name and durable }
  claim if succeeds { io.Folder.remove returned _ }

  folder.remove(formats.pending_name)
}
