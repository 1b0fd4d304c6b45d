// The register's folder. Each command waits for its turn (store/turns.stet), and then loads the
// register (store/loading.stet). A change goes on to write what it planned (store/commit.stet).
part store/commit, store/loading, store/turns

import file_changes
import io
import system { Disk }
import ./checksum
import ./formats { Damage, Settings }
import ./geometry { Rectangle, Square }
import ./layout { Sheet }
import ./plan { Plan }
import ./recovery { Files, Recovered }
import ./register { Register }
import ./search
import ./seedling { Seedling }

pub type Problem = no_register | other_settings(Settings) | interrupted(io.Error)

// Creating a register again with the same settings changes nothing. If squares have lost their
// settings file, it's restored, as long as the settings fit them.
pub fn create(path: Path, settings: Settings) {
  claim before io.Folder.save(_, _, _, _, _) { io.Folder.lock(shared: false) returned _ }
  claim never uses files except [
    files.read,
    io.make_folders,
    io.Folder.open_to_edit,
    io.Folder.lock,
    Disk.lock,
    io.Folder.sync,
    io.Folder.save,
  ]

  // It writes no square in a folder that's in use, and no settings that the squares don't fit.
  claim before io.Folder.save(_, name, bytes, _, _) {
    last is_unused returned true
      or (name == formats.settings_name
        and bytes == formats.settings_text(settings).bytes
        and load(settings: settings, area: geometry.everywhere) returned _)
  }

  io.make_folders(path)
  folder = io.Folder.open_to_edit(path)
  _lock = wait_for_turn(folder, shared: false)
  if read_if_present(folder, formats.settings_name) is some(bytes) {
    existing = formats.parse_settings(bytes)
    folder.sync()
    if existing != settings { fail Problem.other_settings(existing) }
    return
  }

  root = settings.root()
  if is_unused(folder) {
    folder.save(
      formats.name_of(root, root),
      formats.sheet_text(Sheet { square: root, seedlings: [] }),
    )
  }

  _ = load(folder, settings, geometry.everywhere)
  folder.sync()
  folder.save(formats.settings_name, formats.settings_text(settings))
}

// An interrupted `create` may have left an empty first square, perhaps for other land.
fn is_unused(folder: io.Folder) -> Bool {
  if folder.exists(formats.pending_name) { return false }

  // Only the largest land has a square for every name that some register could have used.
  root = Square.around(geometry.everywhere)
  list_squares(folder, root).all(square => {
    square == root and formats.is_empty_sheet(folder.read(formats.name_of(root, root)))
  })
}

// Reads the register without changing any file, even after a crash. Given an area, it may leave out
// the seedlings that are elsewhere.
pub fn read(path: Path, area: Rectangle = geometry.everywhere) -> Recovered {
  claim never uses files except [files.read, io.Folder.lock, Disk.lock, io.Folder.sync]
  claim before load(_, _, _) { io.Folder.lock returned _ }

  folder = io.Folder.open_to_read(path)
  _lock = wait_for_turn(folder, shared: true)
  load(folder, read_settings(folder), area)
}

pub fn seedlings_within(path: Path, area: Rectangle) -> List<Seedling> {
  // The reports count all that they're given, so nothing outside the area may get through.
  claim if succeeds {
    last read(_, searched) returned found
      and searched == area
      and result == found.register.within(area)
  }

  read(path, area).register.within(area)
}

// Makes a change completely or not at all, along with any that a crash interrupted.
pub fn change<E>(path: Path, make_change: fn(edit Register) fails E) {
  // It takes the lock for itself alone before it reads the squares.
  claim before load(_, _, _) { io.Folder.lock(shared: false) returned _ }

  // It carries out the plan for what it found, and doesn't succeed until that's done.
  claim before commit(_, root, plan) {
    last load returned found
      and root == found.root
      and last Plan.new(_, from, _) returned made
      and identical(from, found)
      and plan == made
  }

  claim if succeeds { commit returned _ }

  folder = io.Folder.open_to_edit(path)
  _lock = wait_for_turn(folder, shared: false)
  settings = read_settings(folder)
  found = load(folder, settings, geometry.everywhere)
  var changed = copy found.register
  make_change(edit changed)
  _ = file_changes.remove_temps(path)
  commit(folder, found.root, Plan(settings.capacity, found, changed)) catch e {
    fail Problem.interrupted(e)
  }
}

fn read_settings(folder: io.Folder) -> Settings {
  file = formats.settings_name
  if read_if_present(folder, file) is some(bytes) { return formats.parse_settings(bytes) }
  if is_unused(folder) { fail Problem.no_register }
  fail Damage { file, problem: "it's missing; restore it with the same init as before" }
}
