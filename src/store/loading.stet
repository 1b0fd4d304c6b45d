// Reads the folder's files, for recovery to work out the register from them.
part of store

fn load(folder: io.Folder, settings: Settings, area: Rectangle) -> Recovered {
  claim if succeeds and area == geometry.everywhere { result.contents.was_all_read() }

  // No command learns of an interrupted change without trying to make it last.
  claim if succeeds and not result.contents.pending.is_empty() { io.Folder.sync called }

  // It reads all of the squares that a search of the area has to.
  claim before recovery.recover(_, files) {
    every square: Square {
      files.bytes.has(square)
        == search.squares_to_read(settings.root(), files.listed, area).has(square)
    }
  }

  // Recovery is told of every square that's listed and of pending.txt, and has the last word.
  claim before recovery.recover(_, files) {
    last list_squares returned squares
      and files.listed == squares
      and last read_if_present(_, name) returned bytes
      and name == formats.pending_name
      and files.pending == bytes
  }

  claim if succeeds {
    last recovery.recover returned recovered and identical(result, recovered)
  }

  files = read_files(folder, settings.root(), area)
  found = recovery.recover(settings, files)
  for square in found.incomplete {
    warn_of_incomplete(formats.name_of(square, found.root), files.bytes[square])
  }

  if not found.contents.pending.is_empty() { make_pending_last(folder) }
  found
}

// Reads pending.txt, and the squares that a search of the area needs.
fn read_files(folder: io.Folder, root: Square, area: Rectangle) -> Files {
  listed = list_squares(folder, root)
  wanted = search.squares_to_read(root, listed, area)
  var bytes = Map<Square, List<u8>>()
  for at, square in wanted {
    invariant every each: Square { bytes.has(each) == wanted[..at].has(each) }

    bytes[square] = folder.read(formats.name_of(square, root))
  }

  Files { listed, bytes, pending: read_if_present(folder, formats.pending_name) }
}

fn warn_of_incomplete(name: Str, bytes: [u8]) {
  var warning = "grove: {name} is incomplete, so it doesn't count"
  if checksum.flaw_in(bytes) is some(:wrong_ending(advice)) { warning.add("; {advice}") }
  io.print_error(warning)
}

// Someone who sees an interrupted change won't repeat it, even if they only see it in a refusal. So
// a power cut mustn't undo it now. On a failing disk, it's better to warn than to keep them from
// reading the register.
fn make_pending_last(folder: io.Folder) {
  folder.sync() catch e {
    io.print_error("grove: {e.unquoted()}; a power cut may still undo the latest change")
  }
}

fn list_squares(folder: io.Folder, root: Square) -> List<Square> {
  folder.list_names().filter_map(name => formats.square_named(name, root))
}

fn read_if_present(folder: io.Folder, name: Str) -> List<u8>? {
  folder.read(name) catch io.Error { reason: :missing, .. } { return none }
}
