// Commands take turns by locking the folder. That lock alone would let reads that keep overlapping
// shut a change out.
//
// So there's a queue, in which a command's place is the time when it came. A change holds its place
// until the folder is closed, by locking that byte of the folder. Such a lock is independent of the
// folder's own, needs no file, and ends if the command is killed.
part of store

// Locks the folder, once the changes that came earlier are done. A read is `shared`.
fn wait_for_turn(folder: io.Folder, shared: Bool) -> io.Lock {
  claim before io.Folder.lock(_, _, _) { last has_change_before returned false }

  // On Linux, every process counts this from boot, and setting the date can't reorder the queue.
  place = Clock.monotonic_micros()
  if not shared { hold_place(folder, place) }

  var has_said_so = false
  loop {
    if not has_change_before(folder, place) and lock_if_free(folder, shared) is some(lock) {
      return lock
    }

    waited = (Clock.monotonic_micros() - place) * 1us
    if waited >= 10s and not has_said_so {
      io.print_error("grove: another command is using the register; still waiting")
      has_said_so = true
    }

    // A long wait looks less often, to spare the battery.
    if Timer.sleep((waited / 1000).clamp(1ms, 50ms)) is not :woke {
      fail folder.error("", :canceled)
    }
  }
}

// This lock only has to be seen, and keeps nobody out. It's shared because an exclusive one needs a
// handle that's open for writing, which a folder's never is. That also lets two changes that come
// in the same microsecond have one place.
fn hold_place(folder: io.Folder, place: Size) {
  if Disk.lock(folder.handle, place, 1, :shared) is :failed(reason) {
    fail folder.error("", reason)
  }
}

fn has_change_before(folder: io.Folder, place: Int) -> Bool {
  match Disk.is_locked(folder.handle, 0, place) {
    :locked => true
    :unlocked => false
    :failed(reason) => fail folder.error("", reason)
  }
}

fn lock_if_free(folder: io.Folder, shared: Bool) -> io.Lock? {
  folder.lock(0s, shared) catch io.Error { reason: :busy, .. } { return none }
}
