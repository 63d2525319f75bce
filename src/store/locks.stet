// The lock that mail programs take on a mailbox: a file with .lock added to its name.
part of store

const lock_wait = 5s
const lock_retry = 10ms

// What's in a lock of ours. Runs take turns at a site, so one that finds this in a lock that it
// didn't make knows that an earlier run died.
const signature = "Held by liftbook. If that was killed, its next run removes this.\n"

// Does the work while holding the mailbox's lock, if it's directly in the site's folder. The tool
// may not write beside any other. The caller has to hold the site's own lock.
fn with_locked<T: Owned, E>(folder: Path, mailbox: Path, work: fn() -> T fails E) -> T {
  locks = lock_paths(folder, mailbox)
  outcome = {
    take_locks(locks)
    work()
  } catch e {
    remove_own_locks(locks) catch _ {}  // `e` is the failure to report.
    fail e
  }

  remove_own_locks(locks)
  outcome
}

// The mailbox's locks have been taken, and not given up since.
spec fn is_locked(folder: Path, mailbox: Path) -> Bool {
  last lock_paths(folder, mailbox) returned locks
    and take_locks(locks) returned _
    and remove_own_locks never called
}

// This goes by names alone, since the mailbox isn't locked yet and may come, go or be replaced. A
// link may lead to an outbox that isn't there, so both its names are locked wherever it leads.
fn lock_paths(folder: Path, mailbox: Path) -> List<Path> {
  claim never uses files except [files.read]

  name = mailbox.name() else return []
  var names = List<FileName>()
  has_two_names = is_link(mailbox)
  if has_two_names or is_same_place(mailbox, "{folder}/{name}") { names.push(name) }
  if has_two_names and target_name(mailbox) is some(target) { _ = names.push_unique(target) }
  names.map(each => "{folder}/{each}.lock")
}

fn is_link(path: Path) -> Bool { io.stat_no_follow(path)?.kind is some(:link) }

// Neither has to exist.
fn is_same_place(mailbox: Path, entry: Path) -> Bool {
  not is_link(entry) and io.is_within(mailbox, entry) and io.is_within(entry, mailbox)
}

fn target_name(link: Path) -> FileName? {
  target = io.real_path(link).into_bytes() catch io.Error { reason: :missing, .. } {
    file_details.link_target(link)
  }

  FileName.of(try target.split('/').last())
}

fn take_locks(locks: [Path]) {
  claim if succeeds {
    every lock in locks { try_lock(lock) returned true }
  }

  deadline = Clock.monotonic() + lock_wait
  for lock in locks {
    remove_if_ours(lock)
    while not try_lock(lock) {
      if Clock.monotonic() >= deadline {
        fail error.other("{lock}: another program still has this lock after {lock_wait}")
      }

      _ = tasks.sleep(lock_retry)
    }
  }
}

// The file appears with its signature or not at all, so a kill can't leave one that isn't known.
fn try_lock(lock: Path) -> Bool {
  claim never uses files except [files.read, io.save_new]
  claim if succeeds and result { io.save_new(lock) returned _ }

  if io.exists(lock) { return false }
  io.save_new(lock, signature) catch io.Error { reason: :exists, .. } { return false }
  true
}

fn remove_own_locks(locks: [Path]) {
  for lock in locks { remove_if_ours(lock) }
}

fn remove_if_ours(lock: Path) {
  claim never uses files except [files.read, io.remove]
  claim before io.remove(removed, _) { removed == lock and last is_ours(lock) returned true }

  if is_ours(lock) { io.remove(lock) }
}

// Another program's lock may be any kind of file, may be private, and may go at any moment.
fn is_ours(lock: Path) -> Bool {
  stat = io.stat_no_follow(lock) else return false
  if stat.kind != :file or stat.size != signature.size { return false }
  contents = io.read(lock) catch io.Error { reason: :missing | :denied, .. } { return false }
  contents == signature.bytes
}
