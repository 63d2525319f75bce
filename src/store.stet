// Reads and changes the files: the site's folder, and the two mailboxes.
part store/locks

import error
import file_details
import io
import json
import smtp
import system { FileName }
import tasks
import extra/mbox
import lifting/sites { Site }
import mail/letters { Keys, Letter }
import mail/mailboxes
import mail/replies { Reply }
import ./diary { Diary }
import ./site_file

// A site has one diary, beside its site file, so that no run can miss the others' bookings.
fn diary_path(folder: Path) -> Path { "{folder}/diary.json" }

// Keeps other runs away from the site until it's dropped.
pub fn lock(folder: Path) -> io.Lock { io.lock("{folder}/") }

pub fn read_site(folder: Path) -> (Site, smtp.Mailbox) {
  path: Path = "{folder}/site.json"
  site_file.read(io.read(path)) catch site_file.Invalid(e) { fail invalid(path, e.why) }
}

pub fn read_diary(folder: Path) -> Diary {
  path = diary_path(folder)
  saved = io.read(path) catch io.Error { reason: :missing, .. } { return Diary.new() }
  json.decode_saved<Diary>(saved) catch e { fail invalid(path, "{e}") }
}

pub fn save_diary(folder: Path, diary: Diary) {
  claim never uses files except [io.save]
  claim if succeeds {
    last io.save(path, _, durable) returned _ and path == diary_path(folder) and durable
  }

  io.save(diary_path(folder), json.encode(diary))
}

pub fn read_inbox(folder: Path, path: Path) -> List<Letter> {
  claim never uses files except [read_mailbox, lock_paths, try_lock, remove_if_ours]
  claim before read_mailbox(from) { from == path and is_locked(folder, path) }

  contents = with_locked(folder, path, () => read_mailbox(path))
  mailboxes.waiting(contents) catch e { fail invalid(path, "{e}") }
}

// It has a name so that a claim can tell it from the reading of a lock.
fn read_mailbox(path: Path) -> List<u8> {
  claim never uses files except [files.read]

  io.read(path)
}

// A mailbox is replaced whole, so a crash can't leave half a message. If another program has
// changed it meanwhile, `update` starts again from what's there.
pub fn add_to_outbox(folder: Path, path: Path, unsent: [Reply]) {
  claim never uses files except [io.update, lock_paths, try_lock, remove_if_ours]
  claim before io.update(path: updated) { updated == path and is_locked(folder, path) }
  claim if succeeds and not unsent.is_empty() {
    io.update(path: path) returned _
      and any replies.appended(_, added) returned _ { added == unsent }
  }

  if unsent.is_empty() { return }
  with_locked(folder, path, () => io.update(path, contents => {
    replies.appended(contents else [], unsent) catch e { fail invalid(path, "{e}") }
  }))
}

// With no keys this still syncs the inbox, in case an earlier run was killed before it had.
pub fn mark_answered(folder: Path, path: Path, keys: Set<Keys>) {
  claim never uses files except [io.update, lock_paths, try_lock, remove_if_ours]
  claim before io.update(path: updated) { updated == path and is_locked(folder, path) }

  with_locked(folder, path, () => io.update(path, contents => {
    mailboxes.with_answered(
      contents else fail io.error(path, :missing),
      keys,
    ) catch mbox.FormatError(e) {
      fail invalid(path, "{e}")
    }
  }))
}

fn invalid(path: Path, why: Str) -> error.Error {
  error.other("{path}: {system.unquoted_line(why)}")
}
