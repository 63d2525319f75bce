// Finds the mail that's waiting in an mbox file, and marks what has been answered.
pub module

import extra/mbox
import ./letters { Letter }

// A message, and where it is in the file.
data Entry { start: Size, end: Size, message: mbox.Message }

fn entries(file: [u8]) -> List<Entry> {
  var reader = mbox.Reader.new()
  var unread: List<u8>? = copy file
  var found = List<Entry>()
  var start: Size = 0
  reader.max_message_bytes = file.size + 1

  // Otherwise a sender could choose a length that swallows the next request.
  reader.trusts_content_length = false
  while reader.next(() => unread.take()) is some(message) {
    found.push(Entry { start, end: reader.offset(), message })
    start = reader.offset()
  }

  found
}

fn is_waiting(message: mbox.Message) -> Bool {
  var bare = copy message
  flags = bare.take_flags().standard
  not flags.has(:answered) and not flags.has(:deleted) and not message.is_folder_data()
}

// The messages that aren't answered or deleted, in order of receipt. One with no time of receipt
// stays behind the one before it in the file.
pub fn waiting(file: [u8]) -> List<Letter> fails mbox.FormatError | mbox.TooLargeError {
  var found = List<(Moment, Letter)>(), received_at = Moment.epoch()
  for entry in entries(file) {
    received_at = entry.message.received_at else received_at
    if is_waiting(entry.message) { found.push((received_at, letters.read(entry.message))) }
  }

  found.sort_by(((moment, _)) => moment)
  found.map(((_, letter)) => letter)
}

// Marks the messages with these keys as answered, and keeps every byte of the others.
pub fn with_answered(file: [u8], keys: Set<Text>) -> List<u8>
    fails mbox.FormatError | mbox.TooLargeError {
  var marked = List<u8>(), copied: Size = 0
  for entry in entries(file) {
    if not is_waiting(entry.message) or not keys.has(letters.read(entry.message).key) { continue }

    // The old separator line stays, since a new one would lose its time zone.
    marked.extend(file[copied..entry.start + separator_size(file[entry.start..entry.end])])
    written = answered_copy(entry.message)
    marked.extend(written[separator_size(written)..])
    copied = entry.end
  }

  marked.extend(file[copied..])
  marked
}

fn answered_copy(take message: mbox.Message) -> List<u8> {
  var flags = message.take_flags(), written = List<u8>()
  flags.standard.push(:answered)
  message.set_flags(flags)
  mbox.write(message, edit written)
  written
}

// The first message of a file may have blank lines before its separator, which count too.
fn separator_size(stored: [u8]) -> Size {
  start = stored.find_bytes("From ") else panic("a message begins with a separator")
  length = stored[start..].find('\n') else panic("a message that was answered has a header")
  start + length + 1
}
