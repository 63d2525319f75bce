// Finds the mail that's waiting in an mbox file, and marks what has been answered.
pub module

import extra/mbox
import extra/mime
import ./letters { Keys, Letter }

// A message, and where it is in the file.
data Entry { start: Size, end: Size, message: mbox.Message }

fn entries(file: [u8]) -> List<Entry> {
  var reader = mbox.Reader.new()
  var unread: List<u8>? = copy file
  var found = List<Entry>()
  var start: Size = 0
  reader.max_message_bytes = file.size + 1

  // Otherwise a sender could choose a length that swallows the next request.
  reader.trusts_content_length = false
  while reader.next(() => unread.take()) is some(message) {
    found.push(Entry { start, end: reader.offset(), message })
    start = reader.offset()
  }

  found
}

fn is_waiting(message: mbox.Message) -> Bool {
  var bare = mbox.Message { bytes: status_lines(message.bytes) }
  flags = bare.take_flags().standard
  not flags.has(:answered) and not flags.has(:deleted) and not message.is_folder_data()
}

// The header's lines that hold flags. `take_flags` takes quadratic time over a sender's keywords,
// so it isn't shown those.
fn status_lines(message: [u8]) -> List<u8> {
  var lines = List<u8>()
  for line in message.split('\n') {
    if is_header_end(line) { break }
    if field_name(line).ends_with("status") { lines += concat([line, "\n"]) }
  }

  lines
}

fn is_header_end(line: [u8]) -> Bool { line.is_empty() or line == "\r" }

fn field_name(line: [u8]) -> List<u8> { line.cut(':').0.trim_end().lower_ascii() }

// The messages that aren't answered or deleted, in order of receipt. One with no time of receipt
// stays behind the one before it in the file.
pub fn waiting(file: [u8]) -> List<Letter> fails mbox.FormatError | mbox.TooLargeError {
  var found = List<(Moment, Letter)>(), received_at = Moment.epoch()
  for entry in entries(file) {
    received_at = entry.message.received_at else received_at
    if is_waiting(entry.message) { found.push((received_at, letters.read(entry.message))) }
  }

  found.sort_by(((moment, _)) => moment)
  found.map(((_, letter)) => letter)
}

// Marks the messages with these keys as answered, and keeps every byte that's there.
pub fn with_answered(file: [u8], keys: Set<Keys>) -> List<u8>
    fails mbox.FormatError | mbox.TooLargeError {
  var marked = List<u8>(), copied: Size = 0
  for entry in entries(file) {
    if not is_waiting(entry.message) or not keys.has(letters.read(entry.message).keys()) {
      continue
    }

    start = entry.start + separator_size(file[entry.start..entry.end])
    (offset, mark) = answered_mark(file[start..entry.end])
    marked.extend(file[copied..start + offset])
    marked.extend(mark)
    copied = start + offset
  }

  marked.extend(file[copied..])
  marked
}

// Where to add to a stored message's header, and what. Message.set_flags would drop the fields in
// which mail programs keep their own ids and tags.
fn answered_mark(stored: [u8]) -> (Size, Text) {
  header = mime.Headers.parse(stored).raw
  var end: Size = 0
  for line in header.split('\n') {
    if is_header_end(line) { break }
    if field_name(line) == "x-status" and line.find(':') is some(colon) {
      return (end + line.skip(colon + 1, " "), "A")
    }

    end += line.size + 1
  }

  // The file may end in the middle of a line.
  if end > header.size { return (header.size, "\nX-Status: A\n") }
  (end, if header[..end].ends_with("\r\n") { "X-Status: A\r\n" } else { "X-Status: A\n" })
}

// The first message of a file may have blank lines before its separator, which count too.
fn separator_size(stored: [u8]) -> Size {
  start = stored.find_bytes("From ") else panic("a message begins with a separator")
  length = stored[start..].find('\n') else panic("a message that was answered has a header")
  start + length + 1
}
