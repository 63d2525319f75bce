// What the desk needs to know of one incoming message.
pub module

import codec
import sha256
import smtp
import unicode
import extra/mbox
import extra/mime
import ./flowed

pub data Letter {
  key: Text,       // the same for every copy of the message, whatever its flags
  text_key: Text,  // the same for texts that differ only in white space
  from: Text,      // the sender's address in lower case, or "" if there isn't just one
  subject: Text,
  date: Text?,
  message_id: Text?,
  references: List<Text>,  // the ids of the messages before it, the oldest first
  text: Text,
  handling: Handling,
}

// A sender may use one id for two texts, so it takes both keys to pick out a message.
pub data Keys { key: Text, text_key: Text }

pub fn Letter.keys(self) -> Keys { Keys { key: @key, text_key: @text_key } }

pub fn Letter.is_reply(self) -> Bool { not @references.is_empty() }

pub type Handling = reply_to(smtp.Mailbox) | leave(Unanswerable)

pub table Unanswerable | why: Str {
  no_sender            | "it has no usable sender"
  automatic            | "it was sent automatically"
  damaged              | "it's damaged"
  no_request           | "it has no request lines in plain text"
  changed              | "it has the id of an answered message but different text"
}

pub fn read(message: mbox.Message) -> Letter {
  (root, problems) = mime.parse(message.bytes, mime.Limits {})
  headers = root.headers
  sender = only_mailbox(headers, "from")
  from = sender?.address.as_str().lower_ascii() else ""
  subject = headers.get_text("subject") else ""
  date = headers.get_text("date")
  message_id = ids(headers, "message-id").first()
  plain_parts =
    root.body_parts("text/plain").filter(part => part.headers.content_type() == "text/plain")
  text = plain_parts.map(part => text_as_seen(part)).join("\n")

  // Diaries have the keys of the text as it was sent, with no lines joined.
  sent = plain_parts.map(part => part.text_lossy()).join("\n")

  // The sender is part of the key, so that nobody can use up someone else's id.
  identity = if message_id is some(id) {
    "{from}\n{id}"
  } else {
    "{from}\n\n{message.received_at else Moment.epoch()}\n{date else ""}\n{subject}\n{sent.trim()}"
  }

  parents = ids(headers, "in-reply-to")
  parent_set = Set.of(parents)
  references = ids(headers, "references").filter(id => not parent_set.has(id)) + parents
  handling: Handling = if is_automatic(headers) {
    :leave(:automatic)
  } else if not problems.is_empty() or plain_parts.any(has_lost_text) {
    :leave(:damaged)
  } else if sender is some(mailbox) {
    :reply_to(only_mailbox(headers, "reply-to") else mailbox)
  } else {
    :leave(:no_sender)
  }

  (key, text_key) = (digest(identity), digest(unicode.words(sent).join("")))
  Letter { key, text_key, from, subject, date, message_id, references, text, handling }
}

fn text_as_seen(part: mime.Part) -> Text {
  text = part.text_lossy()
  if not has_parameter(part, "format", "flowed") { return text }
  flowed.unwrap(text, deletes_space: has_parameter(part, "delsp", "yes"))
}

fn has_parameter(part: mime.Part, name: Str, value: Str) -> Bool {
  part.headers.param_lossy("content-type", name)?.lower_ascii() == value
}

fn digest(text: Str) -> Text { codec.hex(sha256.sha256(text)[..16]) }

// What's left could still read as a request, with no Rigging line. The other encodings keep the
// bytes that they can't decode.
fn has_lost_text(part: mime.Part) -> Bool {
  if part.headers.transfer_encoding() is not :base64 | :uuencode { return false }
  _ = part.decoded_body_strict() catch mime.DecodeError(_) { return true }
  false
}

fn only_mailbox(headers: mime.Headers, name: Str) -> smtp.Mailbox? {
  [value] = headers.get_all(name) else return none
  mailboxes = mime.parse_mailboxes_strict(value) catch mime.DecodeError(_) { return none }
  [mailbox] = mailboxes else return none
  smtp.Mailbox {
    name: mailbox.name,
    address: try smtp.Address.parse_international(mailbox.address),
  }
}

fn ids(headers: mime.Headers, name: Str) -> List<Text> {
  mime.parse_message_ids(headers.get(name) else []).filter(id => not id.is_empty())
}

// Bounces and out-of-office replies quote requests, and answering one could start a loop
// (RFC 3834).
fn is_automatic(headers: mime.Headers) -> Bool {
  headers.get("auto-submitted") is some(value) and not value.trim().lower_ascii().starts_with("no")
    or headers.content_type() == "multipart/report"
    or (headers.get_text("return-path") is some(path) and path.replace(" ", "") == "<>")
}
