// Turns an answer into an email, and adds it to an outgoing mbox file.
pub module

import json { Json }
import printf
import smtp
import extra/mbox
import extra/mime
import ./letters { Letter }

// A finished email, with LF line endings as an mbox file has.
pub data Reply { message_id: Text, sender: Text, written_at: Moment, text: Text }

pub Reply is Json

// It depends only on the request and the desk's domain, so that a second copy can be recognized.
pub fn reply_id(desk: smtp.Mailbox, letter: Letter) -> Text {
  (_, domain) = desk.address.as_str().cut_last('@')
  "lift-{letter.key}@{domain else panic("the desk's address has a domain")}"
}

// The mail goes to that address alone, and names the letter's id if a header can hold it.
spec fn is_addressed(mail: smtp.Mail, letter: Letter, to: smtp.Mailbox) -> Bool {
  mail.to is [only]
    and only.address == to.address
    and mail.cc.is_empty()
    and mail.bcc.is_empty()
    and if letter.message_id is some(id) and is_plain_id(id) {
      any header in mail.headers { header.name == "In-Reply-To" and header.value == "<{id}>" }
    } else {
      true
    }
}

spec fn is_plain_id(id: Str) -> Bool {
  id.size <= 898 and not id.contains("=?") and every byte in id.bytes { ' ' < byte <= '~' }
}

// The reply is what smtp writes for a mail that's addressed rightly, and begins with this body.
pub spec fn answers(reply: Reply, letter: Letter, to: smtp.Mailbox, body: Str) -> Bool {
  opaque

  any mail: smtp.Mail {
    is_addressed(mail, letter, to)
      and mail.text.starts_with(body)
      and render(mail, letter, reply.written_at) returns text
      and text == reply.text
  }
}

pub fn write(
  desk: smtp.Mailbox,
  letter: Letter,
  to: smtp.Mailbox,
  body: Str,
  now: Moment,
) -> Reply {
  claim answers(result, letter, to, body)

  text = render(compose(desk, letter, to, body), letter, now) catch e {
    panic("a reply has only what a header can hold: {e}")
  }

  Reply { message_id: reply_id(desk, letter), sender: desk.address.as_str(), written_at: now, text }
}

fn render(mail: smtp.Mail, letter: Letter, now: Moment) -> Text {
  var text = ""
  mail.write(now, "lift-{letter.key}", edit text)
  text.replace("\r\n", "\n")
}

fn compose(desk: smtp.Mailbox, letter: Letter, to: smtp.Mailbox, body: Str) -> smtp.Mail {
  claim is_addressed(result, letter, to)
  claim result.text.starts_with(body)

  subject = one_line(letter.subject)
  var headers: List<smtp.Header> = [smtp.Header { name: "Auto-Submitted", value: "auto-replied" }]
  var text = Text(body)
  if letter.message_id is some(id) and fits_header(id) {
    thread = letter.references.filter(fits_header) + [id]
    headers.push(smtp.Header { name: "References", value: thread.map(bracketed).join(" ") })
    headers.push(smtp.Header { name: "In-Reply-To", value: bracketed(id) })
  } else {
    text.add("\nThis answers your message \"{subject}\"")
    if letter.message_id is some(id) { text.add(" {bracketed(one_line(id))}") }
    if letter.date is some(date) { text.add(" of {one_line(date)}") }
    text.add(".\n")
  }

  smtp.Mail {
    sender: desk,
    to: [smtp.Mailbox { name: one_line(to.name), address: to.address }],
    subject: if subject.lower_ascii().starts_with("re:") { subject } else { "Re: {subject}" },
    text,
    headers,
    message_id: reply_id(desk, letter),
  }
}

fn bracketed(id: Str) -> Text { "<{id}>" }

// These are smtp.Header's limits for an id.
fn fits_header(id: Str) -> Bool {
  id.size <= 898 and id.bytes.all(byte => byte is '!'..='~') and not id.contains("=?")
}

// The sender's words can't start a header, or a line, of their own.
internal fn one_line(text: Str) -> Text {
  printf.replace_control_chars(text.words().list().join(" "))
}

// Adds each reply that the outbox doesn't have yet, after all that it has.
pub fn appended(outbox: [u8], replies: [Reply]) -> List<u8> fails mbox.FormatError {
  claim if succeeds { result.starts_with(outbox) }

  var present = Set<Text>(), added = List<u8>()
  for message in mbox.parse(outbox) {
    present.extend(
      mime.parse_message_ids(mime.Headers.parse(message.bytes).get("message-id") else [])
    )
  }

  for reply in replies {
    if present.has(reply.message_id) { continue }
    message = mbox.Message {
      bytes: copy reply.text.bytes,
      sender: reply.sender,
      received_at: reply.written_at,
    }

    mbox.write(message, edit added)
  }

  if not added.is_empty() { added = concat([blank_line_after(outbox), added]) }
  outbox + added
}

// What's needed for a separator line to follow a blank one.
fn blank_line_after(outbox: [u8]) -> Str {
  if outbox.is_empty() or outbox.ends_with("\n\n") {
    ""
  } else if outbox.ends_with("\n") {
    "\n"
  } else {
    "\n\n"
  }
}
