import ./mailboxes
import ./samples { stored }

fn mailbox(name: Str, address: Str) -> smtp.Mailbox {
  smtp.Mailbox { name, address: smtp.Address.parse(address) else panic("that's an address") }
}

fn reply_to(letter: Letter, name: Str = "Ann") -> Reply {
  write(
    mailbox("Lifts", "lifts@site.example"),
    letter,
    mailbox(name, "ann@steel.example"),
    "From the desk\n",
    Moment.epoch(),
  )
}

fn letter(id: Str, headers: Str = "") -> Letter {
  mailboxes.waiting(stored(id, headers: headers))[0]
}

fn header(reply: Reply, name: Str) -> Text? { mime.Headers.parse(reply.text).get_text(name) }

fn body(reply: Reply) -> Text { mime.parse(reply.text, mime.Limits {}).0.text_lossy() }

test "a reply is addressed to the requester, and continues their thread" {
  reply = reply_to(letter("b", "In-Reply-To: <a@steel.example>\n"))
  expect header(reply, "to") == "Ann <ann@steel.example>"
  expect header(reply, "subject") == "Re: About b"
  expect header(reply, "in-reply-to") == "<b@steel.example>"
  expect header(reply, "references") == "<a@steel.example> <b@steel.example>"
  expect header(reply, "message-id") == "<{reply.message_id}>"
  expect header(reply, "auto-submitted") == "auto-replied"
}

test "a message with no usable id is named in the text" {
  dated = letter("a", "Date: Thu, 7 Jan 2027 06:00 +0000\n")
  expect body(reply_to(Letter { ..dated, message_id: none }))
    .ends_with("message \"About a\" of Thu, 7 Jan 2027 06:00 +0000.\n")
  expect body(reply_to(letter("é"))).ends_with("message \"About é\" <é@steel.example>.\n")
}

test "very long names, subjects and ids make no line that's too long" {
  long = "x".repeat(each(897, 898, 899, 100_000))
  reply = reply_to(
    Letter { ..letter("a"), subject: long, message_id: long, references: [long, long] },
    long,
  )
  expect reply.text.lines().all(line => line.size <= 998)
}

test "nothing that a sender writes adds a recipient or a message" (
  subject: Text,
  name: Text,
  id: Text?,
  references: List<Text>,
) {
  attack = "\r\nBcc: eve@evil.example\n\nFrom eve@evil.example Thu Jan  7 06:00:00 2027\n"
  reply = reply_to(
    Letter { ..letter("a"), subject: subject + attack, message_id: id, references },
    name + attack,
  )
  expect header(reply, "bcc") is none
  to = mime.parse_mailboxes_strict(mime.Headers.parse(reply.text).get("to") else [])
  expect to.map(mailbox => mailbox.address) == ["ann@steel.example"]
  expect mbox.parse(appended("", [reply])).size == 1
}

test "replies are added after what's in the outbox, and only once" {
  (first, second) = (reply_to(letter("a")), reply_to(letter("b")))
  other = stored("other")
  once = appended(each(other, other[..other.size - 1], other.trim()), [first])
  expect once.starts_with(other)
  twice = appended(once, [first, second])
  expect mbox.parse(twice)[1..].map(message => message.bytes.utf8_lossy())
    == [first.text, second.text]
  expect appended(twice, [first, second]) == twice
}

expect appended("Not a mailbox\n", []) fails mbox.FormatError {}
