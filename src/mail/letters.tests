fn letter(text: Str) -> Letter { read(mbox.Message { bytes: copy text.bytes }) }

fn destination(headers: Str) -> Text {
  match letter("{headers}\n\nHello\n").handling {
    :reply_to(mailbox) => mailbox.address.as_str()
    :leave(why) => why.name
  }
}

test "a reply goes to Reply-To if that's one good address, and otherwise to the sender" {
  expect destination("From: Ann <Ann@a.example>") == "Ann@a.example"
  expect destination("From: ann@a.example\nReply-To: Office <office@a.example>")
    == "office@a.example"
  bad = each("", "nobody", "<x@a.example", "x@a.example, y@a.example")
  expect destination("From: ann@a.example\nReply-To: {bad}") == "ann@a.example"
}

test "some mail can't be answered" {
  expect destination(each("To: x@a.example", "From: root", "From: x@a.example\nFrom: y@a.example"))
    == "no_sender"
  expect destination("From: ann@a.example\nAuto-Submitted: auto-replied") == "automatic"
  expect destination("From: ann@a.example\nAuto-Submitted: No") == "ann@a.example"
  expect destination("From: ann@a.example\nContent-Type: multipart/report; boundary=b")
    == "automatic"
  expect destination("From: ann@a.example\nContent-Type: multipart/mixed; boundary=b") == "damaged"
}

test "mail that a machine sent is left, whatever it says, and a person's isn't" (text: Text) {
  (header, is_from_machine) = each(
    ("Return-Path: <>", true),
    ("Return-path: < >", true),
    ("Auto-Submitted: auto-generated", true),
    ("Content-Type: multipart/report; boundary=b", true),
    ("Return-Path: <ann@a.example>", false),
    ("Auto-Submitted: no", false),
  )

  handling = letter("From: ann@a.example\n{header}\n\n{text}").handling
  expect if is_from_machine { handling is :leave(:automatic) } else { handling is :reply_to(_) }
}

test "the text is decoded from the plain parts alone" {
  message = """
    From: =?utf-8?q?Zo=C3=AB?= <Zoe@A.example>
    Subject: =?iso-8859-1?q?B=E9ton?=
    Message-ID: <3@a>
    In-Reply-To: <2@a>
    References: <2@a> <1@a>
    Content-Type: multipart/mixed; boundary=b

    --b
    Content-Type: text/plain; charset=iso-8859-1
    Content-Transfer-Encoding: quoted-printable

    Load: B=E9ton
    --b
    Content-Type: text/html

    Weight: 1 t
    --b--
    """
  found = letter(message)
  expect (found.from, found.subject, found.text) == ("zoe@a.example", "Béton", "Load: Béton")
  expect found.message_id == "3@a" and found.references == ["1@a", "2@a"]
}

table Piece | text: Str {
  word      | "Load:"
  from      | "From"
  mark      | ">"
  dashes    | "--x"
  accented  | "é"
  empty     | ""
}

// What a sender sees as one line. Its mail program may wrap it after any of its pieces.
data Paragraph { is_quoted: Bool, pieces: List<(Piece, Bool)> }

fn Paragraph.marks(self) -> Str {
  if @is_quoted { ">>" } else { "" }
}

fn Paragraph.as_seen(self) -> Text {
  "{@marks()}{@pieces.map(((piece, _)) => "{piece.text} ").join("")}end"
}

// As RFC 3676 tells a mail program to write it.
fn Paragraph.as_sent(self, deletes_space: Bool) -> Text {
  wrap = if deletes_space { " \n" } else { "\n" }
  text = @pieces.map(((piece, wraps)) => "{piece.text} {if wraps { wrap } else { "" }}").join("")
  "{text}end".lines()
    .map(line => {
      needs_stuffing = [" ", ">", "From "].any(start => line.starts_with(start))
      "{@marks()}{if needs_stuffing { " " } else { "" }}{line}\r\n"
    })
    .join("")
}

test "format=flowed text is read as its sender saw it, wherever it was wrapped" (
  paragraphs: List<Paragraph>,
) {
  (parameters, deletes_space) = each(
    ("format=flowed", false),
    ("delsp=no; format=flowed", false),
    ("FORMAT=\"Flowed\"; DelSp=Yes", true),
  )

  body = codec.base64(paragraphs.map(paragraph => paragraph.as_sent(deletes_space)).join(""))
  head = "From: ann@a.example\nContent-Transfer-Encoding: base64\nContent-Type: text/plain; charset=utf-8"
  found = letter("{head}; {parameters}\n\n{body}")
  expect found.text.lines().join("|") == paragraphs.map(paragraph => paragraph.as_seen()).join("|")

  // A diary knows its answered messages by their keys, so those mustn't depend on the joining.
  expect found.keys() == letter("{head}\n\n{body}").keys()
}

test "a line isn't joined to a quote, a signature or another part, or in other formats" {
  (parameters, body, lines) = each(
    ("format=flowed", "> a \nb\n", "a|b"),
    ("format=flowed", "a \n> b \n>> c\n", "a|b|c"),
    ("format=flowed", "a \n-- \nb\n", "a|--|b"),
    ("format=flowed; delsp=yes", "> -- \n> b\n", "--|b"),
    ("format=flowed", "a \n\nb", "a|b"),
    ("format=flowed", "a \n--x\n\nb", "a|b"),
    ("format=fixed; delsp=yes", "a \nb\n", "a|b"),
  )

  head = "From: ann@a.example\nContent-Type: multipart/mixed; boundary=x\n\n--x\n"
  text = letter("{head}Content-Type: text/plain; {parameters}\n\n{body}\n--x--\n").text
  expect text.lines().map(line => line.trim_chars(ascii_set("> "))).join("|").replace("||", "|")
    == lines
}

type Damage = lost | garbled | cut_short

test "text in Base64 is read whole, or the message is left" (
  text: Text,
  damage: Damage,
  place: Size,
) {
  (before, after) = each(
    ("", ""),
    ("Content-Type: multipart/mixed; boundary=b\n\n--b\n\nHello\n--b\n", "\n--b--\n"),
  )

  head = "From: ann@a.example\n{before}Content-Transfer-Encoding: base64\n\n"
  encoded = codec.base64("Load: {text}")
  whole = letter(head + encoded + after)
  expect whole.handling is :reply_to(_) and whole.text.contains("Load: ")

  // A cut between two groups of four leaves nothing to notice.
  at = place % encoded.size
  damaged = match damage {
    :lost => "{encoded[..at]}{encoded[at + 1..]}"
    :garbled => "{encoded[..at]}*{encoded[at + 1..]}"
    :cut_short => Text(encoded[..at | 1])
  }

  found = letter(head + damaged + after)
  expect found.handling is :leave(:damaged) or found.text == whole.text
}

test "a flaw in an encoding that loses nothing doesn't hold a message up" {
  encoding = each("quoted-printable", "utf-8")
  found = letter("From: ann@a.example\nContent-Transfer-Encoding: {encoding}\n\nx=y\n")
  expect found.handling is :reply_to(_) and found.text == "x=y\n"
}

test "a message is known by its sender and id, or without an id by what it says" {
  first = letter("From: ann@a.example\nMessage-ID: <1@a>\n\nHello\n").key
  expect letter("Received: again\nFrom: Ann <ANN@a.example>\nMessage-ID: <1@a>\n\nHello\n").key
    == first
  expect letter("From: bob@a.example\nMessage-ID: <1@a>\n\nHello\n").key != first
  expect letter("From: ann@a.example\nMessage-ID: <2@a>\n\nHello\n").key != first

  bare = letter("From: ann@a.example\n\nHello\n").key
  expect letter("From: ann@a.example\nStatus: RO\n\nHello\n").key == bare
  expect letter("From: ann@a.example\n\nGoodbye\n").key != bare
}
