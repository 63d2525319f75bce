import ./samples { stored }

fn subjects(file: [u8]) -> Text { waiting(file).map(letter => letter.subject).join(", ") }

fn keys(file: [u8]) -> Set<Keys> { Set.of(waiting(file).map(letter => letter.keys())) }

expect waiting("").is_empty()
expect waiting("Not a mailbox\n") fails mbox.FormatError {}

test "mail is taken by its time of receipt, and in a tie by its place in the file" {
  undated = stored("c").replace(" Thu Jan  7 06:00:00 2027", "")
  file = stored("b", "06:30:00") + undated + stored("d", "06:30:00") + stored("a", "06:29:59")
  expect subjects(file) == "About a, About b, About c, About d"
}

type Arrival = early | late | undated

test "in a mailbox of any order, all the early mail comes first and none is lost" (
  pattern: List<Arrival>,
) {
  var file = stored("first")
  var early: List<Text> = ["About first"]
  var late = List<Text>()
  var is_late = false

  // Repeating makes it long enough that a sort could reorder ties.
  for i, arrival in pattern.first_items(15).flat_map(arrival => [arrival, pattern[0], arrival]) {
    if arrival is not :undated { is_late = arrival is :late }
    if is_late { late.push("About {i}") } else { early.push("About {i}") }
    file.add(match arrival {
      :early => stored("{i}", "06:00:00")
      :late => stored("{i}", "06:00:01")
      :undated => stored("{i}").replace(" Thu Jan  7 06:00:00 2027", "")
    })
  }

  expect subjects(file) == (early + late).join(", ")
}

test "answered and deleted mail isn't waiting, but mail that was only read is" {
  file = stored("a", headers: "X-Status: A\n")
    + stored("b", headers: "X-Status: D\n")
    + stored("c", headers: "Status: RO\n")
  expect subjects(file) == "About c"
}

test "flags are read from Thunderbird's field too, and never from the body" {
  file = stored("a", headers: "X-Mozilla-Status: {each("0003", "0009")}\n")
    + stored("b", headers: "X-Mozilla-Status: 0001\n", body: "X-Status: A\n")
  expect subjects(file) == "About b"
}

test "a sender's Content-Length can't hide the next message" {
  file =
    stored("a", headers: "Content-Length: {6 + stored("b").size}\n") + stored("b") + stored("c")
  expect subjects(file) == "About a, About b, About c"
}

test "marking changes nothing but the flags of the chosen messages" {
  body = ">From the gate\n>>From the core\n"
  (before, after) = (stored("a", headers: "X-UID: 7\n"), stored("c", body: "From here\n"))
  file = before + stored("b", headers: "Status: RO\nX-Status: F\n", body: body) + after
  chosen = keys(stored("b", body: body))
  marked = with_answered(file, chosen)
  expect marked.utf8_lossy()
    == before + stored("b", headers: "Status: RO\nX-Status: AF\n", body: body) + after
  expect with_answered(marked, chosen) == marked
  expect with_answered(file, keys(stored("b", body: "Other words\n"))) == file.bytes
}

test "marking keeps what mail programs have noted in a message" {
  notes = "X-IMAPbase: 123 9\nX-UID: 7\nX-Mozilla-Keys: $label1\nContent-Length: 10\n"
  file = stored("a", headers: notes, body: "From here\n")
  expect with_answered(file, keys(file)).utf8_lossy()
    == stored("a", headers: "{notes}X-Status: A\n", body: "From here\n")
}

test "a byte order mark before the header doesn't move the flag" {
  (was, marked) = each(("", "X-Status: A\n"), ("X-Status: F\n", "X-Status: AF\n"))
  file = stored("a", headers: was).replace("From: ", "\u{feff}From: ")
  expect with_answered(file, keys(file)).utf8_lossy()
    == stored("a", headers: marked).replace("From: ", "\u{feff}From: ")
}

test "the first message keeps its separator when blank lines come before it" {
  blank = each("\n", "\r\n\n")
  expect with_answered(blank + stored("a"), keys(stored("a"))).utf8_lossy()
    == blank + stored("a", headers: "X-Status: A\n")
}

table Ending    | text: Str {
  blank_line    | "\n\nHello\n\n"
  crlf          | "\r\n\r\nHello\r\n\r\n"
  no_blank_line | "\n\nHello\n"
  no_body       | "\n"
}

test "whichever messages are marked, the rest still wait and none changes" (
  messages: List<(Ending, Bool)>,
  is_last_line_cut: Bool,
) {
  var file = "", chosen = Set<Keys>(), left = List<Text>()
  for i, (ending, is_chosen) in messages {
    one = "From a@a.example Thu Jan  7 06:00:00 2027\nFrom: a@a.example\nSubject: {i}{ending.text}"
    file.add(one)
    if is_chosen { chosen.add_all(keys(one)) } else { left.push("{i}") }
  }

  if is_last_line_cut { file = file.trim() }
  marked = with_answered(file, chosen)
  expect subjects(marked) == left.join(", ")
  expect entries(marked).map(entry => letters.read(entry.message).key)
    == waiting(file).map(letter => letter.key)
}

table Extra     | text: Str {
  read          | "Status: RO\n"
  flagged       | "X-Status: F\n"
  no_flags      | "x-status:\n"
  unknown_flags | "X-Status: sent\n"
  keywords      | "X-Keywords: urgent, two words\n"
  uid           | "X-UID: 7\n"
  mozilla       | "X-Mozilla-Status: 0005\nX-Mozilla-Status2: 00000000\n"
  length        | "Content-Length: 10\n"
  folded        | "Received: by\n\tsite.example\n"
  stray         | "not a field\n"
}

// Whether `changed` is `original` with this put in at one place.
fn has_only_added(changed: Str, original: Str, added: Str) -> Bool {
  for at in 0..=original.size {
    if changed == "{original[..at]}{added}{original[at..]}" { return true }
  }

  false
}

type Extras = List<Extra> where it.size <= 8

test "marking a message adds the flag, and keeps every byte that was there" (extras: Extras) {
  eol = each("\n", "\r\n")
  headers = extras.map(extra => extra.text).join("")
  one = stored("a", headers: headers, body: "From here\n>From there\nX-Status: F\n")
  file = (one + stored("b")).replace("\n", eol)
  marked = with_answered(file, keys(one)).utf8_lossy()
  expect subjects(marked) == "About b"
  expect has_only_added(marked, file, "A") or has_only_added(marked, file, "X-Status: A{eol}")
}
