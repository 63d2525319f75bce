// Each request is answered once, in order of receipt, and other mail is left for the coordinator.
import codec
import json
import lifting/times { Date }
import server/scenarios { read_file, remove_file, run_command, write_file }
import ../diary { Choice, Diary, loads, receive }
import ../main { book_at, book_command, contents, sent, with_site }
import ../samples { lift_lines, message, reply, site_json, two_answers, two_replies, two_requests }

test "requests are answered and marked, and the next run skips them" with scenarios {
  with_site(two_requests(), () => {
    expect book_at("06:30") == two_answers
    expect sent() == two_replies
    expect contents("in").count("\nX-Status: A\n") == 2

    remove_file("out")
    expect book_at("06:30") == ""
    expect read_file("out") is none
  })
}

test "mail is taken in order of receipt, and what can't be used is answered or listed"
    with scenarios {
  lines = lift_lines("Ducts")
  faulty = "Load: Pipes\nLoad: Valves\nWeight: 1 t\nPick-up: Core Z\nSet-down: Core A\nDate: 7/1/27"
  inbox = message("ann", "1", lift_lines("Rebar")).replace("06:00:00", "06:01:00")
    + message("bob", "2", lift_lines("Blocks"))
    + message("cy", "3", faulty)
    + message("cy", "4", lift_lines("Pipes") + "\nDuration needed 90 min")
    + message("di", "5", lines, "Auto-Submitted: auto-replied\n")
    + message("di", "6", lines).replace("From: di@trade.example\n", "")
    + message("eve", "7", "<p>{lines}</p>", "Content-Type: text/html\n")
    + message("eve", "8", lines, "Content-Type: multipart/mixed; boundary=b\n")
    + message("fay", "9", lines, "X-Status: D\n")
  with_site(inbox, () => {
    expect book_at("06:30") == """
      bob: confirmed Blocks: TC1 on Thursday 2027-01-07, 09:00-09:30.
      cy: unreadable: The Load line is there more than once. The Pick-up line wasn't understood. The Date line wasn't understood. The Window line is missing.
      cy: unreadable: The Duration line wasn't understood.
      di: "Lift 5" is left for you, as it was sent automatically.
      unknown sender: "Lift 6" is left for you, as it has no usable sender.
      eve: "Lift 7" is left for you, as it has no request lines in plain text.
      eve: "Lift 8" is left for you, as it's damaged.
      ann: confirmed Rebar: TC1 on Thursday 2027-01-07, 09:30-10:00.

      """
  })
}

test "each kind of line in a report gives the requester's whole address" with scenarios {
  rebar = message("ann", "1", lift_lines("Rebar"))
  with_site(rebar + message("bob", "2", lift_lines("Ply", "05:00-06:00")), hold_minutes: 10, () => {
    _ = book_at("06:30")
    write_file("site/site.json", site_json().replace("07:00-", "09:01-"))
    write_file("in", rebar + message("cat", "3", "Thanks!") + reply("bob", "4", "2", "Decline"))
    warning = "WARNING: the site file no longer allows Rebar, TC1 on Thursday 2027-01-07,"
      + " 09:00-09:30, for ann@trade.example."
    expect run_command(book_command("06:45")).stdout == """
      LAPSED: Ply, TC1 on Thursday 2027-01-07, 07:00-07:30, for bob@trade.example.
      ann@trade.example: "Lift 1" has been answered already.
      cat@trade.example: "Lift 3" is left for you, as it has no request lines in plain text.
      bob@trade.example: declined Ply.
      {warning}

      """
    expect run_command("--now 2027-01-07T06:45 show site").stdout == """
      2027-01-07 09:00-09:30 TC1 Rebar, 1200 kg, for ann@trade.example. West gate to Core A, slewing anticlockwise.
      {warning}

      """
  })
}

test "a message that's delivered twice is answered once" {
  var diary = Diary.new()
  request = message("ann", "1", lift_lines("Rebar"))
  expect receive(edit diary, request)
    == :replied("confirmed Rebar: TC1 on Thursday 2027-01-07, 09:00-09:30.")
  diary = json.decode_saved<Diary>(json.encode(diary))
  expect receive(edit diary, request) == :already_answered
  expect diary.unsent.size == 1
}

test "a later run knows the bookings, and the answers even if the marks are lost" with scenarios {
  with_site(two_requests(), () => {
    _ = book_at("06:30")
    remove_file("out")
    write_file("in", two_requests() + message("cat", "3", lift_lines("Bricks")))
    expect book_at("06:30") == """
      ann: "Lift 1" has been answered already.
      bob: "Lift 2" has been answered already.
      cat: confirmed Bricks: TC1 on Thursday 2027-01-07, 09:30-10:00.

      """
    expect sent() == ["cat@trade.example <3@trade.example> Confirmed: Bricks"]
    expect contents("in").count("\nX-Status: A\n") == 3
  })
}

const left_as_changed =
  "\"Lift 1\" is left for you, as it has the id of an answered message but different text."

test "a changed message with an answered one's id is left unmarked, run after run" with scenarios {
  changed = message("ann", "1", lift_lines("Rebar", weight: "6000 kg"))
  inbox = message("ann", "1", lift_lines("Rebar", weight: "1000 kg"))
    + message("ann", "1", lift_lines("Rebar", weight: "  1000 kg"))
    + changed
  with_site(inbox, () => {
    expect book_at("06:30") == """
      ann: confirmed Rebar: TC1 on Thursday 2027-01-07, 09:00-09:30.
      ann: "Lift 1" has been answered already.
      ann: {left_as_changed}

      """

    expect contents("in").ends_with(changed) and sent().size == 1
    before = ["in", "out", "site/diary.json"].map(path => contents(path))
    expect book_at("06:30") == "ann: {left_as_changed}\n"
    expect ["in", "out", "site/diary.json"].map(path => contents(path)) == before
  })
}

table Space | text: Str {
  blank     | " "
  tab       | "\t"
  line      | "\r\n"
  no_break  | "\u{a0}"
  em        | "\u{2003}"
}

test "a second message with the same id counts as answered just if it says the same" (
  spaces: List<(Size, Space)>,
  change: (Size, Choice)?,
) {
  first = "Hello,\n{lift_lines("Rebar")}\n> An earlier message"
  var chars = first.char_list().map(c => "{c}")
  if change is some((place, choice)) {
    chars.insert(place % (chars.size + 1), ["0", ".", "é"][choice])
  }

  for (place, space) in spaces { chars.insert(place % (chars.size + 1), space.text) }
  var diary = Diary.new()
  _ = receive(edit diary, message("ann", "1", first))
  saved = json.encode(diary)
  diary = json.decode_saved<Diary>(saved)
  headers = "Content-Type: text/plain; charset=utf-8\nContent-Transfer-Encoding: base64\n"
  handled = receive(edit diary, message("Ann", "1", codec.base64(chars.join("")), headers))
  expect if change is none { handled == :already_answered } else { handled is :left(_) }
  expect json.encode(diary) == saved
}

test "other mail is listed safely, and isn't touched" with scenarios {
  other = message("dan", "4", "Thanks!").replace("Lift 4", "=?utf-8?q?Hi=1B[2J?=")
  with_site(other, () => {
    expect book_at("06:30")
      == "dan: \"Hi\u{fffd}[2J\" is left for you, as it has no request lines in plain text.\n"
    expect contents("in") == other and read_file("out") is none
  })
}

test "mail that isn't a person's request is left for the coordinator" {
  var diary = Diary.new()
  expect receive(edit diary, message("ann", "1", "Thanks!")) == :left(:no_request)
  expect receive(
    edit diary,
    message("ann", "2", lift_lines("Rebar"), "Auto-Submitted: auto-replied\n"),
  ) == :left(:automatic)
  expect diary.unsent.is_empty() and diary.answered.is_empty() and loads(diary) == ""
}

test "a bounce that holds one of the desk's replies isn't answered" {
  var diary = Diary.new()
  _ = receive(edit diary, message("ann", "1", lift_lines("Rebar")))
  notice = "This address failed. Below is a copy of the message.\n\n{diary.unsent[0].text}"
  expect receive(edit diary, message("MAILER-DAEMON", "2", notice, "Return-Path: <>\n"))
    == :left(:automatic)
}
