// These tests run the real main on a simulated machine.
import sim
import extra/mbox
import extra/mime
import server/scenarios {
  CommandResult, check_concurrent, read_file, remove_file, run_command, start_command, write_file,
}
import ./samples {
  between, early_on_friday, lift_lines, message, older_diary, overloaded, reply, site_json,
  two_answers, two_replies, two_requests,
}

// Runs the scene on a machine that has the example site in site/, the inbox in `in`, and another
// with Cat's request in `in2`.
pub fn with_site(inbox: Str, hold_minutes: Int? = none, notice_minutes: Int? = none, scene: fn()) {
  (site, other) =
    (site_json(hold_minutes, notice_minutes), message("cat", "3", lift_lines("Bricks")))
  scenarios.run(
    main,
    autostart: false,
    files: [("site/site.json", site), ("in", inbox), ("in2", other)],
    scene,
  )
}

// For a run that may fail or be interrupted. Any other goes through `book_at`.
pub fn book_command(
  time: Str,
  day: Str = "2027-01-07",
  inbox: Str = "in",
  outbox: Str = "out",
) -> Text {
  "--now {day}T{time} book site {inbox} {outbox}"
}

pub fn book_at(time: Str, day: Str = "2027-01-07", inbox: Str = "in", outbox: Str = "out") -> Text {
  report_of(book_command(time, day, inbox, outbox))
}

pub fn show_at(time: Str, day: Str = "2027-01-07") -> Text {
  report_of("--now {day}T{time} show site")
}

// What a command prints, without the senders' domain. It has to succeed.
fn report_of(command: Str) -> Text {
  result = run_command(command)
  expect result.exit_code == 0 and result.stderr == ""
  result.stdout.replace("@trade.example", "")
}

// More file operations than a run makes.
pub const most_operations = 150

pub fn contents(path: Str) -> Text { read_file(path) else panic("{path} is there") }

// For each reply in the outbox: who it's to, what it answers and its first line.
pub fn sent(outbox: Str = "out") -> List<Text> {
  mbox.parse(read_file(outbox) else "").map(reply => {
    (root, _) = mime.parse(reply.bytes, mime.Limits {})
    (to, parent) =
      (root.headers.get_text("to") else "", root.headers.get_text("in-reply-to") else "")
    "{to} {parent} {root.text_lossy().lines()[0]}"
  })
}

// The text of that reply in the outbox.
pub fn answer_text(index: Size) -> Text {
  mime.parse(mbox.parse(contents("out"))[index].bytes, mime.Limits {}).0.text_lossy()
}

test "requests are answered and marked, and the next run skips them" with scenarios {
  with_site(two_requests(), () => {
    expect book_at("06:30") == two_answers
    expect sent() == two_replies
    expect contents("in").count("\nX-Status: A\n") == 2

    remove_file("out")
    expect book_at("06:30") == ""
    expect read_file("out") is none
  })
}

test "a later run knows the bookings, and the answers even if the marks are lost" with scenarios {
  with_site(two_requests(), () => {
    _ = book_at("06:30")
    remove_file("out")
    write_file("in", two_requests() + message("cat", "3", lift_lines("Bricks")))
    expect book_at("06:30") == """
      ann: "Lift 1" has been answered already.
      bob: "Lift 2" has been answered already.
      cat: confirmed Bricks: TC1 on Thursday 2027-01-07, 09:30-10:00.

      """
    expect sent() == ["cat@trade.example <3@trade.example> Confirmed: Bricks"]
    expect contents("in").count("\nX-Status: A\n") == 3
  })
}

test "a lift in an older diary keeps what its booking records, if it has one" with scenarios {
  inbox = reply("ann", "3", "1", lift_lines("Rebar", weight: "4300 kg"))
    + reply("ann", "4", "3", lift_lines("Rebar"))
    + reply("ann", "5", "2", lift_lines("Mesh", weight: "4300 kg"))
  with_site(inbox, () => {
    write_file("site/diary.json", older_diary)
    expect book_at("06:30") == """
      ann: refused Rebar: {overloaded(5100)} Released Rebar, TC1 on Friday 2027-01-08, 09:00-10:30.
      ann: confirmed Rebar: TC1 on Friday 2027-01-08, 09:00-10:30.
      ann: confirmed Mesh: TC1 on Friday 2027-01-08, 10:30-11:00.

      """
  })
}

const left_as_changed =
  "\"Lift 1\" is left for you, as it has the id of an answered message but different text."

test "a changed message with an answered one's id is left unmarked, run after run" with scenarios {
  changed = message("ann", "1", lift_lines("Rebar", weight: "6000 kg"))
  inbox = message("ann", "1", lift_lines("Rebar", weight: "1000 kg"))
    + message("ann", "1", lift_lines("Rebar", weight: "  1000 kg"))
    + changed
  with_site(inbox, () => {
    expect book_at("06:30") == """
      ann: confirmed Rebar: TC1 on Thursday 2027-01-07, 09:00-09:30.
      ann: "Lift 1" has been answered already.
      ann: {left_as_changed}

      """

    expect contents("in").ends_with(changed) and sent().size == 1
    before = ["in", "out", "site/diary.json"].map(path => contents(path))
    expect book_at("06:30") == "ann: {left_as_changed}\n"
    expect ["in", "out", "site/diary.json"].map(path => contents(path)) == before
  })
}

test "a message that an older diary has as answered is marked, whatever it says" with scenarios {
  with_site(message("ann", "1", lift_lines("Rebar", weight: "6 t")), () => {
    write_file("site/diary.json", older_diary)
    expect book_at("06:30") == "ann: \"Lift 1\" has been answered already.\n"
    expect contents("in").contains("\nX-Status: A\n") and read_file("out") is none
  })
}

test "other mail is listed safely, and isn't touched" with scenarios {
  other = message("dan", "4", "Thanks!").replace("Lift 4", "=?utf-8?q?Hi=1B[2J?=")
  with_site(other, () => {
    expect book_at("06:30")
      == "dan: \"Hi\u{fffd}[2J\" is left for you, as it has no request lines in plain text.\n"
    expect contents("in") == other and read_file("out") is none
  })
}

test "a minute that has begun on the site's clock can't be booked" with scenarios {
  with_site(message("cat", "3", lift_lines("Bricks")), () => {
    expect book_at("09:00:01").ends_with("09:01-09:31.\n")
  })
}

test "show lists the bookings in order of time, from today on" with scenarios {
  inbox = message("ann", "1", lift_lines("Rebar") + "\nDate: 2027-01-08")
    + message("bob", "2", lift_lines("Ply", "14:00-15:00"))
    + message("cat", "3", lift_lines("Bricks"))
  with_site(inbox, () => {
    expect run_command("show site") == CommandResult {}
    _ = book_at("06:30")
    path = "West gate to Core A, slewing anticlockwise.\n"
    friday = "2027-01-08 09:00-09:30 TC1 Rebar, 1200 kg, for ann. {path}"
    expect show_at("23:00")
      == "2027-01-07 09:00-09:30 TC1 Bricks, 1200 kg, for cat. {path}"
        + "2027-01-07 14:00-14:30 TC1 Ply, 1200 kg, for bob. {path}{friday}"
    expect show_at("00:00", "2027-01-08") == friday
  })
}

test "a booking that a new site file rules out is warned of until it has ended" with scenarios {
  (was, is_now) = each(
    (`"kg": 4500`, `"kg": 1349`),
    (`"jib": 40`, `"jib": 45`),
    (`"x": 0, "y": 0`, `"x": 1, "y": 0`),
    (`"TC1"`, `"TC9"`),
    (`"x": -30, "y": 5`, `"x": 5, "y": 5`),
    ("07:00-", "09:01-"),
    ("saturday", "thursday"),
  )

  with_site(two_requests(), () => {
    _ = book_at("06:30")
    write_file(
      "site/site.json",
      site_json().replace(`"kg": 2500`, `"kg": 1000`).replace(was, is_now),
    )
    warning = "WARNING: the site file no longer allows Rebar, TC1 on Thursday 2027-01-07, 09:00-09:30, for ann.\n"
    expect book_at("06:30") == warning
    expect show_at("09:29").ends_with(warning)
    expect not show_at("09:30").contains("WARNING")
  })
}

test "after a jib is lengthened, new lifts keep clear of its whole circle" with scenarios {
  inbox = message("ann", "1", lift_lines("Rebar"))
    + message("ann", "2", between("Mesh", "-10, 20", "Core A", "13:00-14:00"))
  with_site(inbox, () => {
    write_file("site/site.json", site_json().replace(`"jib": 40`, `"jib": 24`))
    expect book_at("06:30") == """
      ann: confirmed Rebar: TC1 on Thursday 2027-01-07, 09:00-09:30.
      ann: confirmed Mesh: TC1 on Thursday 2027-01-07, 13:00-13:30.

      """

    write_file("site/site.json", site_json())
    write_file(
      "in",
      message("bob", "3", between("Blocks", "East gate", "Core B"))
        + message("cy", "4", between("Pipes", "Stores", "East gate"))
        + message("bob", "5", between("Lintels", "East gate", "Core B", "13:00-14:00")),
    )
    expect book_at("07:30") == """
      bob: confirmed Blocks: TC2 on Thursday 2027-01-07, 09:30-10:00.
      cy: confirmed Pipes: TC2 on Thursday 2027-01-07, 09:00-09:30.
      bob: confirmed Lintels: TC2 on Thursday 2027-01-07, 13:30-14:00.
      WARNING: the site file no longer allows Rebar, TC1 on Thursday 2027-01-07, 09:00-09:30, for ann.
      WARNING: the site file no longer allows Mesh, TC1 on Thursday 2027-01-07, 13:00-13:30, for ann.

      """
  })
}

test "a file that can't be read stops the run before anything changes" with scenarios {
  path = each("site/site.json", "site/diary.json", "in")
  with_site(two_requests(), () => {
    write_file(path, "damaged\n")
    result = run_command(book_command("06:30"))
    expect result.exit_code == 1 and result.stderr.contains(path)
    expect contents(path) == "damaged\n" and read_file("out") is none
    expect not contents("in").contains("X-Status")
  })
}

test "replies wait in the diary until the outbox can take them" with scenarios {
  with_site(two_requests(), () => {
    write_file("out", "not a mailbox\n")
    result = run_command(book_command("06:30"))
    expect result.exit_code == 1 and result.stderr.contains("kept in the diary")
    expect contents("out") == "not a mailbox\n" and contents("in") == two_requests()

    remove_file("out")
    _ = book_at("06:30")
    expect sent() == two_replies
  })
}

test "mistakes on the command line" with scenarios {
  with_site(two_requests(), () => {
    expect run_command("book site in ./in")
      == CommandResult { exit_code: 1, stderr: "liftbook: INBOX and OUTBOX are the same file\n" }
    expect run_command(each("book site missing out", "book missing in out")).exit_code == 1
    expect run_command(each("book site in", "--now soon book site in out")).exit_code == 2
  })
}

test "two runs at once act as if one came after the other" with scenarios {
  other = each(
    book_command("06:30"),
    book_command("06:30", inbox: "in2"),
    Text("--now 2027-01-07T06:30 show site"),
  )
  with_site(two_requests(), () => check_concurrent(book_command("06:30"), other))
}

test "mail that arrives while a run is deciding is kept, and answered once" with scenarios {
  changed = message("ann", "1", lift_lines("Rebar", weight: "6 t"))
  with_site(two_requests(), () => {
    operation = each(1..=60)
    (_, arrival) = sim.pause_at_file_operation(
      operation,
      1m,
      () => run_command(book_command("06:30")),
      _ => {
        if read_file("out") is not none { return false }
        write_file("in", contents("in") + contents("in2") + changed)
        true
      },
    )

    has_arrived = arrival == true

    // So every operation up to the writing of the outbox is tried.
    if operation == 1 { expect has_arrived }
    if operation == 60 { expect not has_arrived }
    if not has_arrived { return }

    _ = book_at("06:30")
    expect sent() == two_replies + ["cat@trade.example <3@trade.example> Confirmed: Bricks"]
    expect contents("in").ends_with(changed)
  })
}

// Mailboxes are only locked if they're in the site's folder.
fn locking_command() -> Text { book_command("06:30", inbox: "site/in", outbox: "site/out") }

test "another program's lock is waited for, named and left alone" with scenarios {
  (lock, holder) = (each("site/in.lock", "site/out.lock"), each("", "4321\n"))
  with_site("", () => {
    write_file("site/in", two_requests())
    write_file(lock, holder)
    began = Clock.monotonic()
    result = run_command(locking_command())
    expect result.exit_code == 1 and result.stdout == "" and result.stderr.contains(lock)
    expect 5s <= Clock.monotonic() - began < 5500ms
    expect contents(lock) == holder and contents("site/in") == two_requests()
    expect read_file("site/out") is none

    remove_file(lock)
    _ = book_at("06:30", inbox: "site/in", outbox: "site/out")
    expect sent("site/out") == two_replies
  })
}

test "a mailbox outside the site's folder, or further down in it, isn't locked" with scenarios {
  inbox = each("in", "site/mail/in")
  with_site("", () => {
    write_file("site/in", two_requests())
    write_file(inbox, two_requests())
    for lock in ["site/in.lock", "site/out.lock", "{inbox}.lock"] { write_file(lock, "") }
    expect book_at("06:30", inbox: inbox) == two_answers
  })
}

test "a run that fails leaves no lock" with scenarios {
  mailbox = each("site/in", "site/out")
  with_site("", () => {
    write_file("site/in", two_requests())
    if each(true, false) { write_file(mailbox, "damaged\n") } else { remove_file("site/in") }
    expect run_command(locking_command()).exit_code == 1 and not has_locks()
  })
}

test "whenever another program can take a mailbox's lock, it has the mailbox to itself"
    with scenarios {
  (mailbox, operation) = (each("site/in", "site/out"), each(1..=most_operations))

  // Without its second half, the lift would be booked.
  first_half = message("cat", "3", lift_lines("Bricks", weight: "4.3 t")).trim() + "\n"
  second_half = "Rigging: 800 kg\n\n"
  with_site("", () => {
    write_file("site/in", two_requests())
    (exit_code, delivery) = sim.pause_at_file_operation(
      operation,
      1m,
      () => {
        process = start_command(locking_command())
        scenarios.wait(4s)
        if read_file("{mailbox}.lock") == "deliverer" {
          expect contents(mailbox) == contents("as left")
          write_file(mailbox, contents(mailbox) + second_half)
          remove_file("{mailbox}.lock")
        }

        process.wait_for_exit(1m)
      },
      _ => {
        if read_file("{mailbox}.lock") is not none { return false }
        write_file("{mailbox}.lock", "deliverer")
        write_file(mailbox, ((read_file(mailbox) else "").bytes) + first_half)
        write_file("as left", contents(mailbox))
        true
      },
    )

    if operation == 1 { expect delivery == true }
    if operation == most_operations { expect delivery is none }
    expect exit_code == 0 and not has_locks()
    if delivery != true { return }

    expect contents(mailbox).contains("09:00-11:00\n{second_half}")
    _ = book_at("06:30", inbox: "site/in", outbox: "site/out")
    if mailbox == "site/in" {
      expect sent("site/out")
        == two_replies + ["cat@trade.example <3@trade.example> Refused: Bricks"]
    } else {
      expect sent("site/out").filter(line => line.contains("@")) == two_replies
    }
  })
}

fn has_locks() -> Bool {
  ["in", "out"].any(name => read_file("site/{name}.lock") is not none)
}

test "wherever a run is killed, the next one finishes its work and leaves no lock" with scenarios {
  operation = each(1..=most_operations)
  with_site("", () => {
    write_file("site/in", two_requests())
    (_, killing) = sim.pause_at_file_operation(
      operation,
      1m,
      () => run_command(locking_command()),
      caller => sim.kill(caller),
    )

    if operation == most_operations { expect killing is none }
    _ = book_at("06:30", inbox: "site/in", outbox: "site/out")
    expect sent("site/out") == two_replies and not has_locks()
  })
}

test "after kills, power cuts and disk faults, the next run answers each request once"
    with scenarios {
  (inbox, outbox) = each(("in", "out"), ("site/in", "site/out"))
  command = book_command("06:30", inbox: inbox, outbox: outbox)
  with_site("", () => {
    write_file(inbox, two_requests())
    simulate(() => {
      _ = run_command(command)
      _ = run_command(command)
    })

    _ = book_at("06:30", inbox: inbox, outbox: outbox)
    scenarios.power_loss()
    expect sent(outbox) == two_replies and not has_locks()
    expect contents(inbox).count("\nX-Status: A\n") == 2
    expect book_at("06:30", inbox: "in2").ends_with("09:30-10:00.\n")
  })
}

test "after kills, power cuts and disk faults, a hold that was accepted is booked once"
    with scenarios {
  rival = message("bob", "2", lift_lines("Ply", "07:00-09:00") + "\nDate: 2027-01-08")
  command = book_command("08:00")
  with_site(early_on_friday(), hold_minutes: 60, () => {
    _ = book_at("06:30")
    write_file("in", rival + reply("ann", "3", "1", "Accept"))
    simulate(() => { _ = run_command(command) })

    _ = book_at("08:00")
    expect sent()[1..] == [
      "bob@trade.example <2@trade.example> Confirmed: Ply",
      "ann@trade.example <3@trade.example> Confirmed: Rebar",
    ]
    expect show_at("08:00").starts_with("2027-01-08 07:00-07:30 TC1 Rebar")
  })
}

test "a lift goes round an exclusion area, or is told what stops each crane" with scenarios {
  inbox = message("ann", "1", between("Trusses", "-10, 20", "-10, -20"))
    + message("bob", "2", between("Blocks", "East gate", "Core B"))
    + message("cy", "3", between("Pipes", "-20, 0", "Core A"))
    + message("di", "4", between("Glass", "2, 0", "Core A"))
    + message("eve", "5", between("Ducts", "70, 0", "80, 0").replace("1.2 t", "4850 kg"))
    + message("fay", "6", lift_lines("Doors") + "\nDuration: 12 h")
  with_site(inbox, () => {
    expect book_at("06:30") == """
      ann: confirmed Trusses: TC1 on Thursday 2027-01-07, 09:00-09:30.
      bob: confirmed Blocks: TC2 on Thursday 2027-01-07, 09:30-10:00.
      cy: refused Pipes: No crane can make this lift. TC1: either way round, the jib would pass over School yard. TC2: 80.0 m is out of reach.
      di: refused Glass: No crane can make this lift. TC1: it's too close to the mast. TC2: 58.0 m is out of reach.
      eve: confirmed Ducts: TC2 on Thursday 2027-01-07, 09:00-09:30.
      fay: refused Doors: 720 min is longer than the working day, 07:00-18:00.

      """
    expect show_at("06:30") == """
      2027-01-07 09:00-09:30 TC1 Trusses, 1200 kg, for ann. -10, 20 to -10, -20, slewing clockwise.
      2027-01-07 09:00-09:30 TC2 Ducts, 4850 kg, for eve. 70, 0 to 80, 0, without slewing.
      2027-01-07 09:30-10:00 TC2 Blocks, 1200 kg, for bob. East gate to Core B, slewing clockwise.

      """
  })
}

test "mail is taken in order of receipt, and what can't be used is answered or listed"
    with scenarios {
  lines = lift_lines("Ducts")
  faulty = "Load: Pipes\nLoad: Valves\nWeight: 1 t\nPick-up: Core Z\nSet-down: Core A\nDate: 7/1/27"
  inbox = message("ann", "1", lift_lines("Rebar")).replace("06:00:00", "06:01:00")
    + message("bob", "2", lift_lines("Blocks"))
    + message("cy", "3", faulty)
    + message("cy", "4", lift_lines("Pipes") + "\nDuration needed 90 min")
    + message("di", "5", lines, "Auto-Submitted: auto-replied\n")
    + message("di", "6", lines).replace("From: di@trade.example\n", "")
    + message("eve", "7", "<p>{lines}</p>", "Content-Type: text/html\n")
    + message("eve", "8", lines, "Content-Type: multipart/mixed; boundary=b\n")
    + message("fay", "9", lines, "X-Status: D\n")
  with_site(inbox, () => {
    expect book_at("06:30") == """
      bob: confirmed Blocks: TC1 on Thursday 2027-01-07, 09:00-09:30.
      cy: unreadable: The Load line is there more than once. The Pick-up line wasn't understood. The Date line wasn't understood. The Window line is missing.
      cy: unreadable: The Duration line wasn't understood.
      di: "Lift 5" is left for you, as it was sent automatically.
      unknown sender: "Lift 6" is left for you, as it has no usable sender.
      eve: "Lift 7" is left for you, as it has no request lines in plain text.
      eve: "Lift 8" is left for you, as it's damaged.
      ann: confirmed Rebar: TC1 on Thursday 2027-01-07, 09:30-10:00.

      """
  })
}

test "an older diary's lifts can be cancelled, and then amended" with scenarios {
  inbox = reply("ann", "3", "2", "Accept")
    + reply("ann", "4", "2", "Cancel")
    + reply("ann", "5", "1", "Cancel")
    + reply("ann", "6", "5", lift_lines("Rebar", weight: "4300 kg"))
    + reply("ann", "7", "6", lift_lines("Rebar"))
  with_site(inbox, () => {
    write_file("site/diary.json", older_diary)
    expect book_at("06:30") == """
      ann: unreadable: It replies to no open offer.
      ann: nothing to cancel for mesh.
      ann: cancelled Rebar. Released Rebar, TC1 on Friday 2027-01-08, 09:00-10:30.
      ann: refused Rebar: {overloaded(5100)}
      ann: confirmed Rebar: TC1 on Friday 2027-01-08, 09:00-10:30.

      """
  })
}

// What the next test's two runs save. The first has a booking and a held offer.
const diary_at_0630: [u8] = embed "tests/golden/diary-at-0630.json"

const diary_at_0910: [u8] = embed "tests/golden/diary-at-0910.json"

test "a diary is written and read in the same form as before, byte for byte" with scenarios {
  rebar = message("ann", "1", lift_lines("Rebar"))
  blocks = lift_lines("Blocks", "05:00-06:00") + "\nDate: 2027-01-08\nDuration: 45 min"
  with_site(rebar + message("bob", "2", blocks), hold_minutes: 240, () => {
    _ = book_at("06:30")
    expect contents("site/diary.json").bytes == diary_at_0630

    write_file(
      "in",
      rebar
        + reply("ann", "3", "1", lift_lines("Rebar", "13:00-14:00") + "\nRigging: 800 kg")
        + message("ann", "4", lift_lines("Rebar"))
        + message("cy", "5", lift_lines("Pipes", "07:00-09:00") + "\nDate: 2027-01-08")
        + reply("bob", "6", "2", "Accept"),
    )
    expect book_at("09:10") == """
      ann: "Lift 1" has been answered already.
      ann: confirmed Rebar: TC1 on Thursday 2027-01-07, 13:00-13:30.
      ann: nothing more to book for Rebar: TC1 on Thursday 2027-01-07, 09:00-09:30 has begun.
      cy: confirmed Pipes: TC1 on Friday 2027-01-08, 07:45-08:15.
      bob: confirmed Blocks: TC1 on Friday 2027-01-08, 07:00-07:45.

      """
    expect contents("site/diary.json").bytes == diary_at_0910
  })
}

test "each kind of line in a report gives the requester's whole address" with scenarios {
  rebar = message("ann", "1", lift_lines("Rebar"))
  with_site(rebar + message("bob", "2", lift_lines("Ply", "05:00-06:00")), hold_minutes: 10, () => {
    _ = book_at("06:30")
    write_file("site/site.json", site_json().replace("07:00-", "09:01-"))
    write_file("in", rebar + message("cat", "3", "Thanks!") + reply("bob", "4", "2", "Decline"))
    warning = "WARNING: the site file no longer allows Rebar, TC1 on Thursday 2027-01-07,"
      + " 09:00-09:30, for ann@trade.example."
    expect run_command(book_command("06:45")).stdout == """
      LAPSED: Ply, TC1 on Thursday 2027-01-07, 07:00-07:30, for bob@trade.example.
      ann@trade.example: "Lift 1" has been answered already.
      cat@trade.example: "Lift 3" is left for you, as it has no request lines in plain text.
      bob@trade.example: declined Ply.
      {warning}

      """
    expect run_command("--now 2027-01-07T06:45 show site").stdout == """
      2027-01-07 09:00-09:30 TC1 Rebar, 1200 kg, for ann@trade.example. West gate to Core A, slewing anticlockwise.
      {warning}

      """
  })
}
