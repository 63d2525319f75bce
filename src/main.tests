// These tests run the real main on a simulated machine.
import sim
import extra/mbox
import extra/mime
import server/scenarios {
  CommandResult, check_concurrent, read_file, remove_file, run_command, start_command, write_file,
}
import ./samples {
  early_on_friday, lift_lines, message, reply, site_json, two_answers, two_replies, two_requests,
}

// Runs the scene on a machine that has the example site in site/, the inbox in `in`, and another
// with Cat's request in `in2`.
pub fn with_site(inbox: Str, hold_minutes: Int? = none, notice_minutes: Int? = none, scene: fn()) {
  (site, other) =
    (site_json(hold_minutes, notice_minutes), message("cat", "3", lift_lines("Bricks")))
  scenarios.run(
    main,
    autostart: false,
    files: [("site/site.json", site), ("in", inbox), ("in2", other)],
    scene,
  )
}

// For a run that may fail or be interrupted. Any other goes through `book_at`.
pub fn book_command(
  time: Str,
  day: Str = "2027-01-07",
  inbox: Str = "in",
  outbox: Str = "out",
) -> Text {
  "--now {day}T{time} book site {inbox} {outbox}"
}

pub fn book_at(time: Str, day: Str = "2027-01-07", inbox: Str = "in", outbox: Str = "out") -> Text {
  report_of(book_command(time, day, inbox, outbox))
}

pub fn show_at(time: Str, day: Str = "2027-01-07") -> Text {
  report_of("--now {day}T{time} show site")
}

// What a command prints, without the senders' domain. It has to succeed.
fn report_of(command: Str) -> Text {
  result = run_command(command)
  expect result.exit_code == 0 and result.stderr == ""
  result.stdout.replace("@trade.example", "")
}

// More file operations than a run makes.
pub const most_operations = 150

pub fn contents(path: Str) -> Text { read_file(path) else panic("{path} is there") }

// For each reply in the outbox: who it's to, what it answers and its first line.
pub fn sent(outbox: Str = "out") -> List<Text> {
  mbox.parse(read_file(outbox) else "").map(reply => {
    (root, _) = mime.parse(reply.bytes, mime.Limits {})
    (to, parent) =
      (root.headers.get_text("to") else "", root.headers.get_text("in-reply-to") else "")
    "{to} {parent} {root.text_lossy().lines()[0]}"
  })
}

// The text of that reply in the outbox.
pub fn answer_text(index: Size) -> Text {
  mime.parse(mbox.parse(contents("out"))[index].bytes, mime.Limits {}).0.text_lossy()
}

test "a file that can't be read stops the run before anything changes" with scenarios {
  path = each("site/site.json", "site/diary.json", "in")
  with_site(two_requests(), () => {
    write_file(path, "damaged\n")
    result = run_command(book_command("06:30"))
    expect result.exit_code == 1 and result.stderr.contains(path)
    expect contents(path) == "damaged\n" and read_file("out") is none
    expect not contents("in").contains("X-Status")
  })
}

test "replies wait in the diary until the outbox can take them" with scenarios {
  with_site(two_requests(), () => {
    write_file("out", "not a mailbox\n")
    result = run_command(book_command("06:30"))
    expect result.exit_code == 1 and result.stderr.contains("kept in the diary")
    expect contents("out") == "not a mailbox\n" and contents("in") == two_requests()

    remove_file("out")
    _ = book_at("06:30")
    expect sent() == two_replies
  })
}

test "mistakes on the command line" with scenarios {
  with_site(two_requests(), () => {
    expect run_command("book site in ./in")
      == CommandResult { exit_code: 1, stderr: "liftbook: INBOX and OUTBOX are the same file\n" }
    expect run_command(each("book site missing out", "book missing in out")).exit_code == 1
    expect run_command(each("book site in", "--now soon book site in out")).exit_code == 2
  })
}

test "two runs at once act as if one came after the other" with scenarios {
  other = each(
    book_command("06:30"),
    book_command("06:30", inbox: "in2"),
    Text("--now 2027-01-07T06:30 show site"),
  )
  with_site(two_requests(), () => check_concurrent(book_command("06:30"), other))
}

test "mail that arrives while a run is deciding is kept, and answered once" with scenarios {
  changed = message("ann", "1", lift_lines("Rebar", weight: "6 t"))
  with_site(two_requests(), () => {
    operation = each(1..=60)
    (_, arrival) = sim.pause_at_file_operation(
      operation,
      1m,
      () => run_command(book_command("06:30")),
      _ => {
        if read_file("out") is not none { return false }
        write_file("in", contents("in") + contents("in2") + changed)
        true
      },
    )

    has_arrived = arrival == true

    // So every operation up to the writing of the outbox is tried.
    if operation == 1 { expect has_arrived }
    if operation == 60 { expect not has_arrived }
    if not has_arrived { return }

    _ = book_at("06:30")
    expect sent() == two_replies + ["cat@trade.example <3@trade.example> Confirmed: Bricks"]
    expect contents("in").ends_with(changed)
  })
}

// Mailboxes are only locked if they're in the site's folder.
fn locking_command() -> Text { book_command("06:30", inbox: "site/in", outbox: "site/out") }

test "another program's lock is waited for, named and left alone" with scenarios {
  (lock, holder) = (each("site/in.lock", "site/out.lock"), each("", "4321\n"))
  with_site("", () => {
    write_file("site/in", two_requests())
    write_file(lock, holder)
    began = Clock.monotonic()
    result = run_command(locking_command())
    expect result.exit_code == 1 and result.stdout == "" and result.stderr.contains(lock)
    expect 5s <= Clock.monotonic() - began < 5500ms
    expect contents(lock) == holder and contents("site/in") == two_requests()
    expect read_file("site/out") is none

    remove_file(lock)
    _ = book_at("06:30", inbox: "site/in", outbox: "site/out")
    expect sent("site/out") == two_replies
  })
}

test "a mailbox outside the site's folder, or further down in it, isn't locked" with scenarios {
  inbox = each("in", "site/mail/in")
  with_site("", () => {
    write_file("site/in", two_requests())
    write_file(inbox, two_requests())
    for lock in ["site/in.lock", "site/out.lock", "{inbox}.lock"] { write_file(lock, "") }
    expect book_at("06:30", inbox: inbox) == two_answers
  })
}

test "a run that fails leaves no lock" with scenarios {
  mailbox = each("site/in", "site/out")
  with_site("", () => {
    write_file("site/in", two_requests())
    if each(true, false) { write_file(mailbox, "damaged\n") } else { remove_file("site/in") }
    expect run_command(locking_command()).exit_code == 1 and not has_locks()
  })
}

test "whenever another program can take a mailbox's lock, it has the mailbox to itself"
    with scenarios {
  (mailbox, operation) = (each("site/in", "site/out"), each(1..=most_operations))

  // Without its second half, the lift would be booked.
  first_half = message("cat", "3", lift_lines("Bricks", weight: "4.3 t")).trim() + "\n"
  second_half = "Rigging: 800 kg\n\n"
  with_site("", () => {
    write_file("site/in", two_requests())
    (exit_code, delivery) = sim.pause_at_file_operation(
      operation,
      1m,
      () => {
        process = start_command(locking_command())
        scenarios.wait(4s)
        if read_file("{mailbox}.lock") == "deliverer" {
          expect contents(mailbox) == contents("as left")
          write_file(mailbox, contents(mailbox) + second_half)
          remove_file("{mailbox}.lock")
        }

        process.wait_for_exit(1m)
      },
      _ => {
        if read_file("{mailbox}.lock") is not none { return false }
        write_file("{mailbox}.lock", "deliverer")
        write_file(mailbox, ((read_file(mailbox) else "").bytes) + first_half)
        write_file("as left", contents(mailbox))
        true
      },
    )

    if operation == 1 { expect delivery == true }
    if operation == most_operations { expect delivery is none }
    expect exit_code == 0 and not has_locks()
    if delivery != true { return }

    expect contents(mailbox).contains("09:00-11:00\n{second_half}")
    _ = book_at("06:30", inbox: "site/in", outbox: "site/out")
    if mailbox == "site/in" {
      expect sent("site/out")
        == two_replies + ["cat@trade.example <3@trade.example> Refused: Bricks"]
    } else {
      expect sent("site/out").filter(line => line.contains("@")) == two_replies
    }
  })
}

fn has_locks() -> Bool {
  ["in", "out"].any(name => read_file("site/{name}.lock") is not none)
}

test "wherever a run is killed, the next one finishes its work and leaves no lock" with scenarios {
  operation = each(1..=most_operations)
  with_site("", () => {
    write_file("site/in", two_requests())
    (_, killing) = sim.pause_at_file_operation(
      operation,
      1m,
      () => run_command(locking_command()),
      caller => sim.kill(caller),
    )

    if operation == most_operations { expect killing is none }
    _ = book_at("06:30", inbox: "site/in", outbox: "site/out")
    expect sent("site/out") == two_replies and not has_locks()
  })
}

test "after kills, power cuts and disk faults, the next run answers each request once"
    with scenarios {
  (inbox, outbox) = each(("in", "out"), ("site/in", "site/out"))
  command = book_command("06:30", inbox: inbox, outbox: outbox)
  with_site("", () => {
    write_file(inbox, two_requests())
    simulate(() => {
      _ = run_command(command)
      _ = run_command(command)
    })

    _ = book_at("06:30", inbox: inbox, outbox: outbox)
    scenarios.power_loss()
    expect sent(outbox) == two_replies and not has_locks()
    expect contents(inbox).count("\nX-Status: A\n") == 2
    expect book_at("06:30", inbox: "in2").ends_with("09:30-10:00.\n")
  })
}

test "after kills, power cuts and disk faults, a hold that was accepted is booked once"
    with scenarios {
  rival = message("bob", "2", lift_lines("Ply", "07:00-09:00") + "\nDate: 2027-01-08")
  command = book_command("08:00")
  with_site(early_on_friday(), hold_minutes: 60, () => {
    _ = book_at("06:30")
    write_file("in", rival + reply("ann", "3", "1", "Accept"))
    simulate(() => { _ = run_command(command) })

    _ = book_at("08:00")
    expect sent()[1..] == [
      "bob@trade.example <2@trade.example> Confirmed: Ply",
      "ann@trade.example <3@trade.example> Confirmed: Rebar",
    ]
    expect show_at("08:00").starts_with("2027-01-08 07:00-07:30 TC1 Rebar")
  })
}
