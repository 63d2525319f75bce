// Runs take turns with each other, and with the programs that deliver mail.
import sim
import server/scenarios {
  check_concurrent, read_file, remove_file, run_command, start_command, write_file,
}
import ../main {
  book_at, book_command, contents, has_locks, locking_command, most_operations, sent, with_site,
}
import ../samples { lift_lines, message, two_answers, two_replies, two_requests }

test "two runs at once act as if one came after the other" with scenarios {
  other = each(
    book_command("06:30"),
    book_command("06:30", inbox: "in2"),
    Text("--now 2027-01-07T06:30 show site"),
  )
  with_site(two_requests(), () => check_concurrent(book_command("06:30"), other))
}

test "mail that arrives while a run is deciding is kept, and answered once" with scenarios {
  changed = message("ann", "1", lift_lines("Rebar", weight: "6 t"))
  with_site(two_requests(), () => {
    operation = each(1..=60)
    (_, arrival) = sim.pause_at_file_operation(
      operation,
      1m,
      () => run_command(book_command("06:30")),
      _ => {
        if read_file("out") is not none { return false }
        write_file("in", contents("in") + contents("in2") + changed)
        true
      },
    )

    has_arrived = arrival == true

    // So every operation up to the writing of the outbox is tried.
    if operation == 1 { expect has_arrived }
    if operation == 60 { expect not has_arrived }
    if not has_arrived { return }

    _ = book_at("06:30")
    expect sent() == two_replies + ["cat@trade.example <3@trade.example> Confirmed: Bricks"]
    expect contents("in").ends_with(changed)
  })
}

test "another program's lock is waited for, named and left alone" with scenarios {
  (lock, holder) = (each("site/in.lock", "site/out.lock"), each("", "4321\n"))
  with_site("", () => {
    write_file("site/in", two_requests())
    write_file(lock, holder)
    began = Clock.monotonic()
    result = run_command(locking_command())
    expect result.exit_code == 1 and result.stdout == "" and result.stderr.contains(lock)
    expect 5s <= Clock.monotonic() - began < 5500ms
    expect contents(lock) == holder and contents("site/in") == two_requests()
    expect read_file("site/out") is none

    remove_file(lock)
    _ = book_at("06:30", inbox: "site/in", outbox: "site/out")
    expect sent("site/out") == two_replies
  })
}

test "a mailbox outside the site's folder, or further down in it, isn't locked" with scenarios {
  inbox = each("in", "site/mail/in")
  with_site("", () => {
    write_file("site/in", two_requests())
    write_file(inbox, two_requests())
    for lock in ["site/in.lock", "site/out.lock", "{inbox}.lock"] { write_file(lock, "") }
    expect book_at("06:30", inbox: inbox) == two_answers
  })
}

test "a run that fails leaves no lock" with scenarios {
  mailbox = each("site/in", "site/out")
  with_site("", () => {
    write_file("site/in", two_requests())
    if each(true, false) { write_file(mailbox, "damaged\n") } else { remove_file("site/in") }
    expect run_command(locking_command()).exit_code == 1 and not has_locks()
  })
}

test "whenever another program can take a mailbox's lock, it has the mailbox to itself"
    with scenarios {
  (mailbox, operation) = (each("site/in", "site/out"), each(1..=most_operations))

  // Without its second half, the lift would be booked.
  first_half = message("cat", "3", lift_lines("Bricks", weight: "4.3 t")).trim() + "\n"
  second_half = "Rigging: 800 kg\n\n"
  with_site("", () => {
    write_file("site/in", two_requests())
    (exit_code, delivery) = sim.pause_at_file_operation(
      operation,
      1m,
      () => {
        process = start_command(locking_command())
        scenarios.wait(4s)
        if read_file("{mailbox}.lock") == "deliverer" {
          expect contents(mailbox) == contents("as left")
          write_file(mailbox, contents(mailbox) + second_half)
          remove_file("{mailbox}.lock")
        }

        process.wait_for_exit(1m)
      },
      _ => {
        if read_file("{mailbox}.lock") is not none { return false }
        write_file("{mailbox}.lock", "deliverer")
        write_file(mailbox, ((read_file(mailbox) else "").bytes) + first_half)
        write_file("as left", contents(mailbox))
        true
      },
    )

    if operation == 1 { expect delivery == true }
    if operation == most_operations { expect delivery is none }
    expect exit_code == 0 and not has_locks()
    if delivery != true { return }

    expect contents(mailbox).contains("09:00-11:00\n{second_half}")
    _ = book_at("06:30", inbox: "site/in", outbox: "site/out")
    if mailbox == "site/in" {
      expect sent("site/out")
        == two_replies + ["cat@trade.example <3@trade.example> Refused: Bricks"]
    } else {
      expect sent("site/out").filter(line => line.contains("@")) == two_replies
    }
  })
}
