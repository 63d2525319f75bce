// A run that fails or is killed loses nothing, and the next one finishes its work.
import sim
import server/scenarios { CommandResult, read_file, remove_file, run_command, write_file }
import ../main {
  book_at, book_command, contents, has_locks, locking_command, most_operations, sent, show_at,
  with_site,
}
import ../samples { early_on_friday, lift_lines, message, reply, two_replies, two_requests }

test "mistakes on the command line" with scenarios {
  with_site(two_requests(), () => {
    expect run_command("book site in ./in")
      == CommandResult { exit_code: 1, stderr: "liftbook: INBOX and OUTBOX are the same file\n" }
    expect run_command(each("book site missing out", "book missing in out")).exit_code == 1
    expect run_command(each("book site in", "--now soon book site in out")).exit_code == 2
  })
}

test "a file that can't be read stops the run before anything changes" with scenarios {
  path = each("site/site.json", "site/diary.json", "in")
  with_site(two_requests(), () => {
    write_file(path, "damaged\n")
    result = run_command(book_command("06:30"))
    expect result.exit_code == 1 and result.stderr.contains(path)
    expect contents(path) == "damaged\n" and read_file("out") is none
    expect not contents("in").contains("X-Status")
  })
}

test "replies wait in the diary until the outbox can take them" with scenarios {
  with_site(two_requests(), () => {
    write_file("out", "not a mailbox\n")
    result = run_command(book_command("06:30"))
    expect result.exit_code == 1 and result.stderr.contains("kept in the diary")
    expect contents("out") == "not a mailbox\n" and contents("in") == two_requests()

    remove_file("out")
    _ = book_at("06:30")
    expect sent() == two_replies
  })
}

test "wherever a run is killed, the next one finishes its work and leaves no lock" with scenarios {
  operation = each(1..=most_operations)
  with_site("", () => {
    write_file("site/in", two_requests())
    (_, killing) = sim.pause_at_file_operation(
      operation,
      1m,
      () => run_command(locking_command()),
      caller => sim.kill(caller),
    )

    if operation == most_operations { expect killing is none }
    _ = book_at("06:30", inbox: "site/in", outbox: "site/out")
    expect sent("site/out") == two_replies and not has_locks()
  })
}

test "after kills, power cuts and disk faults, the next run answers each request once"
    with scenarios {
  (inbox, outbox) = each(("in", "out"), ("site/in", "site/out"))
  command = book_command("06:30", inbox: inbox, outbox: outbox)
  with_site("", () => {
    write_file(inbox, two_requests())
    simulate(() => {
      _ = run_command(command)
      _ = run_command(command)
    })

    _ = book_at("06:30", inbox: inbox, outbox: outbox)
    scenarios.power_loss()
    expect sent(outbox) == two_replies and not has_locks()
    expect contents(inbox).count("\nX-Status: A\n") == 2
    expect book_at("06:30", inbox: "in2").ends_with("09:30-10:00.\n")
  })
}

test "after kills, power cuts and disk faults, a hold that was accepted is booked once"
    with scenarios {
  rival = message("bob", "2", lift_lines("Ply", "07:00-09:00") + "\nDate: 2027-01-08")
  command = book_command("08:00")
  with_site(early_on_friday(), hold_minutes: 60, () => {
    _ = book_at("06:30")
    write_file("in", rival + reply("ann", "3", "1", "Accept"))
    simulate(() => { _ = run_command(command) })

    _ = book_at("08:00")
    expect sent()[1..] == [
      "bob@trade.example <2@trade.example> Confirmed: Ply",
      "ann@trade.example <3@trade.example> Confirmed: Rebar",
    ]
    expect show_at("08:00").starts_with("2027-01-08 07:00-07:30 TC1 Rebar")
  })
}
