// How a test runs the real main on a simulated machine. The tests are in tests/, a file for each
// rule.
import extra/mbox
import extra/mime
import server/scenarios { read_file, run_command }
import ./samples { lift_lines, message, site_json }

// Runs the scene on a machine that has the example site in site/, the inbox in `in`, and another
// with Cat's request in `in2`.
pub fn with_site(inbox: Str, hold_minutes: Int? = none, notice_minutes: Int? = none, scene: fn()) {
  (site, other) =
    (site_json(hold_minutes, notice_minutes), message("cat", "3", lift_lines("Bricks")))
  scenarios.run(
    main,
    autostart: false,
    files: [("site/site.json", site), ("in", inbox), ("in2", other)],
    scene,
  )
}

// For a run that may fail or be interrupted. Any other goes through `book_at`.
pub fn book_command(
  time: Str,
  day: Str = "2027-01-07",
  inbox: Str = "in",
  outbox: Str = "out",
) -> Text {
  "--now {day}T{time} book site {inbox} {outbox}"
}

pub fn book_at(time: Str, day: Str = "2027-01-07", inbox: Str = "in", outbox: Str = "out") -> Text {
  report_of(book_command(time, day, inbox, outbox))
}

pub fn show_at(time: Str, day: Str = "2027-01-07") -> Text {
  report_of("--now {day}T{time} show site")
}

// What a command prints, without the senders' domain. It has to succeed.
fn report_of(command: Str) -> Text {
  result = run_command(command)
  expect result.exit_code == 0 and result.stderr == ""
  result.stdout.replace("@trade.example", "")
}

// More file operations than a run makes.
pub const most_operations = 150

pub fn contents(path: Str) -> Text { read_file(path) else panic("{path} is there") }

// For each reply in the outbox: who it's to, what it answers and its first line.
pub fn sent(outbox: Str = "out") -> List<Text> {
  mbox.parse(read_file(outbox) else "").map(reply => {
    (root, _) = mime.parse(reply.bytes, mime.Limits {})
    (to, parent) =
      (root.headers.get_text("to") else "", root.headers.get_text("in-reply-to") else "")
    "{to} {parent} {root.text_lossy().lines()[0]}"
  })
}

// The text of that reply in the outbox.
pub fn answer_text(index: Size) -> Text {
  mime.parse(mbox.parse(contents("out"))[index].bytes, mime.Limits {}).0.text_lossy()
}

// Mailboxes are only locked if they're in the site's folder.
pub fn locking_command() -> Text { book_command("06:30", inbox: "site/in", outbox: "site/out") }

pub fn has_locks() -> Bool {
  ["in", "out"].any(name => read_file("site/{name}.lock") is not none)
}
