// liftbook: books crane lifts that are requested by email.
import cli
import error
import io
import printf
import system
import zone
import lifting/schedules { Schedule }
import lifting/sites { Site }
import lifting/times { Date, Now }
import mail/letters { Keys, Letter }
import mail/wording
import ./diary { Desk, Diary, Handled }
import ./store

// Books crane lifts that are requested by email. SITE is a folder that has site.json.
data Options {
  now: zone.LocalTime?,  // act as if the site's clock showed this, as in 2027-01-07T06:30
  command: Command,
}

type Command =
  | book(site: cli.File, inbox: cli.File, outbox: cli.File)  // answer the requests in INBOX
  | show(site: cli.File)  // list the bookings and holds from today on

Options is cli.Cli { now as "--now TIME", command as "COMMAND" }

// Only `book` changes a file, so no other command can get round its claims.
claim never uses files except [files.read, book]

fn main() -> u8 {
  options = cli.read<Options>("liftbook") catch e { return cli.report(e) }
  run(options) catch e { return io.report(1, "liftbook: {e}") }
  0
}

fn run(options: Options) {
  report = match options.command {
    :book(site, inbox, outbox) => book(site.path(), inbox.path(), outbox.path(), options.now)
    :show(site) => show(site.path(), options.now)
  }

  // The lines quote other people's mail.
  for line in report { Console.print(printf.replace_control_chars(line)) }
}

// Returns a line for each hold that lapsed, and each message that was waiting. Wherever it's
// interrupted, the next run finishes the work: the diary is saved first, and the mailboxes are then
// brought up to it.
fn book(folder: Path, inbox: Path, outbox: Path, given_time: zone.LocalTime?) -> List<Text> {
  claim never uses files except [
    files.read,
    store.lock,
    store.read_inbox,
    store.save_diary,
    store.add_to_outbox,
    store.mark_answered,
  ]

  claim before store.read_diary(from) { from == folder and store.lock(folder) returned _ }

  // Each step is given the file that's meant for it.
  claim before store.read_site(from) { from == folder }
  claim before store.read_inbox(site, from) { site == folder and from == inbox }
  claim before store.save_diary(to, _) { to == folder }
  claim before store.add_to_outbox(site, to, _) { site == folder and to == outbox }
  claim before store.mark_answered(site, to, _) { site == folder and to == inbox }

  // Messages are judged by the site file and the clock as they were read.
  claim before Diary.handle(_, desk, _) {
    last store.read_site returned described
      and desk.site == described.0
      and last read_clock(given_time) returned clock
      and desk.now == clock.0
  }

  // Holds lapse once, in view of all the waiting mail, and before any of it is handled.
  claim Diary.lapse.calls.size <= 1
  claim before Diary.lapse(_, _, _, letters) {
    last store.read_inbox returned waiting and letters == waiting
  }

  claim before Diary.handle(_, _, _) { Diary.lapse returned _ }

  // Each waiting message is handled once, in order, before anything is saved.
  claim before Diary.handle(_, _, letter) {
    last store.read_inbox returned waiting and waiting.get(Diary.handle.calls.size) == letter
  }

  claim before store.save_diary(_, _) {
    last store.read_inbox returned waiting and Diary.handle.calls.size == waiting.size
  }

  // No save forgets that a message was answered, or drops a reply before it's in the outbox.
  claim before store.save_diary(_, saved) {
    last store.read_diary returned was
      and (every key in was.answered {
        saved.answered.has(key) and saved.texts.get(key) == was.texts.get(key)
      })
      and (was.unsent.is_prefix_of(saved.unsent) or store.add_to_outbox returned _)
  }

  claim before Diary.forget_sent(sent_from) {
    last store.add_to_outbox(_, _, sent) returned _ and sent == sent_from.unsent
  }

  // No reply goes out before the diary that holds it is saved.
  claim before store.add_to_outbox(_, _, sent) {
    last store.save_diary(_, saved) returned _ and saved.unsent == sent
  }

  // No message is marked as answered before the replies are in the outbox, or unless it has one.
  claim before store.mark_answered(_, _, _) { store.add_to_outbox returned _ }
  claim before store.mark_answered(_, _, marked) {
    last store.save_diary(_, saved) returned _ and every keys in marked { saved.has_answered(keys) }
  }

  if io.is_same_file(inbox, outbox) { fail error.other("INBOX and OUTBOX are the same file") }
  _lock = store.lock(folder)
  (site, mailbox) = store.read_site(folder)
  var diary = store.read_diary(folder), answered = Set<Keys>()

  // Holds lapse as of a time before the inbox is read, so no acceptance that's in time is missed.
  (began, _) = read_clock(given_time)
  letters = store.read_inbox(folder, inbox)
  (now, moment) = read_clock(given_time)
  desk = Desk { site, mailbox, now, moment }
  var report = diary.lapse(desk, began, letters).map(((date, hold)) => {
    "LAPSED: {wording.booking_text(date, hold)}, for {hold.tag.requester}."
  })

  for letter in letters {
    invariant every keys in answered { diary.has_answered(keys) }

    report.push(report_line(letter, diary.handle(desk, letter)))
    if diary.has_answered(letter.keys()) { _ = answered.add(letter.keys()) }
  }

  store.save_diary(folder, diary)
  store.add_to_outbox(folder, outbox, diary.unsent) catch e {
    fail error.other("{e}. The replies are kept in the diary: run again before sending the outbox")
  }

  diary.forget_sent()
  store.save_diary(folder, diary)
  store.mark_answered(folder, inbox, answered)
  report + warnings(diary.register.schedule, site, now)
}

fn report_line(letter: Letter, handled: Handled) -> Text {
  sender = if letter.from.is_empty() { "unknown sender" } else { letter.from }
  match handled {
    :replied(summary) => "{sender}: {summary}"
    :already_answered => "{sender}: \"{letter.subject}\" has been answered already."
    :left(reason) => "{sender}: \"{letter.subject}\" is left for you, as {reason.why}."
  }
}

fn show(folder: Path, given_time: zone.LocalTime?) -> List<Text> {
  (site, _) = store.read_site(folder)
  (now, _) = read_clock(given_time)
  schedule = store.read_diary(folder).register.schedule
  lines = schedule.from_day(now.date).filter_map(((date, booking)) => {
    if booking.is_overdue(now) { return none }
    held = if booking.held_until is some(deadline) { " {wording.held_text(deadline)}" } else { "" }
    "{date} {booking.span} {booking.route.crane} {booking.tag.load}, {booking.lift.load_kg} kg,"
      + " for {booking.tag.requester}. {wording.path_text(site, booking.lift, booking.route)}.{held}"
  })

  lines + warnings(schedule, site, now)
}

fn warnings(schedule: Schedule, site: Site, now: Now) -> List<Text> {
  schedule.outdated(site, now).map(((date, booking)) => {
    "WARNING: the site file no longer allows {wording.booking_text(date, booking)}, for {booking.tag.requester}."
  })
}

// The site's clock is this machine's local time.
fn read_clock(given: zone.LocalTime?) -> (Now, Moment) {
  local_zone = zone.local(system.time_zone())
  moment = if given is some(wall) {
    match local_zone.to_moment(wall) {
      :unique(only) | :ambiguous(only, _) | :skipped(_, only) => only
    }
  } else {
    Clock.now()
  }

  local = given else local_zone.to_local(moment)
  minute = local.time.ms_since_midnight().ceil_div(60_000)
  (Now { date: Date { number: local.date.day_number() }, minute }, moment)
}
