import codec
import extra/mime
import lifting/days { Booking }
import lifting/times { Date }
import mail/mailboxes
import ./samples { lift_lines, message, older_diary, reply, site_json }
import ./site_file

pub fn thursday() -> Date { Date.read("2027-01-07") else panic("that's a date") }

pub fn receive(
  edit diary: Diary,
  stored: Str,
  today: Date = thursday(),
  minute: Int = 0,
) -> Handled {
  (site, mailbox) = site_file.read(site_json())
  desk = Desk { site, mailbox, now: Now { date: today, minute }, moment: Moment.epoch() }
  diary.handle(desk, mailboxes.waiting(stored)[0])
}

// What's booked on Thursday.
pub fn loads(diary: Diary) -> Text {
  diary.register.schedule.on(thursday()).bookings.map(booking => booking.tag.load).join(", ")
}

pub fn bookings(diary: Diary) -> List<(Date, Booking)> {
  diary.register.schedule.from_day(thursday())
}

pub fn last_reply(diary: Diary) -> Text {
  mime.parse(diary.unsent[diary.unsent.size - 1].text, mime.Limits {}).0.text_lossy()
}

// Picks one of three values, in a generated test.
pub type Choice = Int where 0 <= it <= 2

test "a message that's delivered twice is answered once" {
  var diary = Diary.new()
  request = message("ann", "1", lift_lines("Rebar"))
  expect receive(edit diary, request)
    == :replied("confirmed Rebar: TC1 on Thursday 2027-01-07, 09:00-09:30.")
  diary = json.decode_saved<Diary>(json.encode(diary))
  expect receive(edit diary, request) == :already_answered
  expect diary.unsent.size == 1
}

table Space | text: Str {
  blank     | " "
  tab       | "\t"
  line      | "\r\n"
  no_break  | "\u{a0}"
  em        | "\u{2003}"
}

test "a second message with the same id counts as answered just if it says the same" (
  spaces: List<(Size, Space)>,
  change: (Size, Choice)?,
) {
  first = "Hello,\n{lift_lines("Rebar")}\n> An earlier message"
  var chars = first.char_list().map(c => "{c}")
  if change is some((place, choice)) {
    chars.insert(place % (chars.size + 1), ["0", ".", "é"][choice])
  }

  for (place, space) in spaces { chars.insert(place % (chars.size + 1), space.text) }
  var diary = Diary.new()
  _ = receive(edit diary, message("ann", "1", first))
  saved = json.encode(diary)
  diary = json.decode_saved<Diary>(saved)
  headers = "Content-Type: text/plain; charset=utf-8\nContent-Transfer-Encoding: base64\n"
  handled = receive(edit diary, message("Ann", "1", codec.base64(chars.join("")), headers))
  expect if change is none { handled == :already_answered } else { handled is :left(_) }
  expect json.encode(diary) == saved
}

test "replying to a request or to its confirmation amends the lift, but only for its sender" {
  var diary = Diary.new()
  _ = receive(edit diary, message("ann", "1", lift_lines("Rebar")))
  parent = each("1@trade.example", diary.unsent[0].message_id[..])
  headers = "{each("In-Reply-To", "References")}: <{parent}>\n"
  _ = receive(
    edit diary,
    message("bob", "2", lift_lines("Ply"), headers + "Reply-To: ann@trade.example\n"),
  )
  expect loads(diary) == "Rebar, Ply"

  expect receive(edit diary, message("ANN", "3", lift_lines("Mesh", "09:30-10:00"), headers))
    == :replied(
      "refused Mesh: Other lifts leave no 30 min free in 09:30-10:00 on Thursday 2027-01-07."
        + " Offered TC1 on Thursday 2027-01-07, 07:00-07:30."
        + " Released Rebar, TC1 on Thursday 2027-01-07, 09:00-09:30."
    )
  expect loads(diary) == "Ply"
}

// Each of the three lines has one of three values, or is left out.
data Version { rigging: Choice?, date: Choice?, duration: Choice?, is_heavy: Bool, waits: Choice }

type Versions = List<Version> where it.size <= 8

test "each version of a lift is judged, and answered, by the last values that were given" (
  versions: Versions,
) {
  var diary = Diary.new(), today = thursday(), rigging_kg = 0, date = thursday(), minutes = 30
  var made = List<(Date, Int, Version, Int, Int)>()
  for i, version in versions {
    today.number += version.waits
    handed_on = (rigging_kg, date, minutes)
    before = bookings(diary)
    load_kg = if version.is_heavy { 4300 } else { 1200 }
    var lines = lift_lines("Rebar", weight: "{load_kg} kg")
    if version.rigging is some(choice) {
      rigging_kg = [0, 200, 800][choice]
      lines.add("\nRigging: {rigging_kg} kg")
    }

    if version.duration is some(choice) {
      minutes = [20, 90, 180][choice]
      lines.add("\nDuration: {minutes} min")
    }

    date.number = max(date.number, today.number)
    if version.date is some(choice) {
      date.number = today.number + [-1, 1, 4][choice]
      lines.add("\nDate: {date}")
    }

    _ = receive(edit diary, reply("ann", "{i}", "{i - 1}", lines), today)
    diary = json.decode_saved<Diary>(json.encode(diary))

    // A request for a day that has passed may repeat a booking, and then it's no version.
    is_repeat = date.number < today.number and made.any(((day, kg, source, rigging, length)) => {
      (day, kg) == (date, load_kg)
        and ((rigging, length) == (rigging_kg, minutes)
          or (source.rigging, source.duration) == (version.rigging, version.duration))
    })

    expect last_reply(diary).starts_with("Nothing more to book") == is_repeat
    if is_repeat {
      expect bookings(diary) == before
      (rigging_kg, date, minutes) = handed_on
      continue
    }

    is_open = date.number >= today.number and date.weekday() is not :saturday | :sunday
    can_be_made = is_open and load_kg + rigging_kg <= 4500 and minutes <= 120
    booked = diary.register.schedule.from_day(today)
      .map(((day, booking)) => (day, booking.span.minutes(), Int(booking.lift.rigging_kg)))
    expect if can_be_made { booked == [(date, minutes, rigging_kg)] } else { booked.is_empty() }
    made.retain(booking => booking.0.number < today.number)
    if can_be_made { made.push((date, load_kg, version, rigging_kg, minutes)) }

    answer = last_reply(diary)
    expect answer.contains("{date}") and answer.contains("Duration: {minutes} min")
    expect answer.contains("Rigging: {rigging_kg} kg") == (rigging_kg > 0)
  }
}

// A request, with what it may leave out or change, and the earlier one that it may reply to.
data Asking { change: Change, parent: Choice?, waits: Choice }

table Change | from: Str     | to: Str {
  nothing    | "Rebar"       | "Rebar"
  load       | "Rebar"       | "Mesh"
  weight     | "1.2 t"       | "2 t"
  too_heavy  | "1.2 t"       | "9 t"
  end        | "Core A"      | "10, 16"
  window     | "09:00-11:00" | "10:00-12:00"
  rigging    | "Weight"      | "Rigging: 800 kg\nWeight"
  duration   | "Weight"      | "Duration: 45 min\nWeight"
  too_long   | "Weight"      | "Duration: 3 h\nWeight"
  day        | "01-07"       | "01-08"
}

fn Asking.message(self, id: Str) -> Text {
  lines = "{lift_lines("Rebar")}\nDate: 2027-01-07".replace(@change.from, @change.to)
  if @parent is some(parent) {
    reply("ann", id, "{parent}", lines)
  } else {
    message("ann", id, lines)
  }
}

type Askings = List<Asking> where it.size <= 6

test "repeating the request that got a booking never gives a second, whatever came between" (
  askings: Askings,
) {
  var diary = Diary.new(), minute = 8 * 60 + 50, got = List<(Asking, (Date, Booking))>()
  for i, drawn in askings {
    asking = Asking {
      ..drawn,
      parent: if drawn.parent is some(parent) and parent < i { parent } else { none },
    }

    before = bookings(diary)
    _ = receive(edit diary, asking.message("{i}"), minute: minute)
    got += bookings(diary).filter(entry => not before.has(entry)).map(entry => (asking, entry))
    minute += 15 * asking.waits
  }

  diary = json.decode_saved<Diary>(json.encode(diary))
  for (asking, (date, booking)) in got {
    if not bookings(diary).has((date, booking)) { continue }
    var repeated = copy diary
    _ = receive(edit repeated, asking.message("again"), minute: minute)
    expect bookings(repeated).size <= bookings(diary).size
    if date == thursday() and booking.span.start < minute {
      expect bookings(repeated) == bookings(diary)
    }
  }
}

test "once a booking has begun, a version is a repeat just if it has the same values" {
  (from, to, is_repeat) = each(
    ("Rebar", "REBAR", true),
    ("1.2 t", "1200 kg", true),
    ("Core A", "10, 15", true),
    ("11:00", "09:45", true),
    ("Load", "Rigging: 0.8 t\nDuration: 45 min\nDate: 2027-01-07\nLoad", true),
    ("Rebar", "Mesh", false),
    ("1.2 t", "1201 kg", false),
    ("West gate", "10, -19", false),
    ("Core A", "10, 16", false),
    ("09:00", "09:01", false),
    ("11:00", "09:44", false),
    ("Load", "Rigging: 799 kg\nLoad", false),
    ("Load", "Duration: 44 min\nLoad", false),
    ("Load", "Date: 2027-01-08\nLoad", false),
  )

  var diary = Diary.new()
  _ = receive(
    edit diary,
    message("ann", "1", lift_lines("Rebar") + "\nRigging: 800 kg\nDuration: 45 min"),
  )
  text = lift_lines("Rebar").replace(from, to)
  handled =
    receive(edit diary, each(message("ann", "2", text), reply("ann", "2", "1", text)), minute: 550)
  expect is_repeat
    == (handled == :replied(
      "nothing more to book for Rebar: TC1 on Thursday 2027-01-07, 09:00-09:45 has begun."
    ))
}

test "a repeat leaves its lift's later booking or offer, and what that hands on" {
  var diary = Diary.new()
  _ = receive(edit diary, message("ann", "1", lift_lines("Rebar")))
  is_offer = each(false, true)
  later = lift_lines("Rebar", if is_offer { "05:00-06:00" } else { "13:00-14:00" })
  _ = receive(edit diary, reply("ann", "2", "1", "{later}\nDuration: 45 min"), minute: 550)
  before = bookings(diary)
  _ = receive(edit diary, message("ann", "3", lift_lines("Rebar")), minute: 550)
  expect last_reply(diary).starts_with("Nothing more to book: Rebar\n")
  expect bookings(diary) == before

  // This isn't the request that got the first booking, so it's for 45 minutes.
  next = if is_offer {
    reply("ann", "4", "2", "Accept")
  } else {
    message("ann", "4", lift_lines("Rebar", "09:00-12:00"))
  }

  _ = receive(edit diary, next, minute: 550)
  expect bookings(diary).map(((_, booking)) => "{booking.span}") == ["09:00-09:30", "09:30-10:15"]
}

test "a repeat for a day that has passed isn't offered another slot" {
  var diary = Diary.new()
  lines = lift_lines("Rebar") + "\nDate: 2027-01-07"
  _ = receive(edit diary, message("ann", "1", lines))
  expect receive(edit diary, reply("ann", "2", "1", lines), Date { number: thursday().number + 1 })
    == :replied(
      "nothing more to book for Rebar: TC1 on Thursday 2027-01-07, 09:00-09:30 has begun."
    )
}

test "a repeat of a booking in an older diary books nothing" {
  var diary = json.decode_saved<Diary>(older_diary)
  friday = Date { number: thursday().number + 1 }
  expect receive(edit diary, message("ann", "3", lift_lines("Rebar")), friday, minute: 550)
    == :replied("nothing more to book for Rebar: TC1 on Friday 2027-01-08, 09:00-10:30 has begun.")
}

test "a reply changes nothing if it would rename its lift to another of the sender's" {
  (who, other_date) = (each("ann", "bob"), each("2027-01-07", "2027-01-08"))
  (load, date) = (each("Mesh", "rebar", "Ply"), each("", "2027-01-07", "2027-01-08"))
  is_booked = each(true, false)
  other =
    lift_lines("Rebar", weight: if is_booked { "1 t" } else { "9 t" }) + "\nDate: {other_date}"
  var diary = Diary.new()
  _ = receive(edit diary, message(who, "1", other))
  _ = receive(edit diary, message("ann", "2", lift_lines("Mesh") + "\nDate: 2027-01-08"))
  before = json.encode(diary.register)
  lines = lift_lines(load, "14:00-15:00") + if date == "" { "" } else { "\nDate: {date}" }
  :replied(summary) =
    receive(edit diary, reply("ann", "3", "2", lines)) else panic("it's a request")

  day = if date == "" { "2027-01-08" } else { date }
  if who == "ann" and load == "rebar" and (day == other_date or (date == "" and is_booked)) {
    expect summary == "unreadable: It replies to one lift but names another."
    expect json.encode(diary.register) == before
  } else {
    expect summary.starts_with("confirmed {load}") and summary.contains("Released Mesh")
  }
}

test "two replies to someone else's announcement are two lifts" {
  var diary = Diary.new()
  headers = "In-Reply-To: <notice@quay-street.example>\n"
  _ = receive(edit diary, message("ann", "1", lift_lines("Rebar"), headers))
  _ = receive(edit diary, message("ann", "2", lift_lines("Mesh"), headers))
  expect loads(diary) == "Rebar, Mesh"
}

test "an amendment that can't be read is answered, and the booking stands" {
  var diary = Diary.new()
  _ = receive(edit diary, message("ann", "1", lift_lines("Rebar")))
  expect receive(edit diary, message("ann", "2", lift_lines("Rebar", "after lunch")))
    == :replied("unreadable: The Window line wasn't understood.")
  expect loads(diary) == "Rebar" and diary.unsent.size == 2
}

test "mail that isn't a person's request is left for the coordinator" {
  var diary = Diary.new()
  expect receive(edit diary, message("ann", "1", "Thanks!")) == :left(:no_request)
  expect receive(
    edit diary,
    message("ann", "2", lift_lines("Rebar"), "Auto-Submitted: auto-replied\n"),
  ) == :left(:automatic)
  expect diary.unsent.is_empty() and diary.answered.is_empty() and loads(diary) == ""
}

test "a bounce that holds one of the desk's replies isn't answered" {
  var diary = Diary.new()
  _ = receive(edit diary, message("ann", "1", lift_lines("Rebar")))
  notice = "This address failed. Below is a copy of the message.\n\n{diary.unsent[0].text}"
  expect receive(edit diary, message("MAILER-DAEMON", "2", notice, "Return-Path: <>\n"))
    == :left(:automatic)
}

test "only its requester can cancel a lift, by replying to one of its messages" {
  var diary = Diary.new()
  _ = receive(edit diary, message("ann", "1", lift_lines("Rebar")))
  before = json.encode(diary.register)
  stray = each(reply("bob", "2", "1", "Cancel"), message("ann", "2", "Cancel"))
  expect receive(edit diary, stray) == :replied("unreadable: It replies to none of your lifts.")
  expect json.encode(diary.register) == before

  cancel = message("ann", "3", "Cancel", "In-Reply-To: <{diary.unsent[0].message_id}>\n")
  expect receive(edit diary, cancel)
    == :replied("cancelled Rebar. Released Rebar, TC1 on Thursday 2027-01-07, 09:00-09:30.")
  expect loads(diary) == "" and last_reply(diary).starts_with("Cancelled: Rebar\n")
  expect receive(edit diary, cancel) == :already_answered
}

test "the answer to Cancel names a booking that has begun, even if the lift has moved to another day" {
  var diary = Diary.new()
  _ = receive(edit diary, message("ann", "1", lift_lines("Rebar")))
  has_moved = each(false, true)
  if has_moved {
    _ = receive(
      edit diary,
      reply("ann", "2", "1", lift_lines("Rebar") + "\nDate: 2027-01-08"),
      minute: 541,
    )
  }

  expect receive(edit diary, reply("ann", "3", "1", "Cancel"), minute: 542) == :replied(
    if has_moved {
      "cancelled Rebar. Released Rebar, TC1 on Friday 2027-01-08, 09:00-09:30."
    } else {
      "nothing to cancel for Rebar."
    }
  )

  expect last_reply(diary).contains("so it stands:\nRebar, TC1 on Thursday 2027-01-07, 09:00-09:30")
  expect loads(diary) == "Rebar"
}

test "a lift that's cancelled in an older diary keeps its name, and hands on its rigging" {
  var diary = json.decode_saved<Diary>(older_diary)
  expect receive(edit diary, reply("ann", "3", "1", "Cancel"))
    == :replied("cancelled Rebar. Released Rebar, TC1 on Friday 2027-01-08, 09:00-10:30.")
  diary = json.decode_saved<Diary>(json.encode(diary))
  expect receive(edit diary, reply("ann", "4", "3", "Cancel"))
    == :replied("nothing to cancel for Rebar.")
  expect receive(edit diary, reply("ann", "5", "2", "Cancel"))
    == :replied("nothing to cancel for mesh.")

  _ = receive(edit diary, reply("ann", "6", "4", lift_lines("Rebar")))
  expect ["Confirmed", "Rigging: 800 kg", "Date: 2027-01-08", "Duration: 90 min"].all(
    line => last_reply(diary).contains(line)
  )
}

const no_offer = Handled.replied("unreadable: It replies to no open offer.")

// Ann's message 1 is refused, and she's offered 07:00-07:45.
fn with_offer() -> Diary {
  var diary = Diary.new()
  lines = lift_lines("Rebar", "05:00-06:00") + "\nRigging: 800 kg\nDuration: 45 min"
  _ = receive(edit diary, message("ann", "1", lines))
  json.decode_saved<Diary>(json.encode(diary))
}

test "Accept books the offered time with all else as before, and only once" {
  var diary = with_offer()
  parent = each("1@trade.example", diary.unsent[0].message_id[..])
  expect receive(edit diary, message("ann", "2", "Accept", "In-Reply-To: <{parent}>\n"))
    == :replied("confirmed Rebar: TC1 on Thursday 2027-01-07, 07:00-07:45.")
  expect last_reply(diary).contains("Weight: 1200 kg\nRigging: 800 kg\n")

  expect receive(edit diary, reply("ann", "3", each("1", "2"), each("Accept", "Decline")))
    == no_offer
  expect last_reply(diary).contains("is booked:\nRebar, TC1 on Thursday 2027-01-07, 07:00-07:45")
}

test "an acceptance of an old refusal doesn't book the offer of a newer one" {
  var diary = with_offer()
  expect receive(edit diary, reply("ann", "2", "1", "Accept"), minute: 421) == :replied(
    "refused Rebar: It's too late for 07:00-07:45 on Thursday 2027-01-07."
      + " Offered TC1 on Thursday 2027-01-07, 07:01-07:46."
  )

  before = json.encode(diary.register)
  headers = "References: <2@trade.example> <1@trade.example> <other@trade.example>\n"
  expect receive(edit diary, message("ann", "3", "Accept", headers), minute: 421) == no_offer
  expect last_reply(diary).contains("on offer:\nRebar, TC1 on Thursday 2027-01-07, 07:01-07:46")
  expect json.encode(diary.register) == before

  // Message 3 changed nothing, so it isn't one of the lift's.
  thread = "References: <1@trade.example> <2@trade.example> <3@trade.example>\n"
  expect receive(edit diary, message("ann", "4", "Accept", thread), minute: 421)
    == :replied("confirmed Rebar: TC1 on Thursday 2027-01-07, 07:01-07:46.")
}

test "Decline or Cancel closes an offer, and the lift can still be amended" {
  var diary = with_offer()
  (word, summary) = each(("Decline", "declined Rebar."), ("Cancel", "cancelled Rebar."))
  expect receive(edit diary, reply("ann", "2", "1", word)) == :replied(summary)
  expect receive(edit diary, reply("ann", "3", "1", "Accept")) == no_offer
  expect last_reply(diary).contains("Rebar has no booking and no open offer.")

  expect receive(edit diary, reply("ann", "4", "2", lift_lines("Mesh")))
    == :replied("confirmed Mesh: TC1 on Thursday 2027-01-07, 09:00-09:45.")
}

test "nobody else can accept or decline an offer" {
  var diary = with_offer()
  before = json.encode(diary.register)
  headers = "In-Reply-To: <1@trade.example>\nReply-To: ann@trade.example\n"
  expect receive(edit diary, message("bob", "2", each("Accept", "Decline"), headers))
    == :replied("unreadable: It replies to none of your lifts.")
  expect json.encode(diary.register) == before
}

test "an older diary has no open offers" {
  var diary = json.decode_saved<Diary>(older_diary)
  expect receive(edit diary, reply("ann", "3", "2", each("Accept", "Decline"))) == no_offer
}
