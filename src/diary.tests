import codec
import extra/mime
import lifting/days { Booking }
import lifting/times { Date }
import mail/mailboxes
import ./samples { lift_lines, message, older_diary, reply, site_json }
import ./site_file

pub fn thursday() -> Date { Date.read("2027-01-07") else panic("that's a date") }

pub fn receive(
  edit diary: Diary,
  stored: Str,
  today: Date = thursday(),
  minute: Int = 0,
) -> Handled {
  (site, mailbox) = site_file.read(site_json())
  desk = Desk { site, mailbox, now: Now { date: today, minute }, moment: Moment.epoch() }
  diary.handle(desk, mailboxes.waiting(stored)[0])
}

// What's booked on Thursday.
pub fn loads(diary: Diary) -> Text {
  diary.register.schedule.on(thursday()).bookings.map(booking => booking.tag.load).join(", ")
}

pub fn bookings(diary: Diary) -> List<(Date, Booking)> {
  diary.register.schedule.from_day(thursday())
}

pub fn last_reply(diary: Diary) -> Text {
  mime.parse(diary.unsent[diary.unsent.size - 1].text, mime.Limits {}).0.text_lossy()
}

// Picks one of three values, in a generated test.
pub type Choice = Int where 0 <= it <= 2

pub const no_offer = Handled.replied("unreadable: It replies to no open offer.")

test "a message that's delivered twice is answered once" {
  var diary = Diary.new()
  request = message("ann", "1", lift_lines("Rebar"))
  expect receive(edit diary, request)
    == :replied("confirmed Rebar: TC1 on Thursday 2027-01-07, 09:00-09:30.")
  diary = json.decode_saved<Diary>(json.encode(diary))
  expect receive(edit diary, request) == :already_answered
  expect diary.unsent.size == 1
}

table Space | text: Str {
  blank     | " "
  tab       | "\t"
  line      | "\r\n"
  no_break  | "\u{a0}"
  em        | "\u{2003}"
}

test "a second message with the same id counts as answered just if it says the same" (
  spaces: List<(Size, Space)>,
  change: (Size, Choice)?,
) {
  first = "Hello,\n{lift_lines("Rebar")}\n> An earlier message"
  var chars = first.char_list().map(c => "{c}")
  if change is some((place, choice)) {
    chars.insert(place % (chars.size + 1), ["0", ".", "é"][choice])
  }

  for (place, space) in spaces { chars.insert(place % (chars.size + 1), space.text) }
  var diary = Diary.new()
  _ = receive(edit diary, message("ann", "1", first))
  saved = json.encode(diary)
  diary = json.decode_saved<Diary>(saved)
  headers = "Content-Type: text/plain; charset=utf-8\nContent-Transfer-Encoding: base64\n"
  handled = receive(edit diary, message("Ann", "1", codec.base64(chars.join("")), headers))
  expect if change is none { handled == :already_answered } else { handled is :left(_) }
  expect json.encode(diary) == saved
}

test "a repeat of a booking in an older diary books nothing" {
  var diary = json.decode_saved<Diary>(older_diary)
  friday = Date { number: thursday().number + 1 }
  expect receive(edit diary, message("ann", "3", lift_lines("Rebar")), friday, minute: 550)
    == :replied("nothing more to book for Rebar: TC1 on Friday 2027-01-08, 09:00-10:30 has begun.")
}

test "mail that isn't a person's request is left for the coordinator" {
  var diary = Diary.new()
  expect receive(edit diary, message("ann", "1", "Thanks!")) == :left(:no_request)
  expect receive(
    edit diary,
    message("ann", "2", lift_lines("Rebar"), "Auto-Submitted: auto-replied\n"),
  ) == :left(:automatic)
  expect diary.unsent.is_empty() and diary.answered.is_empty() and loads(diary) == ""
}

test "a bounce that holds one of the desk's replies isn't answered" {
  var diary = Diary.new()
  _ = receive(edit diary, message("ann", "1", lift_lines("Rebar")))
  notice = "This address failed. Below is a copy of the message.\n\n{diary.unsent[0].text}"
  expect receive(edit diary, message("MAILER-DAEMON", "2", notice, "Return-Path: <>\n"))
    == :left(:automatic)
}

test "a lift that's cancelled in an older diary keeps its name, and hands on its rigging" {
  var diary = json.decode_saved<Diary>(older_diary)
  expect receive(edit diary, reply("ann", "3", "1", "Cancel"))
    == :replied("cancelled Rebar. Released Rebar, TC1 on Friday 2027-01-08, 09:00-10:30.")
  diary = json.decode_saved<Diary>(json.encode(diary))
  expect receive(edit diary, reply("ann", "4", "3", "Cancel"))
    == :replied("nothing to cancel for Rebar.")
  expect receive(edit diary, reply("ann", "5", "2", "Cancel"))
    == :replied("nothing to cancel for mesh.")

  _ = receive(edit diary, reply("ann", "6", "4", lift_lines("Rebar")))
  expect ["Confirmed", "Rigging: 800 kg", "Date: 2027-01-08", "Duration: 90 min"].all(
    line => last_reply(diary).contains(line)
  )
}

test "an older diary has no open offers" {
  var diary = json.decode_saved<Diary>(older_diary)
  expect receive(edit diary, reply("ann", "3", "2", each("Accept", "Decline"))) == no_offer
}
