// How a test hands messages to a diary, with no files. The tests are in tests/, a file for each
// rule.
import extra/mime
import lifting/days { Booking }
import lifting/times { Date }
import mail/mailboxes
import ./samples { site_json }
import ./site_file

pub fn thursday() -> Date { Date.read("2027-01-07") else panic("that's a date") }

pub fn receive(
  edit diary: Diary,
  stored: Str,
  today: Date = thursday(),
  minute: Int = 0,
) -> Handled {
  (site, mailbox) = site_file.read(site_json())
  desk = Desk { site, mailbox, now: Now { date: today, minute }, moment: Moment.epoch() }
  diary.handle(desk, mailboxes.waiting(stored)[0])
}

// What's booked on Thursday.
pub fn loads(diary: Diary) -> Text {
  diary.register.schedule.on(thursday()).bookings.map(booking => booking.tag.load).join(", ")
}

pub fn bookings(diary: Diary) -> List<(Date, Booking)> {
  diary.register.schedule.from_day(thursday())
}

pub fn last_reply(diary: Diary) -> Text {
  mime.parse(diary.unsent[diary.unsent.size - 1].text, mime.Limits {}).0.text_lossy()
}

// Picks one of three values, in a generated test.
pub type Choice = Int where 0 <= it <= 2

pub const no_offer = Handled.replied("unreadable: It replies to no open offer.")
