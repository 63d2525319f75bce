// Follows each lift through the versions of its request, so that a new one supersedes the last.
pub module

part histories, repeats, responses, versions
part rules/register, rules/repeats, rules/requests, rules/responses

import json { Json }
import ./days { Asked, Booking, Tag }
import ./plane { Point }
import ./routes { Lift }
import ./schedules { Job, Outcome, Schedule, Slot, booking_of, is_confirmed, is_sound }
import ./sites { Kg, Minutes, Site }
import ./times { Date, Deadline, Now, Span }

// A job as it was asked for, with none for each value that was left out.
pub data Wish {
  load_kg: Kg,
  rigging_kg: Kg? = none,
  skipped_rigging: RiggingLine? = none,  // the heaviest, in what may or may not be a quote
  pick_up: Point,
  set_down: Point,
  minutes: Minutes? = none,
  date: Date? = none,
  window: Span,
}

pub data RiggingLine { text: Text, kg: Kg }

// Who sent a request or a one-word reply, and where it stands in their thread.
pub data Envelope {
  requester: Text,
  own_ids: List<Text> = [],    // the ids by which a later message may refer to this one
  refers_to: List<Text> = [],  // the ids that this one refers to, the closest first
}

pub data Request { envelope: Envelope, load: Text, wish: Wish }

// What a version hands on to the next, besides its day.
data Terms { rigging_kg: Kg, minutes: Minutes }

// `ids` are those of the refusal that made the offer, and of the message that it answered.
data Offer { lift: Lift, slot: Slot, ids: List<Text> }

// The load, date and terms of a lift's latest version, and the ids of all its messages. An older
// diary may have no terms, and only the key of the load.
data History {
  requester: Text,
  load: Text?,
  load_key: Text,
  date: Date,
  ids: List<Text>,
  terms: Terms?,
  offer: Offer?,  // the one that's open
}

// `histories` has one for each lift, in order of their numbers.
pub type Register { pub readonly schedule: Schedule, histories: List<History> }

pub Register is Json

pub fn Register.new() -> Register {
  claim every now: Now { result.tracks_bookings(now) }

  Register { schedule: Schedule.new(), histories: [] }
}

// What became of the lift's earlier bookings. One that has begun stays, since the load may be in
// the air.
pub data Superseded { date: Date, released: List<Booking>, begun: List<Booking> }

// `job` is the wish, with what it left out filled in. `held_until` is there if an offer is held.
pub data Decision {
  tag: Tag,
  job: Job,
  superseded: Superseded?,
  outcome: Outcome,
  held_until: Deadline?,
}

// A request that only repeats one whose booking has begun isn't a new version.
pub type Answer = decided(Decision) | repeated(Date, Booking)

// Why a request is turned away.
pub type Doubt =
  | mixed_up                      // it replies to one lift, but names another
  | skipped_rigging(RiggingLine)  // this line gives more rigging than would be counted

// The terms of these claims are defined in rules/requests.stet, and in the files beside it.
pub fn Register.handle(edit self, site: Site, now: Now, request: Request) -> Answer fails Doubt {
  claim if fails doubt {
    identical(self, old self) and @is_true_doubt(site, now, request, doubt)
  }

  claim if succeeds and result is :repeated(date, booking) {
    is_repeat(old self, site, now, request, date, booking)
      and only_notes_repeat(old self, self, now, booking.tag.number, request.envelope.own_ids)
  }

  claim if succeeds and result is :decided(decision) {
    is_version_asked_for(old self, site, now, request, decision)
      and is_sound_version(old self, self, site, now, request.envelope.own_ids, decision)
  }

  (earlier, date) = @find_lift(now, request)
  job = request.wish.job(date, @usual_terms(site, earlier))
  if uncounted_rigging(site, request.wish, job) is some(line) { fail Doubt.skipped_rigging(line) }
  tag = request.tag(earlier else @next_number())
  if earlier is not none and find_repeated(@schedule, now, request, tag, job) is some(booking) {
    @note_repeat(tag, request.envelope)
    return :repeated(date, booking)
  }

  :decided(@add_version(site, now, tag, request.envelope.own_ids, job))
}

// The number of the lift that the request is a version of, unless it's a new one, and its day.
fn Register.find_lift(self, now: Now, request: Request) -> (Int?, Date) fails Doubt {
  replied_to = @find_replied_to(request.envelope)
  date = request.wish.date else @usual_date(now, replied_to)
  if replied_to is some(number) and @names_another_lift(now, request, number, date) {
    fail Doubt.mixed_up
  }

  (replied_to else @find_booked_by(request, date) else @find_named(request, date), date)
}

// Whether the request would rename the lift with this number to another of its sender's.
fn Register.names_another_lift(self, now: Now, request: Request, number: Int, date: Date) -> Bool {
  @history(number).load_key != sites.name_key(request.load)
    and (@find_named(request, date) is not none
      or (request.wish.date is none and @has_load_to_come(now, request)))
}

// The skipped Rigging line, if the wish has none of its own and the job would count less.
fn uncounted_rigging(site: Site, wish: Wish, job: Job) -> RiggingLine? {
  if wish.rigging_kg is not none { return none }
  line = try wish.skipped_rigging
  if job.lift.load_kg + line.kg > job.lift.hook_kg(site) { line } else { none }
}

fn Request.tag(self, number: Int) -> Tag {
  Tag { number, requester: @envelope.requester, load: @load, asked: @wish.asked() }
}

fn Wish.job(self, date: Date, usual: Terms) -> Job {
  rigging_kg = @rigging_kg else usual.rigging_kg
  lift = Lift { load_kg: @load_kg, rigging_kg, pick_up: @pick_up, set_down: @set_down }
  Job { lift, minutes: @minutes else usual.minutes, date, window: @window }
}

// The day of a request that gives none.
fn Register.usual_date(self, now: Now, replied_to: Int?) -> Date {
  number = replied_to else return now.date
  Date { number: max(@history(number).date.number, now.date.number) }
}

// The rigging and duration of a request that gives none.
fn Register.usual_terms(self, site: Site, earlier: Int?) -> Terms {
  if earlier is some(number) and @recorded_terms(number) is some(terms) { return terms }
  Terms { rigging_kg: 0, minutes: site.lift_minutes }
}

// An older diary only has a lift's terms in its bookings.
fn Register.recorded_terms(self, number: Int) -> Terms? {
  if @history(number).terms is some(terms) { return terms }
  (_, booking) = try @schedule.bookings_of(number).last()
  Terms { rigging_kg: booking.lift.rigging_kg, minutes: booking.span.minutes() }
}
