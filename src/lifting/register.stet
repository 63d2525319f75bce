// Follows each lift through the versions of its request, so that a new one supersedes the last.
pub module

part rules/register

import json { Json }
import ./days { Booking, Tag }
import ./schedules { Job, Outcome, Schedule, Slot }
import ./sites { Site }
import ./times { Date, Now }

pub data Request {
  requester: Text,
  load: Text,
  job: Job,
  own_ids: List<Text> = [],    // the ids by which a later request may refer to this one
  refers_to: List<Text> = [],  // the ids that this one refers to, the closest first
}

// The load and date of a lift's latest version, and the ids of all its versions.
data History { requester: Text, load_key: Text, date: Date, ids: List<Text> }

// A lift's number is its place in `histories`, counting from 1.
pub type Register { pub readonly schedule: Schedule, histories: List<History> }

pub Register is Json

pub fn Register.new() -> Register {
  claim every now: Now { result.tracks_bookings(now) }

  Register { schedule: Schedule.new(), histories: [] }
}

// What became of the lift's earlier bookings. One that has begun stays, since the load may be in
// the air.
pub data Superseded { date: Date, released: List<Booking>, begun: List<Booking> }

pub data Decision { tag: Tag, superseded: Superseded?, outcome: Outcome }

pub fn Register.handle(edit self, site: Site, now: Now, request: Request) -> Decision {
  claim result.tag.requester == request.requester and result.tag.load == request.load
  claim is_sound(@schedule, site, now, result.tag, request.job, result.outcome)
  claim changes_as_told(old @schedule, @schedule, request.job, result)

  // It's a new lift just if it's no version of an earlier one, and later requests can find it.
  claim is_right_lift(old @histories, request, result.tag.number - 1)
  claim is_recorded(old @histories, @histories, request, result.tag.number - 1)

  // A new lift gets the first slot of its window.
  claim if result.outcome is :booked(slot) and result.tag.number > old @histories.size {
    schedules.is_first_in_window(old @schedule, site, now, request.job, slot)
  }

  // Nobody loses a booking to a request for another lift, or once the lift has begun.
  claim keeps_others(old @schedule, @schedule, now, result.tag)

  // The earlier versions' bookings go, whatever day they're on, if the clock was never put back.
  claim if (old self).tracks_bookings(now) {
    has_only_latest(@schedule, now, request.job, result) and every later: Now {
      if not now.is_after(later.date, later.minute) { @tracks_bookings(later) }
    }
  }

  earlier = @find_earlier(request)
  index = earlier else @histories.size
  tag = Tag { number: index + 1, requester: request.requester, load: request.load }
  var history = History {
    requester: request.requester,
    load_key: sites.name_key(request.load),
    date: request.job.date,
    ids: request.own_ids,
  }

  var superseded: Superseded? = none
  if earlier is none {
    @histories.push(history)
  } else {
    superseded = supersede(edit @schedule, now, tag, @histories[index].date)
    history.ids.extend(@histories[index].ids)
    @histories[index] = history
  }

  outcome = rebook(edit @schedule, site, now, tag, request.job, superseded)
  Decision { tag, superseded, outcome }
}

// The requester's lift that the request refers to, or else theirs with the same load and day.
fn Register.find_earlier(self, request: Request) -> Size? {
  claim if result is some(index) { index < @histories.size }
  claim is_right_lift(@histories, request, result else @histories.size)

  // A sender can list any number of ids, so only one that's known is looked for.
  known = @known_ids(request)
  for id in request.refers_to {
    if not known.has(id) { continue }
    found =
      @histories.find_last_where(lift => lift.requester == request.requester and lift.ids.has(id))
    if found is not none { return found }
  }

  load_key = sites.name_key(request.load)
  @histories.find_last_where(lift => {
    lift.date == request.job.date
      and lift.load_key == load_key
      and lift.requester == request.requester
  })
}

// The ids that the request refers to, and that belong to one of its requester's lifts.
fn Register.known_ids(self, request: Request) -> Set<Text> {
  claim every lift in @histories {
    every id in lift.ids {
      if lift.requester == request.requester and request.refers_to.has(id) { result.has(id) }
    }
  }

  var known = Set<Text>()
  if request.refers_to.is_empty() { return known }
  wanted = Set.of(request.refers_to)
  for lift in @histories {
    if lift.requester != request.requester { continue }
    for id in lift.ids {
      if wanted.has(id) { _ = known.add(id) }
    }
  }

  known
}

fn supersede(edit schedule: Schedule, now: Now, tag: Tag, date: Date) -> Superseded {
  claim result.date == date
  claim every booking: Booking {
    result.released.has(booking)
      == ((old schedule).on(date).bookings.has(booking) and is_replaceable(booking, date, now, tag))
  }

  claim every day: Date {
    every booking: Booking {
      schedule.on(day).bookings.has(booking)
        == ((old schedule).on(day).bookings.has(booking) and not is_released(booking, day, result))
    }
  }

  theirs = schedule.on(date).bookings
    .filter(booking => booking.tag.number == tag.number and booking.tag.requester == tag.requester)
  begun = theirs.filter(booking => now.is_after(date, booking.span.start))
  released = theirs.filter(booking => not now.is_after(date, booking.span.start))
  schedule.release(date, released)
  Superseded { date, released, begun }
}

// A lift keeps the time that it had if that still suits, so that a repeat doesn't move it.
fn rebook(
  edit schedule: Schedule,
  site: Site,
  now: Now,
  tag: Tag,
  job: Job,
  superseded: Superseded?,
) -> Outcome {
  claim is_sound(schedule, site, now, tag, job, result)
  claim if superseded is none and result is :booked(slot) {
    schedules.is_first_in_window(old schedule, site, now, job, slot)
  }

  claim every date: Date {
    every booking: Booking {
      schedule.on(date).bookings.has(booking)
        == ((old schedule).on(date).bookings.has(booking)
          or is_confirmed(booking, date, tag, job, result))
    }
  }

  if superseded is some(earlier)
      and earlier.date == job.date
      and earlier.released.first() is some(had)
      and job.window.includes(had.span) {
    outcome = schedule.book(site, now, tag, Job { ..job, window: had.span })
    if outcome is :booked(_) { return outcome }
  }

  schedule.book(site, now, tag, job)
}
