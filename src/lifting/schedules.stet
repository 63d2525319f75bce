// Books a lift into the earliest slot of its window, or says why not and what would work.
pub module

part own_times, rules/schedules

import json { Json }
import ./days { Booking, Day, Tag }
import ./plane { Spot }
import ./routes { Lift, Obstacle, Route }
import ./sites { Crane, Minutes, Name, Site }
import ./times { Date, Deadline, Minute, Now, Span }

pub type Schedule { pub readonly days: Map<Date, Day> = Map() }

pub Schedule is Json

pub fn Schedule.new() -> Schedule { Schedule {} }

pub fn Schedule.on(self, date: Date) -> Day {
  claim if @days.get(date) is some(day) { result == day } else { result.bookings.is_empty() }

  @days.get(date) else Day.new()
}

// The whole lift has to fit inside `window`. `own_start` is a start on that day which the lift has
// already, so it isn't new and needs no notice. See own_times.stet.
pub data Job { lift: Lift, minutes: Minutes, date: Date, window: Span, own_start: Start? = none }

pub data Slot { date: Date, span: Span, route: Route }

pub type Reason =
  | no_crane(obstacles: List<(Crane, Obstacle)>)
  | longer_than_day
  | window_too_short
  | closed
  | outside_hours
  | too_late
  | too_soon
  | busy

pub type Outcome = booked(Slot) | refused(Reason, offer: Slot?)

pub fn Schedule.book(edit self, site: Site, now: Now, tag: Tag, job: Job) -> Outcome {
  claim result == (old self).decide(site, now, job)
  claim if result is :refused(_, _) { identical(self, old self) }
  claim avoids_changed_cranes(self, site, result)

  // It adds just the booking that it reports, and leaves every other one alone.
  claim every date: Date {
    if result is :booked(slot) and slot.date == date {
      @on(date).bookings
        == (old self).on(date).bookings
          + [Booking { tag, lift: job.lift, span: slot.span, route: slot.route }]
    } else {
      @on(date) == (old self).on(date)
    }
  }

  outcome = @decide(site, now, job)
  if outcome is :booked(slot) {
    @add(slot.date, Booking { tag, lift: job.lift, span: slot.span, route: slot.route })
  }

  outcome
}

// Holds a slot that has just been offered, if the site holds offers, and returns its deadline.
internal fn Schedule.hold(
  edit self,
  site: Site,
  now: Now,
  tag: Tag,
  lift: Lift,
  slot: Slot,
) -> Deadline? {
  proved require days.is_free(
    @on(slot.date),
    site,
    slot.route,
    slot.span.start,
    slot.span.minutes(),
  )
  claim is_deadline(site, now, slot, result)
  claim every date: Date {
    if result is not none and date == slot.date {
      @on(date).bookings
        == (old self).on(date).bookings
          + [Booking { tag, lift, span: slot.span, route: slot.route, held_until: result }]
    } else {
      @on(date) == (old self).on(date)
    }
  }

  if site.hold_minutes == 0 { return none }
  held_until = deadline(site, now, slot)
  @add(slot.date, Booking { tag, lift, span: slot.span, route: slot.route, held_until })
  held_until
}

fn Schedule.add(edit self, date: Date, take booking: Booking) {
  proved require @on(date).has_room_for(booking)

  var day = @on(date)
  day.add(booking)
  @days[date] = day
}

fn deadline(site: Site, now: Now, slot: Slot) -> Deadline {
  wait = now.minute + site.hold_minutes
  (number, minute) = (now.date.number + wait / 1440, wait % 1440)
  if number < slot.date.number or (number == slot.date.number and minute < slot.span.start) {
    Deadline { date: Date { number }, minute }
  } else {
    Deadline { date: slot.date, minute: slot.span.start }
  }
}

// The first of that day's bookings that's wanted. A hold doesn't count.
internal fn Schedule.find_booking(self, date: Date, is_wanted: fn(Booking) -> Bool) -> Booking? {
  (try @days.get(date)).bookings.first_where(
    booking => not booking.is_hold() and is_wanted(booking)
  )
}

// The lift's holds on that day, of which there's at most one.
internal fn Schedule.holds_of(self, tag: Tag, date: Date) -> List<Booking> {
  claim every booking: Booking {
    result.has(booking)
      == (@on(date).bookings.has(booking) and booking.is_hold() and booking.tag.is_lift_of(tag))
  }

  day = @days.get(date) else return []
  day.bookings.filter(booking => booking.is_hold() and booking.tag.is_lift_of(tag))
}

internal fn Schedule.release(edit self, date: Date, unwanted: [Booking]) {
  claim @on(date).bookings
    == (old self).on(date).bookings.filter(booking => not unwanted.has(booking))
  claim every other: Date {
    if other != date { @on(other) == (old self).on(other) }
  }

  if edit @days.get(date) is some(day) { day.remove(unwanted) }
}

fn Schedule.decide(self, site: Site, now: Now, job: Job) -> Outcome {
  claim if result is :booked(slot) { is_first_in_window(self, site, now, job, slot) }
  claim if result is :refused(_, _) { is_window_full(self, site, now, job) }
  claim if result is :refused(why, _) { is_true_reason(site, now, job, why) }
  claim if result is :refused(_, offer) { is_earliest_offer(self, site, now, job, offer) }

  choices = routes.routes(site, job.lift)
  if exemption(site, now, job, choices) is some(own)
      and @earliest_in(site, now, own.routes, job.minutes, job.date, own.span) is some(slot) {
    return :booked(slot)
  }

  if @earliest_new(site, now, choices, job.minutes, job.date, job.window) is some(slot) {
    return :booked(slot)
  }

  :refused(reason(site, now, job, choices), offer: @earliest_offer(site, now, choices, job))
}

// No route can start with notice before the offer, on the job's day or later. With no offer, none
// ever can.
spec fn is_earliest(
  schedule: Schedule,
  site: Site,
  now: Now,
  choices: [Route],
  job: Job,
  offer: Slot?,
) -> Bool {
  every date: Date {
    every route in choices {
      every start in 0..1440 {
        if date.number >= job.date.number
            and gives_notice(site, now, date, start)
            and can_start(schedule, site, now, route, job.minutes, date, start) {
          offer is some(slot)
            and (slot.date.number < date.number or (slot.date == date and slot.span.start <= start))
        }
      }
    }
  }
}

const whole_day = Span { start: 0, end: 1440 }

fn Schedule.earliest_offer(self, site: Site, now: Now, choices: [Route], job: Job) -> Slot? {
  claim if result is some(slot) {
    choices.has(slot.route)
      and slot.date.number >= job.date.number
      and slot.span.minutes() == job.minutes
      and gives_notice(site, now, slot.date, slot.span.start)
      and can_start(self, site, now, slot.route, job.minutes, slot.date, slot.span.start)
  }

  claim is_earliest(self, site, now, choices, job, result)

  if choices.is_empty() or job.minutes > site.hours.minutes() { return none }

  // This ends by the first open day after the notice that has no bookings.
  for number in max(job.date.number, now.date.number)..times.last_day + 1 {
    invariant every date: Date {
      every route in choices {
        every start in 0..1440 {
          if job.date.number <= date.number < number and gives_notice(site, now, date, start) {
            not can_start(self, site, now, route, job.minutes, date, start)
          }
        }
      }
    }

    if @earliest_new(site, now, choices, job.minutes, Date { number }, whole_day) is some(slot) {
      return slot
    }
  }

  none
}

// The earliest slot in the window that gives the site's notice.
fn Schedule.earliest_new(
  self,
  site: Site,
  now: Now,
  choices: [Route],
  minutes: Minutes,
  date: Date,
  window: Span,
) -> Slot? {
  start = max(window.start, notice_end(site, now, date))
  if start >= window.end { return none }
  @earliest_in(site, now, choices, minutes, date, Span { start, end: window.end })
}

// The first start that gives the notice, in minutes since that day began. It may be on another day.
fn notice_end(site: Site, now: Now, date: Date) -> Int {
  (now.date.number - date.number) * 1440 + now.minute + site.notice_minutes
}

// If several routes can start at the same minute, the first of them is taken.
fn Schedule.earliest_in(
  self,
  site: Site,
  now: Now,
  choices: [Route],
  minutes: Minutes,
  date: Date,
  window: Span,
) -> Slot? {
  claim if result is some(slot) {
    choices.has(slot.route)
      and slot.date == date
      and window.includes(slot.span)
      and slot.span.minutes() == minutes
      and can_start(self, site, now, slot.route, minutes, date, slot.span.start)
  }

  claim every route in choices {
    every start in window.start..window.end - minutes + 1 {
      if can_start(self, site, now, route, minutes, date, start) {
        result is some(slot) and slot.span.start <= start
      }
    }
  }

  usable = try usable_part(site, now, date, window)
  day = @on(date)
  var best: Slot? = none
  for route in choices {
    span = day.earliest(site, route, usable, minutes) else continue
    if best is some(slot) and slot.span.start <= span.start { continue }
    best = Slot { date, span, route }
  }

  best
}

// The part of the window that's in working hours, and not in the past.
fn usable_part(site: Site, now: Now, date: Date, window: Span) -> Span? {
  if site.closed.has(date.weekday()) or date.number < now.date.number { return none }
  start = max(max(window.start, site.hours.start), if date == now.date { now.minute } else { 0 })
  end = min(window.end, site.hours.end)
  if start < end { Span { start, end } } else { none }
}

// Of the things that are wrong with a refused job, the one that's most basic.
fn reason(site: Site, now: Now, job: Job, choices: [Route]) -> Reason {
  claim if choices == routes.routes(site, job.lift) { is_true_reason(site, now, job, result) }

  if choices.is_empty() {
    return :no_crane(site.cranes.filter_map(crane => {
      :blocked(obstacle) = routes.fit(site, crane, job.lift) else return none
      (crane, obstacle)
    }))
  }

  if job.minutes > site.hours.minutes() { return :longer_than_day }
  if job.minutes > job.window.minutes() { return :window_too_short }
  if site.closed.has(job.date.weekday()) { return :closed }
  latest_start = min(job.window.end, site.hours.end) - job.minutes
  if latest_start < max(job.window.start, site.hours.start) { return :outside_hours }
  if now.is_after(job.date, latest_start) { return :too_late }

  // If the notice leaves room, or the lift's own time needs none, only other lifts can be to blame.
  leaves_room = latest_start >= notice_end(site, now, job.date)
  if leaves_room or exemption(site, now, job, choices) is not none { :busy } else { :too_soon }
}

// The bookings and holds that are wanted, in order of time.
fn Schedule.select(self, is_wanted: fn(Date, Booking) -> Bool) -> List<(Date, Booking)> {
  claim every entry in result {
    @on(entry.0).bookings.has(entry.1) and is_wanted(entry.0, entry.1)
  }

  claim every date, day in @days {
    every booking in day.bookings {
      if is_wanted(date, booking) { result.has((date, booking)) }
    }
  }

  var found = List<(Date, Booking)>()
  for date, day in @days {
    for booking in day.bookings {
      if is_wanted(date, booking) { found.push((date, booking)) }
    }
  }

  found.sorted_by(((date, booking)) => (date.number, booking.span.start))
}

// The bookings and holds from this day on.
pub fn Schedule.from_day(self, first: Date) -> List<(Date, Booking)> {
  @select((date, _) => date.number >= first.number)
}

// The lift's bookings. It has several if it was amended after one had begun.
internal fn Schedule.bookings_of(self, number: Int) -> List<(Date, Booking)> {
  @select((_, booking) => booking.tag.number == number and not booking.is_hold())
}

// The holds whose deadlines have passed.
pub fn Schedule.overdue(self, now: Now) -> List<(Date, Booking)> {
  claim every date: Date {
    every booking: Booking {
      result.has((date, booking)) == (@on(date).bookings.has(booking) and booking.is_overdue(now))
    }
  }

  @select((_, booking) => booking.is_overdue(now))
}

// The bookings that haven't ended, and that a change to the site file has since ruled out.
pub fn Schedule.outdated(self, site: Site, now: Now) -> List<(Date, Booking)> {
  @from_day(now.date).filter(((date, booking)) => {
    if booking.is_hold() or now.is_after(date, booking.span.end - 1) { return false }
    site.closed.has(date.weekday())
      or not site.hours.includes(booking.span)
      or not routes.still_fits(site, booking.lift, booking.route)
  })
}
