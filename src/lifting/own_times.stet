// When a new version of a lift keeps the time that the lift had. Two rules are tried, in this
// order, before it's given the first free slot like a new lift.
//
// 1. The old slot, so that a repeat doesn't move a lift. If the window includes all of the booking
//    that the version has released, room is first sought within that booking's time, on any crane.
// 2. The own start, so that the notice doesn't cost a lift its time. If the start of its booking or
//    its offer is too soon for a new slot, the lift may still take it, on that same crane.
//
// So if a shorter version's window has the old start but not the old end, it keeps that start
// inside the notice, and otherwise gets the first free slot, which may be earlier.
part of schedules

// Books a version by rule 1 if it can. `old_slot` is what it has released on the job's day. Rule 2
// is part of every `book`, so it also applies within the old slot.
internal fn Schedule.rebook(
  edit self,
  site: Site,
  now: Now,
  tag: Tag,
  job: Job,
  old_slot: Span?,
) -> Outcome {
  claim is_sound(self, site, now, tag, job, result)
  claim avoids_changed_cranes(self, site, result)
  claim if old_slot is none and result is :booked(slot) {
    is_first_in_window(old self, site, now, job, slot)
  }

  claim every date: Date {
    every booking: Booking {
      @on(date).bookings.has(booking)
        == ((old self).on(date).bookings.has(booking)
          or is_confirmed(booking, date, tag, job, result))
    }
  }

  if old_slot is some(span) and job.window.includes(span) {
    outcome = @book(site, now, tag, Job { ..job, window: span })
    if outcome is :booked(_) { return outcome }
  }

  @book(site, now, tag, job)
}

// Only that crane's crew has been told of it.
pub data Start { minute: Minute, crane: Name }

fn Start.is_on(self, route: Route) -> Bool {
  @crane == route.crane or sites.name_key(@crane) == sites.name_key(route.crane)
}

// The start for rule 2, which has to be found before the lift's booking is released. It's that of
// its open offer, if the job asks for just that time, or of its booking to come, if the job takes
// no longer.
internal fn Schedule.own_start(self, now: Now, tag: Tag, job: Job, offer: Slot?) -> Start? {
  if offer is some(slot) and slot.date == job.date and slot.span == job.window {
    return Start { minute: slot.span.start, crane: slot.route.crane }
  }

  day = try @days.get(job.date)
  had = try day.bookings.first_where(booking => {
    booking.tag.is_lift_of(tag)
      and not booking.is_hold()
      and not now.is_after(job.date, booking.span.start)
      and job.minutes <= booking.span.minutes()
  })

  Start { minute: had.span.start, crane: had.route.crane }
}

// A time that needs no notice, and the routes that may use it.
data Exemption { span: Span, routes: List<Route> }

// What rule 2 allows the job, if its own start suits it and would be too soon for a new slot.
fn exemption(site: Site, now: Now, job: Job, choices: [Route]) -> Exemption? {
  own = try job.own_start
  usable = try usable_part(site, now, job.date, job.window)
  if own.minute < usable.start or job.minutes > usable.end - own.minute { return none }
  if own.minute >= notice_end(site, now, job.date) { return none }
  on_own_crane = choices.filter(route => own.is_on(route))
  if on_own_crane.is_empty() { return none }
  Exemption {
    span: Span { start: own.minute, end: own.minute + job.minutes },
    routes: on_own_crane,
  }
}
