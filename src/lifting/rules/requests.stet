// What the claims mean by the lift and the job that a request asks for.
part of register

// The request mixes up two lifts, or its rigging is in doubt. That a lift may hand on enough to
// settle that doubt is only tested.
spec fn Register.is_true_doubt(self, site: Site, now: Now, request: Request, doubt: Doubt) -> Bool {
  match doubt {
    :mixed_up => any lift in @histories { @is_mixed_up(now, request, lift) }
    :skipped_rigging(line) => request.wish.rigging_kg is none
      and request.wish.skipped_rigging == line
      and line.kg > site.rigging_kg
  }
}

// The decision is about the request's own lift and job, and the request is neither in doubt nor a
// repeat.
spec fn is_version_asked_for(
  was: Register,
  site: Site,
  now: Now,
  request: Request,
  decision: Decision,
) -> Bool {
  (tag, job, wish) = (decision.tag, decision.job, request.wish)
  tag.requester == request.envelope.requester
    and tag.load == request.load
    and is_right_lift(was, request, job.date, tag.number)
    and is_filled_in(was.histories, site, now, request, tag.number, job)
    and (if numbered(was.histories, tag.number) is some(lift) {
      not was.is_mixed_up(now, request, lift)
    })
    // Unless it gives its own figure, no rigging that it may have declared goes uncounted.
    and (if wish.rigging_kg is none and wish.skipped_rigging is some(line) {
      max(job.lift.rigging_kg, site.rigging_kg) >= line.kg
    })
    // Its lift has no booking that it repeats.
    and (tag.number > was.histories.size or every booking in was.schedule.on(job.date).bookings {
      not is_already_made(booking, now, tag, job)
    })
    // A booking remembers the request that got it, and that request never adds a second.
    and (if decision.outcome is :booked(slot) { was_got_by(booking_of(tag, job, slot), request) })
    and replaces_what_it_got(was, now, request, decision)
}

spec fn History.has_load_and_day(self, request: Request, date: Date) -> Bool {
  @requester == request.envelope.requester
    and @load_key == sites.name_key(request.load)
    and @date == date
}

// The day that the request is for, if it's a version of this lift.
spec fn day_of(request: Request, now: Now, earlier: History?) -> Date {
  if request.wish.date is some(date) { return date }
  lift = earlier else return now.date
  if lift.is_replied_to(request.envelope) and lift.date.number >= now.date.number {
    lift.date
  } else {
    now.date
  }
}

// The request replies to this lift, and would rename it to another of the requester's that day. If
// it gives no day, one that's still to come counts too.
spec fn Register.is_mixed_up(self, now: Now, request: Request, lift: History) -> Bool {
  lift.is_replied_to(request.envelope)
    and lift.load_key != sites.name_key(request.load)
    and ((any other in @histories { other.has_load_and_day(request, day_of(request, now, lift)) })
      or (request.wish.date is none
        and any number in 1..@histories.size + 1 { @is_load_to_come(now, request, number) }))
}

// The lift with this number has the request's sender and load, and a booking that hasn't begun.
spec fn Register.is_load_to_come(self, now: Now, request: Request, number: Int) -> Bool {
  lift = numbered(@histories, number) else return false
  lift.has_load_and_day(request, lift.date) and any booking in @schedule.on(lift.date).bookings {
    booking.tag.number == number
      and not booking.is_hold()
      and not now.is_after(lift.date, booking.span.start)
  }
}

// Whether the request is a version of the lift with this number, or is rightly a new one.
// A reply counts for most, then a booking that the same request got, and then a load and a day.
spec fn is_right_lift(was: Register, request: Request, date: Date, number: Int) -> Bool {
  (histories, bookings) = (was.histories, was.schedule.on(date).bookings)
  if any lift in histories { lift.is_replied_to(request.envelope) } {
    numbered(histories, number) is some(lift) and lift.is_replied_to(request.envelope)
  } else if any booking in bookings { was_got_by(booking, request) } {
    any booking in bookings {
      was_got_by(booking, request) and booking.tag.number == number
    }
  } else if any lift in histories { lift.has_load_and_day(request, date) } {
    numbered(histories, number) is some(lift) and lift.has_load_and_day(request, date)
  } else {
    number == histories.size + 1
  }
}

// The job has all that the request gave. The rest is from the lift with this number, or is the
// usual for a new one. This doesn't say what rigging and duration an older diary's lift hands on.
spec fn is_filled_in(
  histories: [History],
  site: Site,
  now: Now,
  request: Request,
  number: Int,
  job: Job,
) -> Bool {
  (wish, earlier) = (request.wish, numbered(histories, number))
  kept: Terms? = if earlier is some(lift) {
    lift.terms
  } else {
    Terms { rigging_kg: 0, minutes: site.lift_minutes }
  }

  job.lift.load_kg == wish.load_kg
    and job.lift.pick_up == wish.pick_up
    and job.lift.set_down == wish.set_down
    and job.window == wish.window
    and job.date == day_of(request, now, earlier)
    and (if (wish.rigging_kg else kept?.rigging_kg) is some(kg) { job.lift.rigging_kg == kg })
    and (if (wish.minutes else kept?.minutes) is some(minutes) { job.minutes == minutes })
}
