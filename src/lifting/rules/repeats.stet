// What the claims mean by a repeat.
part of register

// It's a booking, and the request that got it said all that this one does, apart from the day.
spec fn was_got_by(booking: Booking, request: Request) -> Bool {
  wish = request.wish
  booking.held_until is none
    and booking.tag.requester == request.envelope.requester
    and sites.name_key(booking.tag.load) == sites.name_key(request.load)
    and booking.lift.load_kg == wish.load_kg
    and booking.lift.pick_up == wish.pick_up
    and booking.lift.set_down == wish.set_down
    and booking.tag.asked is some(asked)
    and asked.window == wish.window
    and asked.rigging_kg == wish.rigging_kg
    and asked.minutes == wish.minutes
}

// Of the bookings on the job's day, this is one of the tag's lift that has begun, lies in the job's
// window, and has its load, weight, rigging, ends and duration.
spec fn is_already_made(booking: Booking, now: Now, tag: Tag, job: Job) -> Bool {
  booking.held_until is none
    and booking.tag.number == tag.number
    and booking.tag.requester == tag.requester
    and now.is_after(job.date, booking.span.start)
    and job.window.start <= booking.span.start
    and booking.span.end <= job.window.end
    and sites.name_key(booking.tag.load) == sites.name_key(tag.load)
    and booking.lift == job.lift
    and booking.span.end - booking.span.start == job.minutes
}

// The booking is of the request's lift and day, and has begun. Either the same request got it, or
// it's what this one asks for once that's filled in.
spec fn is_repeat(
  was: Register,
  site: Site,
  now: Now,
  request: Request,
  date: Date,
  booking: Booking,
) -> Bool {
  number = booking.tag.number
  job = Job {
    lift: booking.lift,
    minutes: booking.span.minutes(),
    date,
    window: request.wish.window,
  }

  tag = Tag { number, requester: request.envelope.requester, load: request.load }

  was.schedule.on(date).bookings.has(booking)
    and now.is_after(date, booking.span.start)
    and is_right_lift(was, request, date, number)
    and numbered(was.histories, number) is some(lift)
    and not was.is_mixed_up(now, request, lift)
    and date == day_of(request, now, lift)
    and (was_got_by(booking, request)
      or (is_filled_in(was.histories, site, now, request, number, job)
        and is_already_made(booking, now, tag, job)))
}

// The lift with this number gains these ids, and nothing else changes.
spec fn only_notes_repeat(
  was: Register,
  register: Register,
  now: Now,
  number: Int,
  own_ids: [Text],
) -> Bool {
  identical(register.schedule, was.schedule)
    and register.histories.size == was.histories.size
    and numbered(was.histories, number) is some(had)
    and numbered(register.histories, number) is some(lift)
    and lift.ids == had.ids + own_ids
    and lift == History { ..had, ids: lift.ids }
    and changes_only(was.histories, register.histories, number)
    and (if was.tracks_bookings(now) { register.tracks_bookings_from(now) })
}

// If the same request has got a booking that day, this version takes the place of such a booking,
// which hasn't begun. That leaves out a reply to another lift, which is a request for that one.
spec fn replaces_what_it_got(
  was: Register,
  now: Now,
  request: Request,
  decision: Decision,
) -> Bool {
  (date, tag) = (decision.job.date, decision.tag)
  is_reply = any lift in was.histories { lift.is_replied_to(request.envelope) }
  every booking in was.schedule.on(date).bookings {
    if was_got_by(booking, request) and (booking.tag.number == tag.number or not is_reply) {
      any had in was.schedule.on(date).bookings {
        was_got_by(had, request) and is_replaceable(had, date, now, tag)
      }
    }
  }
}
