// What the claims mean by a sound decision, and by superseding a lift.
part of register

// What a requester is told is true of their job, and of the schedule as it then stands.
spec fn is_sound(
  schedule: Schedule,
  site: Site,
  now: Now,
  tag: Tag,
  job: Job,
  outcome: Outcome,
) -> Bool {
  match outcome {
    :booked(slot) => schedules.is_workable(site, now, job, slot)
      and schedules.is_in_window(job, slot)
      and schedule.on(slot.date).bookings.has(booking_of(tag, job, slot))
    :refused(why, offer) => schedules.is_window_full(schedule, site, now, job)
      and schedules.is_true_reason(site, now, job, why)
      and schedules.is_earliest_offer(schedule, site, now, job, offer)
  }
}

spec fn booking_of(tag: Tag, job: Job, slot: Slot) -> Booking {
  Booking { tag, lift: job.lift, span: slot.span, route: slot.route }
}

spec fn is_confirmed(booking: Booking, date: Date, tag: Tag, job: Job, outcome: Outcome) -> Bool {
  outcome is :booked(slot) and date == slot.date and booking == booking_of(tag, job, slot)
}

spec fn is_released(booking: Booking, date: Date, superseded: Superseded?) -> Bool {
  superseded is some(earlier) and date == earlier.date and earlier.released.has(booking)
}

// It's a booking of the tag's lift, and hasn't begun.
spec fn is_replaceable(booking: Booking, date: Date, now: Now, tag: Tag) -> Bool {
  booking.tag.number == tag.number
    and booking.tag.requester == tag.requester
    and not now.is_after(date, booking.span.start)
}

// The schedule loses just the bookings that the decision says were released, and gains just the one
// that it confirms.
pub spec fn changes_as_told(was: Schedule, schedule: Schedule, decision: Decision) -> Bool {
  every date: Date {
    every booking: Booking {
      had = was.on(date).bookings.has(booking)
      released = is_released(booking, date, decision.superseded)
      confirmed = is_confirmed(booking, date, decision.tag, decision.job, decision.outcome)
      (had or not released)
        and schedule.on(date).bookings.has(booking) == (confirmed or (had and not released))
    }
  }
}

spec fn keeps_others(was: Schedule, schedule: Schedule, now: Now, tag: Tag) -> Bool {
  every date: Date {
    every booking in was.on(date).bookings {
      is_replaceable(booking, date, now, tag) or schedule.on(date).bookings.has(booking)
    }
  }
}

// The lift has no booking still to come, unless it's the one that the decision confirms.
spec fn has_only_latest(schedule: Schedule, now: Now, decision: Decision) -> Bool {
  every date: Date {
    every booking in schedule.on(date).bookings {
      if is_replaceable(booking, date, now, decision.tag) {
        is_confirmed(booking, date, decision.tag, decision.job, decision.outcome)
      }
    }
  }
}

// Each booking that hasn't begun is on the day where its lift's history says to look. It can't be a
// claim on Register, since putting the clock back can make it false.
spec fn Register.tracks_bookings(self, now: Now) -> Bool {
  every date: Date {
    every booking in @schedule.on(date).bookings {
      now.is_after(date, booking.span.start)
        or (@histories.get(booking.tag.number - 1) is some(lift)
          and lift.requester == booking.tag.requester
          and lift.date == date)
    }
  }
}

spec fn History.has_message(self, requester: Text, ids: [Text]) -> Bool {
  @requester == requester and any id in ids { @ids.has(id) }
}

spec fn History.is_replied_to(self, request: Request) -> Bool {
  @has_message(request.requester, request.refers_to)
}

spec fn History.has_load_and_day(self, request: Request, date: Date) -> Bool {
  @requester == request.requester and @load_key == sites.name_key(request.load) and @date == date
}

// The day that the request is for, if it's a version of this lift.
spec fn day_of(request: Request, now: Now, earlier: History?) -> Date {
  if request.wish.date is some(date) { return date }
  lift = earlier else return now.date
  if lift.is_replied_to(request) and lift.date.number >= now.date.number {
    lift.date
  } else {
    now.date
  }
}

// The request replies to this lift, and would rename it to another of the requester's that day. If
// it gives no day, one that's still to come counts too.
spec fn Register.is_mixed_up(self, now: Now, request: Request, lift: History) -> Bool {
  lift.is_replied_to(request)
    and lift.load_key != sites.name_key(request.load)
    and any i, other in @histories {
      other.has_load_and_day(request, day_of(request, now, lift))
        or (request.wish.date is none and @is_load_to_come(now, request, other, i + 1))
    }
}

// The lift with this number has the request's sender and load, and a booking that hasn't begun.
spec fn Register.is_load_to_come(
  self,
  now: Now,
  request: Request,
  lift: History,
  number: Int,
) -> Bool {
  lift.has_load_and_day(request, lift.date) and any booking in @schedule.on(lift.date).bookings {
    booking.tag.number == number
      and not booking.is_hold()
      and not now.is_after(lift.date, booking.span.start)
  }
}

// Whether the request is a version of the lift at this index, or is rightly a new one at the end.
// A reply counts for more than a load and a day.
spec fn is_right_lift(histories: [History], request: Request, date: Date, index: Int) -> Bool {
  if any lift in histories { lift.is_replied_to(request) } {
    histories.get(index) is some(lift) and lift.is_replied_to(request)
  } else if any lift in histories { lift.has_load_and_day(request, date) } {
    histories.get(index) is some(lift) and lift.has_load_and_day(request, date)
  } else {
    index == histories.size
  }
}

// The job has all that the request gave. The rest is from the lift at this index, or is the usual
// for a new one. This doesn't say what rigging and duration a lift from an older diary hands on.
spec fn is_filled_in(
  histories: [History],
  site: Site,
  now: Now,
  request: Request,
  index: Int,
  job: Job,
) -> Bool {
  (wish, earlier) = (request.wish, histories.get(index))
  kept: Terms? = if earlier is some(lift) {
    lift.terms
  } else {
    Terms { rigging_kg: 0, minutes: site.lift_minutes }
  }

  job.lift.load_kg == wish.load_kg
    and job.lift.pick_up == wish.pick_up
    and job.lift.set_down == wish.set_down
    and job.window == wish.window
    and job.date == day_of(request, now, earlier)
    and (if (wish.rigging_kg else kept?.rigging_kg) is some(kg) { job.lift.rigging_kg == kg })
    and (if (wish.minutes else kept?.minutes) is some(minutes) { job.minutes == minutes })
}

// The lift at this index takes the request's load and the job's day and terms, whether or not it's
// booked, and adds the request's ids. No other changes.
spec fn is_recorded(
  was: [History],
  histories: [History],
  request: Request,
  job: Job,
  index: Int,
) -> Bool {
  earlier_ids = was.get(index)?.ids else []
  histories.size == max(was.size, index + 1)
    and histories.get(index) is some(lift)
    and lift.has_load_and_day(request, job.date)
    and lift.terms == Terms { rigging_kg: job.lift.rigging_kg, minutes: job.minutes }
    and lift.ids == request.own_ids + earlier_ids
    and every i, other in was { i == index or histories.get(i) == other }
}
