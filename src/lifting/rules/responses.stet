// What the claims mean by replying to an offer, and by closing one.
part of register

// The closest of the lift's messages that the response refers to is the refusal with its open
// offer, or the message that this answered.
spec fn replies_to_offer(lift: History, response: Envelope) -> Bool {
  lift.requester == response.requester
    and lift.offer is some(offer)
    and any closest, id in response.refers_to {
      lift.ids.has(id)
        and offer.ids.has(id)
        and every closer in 0..closest { not lift.ids.has(response.refers_to[closer]) }
    }
}

// What a response is told of its failure is true of the lifts.
spec fn is_unmatched(histories: [History], response: Envelope, why: Unmatched) -> Bool {
  match why {
    :no_lift => every lift in histories { not lift.is_replied_to(response) }
    :no_offer(_) => any lift in histories {
      lift.is_replied_to(response) and not replies_to_offer(lift, response)
    }
  }
}

// The job is the offer's lift, at just the offered time.
spec fn is_as_offered(job: Job, offer: Offer) -> Bool {
  job.lift == offer.lift
    and job.date == offer.slot.date
    and job.window == offer.slot.span
    and job.minutes == offer.slot.span.end - offer.slot.span.start
}

// It's the lift's hold of just the job's window, the site file allows it, and it hasn't begun.
spec fn is_good_hold(
  was: Schedule,
  site: Site,
  now: Now,
  tag: Tag,
  job: Job,
  hold: Booking,
) -> Bool {
  slot = Slot { date: job.date, span: hold.span, route: hold.route }
  was.on(job.date).bookings.has(hold)
    and is_own_hold(hold, tag)
    and hold.span == job.window
    and schedules.is_workable(site, now, job, slot)
    and every other in was.on(job.date).bookings {
      days.is_plain_neighbour(site, other.route, hold.route)
    }
}

spec fn had_good_hold(was: Schedule, site: Site, now: Now, tag: Tag, job: Job) -> Bool {
  any hold in was.on(job.date).bookings { is_good_hold(was, site, now, tag, job, hold) }
}

// Once a good hold has ended, there's room in its window.
proof fn good_hold_leaves_room(
  was: Schedule,
  schedule: Schedule,
  site: Site,
  now: Now,
  tag: Tag,
  job: Job,
) {
  require had_good_hold(was, site, now, tag, job)
  require every hold in was.on(job.date).bookings {
    if is_own_hold(hold, tag) {
      job.own_start is some(own) and own.minute == hold.span.start and own.crane == hold.route.crane
    }
  }

  require every other in schedule.on(job.date).bookings {
    was.on(job.date).bookings.has(other) and not is_own_hold(other, tag)
  }

  claim not schedules.is_window_full(schedule, site, now, job)

  prove every hold in was.on(job.date).bookings {
    if is_good_hold(was, site, now, tag, job, hold) {
      slot = Slot { date: job.date, span: hold.span, route: hold.route }
      schedules.is_feasible(schedule, site, now, job, slot) and schedules.is_in_window(job, slot)
    }
  } by {
    if is_good_hold(was, site, now, tag, job, hold) {
      days.free_once_given_up(was.on(job.date), schedule.on(job.date), site, hold)
    }
  }
}

// The tag's lift is the sender's, and is replied to. It loses its offer, adds the response's ids,
// and hands on what it did. No other lift changes.
spec fn is_closed(was: [History], histories: [History], response: Envelope, tag: Tag) -> Bool {
  histories.size == was.size
    and tag.requester == response.requester
    and numbered(was, tag.number) is some(had)
    and had.is_replied_to(response)
    and numbered(histories, tag.number) is some(lift)
    and lift.offer is none
    and lift.ids == response.own_ids + had.ids
    and (lift.requester, lift.load_key, lift.date) == (had.requester, had.load_key, had.date)
    and (had.terms is none or lift.terms == had.terms)
    and changes_only(was, histories, tag.number)
}

// The schedule gains nothing. It loses the bookings that were released, and at most the lift's hold
// besides.
spec fn only_releases(
  was: Schedule,
  schedule: Schedule,
  tag: Tag,
  superseded: Superseded?,
) -> Bool {
  every date: Date {
    every booking: Booking {
      (had, released) = (was.on(date).bookings.has(booking), is_released(booking, date, superseded))
      if schedule.on(date).bookings.has(booking) {
        had and not released
      } else {
        had == released or (had and is_own_hold(booking, tag))
      }
    }
  }
}

spec fn has_no_hold(schedule: Schedule, tag: Tag) -> Bool {
  every date: Date {
    every booking in schedule.on(date).bookings { not is_own_hold(booking, tag) }
  }
}

// The hold's deadline has passed, and either its slot has begun or nothing here accepts it.
spec fn Register.should_lapse(
  self,
  now: Now,
  acceptances: [Envelope],
  date: Date,
  hold: Booking,
) -> Bool {
  deadline = hold.held_until else return false
  is_accepted = any acceptance in acceptances { @accepted_number(acceptance) == hold.tag.number }
  now.is_after(deadline.date, deadline.minute)
    and (now.is_after(date, hold.span.start) or not is_accepted)
}
