// What the claims mean by a sound decision, and by superseding a lift.
part of register

// The lift with this number, if there is one.
spec fn numbered(histories: [History], number: Int) -> History? { histories.get(number - 1) }

// No lift changes, apart from the one with this number.
spec fn changes_only(was: [History], histories: [History], number: Int) -> Bool {
  every i, other in was { i == number - 1 or histories.get(i) == other }
}

// All that's promised of a new version of a lift, whether a request or an acceptance made it.
spec fn is_sound_version(
  was: Register,
  register: Register,
  site: Site,
  now: Now,
  own_ids: [Text],
  decision: Decision,
) -> Bool {
  (tag, job, outcome, schedule) = (decision.tag, decision.job, decision.outcome, register.schedule)
  is_sound_before_hold(schedule, site, now, decision)
    and is_never_sudden(was, site, now, decision)
    and schedules.avoids_changed_cranes(schedule, site, outcome)
    and changes_as_told(was.schedule, schedule, decision)
    and is_recorded(was.histories, register.histories, own_ids, decision)
    // Nobody loses a booking to a version of another lift, or once the lift has begun.
    and keeps_others(was.schedule, schedule, now, tag)
    // A new lift gets the first slot of its window.
    and (if outcome is :booked(slot) and tag.number > was.histories.size {
      schedules.is_first_in_window(was.schedule, site, now, job, slot)
    })
    // Whoever asks for just their open offer gets it, if it's still free.
    and (if had_free_offer(was, site, now, tag, job) { outcome is :booked(_) })
    // If the clock was never put back, so does whoever asks for a hold that's still good. And the
    // earlier versions' bookings go, whatever day they're on.
    and (if was.tracks_bookings(now) {
      (if had_good_hold(was.schedule, site, now, tag, job) { outcome is :booked(_) })
        and has_only_latest(schedule, now, decision)
        and register.tracks_bookings_from(now)
    })
}

// The decision is sound, leaving aside the hold that it makes itself, which has the right deadline.
spec fn is_sound_before_hold(schedule: Schedule, site: Site, now: Now, decision: Decision) -> Bool {
  is_held_rightly = match decision.outcome {
    :refused(_, some(slot)) => schedules.is_deadline(site, now, slot, decision.held_until)
    else => decision.held_until is none
  }

  is_held_rightly and any judged: Schedule {
    adds_hold(judged, schedule, decision)
      and is_sound(judged, site, now, decision.tag, decision.job, decision.outcome)
  }
}

// Nobody is offered a slot with less notice than the site asks for. Nor is one booked, unless this
// very lift had it already, as a booking or as its open offer.
spec fn is_never_sudden(was: Register, site: Site, now: Now, decision: Decision) -> Bool {
  match decision.outcome {
    :booked(slot) => minutes_until(now, slot) >= site.notice_minutes
      or (was.offer_of(decision.tag) is some(offer) and is_start_of(slot, offer))
      or any had in was.schedule.on(slot.date).bookings {
        had.tag.number == decision.tag.number
          and had.tag.requester == decision.tag.requester
          and is_start_of(slot, Slot { date: slot.date, span: had.span, route: had.route })
      }
    :refused(_, some(slot)) => minutes_until(now, slot) >= site.notice_minutes
    :refused(_, none) => true
  }
}

spec fn Register.offer_of(self, tag: Tag) -> Slot? { numbered(@histories, tag.number)?.offer?.slot }

// The slot starts with the other one, on the same crane, and doesn't outlast it.
spec fn is_start_of(slot: Slot, other: Slot) -> Bool {
  slot.date == other.date
    and slot.span.start == other.span.start
    and slot.span.end <= other.span.end
    and (slot.route.crane == other.route.crane
      or sites.name_key(slot.route.crane) == sites.name_key(other.route.crane))
}

// The job asks for just the time of its lift's open offer, which is free, hasn't begun and is still
// allowed by the site file. Notice doesn't come into it.
spec fn had_free_offer(was: Register, site: Site, now: Now, tag: Tag, job: Job) -> Bool {
  was.offer_of(tag) is some(slot)
    and slot.date == job.date
    and slot.span == job.window
    and schedules.is_workable(site, now, job, slot)
    and days.is_free(was.schedule.on(slot.date), site, slot.route, slot.span.start, job.minutes)
}

spec fn minutes_until(now: Now, slot: Slot) -> Int {
  (slot.date.number - now.date.number) * 1440 + slot.span.start - now.minute
}

// The schedule gains the decision's hold, if it has one, and nothing else changes.
spec fn adds_hold(was: Schedule, schedule: Schedule, decision: Decision) -> Bool {
  every date: Date {
    every booking: Booking {
      (had, held) = (was.on(date).bookings.has(booking), is_held(booking, date, decision))
      not (had and held) and schedule.on(date).bookings.has(booking) == (had or held)
    }
  }
}

spec fn is_held(booking: Booking, date: Date, decision: Decision) -> Bool {
  decision.held_until is not none
    and decision.outcome is :refused(_, some(slot))
    and date == slot.date
    and booking
      == Booking { ..booking_of(decision.tag, decision.job, slot), held_until: decision.held_until }
}

spec fn is_own_hold(booking: Booking, tag: Tag) -> Bool {
  booking.held_until is not none
    and booking.tag.number == tag.number
    and booking.tag.requester == tag.requester
}

spec fn is_released(booking: Booking, date: Date, superseded: Superseded?) -> Bool {
  superseded is some(earlier) and date == earlier.date and earlier.released.has(booking)
}

// It's a booking of the tag's lift, and hasn't begun.
spec fn is_replaceable(booking: Booking, date: Date, now: Now, tag: Tag) -> Bool {
  booking.tag.number == tag.number
    and booking.tag.requester == tag.requester
    and not now.is_after(date, booking.span.start)
}

// The schedule loses just the bookings that the decision says were released, and gains just the one
// that it confirms or holds. The lift's own earlier hold may go without a word.
pub spec fn changes_as_told(was: Schedule, schedule: Schedule, decision: Decision) -> Bool {
  every date: Date {
    every booking: Booking {
      had = was.on(date).bookings.has(booking)
      released = is_released(booking, date, decision.superseded)
      confirmed = is_confirmed(booking, date, decision.tag, decision.job, decision.outcome)
      due = confirmed or is_held(booking, date, decision) or (had and not released)
      (had or not released)
        and if schedule.on(date).bookings.has(booking) {
          due
        } else {
          not due or (is_own_hold(booking, decision.tag) and not is_held(booking, date, decision))
        }
    }
  }
}

spec fn keeps_others(was: Schedule, schedule: Schedule, now: Now, tag: Tag) -> Bool {
  every date: Date {
    every booking in was.on(date).bookings {
      is_replaceable(booking, date, now, tag)
        or is_own_hold(booking, tag)
        or schedule.on(date).bookings.has(booking)
    }
  }
}

// The lift has no hold, and no booking still to come, unless it's the one that the decision makes.
spec fn has_only_latest(schedule: Schedule, now: Now, decision: Decision) -> Bool {
  every date: Date {
    every booking in schedule.on(date).bookings {
      if is_replaceable(booking, date, now, decision.tag) or is_own_hold(booking, decision.tag) {
        is_confirmed(booking, date, decision.tag, decision.job, decision.outcome)
          or is_held(booking, date, decision)
      }
    }
  }
}

// The lift has no hold, and no booking that hasn't begun.
spec fn has_nothing_to_come(schedule: Schedule, now: Now, tag: Tag) -> Bool {
  every date: Date {
    every booking in schedule.on(date).bookings {
      not is_replaceable(booking, date, now, tag) and not is_own_hold(booking, tag)
    }
  }
}

// Each hold is of its lift's open offer, and each booking that hasn't begun is on the day where its
// lift's history says to look. It can't be a claim on Register, since putting the clock back can
// make it false.
spec fn Register.tracks_bookings(self, now: Now) -> Bool {
  every date: Date {
    every booking in @schedule.on(date).bookings {
      (booking.held_until is none and now.is_after(date, booking.span.start))
        or (numbered(@histories, booking.tag.number) is some(lift) and lift.tracks(booking, date))
    }
  }
}

spec fn History.tracks(self, booking: Booking, date: Date) -> Bool {
  @requester == booking.tag.requester
    and if booking.held_until is none {
      @date == date
    } else {
      @offer?.slot == Slot { date, span: booking.span, route: booking.route }
    }
}

spec fn Register.tracks_bookings_from(self, now: Now) -> Bool {
  every later: Now {
    if not now.is_after(later.date, later.minute) { @tracks_bookings(later) }
  }
}

proof fn version_is_tracked(
  was: Register,
  register: Register,
  now: Now,
  own_ids: [Text],
  decision: Decision,
) {
  require was.tracks_bookings(now)
  require has_only_latest(register.schedule, now, decision)
  require changes_as_told(was.schedule, register.schedule, decision)
  require is_recorded(was.histories, register.histories, own_ids, decision)
  require if decision.outcome is :booked(slot) { slot.date == decision.job.date }
  require if numbered(was.histories, decision.tag.number) is some(lift) {
    lift.requester == decision.tag.requester
  }

  claim register.tracks_bookings_from(now)

  prove register.tracks_bookings(now)
}

spec fn History.is_replied_to(self, envelope: Envelope) -> Bool {
  @requester == envelope.requester and any id in envelope.refers_to { @ids.has(id) }
}

// The decision's lift takes its load and the job's day and terms, whether or not it's booked, and
// adds the message's ids. Its open offer is the decision's, if any. No other lift changes.
spec fn is_recorded(
  was: [History],
  histories: [History],
  own_ids: [Text],
  decision: Decision,
) -> Bool {
  (tag, job, number) = (decision.tag, decision.job, decision.tag.number)
  earlier_ids = numbered(was, number)?.ids else []
  histories.size == max(was.size, number)
    and numbered(histories, number) is some(lift)
    and lift.requester == tag.requester
    and lift.load == tag.load
    and lift.load_key == sites.name_key(tag.load)
    and lift.date == job.date
    and lift.terms == Terms { rigging_kg: job.lift.rigging_kg, minutes: job.minutes }
    and lift.ids == own_ids + earlier_ids
    and is_offer_of(lift.offer, own_ids, decision)
    and changes_only(was, histories, number)
}

spec fn is_offer_of(open: Offer?, own_ids: [Text], decision: Decision) -> Bool {
  :refused(_, some(slot)) = decision.outcome else return open is none
  open is some(offer)
    and offer.slot == slot
    and offer.lift == decision.job.lift
    and offer.ids == own_ids
}
