// Puts a new version of a lift in the place of the last, whether a request or an acceptance made
// it.
part of register

// Judges the job as the latest version of the tag's lift, which may be the next new one.
fn Register.add_version(
  edit self,
  site: Site,
  now: Now,
  tag: Tag,
  own_ids: [Text],
  asked: Job,
) -> Decision {
  proved require 1 <= tag.number <= @histories.size + 1
  proved require if numbered(@histories, tag.number) is some(lift) {
    lift.requester == tag.requester
  }

  claim result.tag == tag and result.job == Job { ..asked, own_start: result.job.own_start }
  claim is_sound_version(old self, self, site, now, own_ids, result)

  is_amendment = tag.number < @next_number()
  own_start = if is_amendment {
    @schedule.own_start(now, tag, asked, @history(tag.number).offer?.slot)
  } else {
    none
  }

  job = Job { ..asked, own_start }
  var history = History {
    requester: tag.requester,
    load: tag.load,
    load_key: sites.name_key(tag.load),
    date: job.date,
    ids: own_ids,
    terms: Terms { rigging_kg: job.lift.rigging_kg, minutes: job.minutes },
    offer: none,
  }

  spec was = self
  var superseded: Superseded? = none
  if is_amendment {
    end_hold(edit @schedule, tag, @history(tag.number).offer)
    superseded = supersede(edit @schedule, now, tag, @history(tag.number).date)
    history.ids.extend(@history(tag.number).ids)
  }

  prove if was.tracks_bookings(now) { has_nothing_to_come(@schedule, now, tag) }
  outcome = @schedule.rebook(site, now, tag, job, superseded?.slot_on(job.date))
  prove if was.tracks_bookings(now) and had_good_hold(was.schedule, site, now, tag, job) {
    outcome is :booked(_)
  } by {
    if outcome is :refused(_, _) {
      good_hold_leaves_room(was.schedule, @schedule, site, now, tag, job)
    }
  }

  prove if had_free_offer(was, site, now, tag, asked) { outcome is :booked(_) } by {
    if outcome is :refused(_, _) and was.offer_of(tag) is some(slot) {
      prove schedules.is_feasible(@schedule, site, now, job, slot)
      prove schedules.is_in_window(job, slot)
    }
  }

  if outcome is :refused(_, some(slot)) {
    history.offer = Offer { lift: job.lift, slot, ids: own_ids }
  }

  @record(tag.number, history)
  var decision = Decision { tag, job, superseded, outcome, held_until: none }
  prove is_recorded(was.histories, @histories, own_ids, decision)
  hold_offer(edit @schedule, site, now, edit decision)
  prove if was.tracks_bookings(now) { has_only_latest(@schedule, now, decision) }
  prove changes_as_told(was.schedule, @schedule, decision)
  prove if was.tracks_bookings(now) { @tracks_bookings_from(now) } by {
    version_is_tracked(was, self, now, own_ids, decision)
  }

  decision
}

fn hold_offer(edit schedule: Schedule, site: Site, now: Now, edit decision: Decision) {
  proved require decision.held_until is none
  proved require is_sound(schedule, site, now, decision.tag, decision.job, decision.outcome)
  proved require schedules.avoids_changed_cranes(schedule, site, decision.outcome)
  claim decision == Decision { ..old decision, held_until: decision.held_until }
  claim adds_hold(old schedule, schedule, decision)
  claim is_sound_before_hold(schedule, site, now, decision)
  claim schedules.avoids_changed_cranes(schedule, site, decision.outcome)

  spec judged = schedule
  if decision.outcome is :refused(_, some(slot)) {
    decision.held_until = schedule.hold(site, now, decision.tag, decision.job.lift, slot)
  }

  prove adds_hold(judged, schedule, decision)
}

// A hold is on the day that was offered, which may not be the lift's.
fn end_hold(edit schedule: Schedule, tag: Tag, offer: Offer?) {
  claim every day: Date {
    every booking: Booking {
      schedule.on(day).bookings.has(booking)
        == ((old schedule).on(day).bookings.has(booking)
          and not (is_own_hold(booking, tag) and offer?.slot.date == day))
    }
  }

  date = offer?.slot.date else return
  schedule.release(date, schedule.holds_of(tag, date))
}

fn supersede(edit schedule: Schedule, now: Now, tag: Tag, date: Date) -> Superseded {
  claim result.date == date
  claim every booking: Booking {
    result.released.has(booking)
      == ((old schedule).on(date).bookings.has(booking) and is_replaceable(booking, date, now, tag))
  }

  claim every day: Date {
    every booking: Booking {
      schedule.on(day).bookings.has(booking)
        == ((old schedule).on(day).bookings.has(booking) and not is_released(booking, day, result))
    }
  }

  theirs = schedule.on(date).bookings.filter(booking => booking.tag.is_lift_of(tag))
  begun = theirs.filter(booking => now.is_after(date, booking.span.start))
  released = theirs.filter(booking => not now.is_after(date, booking.span.start))
  schedule.release(date, released)
  Superseded { date, released, begun }
}

// The time that was released, if it was on that day.
fn Superseded.slot_on(self, date: Date) -> Span? {
  if @date == date { @released.first()?.span } else { none }
}
