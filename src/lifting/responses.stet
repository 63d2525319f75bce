// Acts on a one-word reply to one of its sender's lifts, and lets a hold lapse if it gets none.
part of register

// Why a response changes nothing.
pub type Unmatched = no_lift | no_offer(Position)

// All that a lift has now.
pub data Position {
  load: Text,
  bookings: List<(Date, Booking)>,
  offer: Slot?,
  held_until: Deadline?,
}

pub fn Register.accept(edit self, site: Site, now: Now, response: Envelope) -> Decision
    fails Unmatched {
  claim if fails why {
    identical(self, old self) and is_unmatched(@histories, response, why)
  }

  // Only its requester can accept an offer, and the lift is then judged for just that time.
  claim if succeeds {
    result.tag.requester == response.requester
      and numbered(old @histories, result.tag.number) is some(lift)
      and replies_to_offer(lift, response)
      and lift.offer is some(offer)
      and is_as_offered(result.job, offer)
      and if result.outcome is :booked(slot) {
        slot.date == offer.slot.date and slot.span == offer.slot.span
      } else {
        true
      }
  }

  // It's the lift whose hold `lapse` would have kept for this response.
  claim if succeeds {
    (old self).accepted_number(response) == result.tag.number
  } else {
    @accepted_number(response) is none
  }

  // It's a version like any other, so it gets its time if that's held or still free.
  claim if succeeds {
    is_sound_version(old self, self, site, now, response.own_ids, result)
  }

  (number, offer) = @find_offer(response)
  slot = offer.slot
  job = Job { lift: offer.lift, minutes: slot.span.minutes(), date: slot.date, window: slot.span }
  @add_version(site, now, @tag_of(number), response.own_ids, job)
}

pub fn Register.decline(edit self, response: Envelope) -> Tag fails Unmatched {
  claim if fails why {
    identical(self, old self) and is_unmatched(@histories, response, why)
  }

  claim if succeeds {
    numbered(old @histories, result.number) is some(lift) and replies_to_offer(lift, response)
  }

  claim if succeeds { is_closed(old @histories, @histories, response, result) }
  claim if succeeds { only_releases(old @schedule, @schedule, result, none) }
  claim every now: Now {
    if succeeds and (old self).tracks_bookings(now) {
      has_no_hold(@schedule, result) and @tracks_bookings(now)
    }
  }

  (number, _) = @find_offer(response)
  tag = @tag_of(number)
  @close_offer(tag, response)
  tag
}

// `standing` is the lift's bookings that are left, on any day.
pub data Cancellation {
  tag: Tag,
  had_offer: Bool,
  superseded: Superseded,
  standing: List<(Date, Booking)>,
}

// Whether there was nothing to cancel.
pub fn Cancellation.is_empty(self) -> Bool { not @had_offer and @superseded.released.is_empty() }

pub fn Register.cancel(edit self, now: Now, response: Envelope) -> Cancellation fails Unmatched {
  claim if fails {
    identical(self, old self) and is_unmatched(@histories, response, :no_lift)
  }

  claim if succeeds { is_closed(old @histories, @histories, response, result.tag) }
  claim if succeeds {
    only_releases(old @schedule, @schedule, result.tag, result.superseded)
  }

  // Nobody loses another lift's booking, or one that has begun.
  claim if succeeds { keeps_others(old @schedule, @schedule, now, result.tag) }
  claim if succeeds and (old self).tracks_bookings(now) {
    has_nothing_to_come(@schedule, now, result.tag) and @tracks_bookings_from(now)
  }

  number = @find_replied_to(response) else fail Unmatched.no_lift
  (tag, had_offer) = (@tag_of(number), @history(number).offer is not none)

  // In an older diary, only the bookings that are about to go have the lift's name and terms.
  terms = @recorded_terms(number)
  @history(number).load = tag.load
  @history(number).terms = terms
  @close_offer(tag, response)
  superseded = supersede(edit @schedule, now, tag, @history(number).date)
  Cancellation { tag, had_offer, superseded, standing: @schedule.bookings_of(tag.number) }
}

// Ends each hold whose deadline has passed, unless one of the acceptances can still take it up.
// Returns those that it ended, in order of time. Their offers stay open.
pub fn Register.lapse(edit self, now: Now, acceptances: [Envelope]) -> List<(Date, Booking)> {
  claim @histories == old @histories
  claim every date: Date {
    every booking: Booking {
      had = (old @schedule).on(date).bookings.has(booking)
      lapses = (old self).should_lapse(now, acceptances, date, booking)
      result.has((date, booking)) == (had and lapses)
        and @schedule.on(date).bookings.has(booking) == (had and not lapses)
    }
  }

  claim every later: Now {
    if (old self).tracks_bookings(later) { @tracks_bookings(later) }
  }

  accepted = Set.of(acceptances.filter_map(acceptance => @accepted_number(acceptance)))
  lapsed = @schedule.overdue(now).filter(((date, hold)) => {
    now.is_after(date, hold.span.start) or not accepted.has(hold.tag.number)
  })

  release_each(edit @schedule, lapsed)
  lapsed
}

fn release_each(edit schedule: Schedule, holds: [(Date, Booking)]) {
  claim every date: Date {
    every booking: Booking {
      schedule.on(date).bookings.has(booking)
        == ((old schedule).on(date).bookings.has(booking) and not holds.has((date, booking)))
    }
  }

  for done, (day, hold) in holds {
    invariant every date: Date {
      every booking: Booking {
        schedule.on(date).bookings.has(booking)
          == ((old schedule).on(date).bookings.has(booking)
            and not holds[..done].has((date, booking)))
      }
    }

    schedule.release(day, [hold])
  }
}

// The number of the lift whose open offer this would accept.
fn Register.accepted_number(self, acceptance: Envelope) -> Int? {
  number = try @find_replied_to(acceptance)
  _ = try @history(number).offer_replied_to(acceptance)
  number
}

// The lift that the response replies to, and its open offer if that's what it replies to.
fn Register.find_offer(self, response: Envelope) -> (Int, Offer) fails Unmatched {
  number = @find_replied_to(response) else fail Unmatched.no_lift
  offer =
    @history(number).offer_replied_to(response) else fail Unmatched.no_offer(@position_of(number))
  (number, offer)
}

// The open offer, if it has the closest of the lift's messages that the response refers to.
fn History.offer_replied_to(self, response: Envelope) -> Offer? {
  claim if result is not none { result == @offer }
  claim if @requester == response.requester {
    (result is not none) == replies_to_offer(self, response)
  }

  offer = try @offer
  ids = Set.of(@ids)
  closest = try response.refers_to.first_where(id => ids.has(id))
  if offer.ids.has(closest) { offer } else { none }
}

fn Register.position_of(self, number: Int) -> Position {
  (tag, offer) = (@tag_of(number), @history(number).offer?.slot)
  holds = if offer is some(slot) { @schedule.holds_of(tag, slot.date) } else { [] }
  bookings = @schedule.bookings_of(tag.number)
  Position { load: tag.load, bookings, offer, held_until: holds.first()?.held_until }
}

// The response counts among the lift's messages from now on.
fn Register.close_offer(edit self, tag: Tag, response: Envelope) {
  edit lift = @history(tag.number)
  end_hold(edit @schedule, tag, lift.offer)
  lift.offer = none
  lift.ids = response.own_ids + lift.ids
}

// An older diary only has a load's name as it was written if the lift was booked under it.
fn Register.tag_of(self, number: Int) -> Tag {
  lift = @history(number)
  load = lift.load
    else @schedule.bookings_of(number)
      .map(((_, booking)) => booking.tag.load)
      .last_where(name => sites.name_key(name) == lift.load_key)
    else lift.load_key
  Tag { number, requester: lift.requester, load }
}
