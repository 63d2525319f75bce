// Acts on a one-word reply to one of its sender's lifts, and lets a hold lapse if it gets none.
part of register

// The ids are as in a Request.
pub data Response { requester: Text, own_ids: List<Text> = [], refers_to: List<Text> = [] }

// Why a response changes nothing.
pub type Unmatched = no_lift | no_offer(Position)

// All that a lift has now.
pub data Position {
  load: Text,
  bookings: List<(Date, Booking)>,
  offer: Slot?,
  held_until: Deadline?,
}

pub fn Register.accept(edit self, site: Site, now: Now, response: Response) -> Decision
    fails Unmatched {
  (index, offer) = @find_offer(response)
  slot = offer.slot
  job = Job { lift: offer.lift, minutes: slot.span.minutes(), date: slot.date, window: slot.span }
  @add_version(site, now, @tag_of(index), response.own_ids, job)
}

pub fn Register.decline(edit self, response: Response) -> Tag fails Unmatched {
  (index, _) = @find_offer(response)
  tag = @tag_of(index)
  @close_offer(tag, response)
  tag
}

// `standing` is the lift's bookings that are left, on any day.
pub data Cancellation {
  tag: Tag,
  had_offer: Bool,
  superseded: Superseded,
  standing: List<(Date, Booking)>,
}

// Whether there was nothing to cancel.
pub fn Cancellation.is_empty(self) -> Bool { not @had_offer and @superseded.released.is_empty() }

pub fn Register.cancel(edit self, now: Now, response: Response) -> Cancellation fails Unmatched {
  index = @find_replied_to(response.requester, response.refers_to) else fail Unmatched.no_lift
  (tag, had_offer) = (@tag_of(index), @histories[index].offer is not none)

  // In an older diary, only the bookings that are about to go have the lift's name and terms.
  terms = @recorded_terms(index)
  @histories[index].load = tag.load
  @histories[index].terms = terms
  @close_offer(tag, response)
  superseded = supersede(edit @schedule, now, tag, @histories[index].date)
  Cancellation { tag, had_offer, superseded, standing: @schedule.bookings_of(tag.number) }
}

// Ends each hold whose deadline has passed, unless one of the acceptances can still take it up.
// Returns those that it ended, in order of time. Their offers stay open.
pub fn Register.lapse(edit self, now: Now, acceptances: [Response]) -> List<(Date, Booking)> {
  accepted = Set.of(acceptances.filter_map(acceptance => @accepted_number(acceptance)))
  lapsed = @schedule.overdue(now).filter(((date, hold)) => {
    now.is_after(date, hold.span.start) or not accepted.has(hold.tag.number)
  })

  for (date, hold) in lapsed { @schedule.release(date, [hold]) }
  lapsed
}

// The number of the lift whose open offer this would accept.
fn Register.accepted_number(self, acceptance: Response) -> Int? {
  index = try @find_replied_to(acceptance.requester, acceptance.refers_to)
  _ = try @histories[index].offer_replied_to(acceptance)
  index + 1
}

// The lift that the response replies to, and its open offer if that's what it replies to.
fn Register.find_offer(self, response: Response) -> (Size, Offer) fails Unmatched {
  index = @find_replied_to(response.requester, response.refers_to) else fail Unmatched.no_lift
  offer =
    @histories[index].offer_replied_to(response) else fail Unmatched.no_offer(@position_of(index))
  (index, offer)
}

// The open offer, if it has the closest of the lift's messages that the response refers to.
fn History.offer_replied_to(self, response: Response) -> Offer? {
  offer = try @offer
  ids = Set.of(@ids)
  closest = try response.refers_to.first_where(id => ids.has(id))
  if offer.ids.has(closest) { offer } else { none }
}

fn Register.position_of(self, index: Size) -> Position {
  (tag, offer) = (@tag_of(index), @histories[index].offer?.slot)
  holds = if offer is some(slot) { @schedule.holds_of(tag, slot.date) } else { [] }
  bookings = @schedule.bookings_of(tag.number)
  Position { load: tag.load, bookings, offer, held_until: holds.first()?.held_until }
}

// The response counts among the lift's messages from now on.
fn Register.close_offer(edit self, tag: Tag, response: Response) {
  edit lift = @histories[tag.number - 1]
  end_hold(edit @schedule, tag, lift.offer)
  lift.offer = none
  lift.ids = response.own_ids + lift.ids
}

// An older diary only has a load's name as it was written if the lift was booked under it.
fn Register.tag_of(self, index: Size) -> Tag {
  lift = @histories[index]
  load = lift.load
    else @schedule.bookings_of(index + 1)
      .map(((_, booking)) => booking.tag.load)
      .last_where(name => sites.name_key(name) == lift.load_key)
    else lift.load_key
  Tag { number: index + 1, requester: lift.requester, load }
}
