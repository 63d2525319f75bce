// Acts on a one-word reply to one of its sender's lifts.
part of register

// The ids are as in a Request.
pub data Response { requester: Text, own_ids: List<Text> = [], refers_to: List<Text> = [] }

// Why a response changes nothing.
pub type Unmatched = no_lift

// `standing` is the lift's bookings that are left, on any day.
pub data Cancellation { tag: Tag, superseded: Superseded, standing: List<(Date, Booking)> }

// Whether there was nothing to cancel.
pub fn Cancellation.is_empty(self) -> Bool { @superseded.released.is_empty() }

pub fn Register.cancel(edit self, now: Now, response: Response) -> Cancellation fails Unmatched {
  index = @find_replied_to(response.requester, response.refers_to) else fail Unmatched.no_lift
  tag = @tag_of(index)

  // In an older diary, only the bookings that are about to go have the lift's name and terms.
  history = History {
    ..@histories[index],
    load: tag.load,
    terms: @recorded_terms(index),
    ids: response.own_ids + @histories[index].ids,
  }

  superseded = supersede(edit @schedule, now, tag, history.date)
  @histories[index] = history
  Cancellation { tag, superseded, standing: @schedule.bookings_of(tag.number) }
}

// An older diary only has a load's name as it was written if the lift was booked under it.
fn Register.tag_of(self, index: Size) -> Tag {
  lift = @histories[index]
  load = lift.load
    else @schedule.bookings_of(index + 1)
      .map(((_, booking)) => booking.tag.load)
      .last_where(name => sites.name_key(name) == lift.load_key)
    else lift.load_key
  Tag { number: index + 1, requester: lift.requester, load }
}
