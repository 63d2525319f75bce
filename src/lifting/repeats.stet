// Recognizes a request that asks again for a booking that its sender has.
part of register

fn Wish.asked(self) -> Asked {
  Asked { window: @window, rigging_kg: @rigging_kg, minutes: @minutes }
}

// Whether the request is the same as the one that got this booking, given that it's for that day.
fn Request.is_source_of(self, booking: Booking) -> Bool {
  (lift, wish) = (booking.lift, @wish)
  booking.tag.requester == @envelope.requester
    and booking.tag.asked == wish.asked()
    and (lift.load_kg, lift.pick_up, lift.set_down) == (wish.load_kg, wish.pick_up, wish.set_down)
    and sites.name_key(booking.tag.load) == sites.name_key(@load)
}

// The lift with a booking that the same request got. It may since have taken another load or day.
fn Register.find_booked_by(self, request: Request, date: Date) -> Int? {
  booking = try @schedule.find_booking(date, booking => request.is_source_of(booking))
  number = booking.tag.number
  if @history(number).requester != request.envelope.requester {
    panic("a booking's lift is its requester's")
  }

  number
}

// The lift's booking that has begun, and is what the job asks for. So is one that the same request
// got, even if a later version has changed the values that it leaves out.
fn find_repeated(schedule: Schedule, now: Now, request: Request, tag: Tag, job: Job) -> Booking? {
  schedule.find_booking(job.date, booking => {
    booking.tag.is_lift_of(tag)
      and now.is_after(job.date, booking.span.start)
      and (request.is_source_of(booking)
        or (booking.lift == job.lift
          and booking.span.minutes() == job.minutes
          and job.window.includes(booking.span)
          and sites.name_key(booking.tag.load) == sites.name_key(tag.load)))
  })
}

// A repeat isn't a version, but it and its answer count among the lift's messages. Its ids go last
// and other messages' go first. No rule reads that order, but it's how diaries have been written.
fn Register.note_repeat(edit self, tag: Tag, envelope: Envelope) {
  @history(tag.number).ids.extend(envelope.own_ids)
}
