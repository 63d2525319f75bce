// What the claims mean by a sound decision.
part of register

// What a requester is told is true of their job, and of the schedule as it then stands.
pub spec fn is_sound(
  schedule: Schedule,
  site: Site,
  now: Now,
  tag: Tag,
  job: Job,
  outcome: Outcome,
) -> Bool {
  match outcome {
    :booked(slot) => schedules.is_workable(site, now, job, slot)
      and schedules.is_in_window(job, slot)
      and schedule.on(slot.date).bookings.has(booking_of(tag, job, slot))
    :refused(why, offer) => schedules.is_window_full(schedule, site, now, job)
      and schedules.is_true_reason(site, now, job, why)
      and schedules.is_earliest_offer(schedule, site, now, job, offer)
  }
}

spec fn booking_of(tag: Tag, job: Job, slot: Slot) -> Booking {
  Booking { tag, lift: job.lift, span: slot.span, route: slot.route }
}
