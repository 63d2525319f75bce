// What the claims mean by a slot that works, and by a fair refusal.
part of schedules

// Whether a lift that takes this long would be in working hours and not in the past.
pub spec fn is_working_time(site: Site, now: Now, date: Date, start: Int, minutes: Int) -> Bool {
  not site.closed.has(date.weekday())
    and site.hours.start <= start
    and start + minutes <= site.hours.end
    and (date.number > now.date.number or (date == now.date and start >= now.minute))
}

// Whether a lift that starts then has all the notice that the site asks for.
pub spec fn gives_notice(site: Site, now: Now, date: Date, start: Int) -> Bool {
  date.number * 1440 + start >= now.date.number * 1440 + now.minute + site.notice_minutes
}

// Whether a lift that takes this long could be made on this route, starting then.
spec fn can_start(
  schedule: Schedule,
  site: Site,
  now: Now,
  route: Route,
  minutes: Int,
  date: Date,
  start: Int,
) -> Bool {
  is_working_time(site, now, date, start, minutes)
    and days.is_free(schedule.on(date), site, route, start, minutes)
}

// The slot would do for the lift, if no other lifts were booked and it needed no notice.
pub spec fn is_workable(site: Site, now: Now, job: Job, slot: Slot) -> Bool {
  routes.is_allowed_route(site, job.lift, slot.route)
    and slot.span.end == slot.span.start + job.minutes
    and is_working_time(site, now, slot.date, slot.span.start, job.minutes)
}

// The slot gives the notice, or isn't new to its crane.
pub spec fn has_due_notice(site: Site, now: Now, job: Job, slot: Slot) -> Bool {
  gives_notice(site, now, slot.date, slot.span.start)
    or (job.own_start is some(own)
      and slot.date == job.date
      and slot.span.start == own.minute
      and own.is_on(slot.route))
}

pub spec fn is_feasible(schedule: Schedule, site: Site, now: Now, job: Job, slot: Slot) -> Bool {
  is_workable(site, now, job, slot)
    and has_due_notice(site, now, job, slot)
    and days.is_free(schedule.on(slot.date), site, slot.route, slot.span.start, job.minutes)
}

// The slot that's booked or offered keeps clear of each changed crane that has a lift meanwhile.
pub spec fn avoids_changed_cranes(schedule: Schedule, site: Site, outcome: Outcome) -> Bool {
  match outcome {
    :booked(slot) | :refused(_, some(slot)) => every other in schedule.on(slot.date).bookings {
      if other.span.meets(slot.span)
          and other.route != slot.route
          and routes.changed_crane(site, other.route) is some(crane) {
        every spot: Spot {
          not (slot.route.arc.covers(spot) and plane.is_in_circle(spot, crane.mast, crane.jib))
        }
      }
    }
    :refused(_, none) => true
  }
}

pub spec fn is_in_window(job: Job, slot: Slot) -> Bool {
  slot.date == job.date and job.window.start <= slot.span.start and slot.span.end <= job.window.end
}

pub spec fn is_first_in_window(
  schedule: Schedule,
  site: Site,
  now: Now,
  job: Job,
  slot: Slot,
) -> Bool {
  is_feasible(schedule, site, now, job, slot) and is_in_window(job, slot) and every other: Slot {
    if is_feasible(schedule, site, now, job, other) and is_in_window(job, other) {
      slot.span.start <= other.span.start
    }
  }
}

// No crane could make the lift at any minute of its window.
pub spec fn is_window_full(schedule: Schedule, site: Site, now: Now, job: Job) -> Bool {
  every slot: Slot {
    not (is_feasible(schedule, site, now, job, slot) and is_in_window(job, slot))
  }
}

// The offer is feasible and gives the notice, and nothing earlier does both, from the start of the
// day that was asked for. With no offer, nothing from then on does.
pub spec fn is_earliest_offer(
  schedule: Schedule,
  site: Site,
  now: Now,
  job: Job,
  offer: Slot?,
) -> Bool {
  if offer is some(slot) and not could_offer(schedule, site, now, job, slot) { return false }
  every other: Slot {
    if could_offer(schedule, site, now, job, other) {
      offer is some(slot) and not starts_before(other, slot)
    }
  }
}

spec fn could_offer(schedule: Schedule, site: Site, now: Now, job: Job, slot: Slot) -> Bool {
  is_feasible(schedule, site, now, job, slot)
    and gives_notice(site, now, slot.date, slot.span.start)
    and slot.date.number >= job.date.number
}

spec fn starts_before(a: Slot, b: Slot) -> Bool {
  a.date.number < b.date.number or (a.date == b.date and a.span.start < b.span.start)
}

pub spec fn is_true_reason(site: Site, now: Now, job: Job, why: Reason) -> Bool {
  // The first and last starts that keep the lift in both its window and the working hours.
  first = max(job.window.start, site.hours.start)
  last = min(job.window.end, site.hours.end) - job.minutes
  can_keep_start = job.own_start is some(own)
    and first <= own.minute <= last
    and is_working_time(site, now, job.date, own.minute, job.minutes)
    and any route: Route {
      routes.is_allowed_route(site, job.lift, route) and own.is_on(route)
    }

  match why {
    :no_crane(obstacles) => (every crane in site.cranes {
      any blamed in obstacles { blamed.0 == crane }
    }) and every blamed in obstacles { routes.is_real_obstacle(site, blamed.0, job.lift, blamed.1) }
    :longer_than_day => site.hours.start + job.minutes > site.hours.end
    :window_too_short => job.window.start + job.minutes > job.window.end
    :closed => site.closed.has(job.date.weekday())
    :outside_hours => last < first
    :too_late => job.date.number < now.date.number or (job.date == now.date and last < now.minute)

    // Nothing but the notice or other lifts is in the way. It's too soon just if the notice alone
    // leaves no room.
    :too_soon | :busy => first <= last
      and is_working_time(site, now, job.date, last, job.minutes)
      and (any route: Route { routes.is_allowed_route(site, job.lift, route) })
      and (why is :busy) == (gives_notice(site, now, job.date, last) or can_keep_start)
  }
}

// An offer is held just if the site says so, for that long or until its slot starts.
pub spec fn is_deadline(site: Site, now: Now, slot: Slot, held_until: Deadline?) -> Bool {
  deadline = held_until else return site.hold_minutes == 0
  site.hold_minutes > 0
    and deadline.minute < 1440
    and deadline.date.number * 1440 + deadline.minute == min(
      now.date.number * 1440 + now.minute + site.hold_minutes,
      slot.date.number * 1440 + slot.span.start,
    )
}

// What a requester is told is true of their job, and of the schedule as it then stands.
pub spec fn is_sound(
  schedule: Schedule,
  site: Site,
  now: Now,
  tag: Tag,
  job: Job,
  outcome: Outcome,
) -> Bool {
  match outcome {
    :booked(slot) => is_workable(site, now, job, slot)
      and is_in_window(job, slot)
      and has_due_notice(site, now, job, slot)
      and schedule.on(slot.date).bookings.has(booking_of(tag, job, slot))
    :refused(why, offer) => is_window_full(schedule, site, now, job)
      and is_true_reason(site, now, job, why)
      and is_earliest_offer(schedule, site, now, job, offer)
  }
}

pub spec fn booking_of(tag: Tag, job: Job, slot: Slot) -> Booking {
  Booking { tag, lift: job.lift, span: slot.span, route: slot.route }
}

pub spec fn is_confirmed(
  booking: Booking,
  date: Date,
  tag: Tag,
  job: Job,
  outcome: Outcome,
) -> Bool {
  outcome is :booked(slot) and date == slot.date and booking == booking_of(tag, job, slot)
}
