// One day's bookings and holds, which never clash.
pub module

import json { Json }
import ./plane { Spot }
import ./routes { Lift, Route }
import ./sites { Kg, Minutes, Site }
import ./times { Deadline, Minute, Now, Span }

// Whose lift it is, and of what. `number` stays the same through every version of a request.
pub data Tag { number: Int, requester: Text, load: Text, asked: Asked? = none }

// What a booking's request said that the booking doesn't show, so that a repeat of it can be known.
// An acceptance has none, and nor has an older diary.
pub data Asked { window: Span, rigging_kg: Kg?, minutes: Minutes? }

pub fn Tag.is_lift_of(self, other: Tag) -> Bool {
  @number == other.number and @requester == other.requester
}

// A hold is kept as a booking with a deadline, so it's in other lifts' way just as one is.
pub data Booking { tag: Tag, lift: Lift, span: Span, route: Route, held_until: Deadline? = none }

pub fn Booking.is_hold(self) -> Bool { @held_until is not none }

pub fn Booking.is_overdue(self, now: Now) -> Bool {
  @held_until is some(deadline) and now.is_after(deadline.date, deadline.minute)
}

pub type Day { pub readonly bookings: List<Booking> = [] }
  claim every j in 0..@bookings.size {
    every i in 0..j { not clash(@bookings[i], @bookings[j]) }
  }

  // No two jibs are over the same spot in the same minute.
  claim every j in 0..@bookings.size {
    every i in 0..j { jibs_never_meet(@bookings[i], @bookings[j]) }
  }

// A saved day is booked again as it's read, in case someone has edited the file.
pub Day is StandIn {
  rejection = "has bookings that clash"

  fn stand_in(self) -> List<Booking> { @bookings }

  fn from_stand_in(take bookings: List<Booking>) -> Day? {
    var day = Day {}
    for booking in take bookings {
      if day.bookings.any(other => clash(other, booking)) { return none }
      day.add(booking)
    }

    day
  }
}

pub Booking is Json

pub fn Day.new() -> Day { Day {} }

// A crane that has been moved in the site file still does one lift at a time.
fn share_space(a: Route, b: Route) -> Bool {
  claim never panics
  claim terminates
  claim if a.crane == b.crane { result }
  claim if a.crane != b.crane { result == a.arc.overlaps(b.arc) }
  claim if not result {
    every spot: Spot { not (a.arc.covers(spot) and b.arc.covers(spot)) }
  }

  a.crane == b.crane or a.arc.overlaps(b.arc)
}

fn clash(a: Booking, b: Booking) -> Bool { a.span.meets(b.span) and share_space(a.route, b.route) }

spec fn jibs_never_meet(a: Booking, b: Booking) -> Bool {
  every minute: Minute {
    every spot: Spot { not (is_over(a, minute, spot) and is_over(b, minute, spot)) }
  }
}

spec fn is_over(booking: Booking, minute: Int, spot: Spot) -> Bool {
  booking.span.start <= minute < booking.span.end and booking.route.arc.covers(spot)
}

// No crane has two lifts in the same minute.
pub proof fn one_lift_at_a_time(day: Day, a: Booking, b: Booking) {
  require day.bookings.has(a), day.bookings.has(b), a != b, a.route.crane == b.route.crane
  claim a.span.end <= b.span.start or b.span.end <= a.span.start
}

// Once a crane has changed, a booking's arc no longer says where its jib will swing.
fn is_in_way(site: Site, booked: Route, route: Route) -> Bool {
  // A change holds up no lift whose circle is apart from that crane's present one.
  claim if result and not share_space(booked, route) {
    routes.changed_crane(site, booked) is some(crane)
      and route.arc.mast.to(crane.mast).is_within(route.arc.jib + crane.jib)
  }

  share_space(booked, route)
    or (routes.changed_crane(site, booked) is some(crane)
      and route.arc.meets_circle(crane.mast, crane.jib))
}

// Whether a lift could use this route for that long, from that minute.
pub spec fn is_free(day: Day, site: Site, route: Route, start: Int, minutes: Int) -> Bool {
  every booking in day.bookings {
    booking.span.end <= start
      or start + minutes <= booking.span.start
      or not is_in_way(site, booking.route, route)
  }
}

// The other lift's crane is as it was booked, and it makes no difference which of the two arcs is
// compared with which. That's so for all arcs, but floats are involved, so it's only tested.
pub spec fn is_plain_neighbour(site: Site, other: Route, route: Route) -> Bool {
  routes.changed_crane(site, other) is none
    and other.arc.overlaps(route.arc) == route.arc.overlaps(other.arc)
}

// A slot that was taken is free once it's given up, as nothing could be booked in its way.
pub proof fn free_once_given_up(was: Day, day: Day, site: Site, taken: Booking) {
  require was.bookings.has(taken)
  require every other in day.bookings {
    was.bookings.has(other)
      and other != taken
      and is_plain_neighbour(site, other.route, taken.route)
  }

  claim is_free(day, site, taken.route, taken.span.start, taken.span.end - taken.span.start)
}

// The earliest free span of that length inside `window`.
internal fn Day.earliest(self, site: Site, route: Route, window: Span, minutes: Int) -> Span? {
  require minutes >= 1
  claim if result is some(span) {
    window.includes(span)
      and span.minutes() == minutes
      and is_free(self, site, route, span.start, minutes)
  }

  claim every start in window.start..window.end - minutes + 1 {
    if is_free(self, site, route, start, minutes) { result is some(span) and span.start <= start }
  }

  var start: Minute = window.start
  while minutes <= window.end - start {
    invariant window.start <= start
    invariant every earlier in window.start..start {
      not is_free(self, site, route, earlier, minutes)
    }

    span = Span { start, end: start + minutes }
    in_the_way = @bookings.first_where(
      booking => booking.span.meets(span) and is_in_way(site, booking.route, route)
    ) else return span
    start = in_the_way.span.end
  }

  none
}

pub spec fn Day.has_room_for(self, booking: Booking) -> Bool {
  every other in @bookings { not clash(other, booking) }
}

internal fn Day.add(edit self, take booking: Booking) {
  proved require @has_room_for(booking)
  claim @bookings == old @bookings + [old booking]

  @bookings.push(booking)
}

internal fn Day.remove(edit self, unwanted: [Booking]) {
  claim @bookings == (old @bookings).filter(booking => not unwanted.has(booking))

  @bookings.retain(booking => not unwanted.has(booking))
}
