// What a reply says, and the line that sums it up for the coordinator.
pub module

import lifting/days { Booking, Tag }
import lifting/plane { Point }
import lifting/register { Cancellation, Decision, Position, Superseded, Unmatched }
import lifting/routes { Lift, Obstacle, Route }
import lifting/schedules { Job, Reason, Slot }
import lifting/sites { Site }
import lifting/times { Date, Deadline }
import ./fields { Field }
import ./forms { Problem }
import ./openings
import ./replies

// `summary` is the line in the coordinator's report, and `body` is what the requester reads.
pub data Wording { summary: Text, body: Text }

pub fn of_decision(site: Site, decision: Decision) -> Wording {
  Wording { summary: decision_summary(site, decision), body: decision_text(site, decision) }
}

fn decision_text(site: Site, decision: Decision) -> Text {
  earlier = if decision.superseded is some(superseded) { superseded_text(superseded) } else { "" }
  (load, job, lift) = (decision.tag.load, decision.job, decision.job.lift)
  match decision.outcome {
    :booked(slot) => openings.about(load, :confirmed)
      + "{slot_text(slot)}\n"
      + "{path_text(site, lift, slot.route)}\n"
      + "{lift.hook_kg(site)} kg with rigging, at a radius of {radius_text(lift, slot.route.arc.mast)}\n\n"
      + earlier
      + "To cancel this lift before it begins, reply with just the word Cancel.\n"
      + "To change this lift, reply with all of these lines, as they should be.\n"
      + "For another lift, send a new message with a different load.\n\n"
      + request_lines(load, job, site)
    :refused(reason, offer) => openings.about(load, :refused)
      + "{reason_text(site, job, reason)}\n\n{earlier}"
      + offer_text(site, load, job, offer, decision.held_until)
  }
}

fn decision_summary(site: Site, decision: Decision) -> Text {
  (load, job) = (decision.tag.load, decision.job)
  var summary = match decision.outcome {
    :booked(slot) => "confirmed {load}: {slot_text(slot)}."
    :refused(reason, _) => "refused {load}: {reason_text(site, job, reason).replace("\n", " ")}"
  }

  if decision.outcome is :refused(_, some(offer)) { summary.add(" Offered {slot_text(offer)}.") }
  if decision.held_until is some(deadline) { summary.add(" {held_text(deadline)}") }
  if decision.superseded is some(earlier) { summary.add(released_summary(earlier)) }
  summary
}

pub fn held_text(deadline: Deadline) -> Text { "Held until {deadline}." }

fn released_summary(superseded: Superseded) -> Text {
  superseded.released.map(booking => " Released {booking_text(superseded.date, booking)}.").join("")
}

pub fn of_repeat(date: Date, booking: Booking) -> Wording {
  load = booking.tag.load
  Wording {
    summary: "nothing more to book for {load}: {booked_slot_text(date, booking)} has begun.",
    body: "{openings.about(load, :nothing_more)}\n{begun_text(date, booking)}"
      + "A further lift needs another name or a later window.\n",
  }
}

pub fn of_decline(tag: Tag) -> Wording {
  Wording {
    summary: "declined {tag.load}.",
    body: "{openings.about(tag.load, :declined)}\n{offer_closed}{ask_again}",
  }
}

const offer_closed = "The offer is closed.\n\n"

pub fn of_cancellation(cancellation: Cancellation) -> Wording {
  (load, earlier) = (cancellation.tag.load, cancellation.superseded)
  (heading, summary) = if cancellation.is_empty() {
    (openings.Heading.nothing_to_cancel, "nothing to cancel for {load}.")
  } else {
    (openings.Heading.cancelled, "cancelled {load}.{released_summary(earlier)}")
  }

  var text = "{openings.about(load, heading)}\n"
  if cancellation.had_offer { text.add(offer_closed) }
  for booking in earlier.released {
    text.add("This booking is released:\n{booking_text(earlier.date, booking)}\n\n")
  }

  for (date, booking) in cancellation.standing { text.add(begun_text(date, booking)) }
  Wording { summary, body: text + ask_again }
}

const ask_again = "To ask for this lift again, reply with the lines of a request.\n"

fn slot_text(slot: Slot) -> Text { "{slot.route.crane} on {date_text(slot.date)}, {slot.span}" }

fn date_text(date: Date) -> Text {
  name = date.weekday().name
  "{name[..1].upper_ascii()}{name[1..]} {date}"
}

// The driver has to go this way round, since the other may cross another lift or an exclusion area.
pub fn path_text(site: Site, lift: Lift, route: Route) -> Text {
  slew = if route.arc.is_still() {
    "without slewing"
  } else if route.arc.from == lift.pick_up {
    "slewing anticlockwise"
  } else {
    "slewing clockwise"
  }

  "{point_text(lift.pick_up, site)} to {point_text(lift.set_down, site)}, {slew}"
}

// Rounded up, so that a lift just past a row of the chart doesn't seem to be on it.
fn radius_text(lift: Lift, mast: Point) -> Text {
  "{((lift.radius_from(mast) * 10.0).ceil() / 10.0).to_fixed(1)} m"
}

fn superseded_text(superseded: Superseded) -> Text {
  var text = ""
  for booking in superseded.released {
    text.add(
      "This request cancels your earlier booking:\n{booking_text(superseded.date, booking)}\n\n"
    )
  }

  for booking in superseded.begun { text.add(begun_text(superseded.date, booking)) }
  text
}

fn begun_text(date: Date, booking: Booking) -> Text {
  "Your earlier booking had already begun, so it stands:\n{booking_text(date, booking)}\n\n"
}

pub fn booking_text(date: Date, booking: Booking) -> Text {
  "{booking.tag.load}, {booked_slot_text(date, booking)}"
}

fn booked_slot_text(date: Date, booking: Booking) -> Text {
  slot_text(Slot { date, span: booking.span, route: booking.route })
}

// Either way it shows the rigging, date and duration that were used, which may have been left out.
fn offer_text(site: Site, load: Str, job: Job, offer: Slot?, held_until: Deadline?) -> Text {
  slot = offer
    else return "No slot would work for this lift as it stands.\n\n{request_lines(load, job, site)}"
  asked = if slot.date == job.date { "" } else { "There's no slot on {date_text(job.date)}.\n" }
  held = if held_until is some(deadline) { held_text(deadline) } else { "It isn't held for you." }
  "{asked}The earliest slot that would work is:\n{slot_text(slot)}\n\n"
    + "{held}\n"
    + "To take it, reply with just the word Accept.\n"
    + "To turn it down, reply with just the word Decline, or Cancel.\n"
    + "To ask for something else, reply with these lines, as they should be.\n\n"
    + request_lines(load, Job { ..job, date: slot.date, window: slot.span }, site)
}

// The lines that would ask for this lift.
internal fn request_lines(load: Str, job: Job, site: Site) -> Text {
  lift = job.lift
  var text = ""
  for field in Field.all {
    value = match field {
      :load => Text(load)
      :weight => "{lift.load_kg} kg"
      :rigging => if lift.rigging_kg == 0 { continue } else { "{lift.rigging_kg} kg" }
      :pick_up => point_text(lift.pick_up, site)
      :set_down => point_text(lift.set_down, site)
      :date => "{job.date}"
      :window => "{job.window}"
      :duration => "{job.minutes} min"
    }

    text.add("{field.label}: {value}\n")
  }

  text
}

fn point_text(point: Point, site: Site) -> Text {
  if site.places.first_where(place => place.at == point) is some(place) { return place.name }
  "{point.x.text().without_trailing_zeros()}, {point.y.text().without_trailing_zeros()}"
}

fn reason_text(site: Site, job: Job, reason: Reason) -> Text {
  match reason {
    :no_crane(obstacles) => "No crane can make this lift.\n"
      + obstacles
        .map(
          ((
            crane,
            obstacle,
          )) => "{crane.name}: {obstacle_text(site, job.lift, crane.mast, obstacle)}"
        )
        .join("\n")
    :longer_than_day => "{job.minutes} min is longer than the working day, {site.hours}."
    :window_too_short => "The lift takes {job.minutes} min, which doesn't fit in {job.window}."
    :closed => "The site is closed on {date_text(job.date)}."
    :outside_hours => "Too little of {job.window} is in working hours, {site.hours}."
    :too_late => "It's too late for {job.window} on {date_text(job.date)}."
    :too_soon => "It's too soon for {job.window} on {date_text(job.date)},"
      + " as lifts need {site.notice_minutes} min of notice."
    :busy => "Other lifts leave no {job.minutes} min free in {job.window} on {date_text(job.date)}."
  }
}

fn obstacle_text(site: Site, lift: Lift, mast: Point, obstacle: Obstacle) -> Text {
  match obstacle {
    :out_of_reach => "{radius_text(lift, mast)} is out of reach."
    :too_close => "it's too close to the mast."
    :too_heavy(capacity_kg) => "{lift.hook_kg(site)} kg with rigging is over its {capacity_kg} kg at {radius_text(lift, mast)}."
    :excluded(areas) => "either way round, the jib would pass over {areas.join(" or ")}."
  }
}

pub fn of_problems(site: Site, problems: [Problem]) -> Wording {
  Wording {
    summary: "unreadable: {problems.map(problem_text).join(" ")}",
    body: problems_text(site, problems),
  }
}

fn problems_text(site: Site, problems: [Problem]) -> Text {
  var text = "{openings.unreadable}\n\n"
  for problem in problems {
    text.add("{problem_text(problem)}\n")
    if problem is :queried(_, line) | :several_things(some(line)) { text.add(quoted(line)) }
  }

  if problems.has(:mixed_up) {
    text.add("To change the lift that it names, reply to the right message, about that lift.\n")
    text.add("To rename the lift that it replies to, use another name.\n")
  }

  if problems is [:several_things(_)] {
    text.add("A one-word reply can't go with another word, or with the lines of a request.\n")
    text.add("Either reply with just the one word, or send a request as below.\n")
  }

  text.add("\nPlease send it again in full, one lift to a message.\n")
  text.add("Rigging, Date and Duration may be left out.\n")
  text.add("But any Rigging in that request must be given again, as it wasn't recorded.\n\n")
  for field in Field.all { text.add("{field.label}: {field.hint}\n") }
  if not site.places.is_empty() {
    text.add("\nThe named places are:\n{site.places.map(place => place.name).join("\n")}\n")
  }

  text
}

// It's marked with >, so it isn't queried again if it comes back in a reply.
fn quoted(line: Str) -> Text { "> {replies.one_line(line)}\n" }

fn problem_text(problem: Problem) -> Text {
  match problem {
    :missing(field) => "The {field.label} line is missing."
    :repeated(field) => "The {field.label} line is there more than once."
    :unreadable(field) | :queried(field, _) => "The {field.label} line wasn't understood."
    :mixed_up => "It replies to one lift but names another."
    :several_things(_) => "It asks for more than one thing."
  }
}

pub fn of_unmatched(why: Unmatched) -> Wording {
  (problem, advice) = match why {
    :no_lift => ("It replies to none of your lifts.", Text(reply_to_the_lift))
    :no_offer(position) => ("It replies to no open offer.", position_text(position))
  }

  Wording { summary: "unreadable: {problem}", body: "{openings.unreadable}\n\n{problem}\n{advice}" }
}

const reply_to_the_lift =
  "Please reply to a message about the lift, from the address that asked for it.\n"

fn position_text(position: Position) -> Text {
  if position.bookings.is_empty() and position.offer is none {
    return "\n{position.load} has no booking and no open offer.\n{ask_again}"
  }

  var text = ""
  for (date, booking) in position.bookings {
    text.add("\nThis is booked:\n{booking_text(date, booking)}\n")
  }

  if position.offer is some(slot) {
    text.add("\nThis is on offer:\n{position.load}, {slot_text(slot)}\n")
    if position.held_until is some(deadline) { text.add("{held_text(deadline)}\n") }
    text.add("To accept or decline it, reply to the refusal that offered it.\n")
  }

  text
}
