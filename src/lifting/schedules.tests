import random
import ./arcs { Arc }
import ./plane { Metres, Point }
import ./samples { any_tag, at, date, hours, three_cranes }

const thursday = "2027-01-07"

fn dawn() -> Now { Now { date: date(thursday), minute: 6 * 60 } }

fn job_at(point: Point, window: Str, minutes: Int = 30) -> Job {
  lift = Lift { load_kg: 1000, pick_up: point, set_down: at(point.x, point.y + 5) }
  Job { lift, minutes, date: date(thursday), window: hours(window) }
}

fn slot_text(slot: Slot) -> Text { "{slot.route.crane} {slot.date} {slot.span}" }

fn Schedule.ask(edit self, job: Job, site: Site = three_cranes(), now: Now = dawn()) -> Text {
  match @book(site, now, any_tag(), job) {
    :booked(slot) => slot_text(slot)
    :refused(why, some(offer)) => "{why}, try {slot_text(offer)}"
    :refused(why, none) => "{why}"
  }
}

test "cranes work side by side unless their arcs overlap" {
  var schedule = Schedule.new()
  expect schedule.ask(job_at(at(10, 0), "9:00-12:00")) == "TC1 2027-01-07 09:00-09:30"
  expect schedule.ask(job_at(at(50, 0), "9:00-12:00")) == "TC2 2027-01-07 09:30-10:00"
  expect schedule.ask(job_at(at(70, 0), "9:00-12:00")) == "TC2 2027-01-07 09:00-09:30"
}

test "a lift goes to the crane that can start first, and to the first listed in a tie" {
  var schedule = Schedule.new()
  expect schedule.ask(job_at(at(30, 0), "8:00-12:00")) == "TC1 2027-01-07 08:00-08:30"
  expect schedule.ask(job_at(at(-10, 0), "9:00-12:00")) == "TC1 2027-01-07 09:00-09:30"
  expect schedule.ask(job_at(at(30, 0), "9:00-12:00")) == "TC2 2027-01-07 09:00-09:30"
}

test "the offer is the day's earliest slot, even before the window, and isn't held" {
  var schedule = Schedule.new()
  _ = schedule.ask(job_at(at(10, 0), "9:00-9:30"))
  expect schedule.ask(job_at(at(10, 0), "9:00-9:59")) == "busy, try TC1 2027-01-07 07:00-07:30"
  expect schedule.ask(job_at(at(10, 0), "7:00-7:30")) == "TC1 2027-01-07 07:00-07:30"
}

test "when the day is full, the offer is on the next working day" {
  site = Site { ..three_cranes(), closed: [:friday, :saturday] }
  var schedule = Schedule.new()
  _ = schedule.ask(job_at(at(10, 0), "7:00-18:00", minutes: 631), site)
  expect schedule.ask(job_at(at(10, 0), "9:00-12:00"), site)
    == "busy, try TC1 2027-01-10 07:00-07:30"
}

test "nothing is booked or offered in the past" {
  now = Now { date: date(thursday), minute: 9 * 60 + 1 }
  var schedule = Schedule.new()
  expect schedule.ask(job_at(at(10, 0), "9:00-9:30"), now: now)
    == "too_late, try TC1 2027-01-07 09:01-09:31"
  yesterday = Job { ..job_at(at(10, 0), "12:00-13:00"), date: date("2027-01-06") }
  expect schedule.ask(yesterday, now: now) == "too_late, try TC1 2027-01-07 09:01-09:31"
  expect schedule.ask(job_at(at(10, 0), "9:00-9:31"), now: now) == "TC1 2027-01-07 09:01-09:31"
}

test "notice runs past midnight, and there's no offer if it runs past the last day" {
  site = Site { ..three_cranes(), hours: hours("0:00-24:00"), notice_minutes: 45 }
  (day, minute, expected) = each(
    (thursday, 1365, "TC1 2027-01-07 23:30-24:00"),
    (thursday, 1366, "too_soon, try TC1 2027-01-08 00:00-00:30"),
    (thursday, 1410, "too_soon, try TC1 2027-01-08 00:15-00:45"),
    (thursday, 1440, "too_late, try TC1 2027-01-08 00:45-01:15"),
    ("9999-12-31", 1366, "too_soon"),
  )

  var schedule = Schedule.new()
  job = Job { ..job_at(at(10, 0), "23:00-24:00"), date: date(day) }
  expect schedule.ask(job, site, Now { date: date(day), minute }) == expected
}

test "each other refusal has its reason" {
  var schedule = Schedule.new()
  offer = "try TC1 2027-01-07 07:00-07:30"
  expect schedule.ask(job_at(at(10, 0), "9:00-9:29")) == "window_too_short, {offer}"
  expect schedule.ask(job_at(at(10, 0), "17:31-20:00")) == "outside_hours, {offer}"
  expect schedule.ask(job_at(at(10, 0), "0:00-24:00", minutes: 661)) == "longer_than_day"
  cranes = three_cranes().cranes
  expect schedule.book(three_cranes(), dawn(), any_tag(), job_at(at(0, 0), "9:00-10:00"))
    == :refused(
      :no_crane([(cranes[0], :too_close), (cranes[1], :out_of_reach), (cranes[2], :out_of_reach)]),
      offer: none,
    )

  site = Site { ..three_cranes(), closed: [:thursday, :friday] }
  expect schedule.ask(job_at(at(10, 0), "9:00-10:00"), site)
    == "closed, try TC1 2027-01-09 07:00-07:30"
  expect schedule.ask(Job { ..job_at(at(10, 0), "9:00-10:00"), date: date("9999-12-31") }, site)
    == "closed"
  expect schedule.days.is_empty()
}

// All that a booked lift's jib might be over: its arc, and both halves of its crane's circle if
// that crane is no longer as it was.
fn model_space(site: Site, booked: Route) -> List<Arc> {
  var space: List<Arc> = [booked.arc]
  for crane in site.cranes {
    if crane.name.lower_ascii() != booked.crane.lower_ascii() { continue }
    if (crane.mast, crane.jib) == (booked.arc.mast, booked.arc.jib) { continue }
    (east, west) = (at(crane.mast.x + 1, crane.mast.y), at(crane.mast.x - 1, crane.mast.y))
    space += arcs.ways_round(crane.mast, crane.jib, east, west)
  }

  space
}

// Tries every minute of every day in turn, against a plain list of what has been booked.
fn model_earliest(
  taken: [Slot],
  site: Site,
  now: Now,
  job: Job,
  day_count: Int,
  window: Span,
) -> Slot? {
  choices = routes.routes(site, job.lift)
  for number in job.date.number..job.date.number + day_count {
    for start in site.hours.start..=site.hours.end - job.minutes {
      (day, end) = (Date { number }, start + job.minutes)
      wait = (number - now.date.number) * 1440 + start - now.minute
      if wait < site.notice_minutes { continue }
      if start < window.start or end > window.end or site.closed.has(day.weekday()) { continue }
      at_once = taken.filter(
        slot => slot.date == day and max(slot.span.start, start) < min(slot.span.end, end)
      )
      for route in choices {
        if not at_once.any(
          slot => model_space(site, slot.route).any(arc => arc.overlaps(route.arc))
        ) {
          return Slot { date: day, span: Span { start, end }, route }
        }
      }
    }
  }

  none
}

// There are few choices, so a crane often comes back to how it was.
fn with_crane_changed(site: Site, edit rng: random.Rng) -> Site {
  var cranes = site.cranes
  which = rng.below(2)
  edit crane = cranes[which]
  match rng.below(3) {
    0 => crane.jib = Metres(24 + 8 * rng.below(3))
    1 => crane.mast.y = Metres(15 * rng.below(2))
    else => crane.name = "{["TC", "tc"][rng.below(2)]}{which + 1}"
  }

  Site { ..site, cranes }
}

test "bookings and offers agree with a model that tries every minute" {
  var site = Site { ..three_cranes(), hours: hours("7:00-9:00"), closed: [:saturday] }
  site.notice_minutes = each(0, 25, 1470, 10_080)
  cranes_change = each(false, true)
  var rng = random.new(each(0..10)), schedule = Schedule.new(), taken = List<Slot>()

  // However long the notice is, it ends at about the time that the site opens on Thursday.
  clock = date(thursday).number * 1440 + 400 + rng.below(60) - site.notice_minutes
  now = Now { date: Date { number: clock / 1440 }, minute: clock % 1440 }
  for _ in 0..60 {
    if cranes_change and rng.below(4) == 0 { site = with_crane_changed(site, edit rng) }
    pick_up = at(Metres(rng.below(100) - 20), Metres(rng.below(40) - 20))
    set_down = at(pick_up.x + Metres(rng.below(21) - 10), Metres(rng.below(40) - 20))
    start = 400 + rng.below(120)
    job = Job {
      lift: Lift { load_kg: rng.below(3000), pick_up, set_down },
      minutes: 1 + rng.below(40),
      date: Date { number: date(thursday).number - 1 + rng.below(4) },
      window: Span { start, end: start + 1 + rng.below(120) },
    }

    in_window = model_earliest(taken, site, now, job, 1, job.window)
    match schedule.book(site, now, any_tag(), job) {
      :booked(slot) => {
        expect slot == in_window
        taken.push(slot)
      }
      :refused(why, offer) => {
        expect in_window is none
        fits_alone = model_earliest([], site, now, job, 1, job.window) is not none
        fits_at_once = model_earliest(
          [],
          Site { ..site, notice_minutes: 0 },
          now,
          job,
          1,
          job.window,
        ) is not none
        expect (why == :busy) == fits_alone
        expect (why == :too_soon) == (fits_at_once and not fits_alone)
        expect offer == model_earliest(taken, site, now, job, 10, site.hours)
      }
    }
  }

  expect taken.size >= 10
}

test "a deadline is that long after the run, or the slot's start if that's sooner" {
  (day, minute, hold_minutes, offered, expected) = each(
    (thursday, 390, 60, thursday, "2027-01-07 07:30"),
    (thursday, 390, 151, thursday, "2027-01-07 09:00"),
    (thursday, 540, 1, thursday, "2027-01-07 09:00"),
    (thursday, 1380, 60, "2027-01-08", "2027-01-08 00:00"),
    (thursday, 1440, 1, "2027-01-08", "2027-01-08 00:01"),
    (thursday, 600, 10_080, "2027-02-01", "2027-01-14 10:00"),
    ("9999-12-31", 0, 10_080, "9999-12-31", "9999-12-31 09:00"),
  )

  site = Site { ..three_cranes(), hold_minutes }
  route = routes.routes(site, job_at(at(10, 0), "9:00-9:30").lift)[0]
  slot = Slot { date: date(offered), span: hours("9:00-9:30"), route }
  expect "{deadline(site, Now { date: date(day), minute }, slot)}" == expected
}
