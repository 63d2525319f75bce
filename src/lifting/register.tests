import random
import ./samples { at, date, hours, three_cranes }

const thursday = "2027-01-07"
const friday = "2027-01-08"

// Only TC1 can make these lifts.
fn request(
  requester: Str,
  load: Str,
  window: Str,
  on: Str = thursday,
  load_kg: Int = 1000,
) -> Request {
  wish = Wish {
    load_kg,
    pick_up: at(10, 0),
    set_down: at(0, 10),
    date: date(on),
    window: hours(window),
  }

  Request { requester, load, wish }
}

fn Register.ask(edit self, asked: Request, minute: Int = 0) {
  _ = @handle(three_cranes(), Now { date: date(thursday), minute }, asked)
}

fn Register.listing(self, on: Str = thursday) -> Text {
  bookings = @schedule.on(date(on)).bookings.sorted_by(booking => booking.span.start)
  bookings.map(booking => "{booking.span} {booking.tag.requester} {booking.tag.number}").join(", ")
}

test "the same load on the same day supersedes, and may overlap its own old slot" {
  var register = Register.new()
  register.ask(request("ann", "Rebar cage", "9:00-9:30"))
  register.ask(request("ann", "rebar  CAGE", "9:15-9:45"))
  expect register.listing() == "09:15-09:45 ann 1"
}

test "another load, day or requester is another lift" {
  var register = Register.new()
  register.ask(Request { ..request("ann", "Rebar", "9:00-12:00"), own_ids: ["a1"] })
  register.ask(request("ann", "Mesh", "9:00-12:00"))
  register.ask(request("ann", "Rebar", "9:00-12:00", on: friday))
  register.ask(Request { ..request("bob", "Rebar", "9:00-12:00"), refers_to: ["a1"] })
  expect register.listing() == "09:00-09:30 ann 1, 09:30-10:00 ann 2, 10:00-10:30 bob 4"
  expect register.listing(friday) == "09:00-09:30 ann 3"
}

test "a reference to any earlier version can change the load and the day" {
  var register = Register.new()
  register.ask(Request { ..request("ann", "Rebar", "9:00-12:00"), own_ids: ["a1"] })
  register.ask(Request {
    ..request("ann", "Mesh", "9:00-12:00", on: friday),
    own_ids: ["a2"],
    refers_to: ["other", "a1"],
  })

  expect (register.listing(), register.listing(friday)) == ("", "09:00-09:30 ann 1")

  register.ask(Request { ..request("ann", "Ply", "13:00-14:00"), refers_to: [each("a1", "a2")] })
  expect (register.listing(), register.listing(friday)) == ("13:00-13:30 ann 1", "")
}

test "a reply amends the lift that it answers, and spares another with its new load and day" {
  var register = Register.new()
  register.ask(Request { ..request("ann", "Rebar", "9:00-12:00"), own_ids: ["a1"] })
  register.ask(request("ann", "Rebar", "9:00-12:00", on: friday))
  register.ask(Request { ..request("ann", "Rebar", "9:00-12:00", on: friday), refers_to: ["a1"] })
  expect register.listing() == ""
  expect register.listing(friday) == "09:00-09:30 ann 2, 09:30-10:00 ann 1"
}

test "a reply with no day may take the name of another day's lift once that has begun" {
  var register = Register.new()
  register.ask(request("ann", "Rebar", "9:00-12:00"))
  register.ask(Request { ..request("ann", "Mesh", "9:00-12:00", on: friday), own_ids: ["a2"] })
  rebar = request("ann", "Rebar", "13:00-14:00")
  renaming = Request { ..rebar, wish: Wish { ..rebar.wish, date: none }, refers_to: ["a2"] }
  expect register.ask(renaming, minute: 9 * 60) fails MixedUp {}

  register.ask(renaming, minute: 9 * 60 + 1)
  expect register.listing(friday) == "13:00-13:30 ann 2"
}

test "a repeat keeps its time, even when an earlier one has come free" {
  var register = Register.new()
  register.ask(request("bob", "Ply", "9:00-9:30"))
  register.ask(request("ann", "Rebar", "9:00-12:00"))
  register.ask(request("bob", "Ply", "14:00-15:00"))
  register.ask(request("ann", "Rebar", "9:00-12:00"))
  expect register.listing() == "09:30-10:00 ann 2, 14:00-14:30 bob 1"
}

test "an amendment that has outgrown its old slot gets another in its window" {
  var register = Register.new()
  rebar = request("ann", "Rebar", "9:00-12:00")
  register.ask(rebar)
  register.ask(request("bob", "Ply", "9:00-12:00"))
  register.ask(Request { ..rebar, wish: Wish { ..rebar.wish, minutes: 31 } })
  expect register.listing() == "09:30-10:00 bob 2, 10:00-10:31 ann 1"
}

test "a load that turns out too heavy loses its booking" {
  var register = Register.new()
  register.ask(request("ann", "Rebar", "9:00-12:00"))
  register.ask(request("ann", "Rebar", "9:00-12:00", load_kg: 9000))
  expect register.listing() == ""
}

test "a lift that has begun keeps its slot, and the new version can still be amended" {
  var register = Register.new()
  register.ask(request("ann", "Rebar", "9:00-12:00"))
  register.ask(request("ann", "Rebar", "9:00-12:00"), minute: 9 * 60)
  expect register.listing() == "09:00-09:30 ann 1"

  register.ask(request("ann", "Rebar", "9:00-12:00"), minute: 9 * 60 + 1)
  register.ask(request("ann", "Rebar", "11:00-12:00"), minute: 9 * 60 + 2)
  expect register.listing() == "09:00-09:30 ann 1, 11:00-11:30 ann 1"
}

test "a lift from an older diary hands on the terms of its latest booking, on whichever day" {
  var register = Register.new()
  rebar = Request { ..request("ann", "Rebar", "9:00-12:00"), own_ids: ["a1"], refers_to: ["a1"] }
  register.ask(Request { ..rebar, wish: Wish { ..rebar.wish, rigging_kg: 200, minutes: 10 } })
  register.ask(
    Request { ..rebar, wish: Wish { ..rebar.wish, rigging_kg: 800, minutes: 20 } },
    minute: 9 * 60 + 1,
  )
  register.ask(
    Request { ..rebar, wish: Wish { ..rebar.wish, load_kg: 9000, date: date(friday) } },
    minute: 10 * 60,
  )
  register.histories[0].terms = none
  job = register.handle(three_cranes(), Now { date: date(thursday), minute: 10 * 60 }, rebar).job
  expect job.lift.rigging_kg == 800 and job.minutes == 20
}

// The rules in NOTES.md for one crane, on plain lists. Times are minutes since 1970.
type Model { versions: List<Version> = [], held: List<Held> = [] }

data Version { number: Int, asked: Request, date: Date, minutes: Int }

data Held { number: Int, requester: Text, load: Text, start: Int, end: Int }

fn minutes_since_1970(day: Date, minute: Int) -> Int { day.number * 1440 + minute }

// The latest version of each of the requester's lifts.
fn Model.lifts_of(self, requester: Str) -> List<Version> {
  Map
    .of(@versions, version => (version.number, version))
    .values()
    .filter(version => version.asked.requester == requester)
}

fn Model.replied_to(self, asked: Request) -> Version? {
  theirs = @versions.filter(version => version.asked.requester == asked.requester)
  for id in asked.refers_to {
    parent = theirs.first_where(version => version.asked.own_ids.has(id)) else continue
    return theirs.last_where(version => version.number == parent.number)
  }

  none
}

// None if it replies to one lift but names another.
fn Model.version_for(self, asked: Request, clock: Now) -> Version? {
  parent = @replied_to(asked)
  day = asked.wish.date else parent?.date else clock.date
  same =
    @lifts_of(asked.requester).filter(lift => lift.asked.load == asked.load and lift.date == day)
  is_to_come = @held.any(held => {
    (held.requester, held.load) == (asked.requester, asked.load)
      and held.start >= minutes_since_1970(clock.date, clock.minute)
  })

  names_another = not same.is_empty() or (asked.wish.date is none and is_to_come)
  if parent is some(lift) and lift.asked.load != asked.load and names_another { return none }
  earlier: Version? = parent else same.max_by(lift => lift.number)
  number = earlier?.number else ((@versions.map(version => version.number).max() else 0) + 1)
  Version { number, asked, date: day, minutes: asked.wish.minutes else earlier?.minutes else 30 }
}

fn Model.ask(edit self, asked: Request, working: Span, clock: Now) {
  version = @version_for(asked, clock) else return
  @versions.push(version)
  (number, window, now) =
    (version.number, asked.wish.window, minutes_since_1970(clock.date, clock.minute))
  had = @held.filter(held => held.number == number and held.start >= now)
  @held.retain(held => not had.has(held))

  (opens, closes) = (max(window.start, working.start), min(window.end, working.end))
  var starts = List<Int>()
  for minute in opens..=closes - version.minutes {
    start = minutes_since_1970(version.date, minute)
    if start >= now
        and @held.all(held => held.end <= start or start + version.minutes <= held.start) {
      starts.push(start)
    }
  }

  // The old slot is kept if the window still has all of it, and the lift still fits in it.
  suits = had.first_where(held => {
    minutes_since_1970(version.date, window.start) <= held.start
      and held.end <= minutes_since_1970(version.date, window.end)
      and held.start + version.minutes <= held.end
  })

  start = suits?.start else starts.first() else return
  end = start + version.minutes
  @held.push(Held { number, requester: asked.requester, load: asked.load, start, end })
}

fn Register.held(self) -> List<Held> {
  @schedule.from_day(date(thursday)).map(((day, booking)) => Held {
    number: booking.tag.number,
    requester: booking.tag.requester,
    load: booking.tag.load,
    start: minutes_since_1970(day, booking.span.start),
    end: minutes_since_1970(day, booking.span.end),
  })
}

test "amendments agree with a model, as time passes and the register is saved and read" {
  site = Site { ..three_cranes(), hours: hours("7:00-9:00") }
  var rng = random.new(each(0..12)), register = Register.new(), model = Model {}
  var now = Now { date: date(thursday), minute: 400 }, released = 0, begun = 0, refused = 0
  for step in 0..50 {
    now.minute += rng.below(5)
    opens = 410 + 10 * rng.below(10)
    usual = request(["ann", "bob"][rng.below(2)], ["a", "b", "c"][rng.below(3)], "7:00-9:00")
    asked = Request {
      ..usual,
      wish: Wish {
        ..usual.wish,
        minutes: if rng.below(4) == 0 { none } else { 10 + 5 * rng.below(4) },
        date: if rng.below(4) == 0 {
          none
        } else {
          Date { number: now.date.number + rng.below(2) }
        },
        window: Span { start: opens, end: opens + 10 + 10 * rng.below(12) },
      },
      own_ids: ["{step}"],
      refers_to: List.filled_by(rng.below(3), _ => "{rng.below(50)}"),
    }

    decision: Decision? = register.handle(site, now, asked) catch MixedUp(_) { none }
    expect (decision is none) == (model.version_for(asked, now) is none)
    model.ask(asked, site.hours, now)
    expect register.held() == model.held.sorted_by(held => held.start)

    released += decision?.superseded?.released.size else 0
    begun += decision?.superseded?.begun.size else 0
    if decision?.outcome is some(:refused(_, _)) { refused += 1 }
    if step % 10 == 0 { register = json.decode<Register>(json.encode(register)) }
  }

  expect released > 0 and begun > 0 and refused > 0
}
