import ./routes { Lift }
import ./samples { at, date, hours, three_cranes }

const thursday = "2027-01-07"
const friday = "2027-01-08"

// Only TC1 can make these lifts.
fn request(
  requester: Str,
  load: Str,
  window: Str,
  on: Str = thursday,
  load_kg: Int = 1000,
) -> Request {
  lift = Lift { load_kg, pick_up: at(10, 0), set_down: at(0, 10) }
  Request { requester, load, job: Job { lift, minutes: 30, date: date(on), window: hours(window) } }
}

fn Register.ask(edit self, asked: Request, minute: Int = 0) {
  _ = @handle(three_cranes(), Now { date: date(thursday), minute }, asked)
}

fn Register.listing(self, on: Str = thursday) -> Text {
  bookings = @schedule.on(date(on)).bookings.sorted_by(booking => booking.span.start)
  bookings.map(booking => "{booking.span} {booking.tag.requester} {booking.tag.number}").join(", ")
}

test "the same load on the same day supersedes, and may overlap its own old slot" {
  var register = Register.new()
  register.ask(request("ann", "Rebar cage", "9:00-9:30"))
  register.ask(request("ann", "rebar  CAGE", "9:15-9:45"))
  expect register.listing() == "09:15-09:45 ann 1"
}

test "another load, day or requester is another lift" {
  var register = Register.new()
  register.ask(Request { ..request("ann", "Rebar", "9:00-12:00"), own_ids: ["a1"] })
  register.ask(request("ann", "Mesh", "9:00-12:00"))
  register.ask(request("ann", "Rebar", "9:00-12:00", on: friday))
  register.ask(Request { ..request("bob", "Rebar", "9:00-12:00"), refers_to: ["a1"] })
  expect register.listing() == "09:00-09:30 ann 1, 09:30-10:00 ann 2, 10:00-10:30 bob 4"
  expect register.listing(friday) == "09:00-09:30 ann 3"
}

test "a reference to any earlier version can change the load and the day" {
  var register = Register.new()
  register.ask(Request { ..request("ann", "Rebar", "9:00-12:00"), own_ids: ["a1"] })
  register.ask(Request {
    ..request("ann", "Mesh", "9:00-12:00", on: friday),
    own_ids: ["a2"],
    refers_to: ["other", "a1"],
  })

  expect (register.listing(), register.listing(friday)) == ("", "09:00-09:30 ann 1")

  register.ask(Request { ..request("ann", "Ply", "13:00-14:00"), refers_to: [each("a1", "a2")] })
  expect (register.listing(), register.listing(friday)) == ("13:00-13:30 ann 1", "")
}

test "a reply amends the lift that it answers, and spares another with its new load and day" {
  var register = Register.new()
  register.ask(Request { ..request("ann", "Rebar", "9:00-12:00"), own_ids: ["a1"] })
  register.ask(request("ann", "Rebar", "9:00-12:00", on: friday))
  register.ask(Request { ..request("ann", "Rebar", "9:00-12:00", on: friday), refers_to: ["a1"] })
  expect register.listing() == ""
  expect register.listing(friday) == "09:00-09:30 ann 2, 09:30-10:00 ann 1"
}

test "a repeat keeps its time, even when an earlier one has come free" {
  var register = Register.new()
  register.ask(request("bob", "Ply", "9:00-9:30"))
  register.ask(request("ann", "Rebar", "9:00-12:00"))
  register.ask(request("bob", "Ply", "14:00-15:00"))
  register.ask(request("ann", "Rebar", "9:00-12:00"))
  expect register.listing() == "09:30-10:00 ann 2, 14:00-14:30 bob 1"
}

test "an amendment that has outgrown its old slot gets another in its window" {
  var register = Register.new()
  rebar = request("ann", "Rebar", "9:00-12:00")
  register.ask(rebar)
  register.ask(request("bob", "Ply", "9:00-12:00"))
  register.ask(Request { ..rebar, job: Job { ..rebar.job, minutes: 31 } })
  expect register.listing() == "09:30-10:00 bob 2, 10:00-10:31 ann 1"
}

test "a load that turns out too heavy loses its booking" {
  var register = Register.new()
  register.ask(request("ann", "Rebar", "9:00-12:00"))
  register.ask(request("ann", "Rebar", "9:00-12:00", load_kg: 9000))
  expect register.listing() == ""
}

test "a lift that has begun keeps its slot, and the new version can still be amended" {
  var register = Register.new()
  register.ask(request("ann", "Rebar", "9:00-12:00"))
  register.ask(request("ann", "Rebar", "9:00-12:00"), minute: 9 * 60)
  expect register.listing() == "09:00-09:30 ann 1"

  register.ask(request("ann", "Rebar", "9:00-12:00"), minute: 9 * 60 + 1)
  register.ask(request("ann", "Rebar", "11:00-12:00"), minute: 9 * 60 + 2)
  expect register.listing() == "09:00-09:30 ann 1, 11:00-11:30 ann 1"
}
