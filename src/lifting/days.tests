import ./arcs { Arc }
import ./plane { Metres }
import ./samples { any_tag, at, hours, three_cranes }

// A quarter turn of a 40 m jib. `facing` is 1 for east, and -1 for west.
fn swing(crane: Str, mast_x: Metres, facing: Int) -> Route {
  (x, y) = (mast_x + Metres(5 * facing), Metres(5 * facing))
  Route { crane, arc: Arc { mast: at(mast_x, 0), jib: 40, from: at(x, -y), to: at(x, y) } }
}

fn day_with(route: Route, spans: [Str]) -> Day {
  lift = Lift { load_kg: 1, pick_up: route.arc.from, set_down: route.arc.to }
  Day { bookings: spans.map(span => Booking { tag: any_tag(), lift, span: hours(span), route }) }
}

test "a lift waits for one whose arc overlaps its own, and for no other" {
  (site, day) = (three_cranes(), day_with(swing("TC1", 0, 1), ["9:00-9:30"]))
  expect day.earliest(site, swing("TC2", 60, -1), hours("9:00-12:00"), 30) == hours("9:30-10:00")
  expect day.earliest(site, swing("TC2", 60, 1), hours("9:00-12:00"), 30) == hours("9:00-9:30")
}

test "a crane does one lift at a time, even if it has been moved" {
  (site, day) = (three_cranes(), day_with(swing("TC1", 0, 1), ["9:00-9:30"]))
  route = each(swing("TC1", 0, -1), swing("TC1", 500, 1))
  expect day.earliest(site, route, hours("9:00-12:00"), 30) == hours("9:30-10:00")
}

test "a lift takes the first gap that's long enough, however the bookings are ordered" {
  (site, route) = (three_cranes(), swing("TC1", 0, 1))
  day = day_with(route, ["11:00-12:00", "9:00-9:30", "9:59-10:30"])
  expect day.earliest(site, route, hours("9:00-12:00"), 29) == hours("9:30-9:59")
  expect day.earliest(site, route, hours("9:00-12:00"), 30) == hours("10:30-11:00")
  expect day.earliest(site, route, hours("9:00-12:00"), 31) is none
  expect day.earliest(site, route, hours("9:00-12:31"), 31) == hours("12:00-12:31")
}

test "a saved day can't be read if its bookings clash" {
  day = day_with(swing("TC1", 0, 1), ["9:00-9:30", "9:30-10:00"])
  expect json.try_decode<Day>(json.encode(day)) == day
  expect json.try_decode<Day>(json.encode(day).replace("09:30-10:00", "09:29-10:00")) is none
}
