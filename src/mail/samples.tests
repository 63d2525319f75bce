// Values that the tests share.
import lifting/plane { Point }
import lifting/sites { ChartRow, Crane, Place, Site }
import lifting/times { Date, Span }

pub fn today() -> Date { Date.read("2027-01-07") else panic("that's a date") }

pub fn one_crane() -> Site {
  chart: List<ChartRow> = [ChartRow { radius: 40, kg: 2500 }]
  Site {
    name: "Test",
    email: "lifts@site.example",
    hours: Span { start: 7 * 60, end: 18 * 60 },
    lift_minutes: 30,
    rigging_kg: 150,
    cranes: [Crane { name: "TC1", mast: Point { x: 0, y: 0 }, jib: 40, min_radius: 3, chart }],
    places: [Place { name: "Core A", at: Point { x: 10, y: 15 } }],
  }
}

pub const rebar_lines =
  "Load: Rebar\nWeight: 1.2 t\nPick-up: 10.5, -20\nSet-down: Core A\nWindow: 09:00-11:00\n"

// One message, as an mbox file holds it. Each of `headers` ends with a line break.
pub fn stored(id: Str, time: Str = "06:00:00", headers: Str = "", body: Str = "Hello\n") -> Text {
  "From ann@steel.example Thu Jan  7 {time} 2027\nFrom: Ann <Ann@steel.example>\n"
    + "Subject: About {id}\nMessage-ID: <{id}@steel.example>\n{headers}\n{body}\n"
}
