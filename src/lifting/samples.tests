// Values that the tests share.
import ./days { Tag }
import ./plane { Metres, Point }
import ./sites { ChartRow, Crane, Site }
import ./times { Date, Span }

pub fn at(x: Metres, y: Metres) -> Point { Point { x, y } }

pub fn square(x: Metres, y: Metres, side: Metres) -> List<Point> {
  [at(x, y), at(x + side, y), at(x + side, y + side), at(x, y + side)]
}

pub fn hours(text: Str) -> Span { Span.read(text) else panic("the test's span is valid") }

pub fn date(text: Str) -> Date { Date.read(text) else panic("the test's date is valid") }

pub fn any_tag() -> Tag {
  Tag { number: 1, requester: "ann@steel.example", load: "Rebar" }
}

// TC1 and TC2 share the space between them, and TC3 is far from both.
pub fn three_cranes() -> Site {
  chart: List<ChartRow> = [
    ChartRow { radius: 15, kg: 8000 },
    ChartRow { radius: 25, kg: 4500 },
    ChartRow { radius: 40, kg: 2500 },
  ]
  first = Crane { name: "TC1", mast: at(0, 0), jib: 40, min_radius: 3, chart }
  Site {
    name: "Test",
    email: "lifts@site.example",
    hours: hours("07:00-18:00"),
    lift_minutes: 30,
    rigging_kg: 150,
    cranes: [
      first,
      Crane { ..first, name: "TC2", mast: at(60, 0) },
      Crane { ..first, name: "TC3", mast: at(500, 0) },
    ],
  }
}
