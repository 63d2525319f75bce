import ./samples { one_crane, rebar_lines, today }

fn reading(text: Str) -> Reading { read(text, one_crane(), today()) }

fn rebar() -> Form {
  lift = Lift {
    load_kg: 1200,
    pick_up: Point { x: 10.5, y: -20 },
    set_down: Point { x: 10, y: 15 },
  }

  Form {
    load: "Rebar",
    job: Job { lift, minutes: 30, date: today(), window: Span { start: 540, end: 660 } },
  }
}

expect reading(rebar_lines) == :complete(rebar())

test "a request can be written loosely, among other words" {
  text = "Hi,\r\n\r\n- WINDOW : 9:00 to 11:00\r\n* pick up:(10.5,-20)\r\nsetdown:\u{a0}core a\r\n"
    + "Weight:1,200KG\r\nLoad:\tRebar \r\nThanks\r\nTel: 01632 960000\r\n"
  expect reading(text) == :complete(rebar())
}

test "a request can give its date, duration and rigging" {
  :complete(form) = reading(rebar_lines + "Date: 2027-02-01\nDuration: 2 h\nRigging: .3 t")
    else panic("it's complete")
  expect ("{form.job.date}", form.job.minutes, form.job.lift.rigging_kg) == ("2027-02-01", 120, 300)
}

test "quoted lines aren't read" {
  quoted = each(
    "> Weight: 9 t",
    "From: Lifts <lifts@site.example>\nWeight: 9 t",
    "From: Lifts\nSent: Monday\nWeight: 9 t",
  )
  expect reading(rebar_lines + quoted) == :complete(rebar())
  expect reading("Thanks!\n{quoted}") == :not_a_request
}

test "a weight that could be misread is refused" {
  weight = each(
    "1200",
    "1.200 kg",
    "1,2 t",
    "1,200 t",
    "12,00 kg",
    "1 200 kg",
    "0 kg",
    "-5 kg",
    "2 tons",
    "1e3 t",
    "1.2345 t",
    "2 x 600 kg",
    "600 kg each",
    "t",
    "",
    "99999999999999999999 kg",
  )
  expect reading(rebar_lines.replace("1.2 t", weight)) == :faulty([:unreadable(:weight)])
}

test "every problem is reported, and a bad optional line doesn't get the default" {
  text = "Load: a\nLoad: b\nWeight: 1 t\nRigging: chains\nPick-up: Core Z\nDate: 7/1/27\nWindow: 11:00-9:00\nDuration: 0 min"
  expect reading(text) == :faulty([
    :repeated(:load),
    :unreadable(:rigging),
    :unreadable(:pick_up),
    :missing(:set_down),
    :unreadable(:date),
    :unreadable(:window),
    :unreadable(:duration),
  ])
}

test "what's written asks for the same lift" (job: Job) {
  form = Form { load: "Rebar: 12 mm", job }
  expect reading(write(form, one_crane()))
    == if job.lift.load_kg > 0 { :complete(form) } else { :faulty([:unreadable(:weight)]) }
}

test "any value gets an answer" (field: Field, value: Text) {
  expect reading("{field.label}: {value}") is not :not_a_request
}
