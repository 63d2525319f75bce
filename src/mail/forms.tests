import lifting/plane { Point }
import lifting/register { RiggingLine }
import lifting/schedules { Job }
import lifting/times { Span }
import ./samples { one_crane, rebar_lines, today }
import ./wording { request_lines }

fn reading(text: Str) -> Reading? { read(text, one_crane(), is_reply: false) }

fn rebar() -> Form {
  wish = Wish {
    load_kg: 1200,
    pick_up: Point { x: 10.5, y: -20 },
    set_down: Point { x: 10, y: 15 },
    window: Span { start: 540, end: 660 },
  }

  Form { load: "Rebar", wish }
}

expect reading(rebar_lines) == :complete(rebar())

test "a request can be written loosely, among other words" {
  text = "Hi,\r\n\r\n- WINDOW : 9:00 to 11:00\r\n* pick up:(10.5,-20)\r\nsetdown:\u{a0}core a\r\n"
    + "Weight:1,200KG\r\nLoad:\tRebar \r\nThanks\r\nTel: 01632 960000\r\n"
  expect reading(text) == :complete(rebar())
}

test "a request can give its date, duration and rigging" {
  some(:complete(form)) = reading(rebar_lines + "Date: 2027-02-01\nDuration: 2 h\nRigging: .3 t")
    else panic("it's complete")
  expect form.wish
    == Wish { ..rebar().wish, date: Date.read("2027-02-01"), minutes: 120, rigging_kg: 300 }
}

test "quoted lines aren't read" {
  quoted = each(
    "> Weight: 9 t",
    "From: Lifts <lifts@site.example>\nWeight: 9 t",
    "From: Lifts\nSent: Monday\nWeight: 9 t",
  )
  expect reading(rebar_lines + quoted) == :complete(rebar())
  expect reading("Thanks!\n{quoted}") is none
}

// How mail programs introduce the message that's being answered.
table Introduction | text: Str {
  english          | "On Thursday, 7 January 2027 at 06:30:00 GMT, Lifts <lifts@site.example> wrote:"
  padded           | "    On 7 Jan 2027, at 06:30, lifts@site.example wrote:  "
  wrapped          | "On Thu, 7 Jan 2027 at 06:30, Quay Street lifts <\nlifts@site.example> wrote:"
  french           | "Le jeudi 7 janvier 2027 à 06:30, Lifts <lifts@site.example> a écrit\u{a0}:"
  german           | "Am 7. Januar 2027 um 06:30 hat Lifts <lifts@site.example> Folgendes geschrieben:"
  header           | "-----Original Message-----\nFrom: Lifts <lifts@site.example>\nSubject: Re: Rebar"
  folded_header    | "From: Quay Street lifts\n <lifts@site.example>\nTo: ann@steel.example"
  named_header     | "From: Lifts\nSent: 07 January 2027 06:30\nTo: Ann"
}

test "a quoted request makes no difference to a reading, except that its rigging is noted" (
  introduction: Introduction,
  earlier: Job,
) {
  own = each("Thanks!\n", "Window: 14:00-15:00\n", Text(rebar_lines))
  lines = "Confirmed: Mesh\n\n" + request_lines("Mesh", earlier, one_crane())
  marked = lines.lines().map(line => "> {line}\n").join("")
  gap = each("\n", "\n \n")
  expect reading("{own}\n{introduction.text}{gap}{marked}") == reading(own)

  kg = earlier.lift.rigging_kg
  expect reading("{own}\n{introduction.text}{gap}{lines}")
    == if own == rebar_lines and kg > 0 {
      skipped_rigging = RiggingLine { text: "Rigging: {kg} kg", kg }
      :complete(Form { ..rebar(), wish: Wish { ..rebar().wish, skipped_rigging } })
    } else {
      reading(own)
    }

  // Where the marks show the end of the quote, the answer can come below it.
  if introduction is not :header | :folded_header | :named_header {
    expect reading("{introduction.text}{gap}{marked}\n{own}") == reading(own)
  }
}

test "a request's own lines never help a remark to pass for the start of a quote" {
  lines = (rebar_lines + "Date: 2027-02-01\nDuration: 2 h\nRigging: 2000 kg").replace(
    "Rebar",
    "Rebar for bob@steel.example",
  ).lines()

  // It has any two of the three things that an introduction has.
  remark = each("2000, says al@a.example:", "At 08:30, says al@a.example:", "2000 at 08:30:")
  at = each(0..=lines.size)
  expect reading("{lines[..at].join("\n")}\n{remark}\n{lines[at..].join("\n")}")
    == reading(lines.join("\n"))
}

test "a word counts if it's alone on a line, in any case, with or without a full stop" {
  word = each(Word.all)
  line = each(Text(word.name), word.name.upper_ascii()) + each("", ".")
  space = each("", " \t", "\u{a0}", "\u{2003}")
  expect reading("Hello,\r\n\r\n{space}{line}{space}\r\n\r\nAnn\r\n") == :word(word)
  expect reading("{line}\n{word.name}\n> Load: Rebar") == :word(word)
  expect reading(each("{line}\n{rebar_lines}", "Window: soon\n{line}"))
    == :faulty([:several_things(none)])
}

test "two different words ask for more than one thing" {
  (first, second) = (each(Word.all), each(Word.all))
  expect reading("{first.name}\n{second.name}")
    == if first == second { :word(first) } else { :faulty([:several_things(none)]) }
}

test "an acceptance can have remarks, unless one seems to declare rigging" (remark: Remark) {
  expect reading("Accept\nThe date 8 January suits us.\n{remark.text}") == :word(:accept)
  line = each("Rigging weight: 800 kg", "Rigging 800 kg")
  expect reading("Accept\n{remark.text}\n{line}") == :faulty([:several_things(line)])
}

test "a word that's quoted, or isn't alone, doesn't count" (introduction: Introduction) {
  word = each(Word.all).name
  other = each("> {word}", "{introduction.text}\n{word}", "Don't {word}", "{word}?", "{word}...")
  expect reading(other) is none
  expect reading(rebar_lines + other) == :complete(rebar())
}

test "a weight that could be misread is refused" {
  weight = each(
    "1200",
    "1.200 kg",
    "1,2 t",
    "1,200 t",
    "12,00 kg",
    "1 200 kg",
    "0 kg",
    "-5 kg",
    "2 tons",
    "1e3 t",
    "1.2345 t",
    "2 x 600 kg",
    "600 kg each",
    "t",
    "",
    "99999999999999999999 kg",
  )
  expect reading(rebar_lines.replace("1.2 t", weight)) == :faulty([:unreadable(:weight)])
}

test "every problem is reported, and a bad optional line doesn't get the default" {
  text = "Load: a\nLoad: b\nWeight: 1 t\nRigging: chains\nPick-up: Core Z\nDate: 7/1/27\nWindow: 11:00-9:00\nDuration: 0 min"
  expect reading(text) == :faulty([
    :repeated(:load),
    :unreadable(:rigging),
    :unreadable(:pick_up),
    :missing(:set_down),
    :unreadable(:date),
    :unreadable(:window),
    :unreadable(:duration),
  ])
}

table Bullet | text: Str {
  plain      | ""
  dot        | "• "
  number     | "6. "
  em_space   | "\u{2003}"
  invisible  | "\u{200b}"
}

table Phrase | before: Str   | after: Str {
  exact      | ""            | ""
  qualified  | "Extra "      | ""
  described  | "Figure for " | ""
  needed     | ""            | " needed"
  bracketed  | ""            | " (est.)"
}

table Joint  | text: Str {
  colon      | ": "
  space      | " "
  dash       | " - "
  equals     | "="
  wide_colon | "："
}

// Lines that give none of a request's values, although they look a little as if they did.
table Remark | text: Str {
  blank      | ""
  sent       | "Sent: by lorry"
  origin     | "From: our yard @ 08:00"
  advice     | "Our engineer wrote:"
  contact    | "Allow 2400 kg in all.\nFigures from bob@steel.example:"
  crew       | "Our rigging crew arrives at 08:30"
  firm       | "Acme Rigging Ltd, 12 Quay Street"
  flexible   | "The date is flexible."
  quoted     | "> Rigging: 800 kg"
  confirmed  | "> 1350 kg with rigging, at a radius of 22.4 m"
}

test "an optional value that's given is used or queried, and never replaced by the default" (
  bullet: Bullet,
  phrase: Phrase,
  joint: Joint,
  remarks: List<Remark>,
) {
  usual = rebar().wish
  (field, value, wish) = each(
    (Field.rigging, "800 kg", Wish { ..usual, rigging_kg: 800 }),
    (Field.rigging, "0 kg", Wish { ..usual, rigging_kg: 0 }),
    (Field.date, "2027-01-08", Wish { ..usual, date: Date { number: today().number + 1 } }),
    (Field.duration, "90 min", Wish { ..usual, minutes: 90 }),
  )

  text = rebar_lines + remarks.map(remark => "{remark.text}\n").join("")
  expect reading(text) == :complete(rebar())

  meant = Reading.complete(Form { ..rebar(), wish })
  loose = "{bullet.text}{phrase.before}{field.label}{phrase.after}{joint.text}{value}\n"
  expect reading(text + loose) == meant
    or reading(text + loose) == :faulty([:queried(field, loose.trim_suffix("\n"))])

  // So a requester who is queried can always put it right.
  expect reading("{text}{field.label}: {value}\n") == meant
}

table Unit | text: Str {
  kg       | " kg"
  joined   | "KG"
  kilogram | "-kilogram"
  long     | " kilogrammes"
  tonnes   | "\u{a0}tonnes"
  short    | "t"
  metric   | " metric tons"
  mt       | " MT"
  pounds   | " pounds"
}

// Words that can stand before, between or after a mention of rigging and its figure.
table Filler | text: Str {
  space      | " "
  comma      | ", "
  of         | " of "
  bracket    | " ("
  long       | " and please allow for the big spreader beam, "
}

// The line is queried and named in a request or an acceptance, and a Rigging line puts that right.
fn expect_queried(line: Str) {
  expect reading("{rebar_lines}{line}") == :faulty([:queried(:rigging, line)])
  expect reading("Accept\n{line}") == :faulty([:several_things(line)])
  expect reading("{rebar_lines}{line}\nRigging: 2 t") is some(:complete(_))
  expect reading("{rebar_lines}> {line}") == :complete(rebar())
  expect reading("{rebar_lines}From: ann@steel.example\n{line}") == :complete(rebar())
}

test "a line with the word rigging and a weight is queried, in either order" (
  unit: Unit,
  before: Filler,
  between: Filler,
  after: Filler,
) {
  (word, weight) = (each("rigging", "RIGGING"), each("2", "2,000", "0.5") + unit.text)
  (first, second) = each((Text(word), weight), (weight, Text(word)))
  line = "Chiller{before.text}{first}{between.text}{second}{after.text}".replace("\u{a0}", " ")
  expect_queried(line)
  expect reading(rebar_lines.replace("Rebar", line))
    == :faulty([:queried(:rigging, "Load: {line}")])
}

test "a line that begins with the word rigging and has a figure is queried" (
  bullet: Bullet,
  filler: Filler,
) {
  expect_queried("{bullet.text}Rigging{filler.text}is {each("2000", "2 cwt", "at 08:30")}")
}

test "a line that only comes near to giving rigging isn't queried" {
  line = each(
    "Rigging by others",
    "12 Rigging Lane, gate 2",
    "Acme Rigging, Pound Lane, unit 3",
    "Outrigging pads of 200 kg",
    "Please send the rigging crew of 4 to meet us",
    "We can't say yet what the rigging is in kg, till 10",
    "Date palms for plot 3",
  )

  expect reading(rebar_lines.replace("Rebar", line)) == :complete(Form { ..rebar(), load: line })
  if not line.starts_with("Date") { expect reading(rebar_lines + line) == :complete(rebar()) }
}

test "what's written asks for the same lift" (job: Job) {
  wish = Wish {
    load_kg: job.lift.load_kg,
    rigging_kg: if job.lift.rigging_kg > 0 { job.lift.rigging_kg } else { none },
    pick_up: job.lift.pick_up,
    set_down: job.lift.set_down,
    minutes: job.minutes,
    date: job.date,
    window: job.window,
  }

  form = Form { load: "Rebar: 12 mm", wish }
  expect reading(request_lines(form.load, job, one_crane()))
    == if job.lift.load_kg > 0 { :complete(form) } else { :faulty([:unreadable(:weight)]) }
}

test "any value gets an answer" (field: Field, value: Text) {
  expect reading("{field.label}: {value}") is not none
}
