expect Span.read("7:05 - 24:00") == Span { start: 425, end: 1440 }
expect "{Span { start: 425, end: 1440 }}" == "07:05-24:00"

test "a span needs two real times, in order" {
  text = each(
    "",
    "9:00",
    "9-10",
    "9:00-9:00",
    "10:00-9:00",
    "9:60-11:00",
    "9:00-24:01",
    "9:0-10:00",
    ":00-1:00",
  )
  expect Span.read(text) is none
}

test "a span reads back as it's written" (span: Span) { expect Span.read("{span}") == span }

expect Date.read("2027-01-07")?.weekday() == :thursday
expect Date.read("1969-12-28")?.weekday() == :sunday
expect Date.read("2027-02-29") is none

test "a date reads back as it's written" (date: Date) { expect Date.read("{date}") == date }
