// Times as the clock on the site shows them, to the minute.
pub module

import json { Json }
import time

// Minutes since midnight. 1440 is the midnight that ends the day.
pub type Minute = Int where 0 <= it <= 1440

// It includes its start and not its end, so one span can begin as another finishes.
pub data Span { start: Minute, end: Minute } where start < end

pub fn Span.minutes(self) -> Int { @end - @start }

pub fn Span.meets(self, other: Span) -> Bool { @start < other.end and other.start < @end }

pub fn Span.includes(self, other: Span) -> Bool { @start <= other.start and other.end <= @end }

pub Span is Shown {
  fn text(self) -> Text { "{clock_text(@start)}-{clock_text(@end)}" }
}

pub Span is FromText {
  misfit = "must be a start and a later end, as in 07:00-18:00"

  fn read(text: Str) -> Span? {
    (from, to) = text.cut('-')
    start = try read_clock(from.trim())
    end = try read_clock((try to).trim())
    if start < end { Span { start, end } } else { none }
  }
}

fn clock_text(minute: Minute) -> Text { "{(minute / 60).zero_pad(2)}:{(minute % 60).zero_pad(2)}" }

fn read_clock(text: Str) -> Minute? {
  (hour_text, some(minute_text)) = text.cut(':') else return none
  if hour_text.size > 2 or minute_text.size != 2 { return none }
  hour = try hour_text.parse_digits(10)
  minute = try minute_text.parse_digits(10)
  if hour <= 24 and minute < 60 { Minute.of(hour * 60 + minute) } else { none }
}

pub type Weekday = monday | tuesday | wednesday | thursday | friday | saturday | sunday

// Days since 1970 began.
pub data Date { number: time.DayNumber }

pub const last_day = 2_932_896  // 9999-12-31

pub fn Date.weekday(self) -> Weekday { Weekday.all[(@number + 3).floor_mod(7)] }

pub Date is Shown {
  fn text(self) -> Text { "{time.Date.from_day_number(@number)}" }
}

pub Date is FromText {
  misfit = "must be a date, as in 2027-01-31"

  fn read(text: Str) -> Date? { Date { number: (try time.Date.parse(text)).day_number() } }
}

// The first minute that hasn't begun yet.
pub data Now { date: Date, minute: Minute }

pub fn Now.is_after(self, date: Date, minute: Int) -> Bool {
  claim if 0 <= minute < 1440 {
    result == (date.number * 1440 + minute < @date.number * 1440 + @minute)
  }

  date.number < @date.number or (date == @date and minute < @minute)
}

pub data Deadline { date: Date, minute: Minute }

pub Deadline is Json

pub Deadline is Shown {
  fn text(self) -> Text { "{@date} {clock_text(@minute)}" }
}
