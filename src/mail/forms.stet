// The lines of a request, such as "Weight: 1.2 t", or a one-word reply, among whatever else its
// sender wrote.
pub module

import unicode
import lifting/plane { Coordinate, Metres, Point }
import lifting/register { Wish }
import lifting/schedules { Job }
import lifting/sites { Kg, Minutes, Name, Site }
import lifting/times { Date, Span, Weekday }
import ./openings

pub table Field | label: Str | hint: Str {
  load          | "Load"     | "a short name for the load"
  weight        | "Weight"   | "whole kilograms or tonnes, as in 1200 kg or 1.2 t"
  rigging       | "Rigging"  | "whole kilograms or tonnes, as in 200 kg or 0.2 t"
  pick_up       | "Pick-up"  | "a named place, or x, y in metres on the site plan"
  set_down      | "Set-down" | "a named place, or x, y in metres on the site plan"
  date          | "Date"     | "year-month-day, as in 2027-01-31"
  window        | "Window"   | "a start and a later end, as in 09:00-11:00"
  duration      | "Duration" | "whole minutes or hours, as in 45 min or 2 h"
}

pub type Problem =
  | missing(Field)
  | repeated(Field)
  | unreadable(Field)
  | queried(Field, line: Text)  // it has no line of its own, but this one seems to give it
  | mixed_up
  | several_things(line: Text?)  // with the line, if it's one that seems to give rigging

pub type Word = accept | decline | cancel

// `skipped` is the heaviest Rigging line without > that was taken for part of a quote.
pub data Form { load: Name, wish: Wish, skipped: RiggingLine? = none }

pub data RiggingLine { text: Text, kg: Kg }

pub type Reading = complete(Form) | word(Word) | faulty(List<Problem>) | not_a_request

pub fn read(text: Str, site: Site, is_reply: Bool) -> Reading {
  var lines = Lines.new(text, is_reply)
  words = lines.remarks.filter_map(read_word)
  if words.first() is some(word) {
    // An acceptance keeps the old rigging, so it mustn't be booked if it seems to declare more.
    line = if word == :accept { lines.own_line_giving(:rigging) } else { none }
    asks_for_more =
      words.any(other => other != word) or not lines.values.is_empty() or line is not none
    return if asks_for_more { :faulty([:several_things(line)]) } else { :word(word) }
  }

  if lines.values.is_empty() { return :not_a_request }

  load = lines.required(:load, value => Name.of(Text(value)))
  weight = lines.required(:weight, read_load_weight)
  rigging_kg = lines.optional(:rigging, read_weight)
  pick_up = lines.required(:pick_up, value => read_point(value, site))
  set_down = lines.required(:set_down, value => read_point(value, site))
  date = lines.optional(:date, value => Date.read(value))
  window = lines.required(:window, value => Span.read(value.replace("–", "-").replace(" to ", "-")))
  minutes = lines.optional(:duration, read_duration)

  if not lines.problems.is_empty() { return :faulty(lines.problems) }
  (some(name), some(load_kg), some(from), some(to), some(span)) =
    (load, weight, pick_up, set_down, window) else panic("a missing value is a problem")
  wish = Wish { load_kg, rigging_kg, pick_up: from, set_down: to, minutes, date, window: span }
  :complete(Form { load: name, wish, skipped: lines.heaviest_skipped() })
}

fn read_word(line: Text) -> Word? {
  Word.from_name(unicode.trim(line).trim_suffix(".").lower_ascii())
}

// `own` are the lines that aren't quoted, and `remarks` are those of them with no label of ours.
// `required` and `optional` note why a value is unusable.
type Lines {
  own: List<Text> = [],
  values: List<(Field, Text)> = [],
  remarks: List<Text> = [],
  skipped_rigging: List<(Text, Text)> = [],  // each line, and its value
  problems: List<Problem> = [],
}

fn Lines.new(text: Str, is_reply: Bool) -> Lines {
  var lines = Lines {}
  spaced = text.replace("\u{a0}", " ")
  all = spaced.lines().filter(line => not line.is_blank())
  end = quote_start(all, is_reply)
  for i, line in all {
    if is_marked_as_quoted(line) { continue }
    given = request_line(line)
    if i >= end {
      if given is some((:rigging, value)) { lines.skipped_rigging.push((line, value)) }
      continue
    }

    lines.own.push(line)
    if given is some(field_and_value) {
      lines.values.push(field_and_value)
    } else {
      lines.remarks.push(line)
    }
  }

  lines
}

// The field and value of a line that has a label of ours.
fn request_line(line: Str) -> (Field, Text)? {
  (key, value) = try labelled(line)
  field = try Field.all.first_where(field => label_key(field.label) == key)
  (field, value.words().list().join(" "))
}

fn Lines.required<T: Owned>(edit self, field: Field, parse: fn(Str) -> T?) -> T? {
  given = @values.filter(((each, _)) => each == field)
  if given is [(_, text)] and parse(text) is some(value) { return value }
  @problems.push(match given.size {
    0 => :missing(field)
    1 => :unreadable(field)
    else => :repeated(field)
  })

  none
}

// A value mustn't count as left out if it was given in other words, since it may be more.
fn Lines.optional<T: Owned>(edit self, field: Field, parse: fn(Str) -> T?) -> T? {
  if @values.any(((each, _)) => each == field) { return @required(field, parse) }
  if @line_to_query(field) is some(line) { @problems.push(:queried(field, line)) }
  none
}

fn Lines.line_to_query(self, field: Field) -> Text? {
  if @own_line_giving(field) is some(line) { return line }
  if field != :rigging { return none }
  @skipped_rigging.first_where(((_, value)) => is_unclear_weight(value))?.0
}

fn Lines.own_line_giving(self, field: Field) -> Text? {
  if @remarks.first_where(remark => seems_to_give(remark, field)) is some(line) { return line }
  if field == :rigging { @own.first_where(line => weighs_rigging(line)) } else { none }
}

// It may be any weight. The advice in our answer to an unreadable request is none.
fn is_unclear_weight(value: Str) -> Bool {
  read_weight(value) is none
    and not Field.rigging.hint.starts_with(value)
    and (has_digit(value) or plain_words(value.lower_ascii()).any(word => weight_words.has(word)))
}

fn Lines.heaviest_skipped(self) -> RiggingLine? {
  @skipped_rigging
    .filter_map(((text, value)) => RiggingLine { text, kg: try read_weight(value) })
    .max_by(line => line.kg)
}

const weight_words: List<Text> = [
  "kg", "kgs", "kilo", "kilos", "kilograms", "t", "te", "ton", "tons", "tonne", "tonnes", "lb",
  "lbs",
]

// These only count straight after a figure, since some are also in addresses.
const rarer_units: List<Text> = [
  "kilogram", "kilogramme", "kilogrammes", "metric", "mt", "pound", "pounds", "cwt",
]

// The field is named in the first three words, and a figure follows. Rigging is also a trade, so
// its figure has to look like a weight.
fn seems_to_give(remark: Str, field: Field) -> Bool {
  (line, name) = (remark.lower_ascii(), field.label.lower_ascii())
  (_, some(rest)) = line.cut_text(name) else return false
  if not plain_words(line).first_items(3).has(name) { return false }
  if not has_digit(rest) { return false }
  later = plain_words(rest)
  field != :rigging or later.is_empty() or later.any(word => weight_words.has(word))
}

// It has the word rigging and a weight, or begins with that word and goes on to a figure.
fn weighs_rigging(text: Str) -> Bool {
  // In format=flowed mail, a stray space can join a Rigging line to the last word above it.
  line = text.replace("Rigging:", " Rigging:").lower_ascii()
  (before, some(rest)) = line.cut_text("rigging") else return false
  words = plain_words(line)
  if not words.has("rigging") { return false }

  // A bullet such as "6." may come first, but not a house number.
  is_first = words[0] == "rigging" and not has_digit(before.trim().last_bytes(1))
  (is_first and has_digit(rest)) or has_weight(line)
}

// Whether a unit comes straight after a figure.
fn has_weight(line: Str) -> Bool {
  unicode.split_where(line, c => c.is_digit())[1..].any(rest => {
    next = unicode.split_where(unicode.trim(rest.trim_prefix("-")), c => not unicode.is_letter(c))
    weight_words.has(next[0]) or rarer_units.has(next[0])
  })
}

// The runs of letters.
fn plain_words(text: Str) -> List<Str> {
  unicode.split_where(text, c => not unicode.is_letter(c)).filter(word => not word.is_empty())
}

// Some mail programs quote without >, below the earlier message's header or a line that names its
// sender. Those take many forms, so our own answer is also known by its first line. Returns where
// such a quote begins, or the number of lines if there's none.
fn quote_start(lines: [Str], is_reply: Bool) -> Size {
  var is_after_from = false
  for i, line in lines {
    if is_marked_as_quoted(line) { continue }
    if introduces_quote(lines[..i]) or (is_reply and openings.is_opening(line)) { return i }

    // A long From line is folded before its address.
    if is_after_from and line.trim().starts_with("<") and has_address(line) { return i }
    if labelled(line) is some((key, value)) {
      if key == "from" and has_address(value) { return i }
      if key == "sent" and is_after_from and could_be_date(value) { return i }
      if key == "from" { is_after_from = true }
    }
  }

  lines.size
}

// Whether they end as "On 7 Jan 2027 at 06:30, Ann <ann@steel.example> wrote:" does, in any
// language. That may be wrapped over two lines.
fn introduces_quote(lines: [Str]) -> Bool {
  last = lines.last() else return false
  if not last.trim().ends_with(":") or not is_remark(last) { return false }
  ending = lines.last_items(2).filter(is_remark).join(" ")
  has_address(ending) and ending.words().any(is_year) and ending.words().any(is_clock_time)
}

fn is_remark(line: Str) -> Bool { not is_marked_as_quoted(line) and request_line(line) is none }

fn is_year(word: Str) -> Bool {
  word.trim_chars(ascii_set(",.")).parse_digits(10) is some(2000..=2999)
}

fn is_clock_time(word: Str) -> Bool {
  (hour, some(rest)) = word.cut(':') else return false
  has_digit(hour) and has_digit(rest)
}

fn is_marked_as_quoted(line: Str) -> Bool { line.trim().starts_with(">") }

fn has_address(text: Str) -> Bool { text.words().any(word => word.trim_chars("@").has('@')) }

fn has_digit(text: Str) -> Bool { text.bytes.any(byte => byte.is_digit()) }

fn could_be_date(text: Str) -> Bool {
  has_digit(text) or Weekday.from_name(text.trim().lower_ascii()) is not none
}

// The key of a line's label, and what follows the colon.
fn labelled(line: Str) -> (Text, Str)? {
  (label, value) = line.cut(':')
  (label_key(label), try value)
}

// "Pick-up", "pick up" and "* PICKUP" are the same label.
fn label_key(label: Str) -> Text {
  label.trim().lower_ascii().replace("-", "").replace(" ", "").replace("*", "")
}

// Splits "1.2 T" into "1.2" and "t".
fn number_and_unit(text: Str) -> (Str, Text) {
  end = text.skip(0, number_bytes)
  (text[..end], text[end..].trim().lower_ascii())
}

const number_bytes = ascii_set("0123456789.,")

type Tonnes = Decimal(3)

// Kilograms have to be whole, since to some people "1.200 kg" means 1200.
fn read_weight(text: Str) -> Kg? {
  (number, unit) = number_and_unit(text)
  match unit {
    "kg" => {
      kg = try number.replace(",", "").to_int()
      if number.has(',') and number != kg.with_commas() { none } else { Kg.of(kg) }
    }
    "t" | "tonne" | "tonnes" => Kg.of((try Tonnes.read(number)).units)
    else => none
  }
}

fn read_load_weight(text: Str) -> Kg? {
  kg = try read_weight(text)
  if kg > 0 { kg } else { none }
}

fn read_duration(text: Str) -> Minutes? {
  (number, unit) = number_and_unit(text)
  count = try number.to_int()
  match unit {
    "min" | "mins" | "minute" | "minutes" => Minutes.of(count)
    "h" | "hour" | "hours" => Minutes.of(try count.checked_mul(60))
    else => none
  }
}

fn read_point(text: Str, site: Site) -> Point? {
  if site.place(text) is some(point) { return point }
  (x, y) = text.trim_chars(ascii_set("()")).cut(',')
  Point { x: try read_coordinate(x), y: try read_coordinate(try y) }
}

fn read_coordinate(text: Str) -> Coordinate? { Coordinate.of(try Metres.read(text.trim())) }

// The lines that would ask for this lift.
pub fn write(load: Str, job: Job, site: Site) -> Text {
  lift = job.lift
  var text = ""
  for field in Field.all {
    value = match field {
      :load => Text(load)
      :weight => "{lift.load_kg} kg"
      :rigging => if lift.rigging_kg == 0 { continue } else { "{lift.rigging_kg} kg" }
      :pick_up => point_text(lift.pick_up, site)
      :set_down => point_text(lift.set_down, site)
      :date => "{job.date}"
      :window => "{job.window}"
      :duration => "{job.minutes} min"
    }

    text.add("{field.label}: {value}\n")
  }

  text
}

pub fn point_text(point: Point, site: Site) -> Text {
  if site.places.first_where(place => place.at == point) is some(place) { return place.name }
  "{point.x.text().without_trailing_zeros()}, {point.y.text().without_trailing_zeros()}"
}
