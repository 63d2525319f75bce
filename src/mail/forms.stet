// The lines of a request, such as "Weight: 1.2 t", or a one-word reply, among whatever else its
// sender wrote.
pub module

import unicode
import lifting/register { Wish }
import lifting/sites { Kg, Name, Site }
import lifting/times { Date }
import ./fields { Field }
import ./quotes
import ./values { has_digit, read_duration, read_load_weight, read_point, read_weight, read_window }

pub type Problem =
  | missing(Field)
  | repeated(Field)
  | unreadable(Field)
  | queried(Field, line: Text)  // it has no line of its own, but this one seems to give it
  | mixed_up
  | several_things(line: Text?)  // with the line, if it's one that seems to give rigging

pub type Word = accept | decline | cancel

// `skipped` is the heaviest Rigging line without > that was taken for part of a quote.
pub data Form { load: Name, wish: Wish, skipped: RiggingLine? = none }

pub data RiggingLine { text: Text, kg: Kg }

pub type Reading = complete(Form) | word(Word) | faulty(List<Problem>) | not_a_request

pub fn read(text: Str, site: Site, is_reply: Bool) -> Reading {
  var lines = Lines.new(text, is_reply)
  words = lines.remarks.filter_map(read_word)
  if words.first() is some(word) {
    // An acceptance keeps the old rigging, so it mustn't be booked if it seems to declare more.
    line = if word == :accept { lines.own_line_giving(:rigging) } else { none }
    asks_for_more =
      words.any(other => other != word) or not lines.values.is_empty() or line is not none
    return if asks_for_more { :faulty([:several_things(line)]) } else { :word(word) }
  }

  if lines.values.is_empty() { return :not_a_request }

  load = lines.required(:load, value => Name.of(Text(value)))
  weight = lines.required(:weight, read_load_weight)
  rigging_kg = lines.optional(:rigging, read_weight)
  pick_up = lines.required(:pick_up, value => read_point(value, site))
  set_down = lines.required(:set_down, value => read_point(value, site))
  date = lines.optional(:date, value => Date.read(value))
  window = lines.required(:window, read_window)
  minutes = lines.optional(:duration, read_duration)

  if not lines.problems.is_empty() { return :faulty(lines.problems) }
  (some(name), some(load_kg), some(from), some(to), some(span)) =
    (load, weight, pick_up, set_down, window) else panic("a missing value is a problem")
  wish = Wish { load_kg, rigging_kg, pick_up: from, set_down: to, minutes, date, window: span }
  :complete(Form { load: name, wish, skipped: lines.heaviest_skipped() })
}

fn read_word(line: Text) -> Word? {
  Word.from_name(unicode.trim(line).trim_suffix(".").lower_ascii())
}

// `own` are the lines that aren't quoted, and `remarks` are those of them with no label of ours.
// `required` and `optional` note why a value is unusable.
type Lines {
  own: List<Text> = [],
  values: List<(Field, Text)> = [],
  remarks: List<Text> = [],
  skipped_rigging: List<(Text, Text)> = [],  // each line, and its value
  problems: List<Problem> = [],
}

fn Lines.new(text: Str, is_reply: Bool) -> Lines {
  var lines = Lines {}
  spaced = text.replace("\u{a0}", " ")
  all = spaced.lines().filter(line => not line.is_blank())
  end = quotes.start(all, is_reply)
  for i, line in all {
    if quotes.is_marked(line) { continue }
    given = fields.request_line(line)
    if i >= end {
      if given is some((:rigging, value)) { lines.skipped_rigging.push((line, value)) }
      continue
    }

    lines.own.push(line)
    if given is some(field_and_value) {
      lines.values.push(field_and_value)
    } else {
      lines.remarks.push(line)
    }
  }

  lines
}

fn Lines.required<T: Owned>(edit self, field: Field, parse: fn(Str) -> T?) -> T? {
  given = @values.filter(((each, _)) => each == field)
  if given is [(_, text)] and parse(text) is some(value) { return value }
  @problems.push(match given.size {
    0 => :missing(field)
    1 => :unreadable(field)
    else => :repeated(field)
  })

  none
}

// A value mustn't count as left out if it was given in other words, since it may be more.
fn Lines.optional<T: Owned>(edit self, field: Field, parse: fn(Str) -> T?) -> T? {
  if @values.any(((each, _)) => each == field) { return @required(field, parse) }
  if @line_to_query(field) is some(line) { @problems.push(:queried(field, line)) }
  none
}

fn Lines.line_to_query(self, field: Field) -> Text? {
  if @own_line_giving(field) is some(line) { return line }
  if field != :rigging { return none }
  @skipped_rigging.first_where(((_, value)) => is_unclear_weight(value))?.0
}

fn Lines.own_line_giving(self, field: Field) -> Text? {
  if @remarks.first_where(remark => seems_to_give(remark, field)) is some(line) { return line }
  if field == :rigging { @own.first_where(line => weighs_rigging(line)) } else { none }
}

// It may be any weight. The advice in our answer to an unreadable request is none.
fn is_unclear_weight(value: Str) -> Bool {
  read_weight(value) is none
    and not Field.rigging.hint.starts_with(value)
    and (has_digit(value) or plain_words(value.lower_ascii()).any(word => weight_words.has(word)))
}

fn Lines.heaviest_skipped(self) -> RiggingLine? {
  @skipped_rigging
    .filter_map(((text, value)) => RiggingLine { text, kg: try read_weight(value) })
    .max_by(line => line.kg)
}

const weight_words: List<Text> = [
  "kg", "kgs", "kilo", "kilos", "kilograms", "t", "te", "ton", "tons", "tonne", "tonnes", "lb",
  "lbs",
]

// These only count straight after a figure, since some are also in addresses.
const rarer_units: List<Text> = [
  "kilogram", "kilogramme", "kilogrammes", "metric", "mt", "pound", "pounds", "cwt",
]

// The field is named in the first three words, and a figure follows. Rigging is also a trade, so
// its figure has to look like a weight.
fn seems_to_give(remark: Str, field: Field) -> Bool {
  (line, name) = (remark.lower_ascii(), field.label.lower_ascii())
  (_, some(rest)) = line.cut_text(name) else return false
  if not plain_words(line).first_items(3).has(name) { return false }
  if not has_digit(rest) { return false }
  later = plain_words(rest)
  field != :rigging or later.is_empty() or later.any(word => weight_words.has(word))
}

// It has the word rigging and a weight, or begins with that word and goes on to a figure.
fn weighs_rigging(text: Str) -> Bool {
  // In format=flowed mail, a stray space can join a Rigging line to the last word above it.
  line = text.replace("Rigging:", " Rigging:").lower_ascii()
  (before, some(rest)) = line.cut_text("rigging") else return false
  words = plain_words(line)
  if not words.has("rigging") { return false }

  // A bullet such as "6." may come first, but not a house number.
  is_first = words[0] == "rigging" and not has_digit(before.trim().last_bytes(1))
  (is_first and has_digit(rest)) or has_weight(line)
}

// Whether a unit comes straight after a figure.
fn has_weight(line: Str) -> Bool {
  unicode.split_where(line, c => c.is_digit())[1..].any(rest => {
    next = unicode.split_where(unicode.trim(rest.trim_prefix("-")), c => not unicode.is_letter(c))
    weight_words.has(next[0]) or rarer_units.has(next[0])
  })
}

// The runs of letters.
fn plain_words(text: Str) -> List<Str> {
  unicode.split_where(text, c => not unicode.is_letter(c)).filter(word => not word.is_empty())
}
