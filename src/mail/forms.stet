// The lines of a request, such as "Weight: 1.2 t", or a one-word reply, among whatever else its
// sender wrote.
pub module

import unicode
import lifting/register { Wish }
import lifting/sites { Name, Site }
import lifting/times { Date }
import ./fields { Field }
import ./mentions
import ./sorting { Lines }
import ./values { read_duration, read_load_weight, read_point, read_weight, read_window }

pub type Problem =
  | missing(Field)
  | repeated(Field)
  | unreadable(Field)
  | queried(Field, line: Text)  // it has no line of its own, but this one seems to give it
  | mixed_up
  | several_things(line: Text?)  // with the line, if it's one that seems to give rigging

pub type Word = accept | decline | cancel

pub data Form { load: Name, wish: Wish }

pub type Reading = complete(Form) | word(Word) | faulty(List<Problem>)

// Returns none if it's neither a request nor a one-word reply.
pub fn read(text: Str, site: Site, is_reply: Bool) -> Reading? {
  lines = Lines.new(text, is_reply)
  words = lines.remarks.filter_map(read_word)
  if words.first() is some(word) {
    // An acceptance keeps the old rigging, so it mustn't be booked if it seems to declare more.
    line = if word == :accept { mentions.rigging_in_other_words(lines) } else { none }
    asks_for_more =
      words.any(other => other != word) or not lines.values.is_empty() or line is not none
    return if asks_for_more { :faulty([:several_things(line)]) } else { :word(word) }
  }

  if lines.values.is_empty() { return none }

  var reader = Reader { given: lines.values }
  load = reader.required(:load, value => Name.of(Text(value)))
  weight = reader.required(:weight, read_load_weight)
  rigging_kg = reader.optional(:rigging, read_weight, () => mentions.rigging_to_query(lines))
  pick_up = reader.required(:pick_up, value => read_point(value, site))
  set_down = reader.required(:set_down, value => read_point(value, site))
  date = reader.optional(:date, value => Date.read(value), () => mentions.remark_on(:date, lines))
  window = reader.required(:window, read_window)
  minutes = reader.optional(:duration, read_duration, () => mentions.remark_on(:duration, lines))

  if not reader.problems.is_empty() { return :faulty(reader.problems) }
  (some(name), some(load_kg), some(from), some(to), some(span)) =
    (load, weight, pick_up, set_down, window) else panic("a missing value is a problem")
  wish = Wish {
    load_kg,
    rigging_kg,
    skipped_rigging: mentions.heaviest_skipped_rigging(lines),
    pick_up: from,
    set_down: to,
    minutes,
    date,
    window: span,
  }

  :complete(Form { load: name, wish })
}

fn read_word(line: Text) -> Word? {
  Word.from_name(unicode.trim(line).trim_suffix(".").lower_ascii())
}

// The values on a request's labelled lines. `required` and `optional` note why one is unusable.
type Reader { given: [(Field, Text)], problems: List<Problem> = [] }

fn Reader.required<T: Owned>(edit self, field: Field, parse: fn(Str) -> T?) -> T? {
  given = @given.filter(((each, _)) => each == field)
  if given is [(_, text)] and parse(text) is some(value) { return value }
  @problems.push(match given.size {
    0 => :missing(field)
    1 => :unreadable(field)
    else => :repeated(field)
  })

  none
}

// A value mustn't count as left out if it was given in other words, since it may be more.
fn Reader.optional<T: Owned>(
  edit self,
  field: Field,
  parse: fn(Str) -> T?,
  line_to_query: fn() -> Text?,
) -> T? {
  if @given.any(((each, _)) => each == field) { return @required(field, parse) }
  if line_to_query() is some(line) { @problems.push(:queried(field, line)) }
  none
}
