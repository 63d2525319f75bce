// Spots a value that a message seems to give, although it has no line of its own for it. The rules
// for rigging are numbered as in README.md, under "Rigging that's queried".
import unicode
import lifting/register { RiggingLine }
import ./fields { Field }
import ./sorting { Lines }
import ./values { has_digit, read_weight }

// Rules 1 to 4, which stop a request. Of several lines, the reply quotes the one that's returned.
internal fn rigging_to_query(lines: Lines) -> Text? {
  rigging_in_other_words(lines)
    else lines.skipped_rigging.first_where(((_, value)) => is_unclear_weight(value))?.0
}

// Rules 1 to 3, which also stop an acceptance.
internal fn rigging_in_other_words(lines: Lines) -> Text? {
  lines.remarks.first_where(remark => names_rigging_early(remark))
    else lines.own.first_where(line => begins_with_or_weighs_rigging(line))
}

// Rule 1. Rigging is also a trade, so its figure has to look like a weight.
fn names_rigging_early(remark: Str) -> Bool {
  rest = text_after_name(:rigging, remark) else return false
  later = plain_words(rest)
  later.is_empty() or later.any(is_always_unit)
}

// Rules 2 and 3.
fn begins_with_or_weighs_rigging(text: Str) -> Bool {
  // In format=flowed mail, a stray space can join a Rigging line to the last word above it.
  line = text.replace("Rigging:", " Rigging:").lower_ascii()
  (before, some(rest)) = line.cut_text("rigging") else return false
  words = plain_words(line)
  if not words.has("rigging") { return false }

  // A bullet such as "6." may come first, but not a house number.
  is_first = words[0] == "rigging" and not has_digit(before.trim().last_bytes(1))
  (is_first and has_digit(rest)) or has_weight(line)
}

// Rule 4. It can't be read, so it may be any weight. The advice in our own answers is none.
fn is_unclear_weight(value: Str) -> Bool {
  read_weight(value) is none
    and not Field.rigging.hint.starts_with(value)
    and (has_digit(value) or plain_words(value.lower_ascii()).any(is_always_unit))
}

// The line for rule 5. Only the register knows how much rigging would be counted, so it decides.
internal fn heaviest_skipped_rigging(lines: Lines) -> RiggingLine? {
  lines.skipped_rigging
    .filter_map(((text, value)) => RiggingLine { text, kg: try read_weight(value) })
    .max_by(line => line.kg)
}

// The first remark that seems to give a date or a duration.
internal fn remark_on(field: Field, lines: Lines) -> Text? {
  lines.remarks.first_where(remark => text_after_name(field, remark) is not none)
}

// What follows the field's name, if that's among the first three words and a figure comes later.
fn text_after_name(field: Field, remark: Str) -> Text? {
  (line, name) = (remark.lower_ascii(), field.label.lower_ascii())
  (_, some(rest)) = line.cut_text(name) else return none
  if plain_words(line).first_items(3).has(name) and has_digit(rest) { Text(rest) } else { none }
}

type UnitUse = always | after_figure | not_a_unit

// The rarer units only count straight after a figure, since some are also in addresses.
table unit_use(word: Str) -> UnitUse {
  "kg" or "kgs" or "kilo" or "kilos" or "kilograms" => :always
  "t" or "te" or "ton" or "tons" or "tonne" or "tonnes" => :always
  "lb" or "lbs"                               => :always
  "kilogram" or "kilogramme" or "kilogrammes" => :after_figure
  "metric" or "mt" or "pound" or "pounds" or "cwt" => :after_figure
  else                                        => :not_a_unit
}

fn is_always_unit(word: Str) -> Bool { unit_use(word) == :always }

// Whether a unit comes straight after a figure.
fn has_weight(line: Str) -> Bool {
  unicode.split_where(line, c => c.is_digit())[1..].any(rest => {
    next = unicode.split_where(unicode.trim(rest.trim_prefix("-")), c => not unicode.is_letter(c))
    unit_use(next[0]) != :not_a_unit
  })
}

// The runs of letters.
fn plain_words(text: Str) -> List<Str> {
  unicode.split_where(text, c => not unicode.is_letter(c)).filter(word => not word.is_empty())
}
