// Tells the lines that a message quotes from its sender's own.
import lifting/times { Weekday }
import ./fields
import ./openings
import ./values { has_digit }

// Some mail programs quote without >, below the earlier message's header or a line that names its
// sender. Those take many forms, so our own answer is also known by its first line. Returns where
// such a quote begins, or the number of lines if there's none.
internal fn start(lines: [Str], is_reply: Bool) -> Size {
  var is_after_from = false
  for i, line in lines {
    if is_marked(line) { continue }
    if introduces_quote(lines[..i]) or (is_reply and openings.is_opening(line)) { return i }

    // A long From line is folded before its address.
    if is_after_from and line.trim().starts_with("<") and has_address(line) { return i }
    if fields.labelled(line) is some((key, value)) {
      if key == "from" and has_address(value) { return i }
      if key == "sent" and is_after_from and could_be_date(value) { return i }
      if key == "from" { is_after_from = true }
    }
  }

  lines.size
}

// Whether they end as "On 7 Jan 2027 at 06:30, Ann <ann@steel.example> wrote:" does, in any
// language. That may be wrapped over two lines.
fn introduces_quote(lines: [Str]) -> Bool {
  last = lines.last() else return false
  if not last.trim().ends_with(":") or not is_remark(last) { return false }
  ending = lines.last_items(2).filter(is_remark).join(" ")
  has_address(ending) and ending.words().any(is_year) and ending.words().any(is_clock_time)
}

fn is_remark(line: Str) -> Bool { not is_marked(line) and fields.request_line(line) is none }

fn is_year(word: Str) -> Bool {
  word.trim_chars(ascii_set(",.")).parse_digits(10) is some(2000..=2999)
}

fn is_clock_time(word: Str) -> Bool {
  (hour, some(rest)) = word.cut(':') else return false
  has_digit(hour) and has_digit(rest)
}

internal fn is_marked(line: Str) -> Bool { line.trim().starts_with(">") }

fn has_address(text: Str) -> Bool { text.words().any(word => word.trim_chars("@").has('@')) }

fn could_be_date(text: Str) -> Bool {
  has_digit(text) or Weekday.from_name(text.trim().lower_ascii()) is not none
}
