// Sorts the lines of a message by whose they are, and by whether they have a label of ours.
import ./fields { Field }
import ./quotes

internal data Lines {
  own: List<Text> = [],              // all that aren't quoted
  values: List<(Field, Text)> = [],  // what the own lines with a label give
  remarks: List<Text> = [],          // the own lines with no label
  // each Rigging line without > in a quote, and its value
  skipped_rigging: List<(Text, Text)> = [],
}

internal fn Lines.new(text: Str, is_reply: Bool) -> Lines {
  var lines = Lines {}
  spaced = text.replace("\u{a0}", " ")
  all = spaced.lines().filter(line => not line.is_blank())
  end = quotes.start(all, is_reply)
  for i, line in all {
    if quotes.is_marked(line) { continue }
    given = fields.request_line(line)
    if i >= end {
      if given is some((:rigging, value)) { lines.skipped_rigging.push((line, value)) }
      continue
    }

    lines.own.push(line)
    if given is some(field_and_value) {
      lines.values.push(field_and_value)
    } else {
      lines.remarks.push(line)
    }
  }

  lines
}
