// The labels that begin the lines of a request, as in "Weight: 1.2 t".
pub module

pub table Field | label: Str | hint: Str {
  load          | "Load"     | "a short name for the load"
  weight        | "Weight"   | "whole kilograms or tonnes, as in 1200 kg or 1.2 t"
  rigging       | "Rigging"  | "whole kilograms or tonnes, as in 200 kg or 0.2 t"
  pick_up       | "Pick-up"  | "a named place, or x, y in metres on the site plan"
  set_down      | "Set-down" | "a named place, or x, y in metres on the site plan"
  date          | "Date"     | "year-month-day, as in 2027-01-31"
  window        | "Window"   | "a start and a later end, as in 09:00-11:00"
  duration      | "Duration" | "whole minutes or hours, as in 45 min or 2 h"
}

// The field and value of a line that has a label of ours.
internal fn request_line(line: Str) -> (Field, Text)? {
  (key, value) = try labelled(line)
  field = try Field.all.first_where(field => label_key(field.label) == key)
  (field, value.words().list().join(" "))
}

// The key of a line's label, and what follows the colon.
internal fn labelled(line: Str) -> (Text, Str)? {
  (label, value) = line.cut(':')
  (label_key(label), try value)
}

// "Pick-up", "pick up" and "* PICKUP" are the same label.
fn label_key(label: Str) -> Text {
  label.trim().lower_ascii().replace("-", "").replace(" ", "").replace("*", "")
}
