// The first lines of our answers. They're written and recognized here, so that a reply that quotes
// an answer can't be taken for a request.
import unicode

pub table Heading   | label: Str {
  confirmed         | "Confirmed"
  refused           | "Refused"
  declined          | "Declined"
  cancelled         | "Cancelled"
  nothing_to_cancel | "Nothing to cancel"
  nothing_more      | "Nothing more to book"
}

pub fn about(load: Str, heading: Heading) -> Text { "{heading.label}: {load}\n" }

pub const unreadable = "Your request couldn't be read, so nothing was booked or changed."

// A mail program may have changed its spacing.
pub fn is_opening(line: Str) -> Bool {
  text = unicode.words(line).join(" ")
  (label, some(_)) = text.cut_text(": ") else return text == unreadable
  Heading.all.any(heading => heading.label == label)
}
