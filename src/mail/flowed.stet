// Reads format=flowed text (RFC 3676), in which a space at the end of a line marks a wrap.

// Joins the lines of each paragraph. A quoted one keeps its > marks.
pub fn unwrap(text: Str, deletes_space: Bool) -> Text {
  var joined = ""
  var open_depth: Size? = none  // that of the last line, if it was wrapped
  for i, line in text.lines() {
    depth = line.skip(0, ">")
    content = line[depth..].trim_prefix(" ")
    is_signature = content == "-- "
    if open_depth != depth or is_signature {
      if i > 0 { joined.add("\n") }
      joined.add(line[..depth])
    }

    is_wrapped = content.ends_with(" ") and not is_signature
    joined.add(if is_wrapped and deletes_space { content.trim_suffix(" ") } else { content })
    open_depth = if is_wrapped { depth } else { none }
  }

  joined
}
