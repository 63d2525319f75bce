// The example in README.md runs as it's shown.
import server/scenarios
import ../main { answer_text, book_at, show_at, with_site }

const readme: [u8] = embed "../../README.md"
const example_inbox: [u8] = embed "../../example/inbox.mbox"

// Whether README.md has just this text as an indented block.
fn is_shown(text: Str) -> Bool {
  block =
    text.lines().map(line => if line.is_empty() { Text("\n") } else { "    {line}\n" }).join("")
  readme.contains("\n\n{block}\n")
}

test "README.md shows what the example prints, and its reply to Bob" with scenarios {
  with_site(example_inbox.utf8_lossy(), () => {
    expect is_shown(book_at("06:30"))
    expect is_shown(answer_text(1))
    expect is_shown(show_at("06:30"))
  })
}
