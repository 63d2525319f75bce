// Values that the tests share.
const example_site: [u8] = embed "../example/site.json"

pub fn site_json() -> Text { example_site.utf8_lossy() }

// One message, as an mbox file holds it. Each of `headers` ends with a line break.
pub fn message(who: Str, id: Str, body: Str, headers: Str = "") -> Text {
  "From {who}@trade.example Thu Jan  7 06:00:00 2027\nFrom: {who}@trade.example\n"
    + "Subject: Lift {id}\nMessage-ID: <{id}@trade.example>\n{headers}\n{body}\n\n"
}

// A lift that only TC1 can make.
pub fn lift_lines(load: Str, window: Str = "09:00-11:00") -> Text {
  "Load: {load}\nWeight: 1.2 t\nPick-up: West gate\nSet-down: Core A\nWindow: {window}"
}
