// Values that the tests share.
const example_site: [u8] = embed "../example/site.json"

// The example site, with whichever of the optional fields are given.
pub fn site_json(hold_minutes: Int? = none, notice_minutes: Int? = none) -> Text {
  var fields = ""
  if hold_minutes is some(minutes) { fields.add("\"hold_minutes\": {minutes}, ") }
  if notice_minutes is some(minutes) { fields.add("\"notice_minutes\": {minutes}, ") }
  example_site.utf8_lossy().replace(`"cranes"`, "{fields}\"cranes\"")
}

// One message, as an mbox file holds it. Each of `headers` ends with a line break.
pub fn message(who: Str, id: Str, body: Str, headers: Str = "") -> Text {
  "From {who}@trade.example Thu Jan  7 06:00:00 2027\nFrom: {who}@trade.example\n"
    + "Subject: Lift {id}\nMessage-ID: <{id}@trade.example>\n{headers}\n{body}\n\n"
}

pub fn reply(who: Str, id: Str, parent: Str, body: Str) -> Text {
  message(who, id, body, "In-Reply-To: <{parent}@trade.example>\n")
}

// A lift that only TC1 can make. Its chart allows 4500 kg there.
pub fn lift_lines(load: Str, window: Str = "09:00-11:00", weight: Str = "1.2 t") -> Text {
  "Load: {load}\nWeight: {weight}\nPick-up: West gate\nSet-down: Core A\nWindow: {window}"
}

pub fn between(load: Str, pick_up: Str, set_down: Str, window: Str = "09:00-11:00") -> Text {
  lift_lines(load, window).replace("West gate", pick_up).replace("Core A", set_down)
}

// A 4 t lift, so more than 500 kg of rigging would overload the crane.
pub fn chiller(more: Str = "") -> Text { "{lift_lines("Chiller", weight: "4000 kg")}\n{more}" }

// Ann is confirmed and Bob is refused, as `two_answers` reports and `two_replies` lists.
pub fn two_requests() -> Text {
  message("ann", "1", lift_lines("Rebar", "09:00-09:30"))
    + message("bob", "2", lift_lines("Ply", "09:00-09:30"))
}

pub const two_answers = "ann: confirmed Rebar: TC1 on Thursday 2027-01-07, 09:00-09:30.\n"
  + "bob: refused Ply: Other lifts leave no 30 min free in 09:00-09:30 on Thursday"
  + " 2027-01-07. Offered TC1 on Thursday 2027-01-07, 07:00-07:30.\n"

pub const two_replies: List<Text> = [
  "ann@trade.example <1@trade.example> Confirmed: Rebar",
  "bob@trade.example <2@trade.example> Refused: Ply",
]

// Ann's message 1 is refused, and she's offered 07:00-07:30 on Friday.
pub fn early_on_friday() -> Text {
  message("ann", "1", lift_lines("Rebar", "05:00-06:00") + "\nDate: 2027-01-08")
}

// Why a lift from West gate to Core A is refused, if it's that heavy with its rigging.
pub fn overloaded(kg: Int, chart_kg: Int = 4500) -> Text {
  "No crane can make this lift. TC1: {kg} kg with rigging is over its {chart_kg} kg at 22.4 m."
    + " TC2: 53.9 m is out of reach."
}

pub const rigging_queried = "unreadable: The Rigging line wasn't understood."

// A diary that records no rigging, duration or text of its messages. Ann's messages 1 and 2 each
// asked for 90 minutes on Friday, with 800 kg of rigging. Rebar was booked, and Mesh was refused.
pub const older_diary = `{"register":{"schedule":{"days":{"2027-01-08":[{`
  + `"tag":{"number":1,"requester":"ann@trade.example","load":"Rebar"},`
  + `"lift":{"load_kg":1200,"rigging_kg":800,"pick_up":{"x":10.000,"y":-20.000},`
  + `"set_down":{"x":10.000,"y":15.000}},"span":"09:00-10:30",`
  + `"route":{"crane":"TC1","arc":{"mast":{"x":0.000,"y":0.000},"jib":40.000,`
  + `"from":{"x":10.000,"y":-20.000},"to":{"x":10.000,"y":15.000}}}}]}},"histories":[`
  + `{"requester":"ann@trade.example","load_key":"rebar","date":"2027-01-08",`
  + `"ids":["lift-5080cf6d15111edcd20fc71c675aac33@quay-street.example","1@trade.example"]},`
  + `{"requester":"ann@trade.example","load_key":"mesh","date":"2027-01-08",`
  + `"ids":["lift-96988c27ad9ac12f494f04d5ceeb44f0@quay-street.example","2@trade.example"]}]},`
  + `"answered":["5080cf6d15111edcd20fc71c675aac33","96988c27ad9ac12f494f04d5ceeb44f0"],`
  + `"unsent":[]}`
