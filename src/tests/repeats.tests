// Repeating the request that got a booking never gives a second one.
import json
import extra/mbox
import extra/mime
import lifting/days { Booking }
import lifting/times { Date }
import server/scenarios { write_file }
import ../diary { Choice, Diary, bookings, last_reply, receive, thursday }
import ../main { answer_text, book_at, contents, show_at, with_site }
import ../samples { lift_lines, message, reply }

test "a repeat books nothing once its lift has begun, and counts among its messages"
    with scenarios {
  begun = "TC1 on Thursday 2027-01-07, 09:00-09:30"
  time = each("09:01", "09:10", "10:00")
  with_site(message("ann", "1", lift_lines("Rebar")), () => {
    _ = book_at("06:30")
    write_file("in", message("ann", "2", lift_lines("Rebar")))
    expect book_at(time) == "ann: nothing more to book for Rebar: {begun} has begun.\n"
    expect [begun, "another name or a later window"].all(words => answer_text(1).contains(words))
    expect show_at(time).lines().size == 1

    answer_id = mime.Headers.parse(mbox.parse(contents("out"))[1].bytes).get_text("message-id")
    parent = "In-Reply-To: {each(Text("<2@trade.example>"), answer_id else "")}\n"
    write_file(
      "in",
      message("ann", "3", "Cancel", parent)
        + message("ann", "4", lift_lines("Rebar", "11:00-12:00"), parent)
        + message("ann", "5", lift_lines("Rebar", weight: "1201 kg"), parent),
    )
    expect book_at("10:00") == """
      ann: nothing to cancel for Rebar.
      ann: confirmed Rebar: TC1 on Thursday 2027-01-07, 11:00-11:30.
      ann: confirmed Rebar: TC1 on Thursday 2027-01-07, 10:00-10:30. Released Rebar, TC1 on Thursday 2027-01-07, 11:00-11:30.

      """
  })
}

test "once a booking has begun, a version is a repeat just if it has the same values" {
  (from, to, is_repeat) = each(
    ("Rebar", "REBAR", true),
    ("1.2 t", "1200 kg", true),
    ("Core A", "10, 15", true),
    ("11:00", "09:45", true),
    ("Load", "Rigging: 0.8 t\nDuration: 45 min\nDate: 2027-01-07\nLoad", true),
    ("Rebar", "Mesh", false),
    ("1.2 t", "1201 kg", false),
    ("West gate", "10, -19", false),
    ("Core A", "10, 16", false),
    ("09:00", "09:01", false),
    ("11:00", "09:44", false),
    ("Load", "Rigging: 799 kg\nLoad", false),
    ("Load", "Duration: 44 min\nLoad", false),
    ("Load", "Date: 2027-01-08\nLoad", false),
  )

  var diary = Diary.new()
  _ = receive(
    edit diary,
    message("ann", "1", lift_lines("Rebar") + "\nRigging: 800 kg\nDuration: 45 min"),
  )
  text = lift_lines("Rebar").replace(from, to)
  handled =
    receive(edit diary, each(message("ann", "2", text), reply("ann", "2", "1", text)), minute: 550)
  expect is_repeat
    == (handled == :replied(
      "nothing more to book for Rebar: TC1 on Thursday 2027-01-07, 09:00-09:45 has begun."
    ))
}

test "a repeat leaves its lift's later booking or offer, and what that hands on" {
  var diary = Diary.new()
  _ = receive(edit diary, message("ann", "1", lift_lines("Rebar")))
  is_offer = each(false, true)
  later = lift_lines("Rebar", if is_offer { "05:00-06:00" } else { "13:00-14:00" })
  _ = receive(edit diary, reply("ann", "2", "1", "{later}\nDuration: 45 min"), minute: 550)
  before = bookings(diary)
  _ = receive(edit diary, message("ann", "3", lift_lines("Rebar")), minute: 550)
  expect last_reply(diary).starts_with("Nothing more to book: Rebar\n")
  expect bookings(diary) == before

  // This isn't the request that got the first booking, so it's for 45 minutes.
  next = if is_offer {
    reply("ann", "4", "2", "Accept")
  } else {
    message("ann", "4", lift_lines("Rebar", "09:00-12:00"))
  }

  _ = receive(edit diary, next, minute: 550)
  expect bookings(diary).map(((_, booking)) => "{booking.span}") == ["09:00-09:30", "09:30-10:15"]
}

test "a repeat for a day that has passed isn't offered another slot" {
  var diary = Diary.new()
  lines = lift_lines("Rebar") + "\nDate: 2027-01-07"
  _ = receive(edit diary, message("ann", "1", lines))
  expect receive(edit diary, reply("ann", "2", "1", lines), Date { number: thursday().number + 1 })
    == :replied(
      "nothing more to book for Rebar: TC1 on Thursday 2027-01-07, 09:00-09:30 has begun."
    )
}

// A request, with what it may leave out or change, and the earlier one that it may reply to.
data Asking { change: Change, parent: Choice?, waits: Choice }

table Change | from: Str     | to: Str {
  nothing    | "Rebar"       | "Rebar"
  load       | "Rebar"       | "Mesh"
  weight     | "1.2 t"       | "2 t"
  too_heavy  | "1.2 t"       | "9 t"
  end        | "Core A"      | "10, 16"
  window     | "09:00-11:00" | "10:00-12:00"
  rigging    | "Weight"      | "Rigging: 800 kg\nWeight"
  duration   | "Weight"      | "Duration: 45 min\nWeight"
  too_long   | "Weight"      | "Duration: 3 h\nWeight"
  day        | "01-07"       | "01-08"
}

fn Asking.message(self, id: Str) -> Text {
  lines = "{lift_lines("Rebar")}\nDate: 2027-01-07".replace(@change.from, @change.to)
  if @parent is some(parent) {
    reply("ann", id, "{parent}", lines)
  } else {
    message("ann", id, lines)
  }
}

type Askings = List<Asking> where it.size <= 6

test "repeating the request that got a booking never gives a second, whatever came between" (
  askings: Askings,
) {
  var diary = Diary.new(), minute = 8 * 60 + 50, got = List<(Asking, (Date, Booking))>()
  for i, drawn in askings {
    asking = Asking {
      ..drawn,
      parent: if drawn.parent is some(parent) and parent < i { parent } else { none },
    }

    before = bookings(diary)
    _ = receive(edit diary, asking.message("{i}"), minute: minute)
    got += bookings(diary).filter(entry => not before.has(entry)).map(entry => (asking, entry))
    minute += 15 * asking.waits
  }

  diary = json.decode_saved<Diary>(json.encode(diary))
  for (asking, (date, booking)) in got {
    if not bookings(diary).has((date, booking)) { continue }
    var repeated = copy diary
    _ = receive(edit repeated, asking.message("again"), minute: minute)
    expect bookings(repeated).size <= bookings(diary).size
    if date == thursday() and booking.span.start < minute {
      expect bookings(repeated) == bookings(diary)
    }
  }
}
