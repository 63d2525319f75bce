// A later request takes the place of its sender's earlier one, and keeps what it leaves out.
import json
import lifting/times { Date }
import server/scenarios { write_file }
import ../diary { Choice, Diary, bookings, last_reply, loads, receive, thursday }
import ../main { book_at, contents, sent, with_site }
import ../samples { lift_lines, message, reply }

test "replying to a request or to its confirmation amends the lift, but only for its sender" {
  var diary = Diary.new()
  _ = receive(edit diary, message("ann", "1", lift_lines("Rebar")))
  parent = each("1@trade.example", diary.unsent[0].message_id[..])
  headers = "{each("In-Reply-To", "References")}: <{parent}>\n"
  _ = receive(
    edit diary,
    message("bob", "2", lift_lines("Ply"), headers + "Reply-To: ann@trade.example\n"),
  )
  expect loads(diary) == "Rebar, Ply"

  expect receive(edit diary, message("ANN", "3", lift_lines("Mesh", "09:30-10:00"), headers))
    == :replied(
      "refused Mesh: Other lifts leave no 30 min free in 09:30-10:00 on Thursday 2027-01-07."
        + " Offered TC1 on Thursday 2027-01-07, 07:00-07:30."
        + " Released Rebar, TC1 on Thursday 2027-01-07, 09:00-09:30."
    )
  expect loads(diary) == "Ply"
}

test "two replies to someone else's announcement are two lifts" {
  var diary = Diary.new()
  headers = "In-Reply-To: <notice@quay-street.example>\n"
  _ = receive(edit diary, message("ann", "1", lift_lines("Rebar"), headers))
  _ = receive(edit diary, message("ann", "2", lift_lines("Mesh"), headers))
  expect loads(diary) == "Rebar, Mesh"
}

test "an amendment that can't be read is answered, and the booking stands" {
  var diary = Diary.new()
  _ = receive(edit diary, message("ann", "1", lift_lines("Rebar")))
  expect receive(edit diary, message("ann", "2", lift_lines("Rebar", "after lunch")))
    == :replied("unreadable: The Window line wasn't understood.")
  expect loads(diary) == "Rebar" and diary.unsent.size == 2
}

test "a reply keeps its lift's duration, and its day until that has passed" with scenarios {
  inbox = message("ann", "1", lift_lines("Rebar") + "\nDate: 2027-01-08\nDuration: 90 min")
    + reply("ann", "2", "1", lift_lines("Rebar", "13:00-15:00"))
    + message("ann", "3", lift_lines("Rebar"))
  with_site(inbox, () => {
    expect book_at("06:30") == """
      ann: confirmed Rebar: TC1 on Friday 2027-01-08, 09:00-10:30.
      ann: confirmed Rebar: TC1 on Friday 2027-01-08, 13:00-14:30. Released Rebar, TC1 on Friday 2027-01-08, 09:00-10:30.
      ann: confirmed Rebar: TC1 on Thursday 2027-01-07, 09:00-09:30.

      """

    write_file("in", reply("ann", "4", "2", lift_lines("Rebar")))
    expect book_at("06:30", "2027-01-11")
      == "ann: confirmed Rebar: TC1 on Monday 2027-01-11, 09:00-10:30.\n"
  })
}

// Each of the three lines has one of three values, or is left out.
data Version { rigging: Choice?, date: Choice?, duration: Choice?, is_heavy: Bool, waits: Choice }

type Versions = List<Version> where it.size <= 8

test "each version of a lift is judged, and answered, by the last values that were given" (
  versions: Versions,
) {
  var diary = Diary.new(), today = thursday(), rigging_kg = 0, date = thursday(), minutes = 30
  var made = List<(Date, Int, Version, Int, Int)>()
  for i, version in versions {
    today.number += version.waits
    handed_on = (rigging_kg, date, minutes)
    before = bookings(diary)
    load_kg = if version.is_heavy { 4300 } else { 1200 }
    var lines = lift_lines("Rebar", weight: "{load_kg} kg")
    if version.rigging is some(choice) {
      rigging_kg = [0, 200, 800][choice]
      lines.add("\nRigging: {rigging_kg} kg")
    }

    if version.duration is some(choice) {
      minutes = [20, 90, 180][choice]
      lines.add("\nDuration: {minutes} min")
    }

    date.number = max(date.number, today.number)
    if version.date is some(choice) {
      date.number = today.number + [-1, 1, 4][choice]
      lines.add("\nDate: {date}")
    }

    _ = receive(edit diary, reply("ann", "{i}", "{i - 1}", lines), today)
    diary = json.decode_saved<Diary>(json.encode(diary))

    // A request for a day that has passed may repeat a booking, and then it's no version.
    is_repeat = date.number < today.number and made.any(((day, kg, source, rigging, length)) => {
      (day, kg) == (date, load_kg)
        and ((rigging, length) == (rigging_kg, minutes)
          or (source.rigging, source.duration) == (version.rigging, version.duration))
    })

    expect last_reply(diary).starts_with("Nothing more to book") == is_repeat
    if is_repeat {
      expect bookings(diary) == before
      (rigging_kg, date, minutes) = handed_on
      continue
    }

    is_open = date.number >= today.number and date.weekday() is not :saturday | :sunday
    can_be_made = is_open and load_kg + rigging_kg <= 4500 and minutes <= 120
    booked = diary.register.schedule.from_day(today)
      .map(((day, booking)) => (day, booking.span.minutes(), Int(booking.lift.rigging_kg)))
    expect if can_be_made { booked == [(date, minutes, rigging_kg)] } else { booked.is_empty() }
    made.retain(booking => booking.0.number < today.number)
    if can_be_made { made.push((date, load_kg, version, rigging_kg, minutes)) }

    answer = last_reply(diary)
    expect answer.contains("{date}") and answer.contains("Duration: {minutes} min")
    expect answer.contains("Rigging: {rigging_kg} kg") == (rigging_kg > 0)
  }
}

test "a reply to one lift that names another is queried, but a new name renames it" with scenarios {
  inbox = message("ann", "1", lift_lines("Rebar"))
    + message("ann", "2", lift_lines("Mesh"))
    + reply("ann", "3", "2", lift_lines("Rebar", "14:00-15:00"))
    + reply("ann", "4", "2", lift_lines("Mesh sheets"))
  with_site(inbox, () => {
    expect book_at("06:30") == """
      ann: confirmed Rebar: TC1 on Thursday 2027-01-07, 09:00-09:30.
      ann: confirmed Mesh: TC1 on Thursday 2027-01-07, 09:30-10:00.
      ann: unreadable: It replies to one lift but names another.
      ann: confirmed Mesh sheets: TC1 on Thursday 2027-01-07, 09:30-10:00. Released Mesh, TC1 on Thursday 2027-01-07, 09:30-10:00.

      """

    expect sent()[2]
      .starts_with("ann@trade.example <3@trade.example> Your request couldn't be read")
    expect ["reply to the right message", "use another name"].all(
      advice => contents("out").contains(advice)
    )
  })
}

test "a reply changes nothing if it would rename its lift to another of the sender's" {
  (who, other_date) = (each("ann", "bob"), each("2027-01-07", "2027-01-08"))
  (load, date) = (each("Mesh", "rebar", "Ply"), each("", "2027-01-07", "2027-01-08"))
  is_booked = each(true, false)
  other =
    lift_lines("Rebar", weight: if is_booked { "1 t" } else { "9 t" }) + "\nDate: {other_date}"
  var diary = Diary.new()
  _ = receive(edit diary, message(who, "1", other))
  _ = receive(edit diary, message("ann", "2", lift_lines("Mesh") + "\nDate: 2027-01-08"))
  before = json.encode(diary.register)
  lines = lift_lines(load, "14:00-15:00") + if date == "" { "" } else { "\nDate: {date}" }
  :replied(summary) =
    receive(edit diary, reply("ann", "3", "2", lines)) else panic("it's a request")

  day = if date == "" { "2027-01-08" } else { date }
  if who == "ann" and load == "rebar" and (day == other_date or (date == "" and is_booked)) {
    expect summary == "unreadable: It replies to one lift but names another."
    expect json.encode(diary.register) == before
  } else {
    expect summary.starts_with("confirmed {load}") and summary.contains("Released Mesh")
  }
}
