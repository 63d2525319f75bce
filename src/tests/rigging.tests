// No lift is booked with less rigging than its sender may have declared. mail/forms.tests tries
// many more wordings of a line.
import codec
import json
import server/scenarios
import ../diary { Diary, last_reply, loads, receive, thursday }
import ../main { answer_text, book_at, contents, with_site }
import ../samples {
  chiller, early_on_friday, lift_lines, message, overloaded, reply, rigging_queried,
}

test "declared rigging counts in each later version, until it's declared again" with scenarios {
  heavier = lift_lines("Rebar", weight: "4300 kg")
  inbox = message("ann", "1", lift_lines("Rebar", weight: "3500 kg") + "\nRigging: 800 kg")
    + reply("ann", "2", "1", heavier)
    + message("ann", "3", heavier)
    + message("ann", "4", lift_lines("Mesh", "13:00-14:00", "4300 kg"))
    + reply("ann", "5", "3", heavier + "\nRigging: 0 kg")
  with_site(inbox, () => {
    expect book_at("06:30") == """
      ann: confirmed Rebar: TC1 on Thursday 2027-01-07, 09:00-09:30.
      ann: refused Rebar: {overloaded(5100)} Released Rebar, TC1 on Thursday 2027-01-07, 09:00-09:30.
      ann: refused Rebar: {overloaded(5100)}
      ann: confirmed Mesh: TC1 on Thursday 2027-01-07, 13:00-13:30.
      ann: confirmed Rebar: TC1 on Thursday 2027-01-07, 09:00-09:30.

      """
  })
}

test "a load that's too heavy with its rigging isn't booked, however that's labelled" {
  var diary = Diary.new()
  rigging = each("Rigging weight: 800 kg", "Rigging 800 kg", "Sent: by lorry\nRigging: 800 kg")
  lines = lift_lines("Rebar").replace("1.2 t", "4.3 t")
  expect receive(edit diary, message("ann", "1", "{lines}\n{rigging}")) is :replied(_)
  expect loads(diary) == ""
}

test "rigging in other words is queried, unless there's a Rigging line" with scenarios {
  confirmed = "confirmed Chiller: TC1 on Thursday 2027-01-07, 09:00-09:30."
  (request, answer) = each(
    (chiller("Rigging weight: 2000"), rigging_queried),
    (chiller().replace("Chiller", "Chiller, rigging 2000 kg"), rigging_queried),
    (chiller("Rigging is 2 MT"), rigging_queried),
    (chiller("Plus about 2000 kg of rigging"), rigging_queried),
    (chiller("Please allow for the rigging, which is 2 t."), rigging_queried),
    (chiller("Extra rigging 800"), rigging_queried),
    (chiller("Please add 12 cwt for the rigging"), rigging_queried),
    (chiller("From: cat@trade.example\nRigging: 2000"), rigging_queried),
    (chiller("From: cat@trade.example\nRigging: none"), confirmed),
    (chiller("12 Rigging Lane, gate 2"), confirmed),
    (chiller("Rigging: 300 kg\nThat 300 kg of rigging is a spreader beam."), confirmed),
    (chiller("Our rigging crew arrives at 08:30\nAcme Rigging Ltd, 12 Quay Street"), confirmed),
  )

  with_site(message("cat", "1", request), () => { expect book_at("06:30") == "cat: {answer}\n" })
}

test "an acceptance that gives rigging with no unit isn't booked" with scenarios {
  accept = reply("ann", "2", "1", "Accept\nRigging weight: 2000")
  with_site(early_on_friday() + accept, () => {
    expect book_at("06:30").ends_with("\nann: unreadable: It asks for more than one thing.\n")
    expect contents("out").contains("\n> Rigging weight: 2000\n")
  })
}

test "a line that's queried is quoted in the reply, whatever it holds" (rest: Text) {
  var diary = Diary.new()
  body = codec.base64("{lift_lines("Rebar")}\nRigging of 2 t, {rest.replace("\n", "\r")}")
  headers = "Content-Type: text/plain; charset=utf-8\nContent-Transfer-Encoding: base64\n"
  _ = receive(edit diary, message("ann", "1", body, headers))
  expect last_reply(diary).contains("The Rigging line wasn't understood.\n> Rigging of 2 t,")
}

test "a Rigging line that's taken for a quote is queried if it gives more than is counted"
    with scenarios {
  first = lift_lines("Rebar", "10:00-11:00", "3000 kg") + "\nRigging: 800 kg"
  quote = "\n\nFrom: Ann <ann@trade.example>\nSent: 07 January 2027 06:04\n\n{first}"
  inbox = message("dee", "1", chiller("From: dee@trade.example\nRigging: 2000 kg"))
    + message("eve", "2", chiller("From: eve@trade.example\nRigging: 150 kg"))
    + message("ann", "3", first)
    + reply("ann", "4", "3", lift_lines("Rebar", "13:00-14:00", "3000 kg") + quote)
    + reply(
      "ann",
      "5",
      "3",
      lift_lines("Rebar", "13:00-14:00", "4300 kg") + "\nRigging: 0 kg{quote}",
    )
  with_site(inbox, () => {
    rebar = "Rebar: TC1 on Thursday 2027-01-07,"
    released = "Released Rebar, TC1 on Thursday 2027-01-07,"
    expect book_at("06:30") == """
      dee: {rigging_queried}
      eve: confirmed Chiller: TC1 on Thursday 2027-01-07, 09:00-09:30.
      ann: confirmed {rebar} 10:00-10:30.
      ann: confirmed {rebar} 13:00-13:30. {released} 10:00-10:30.
      ann: confirmed {rebar} 13:00-13:30. {released} 13:00-13:30.

      """
    expect contents("out").contains("\n> Rigging: 2000 kg\n")
  })
}

test "a skipped Rigging line doesn't stop an acceptance" with scenarios {
  inbox = message("cy", "1", lift_lines("Pipes", "05:00-06:00") + "\nRigging: 300 kg")
    + reply("cy", "2", "1", "Accept\n\nFrom: cy@trade.example\nRigging: 800 kg")
  with_site(inbox, () => {
    expect book_at("06:30")
      .ends_with("\ncy: confirmed Pipes: TC1 on Thursday 2027-01-07, 07:00-07:30.\n")
    expect answer_text(1).contains("\nRigging: 300 kg\n")
  })
}

// What may stand among a request's lines, and the rigging that it gives without >.
table Passage  | text: Str                   | rigging_kg: Int? {
  remark       | "The lorry comes at 08:30." | none
  source       | "The beam is 2000 kg, according to bob@hire.example:" | none
  introduction | "On 7 Jan 2027 at 06:30, Ann <ann@trade.example> wrote:" | none
  header       | "From: ann@trade.example"   | none
  named_header | "From: Ann\nSent: Monday"   | none
  answer       | "Confirmed: the lorry"      | none
  marked       | "> Rigging: 3000 kg"        | none
  light        | "Rigging: 100 kg"           | 100
  medium       | "* RIGGING : 0.8 t"         | 800
  heavy        | "Rigging: 2000 kg"          | 2000
  no_unit      | "Rigging: 2000"             | 2000
  in_words     | "Rigging: two tonnes"       | 2000
}

// The rigging that each of Thursday's bookings counts against the chart.
fn counted_rigging(diary: Diary) -> List<Int> {
  diary.register.schedule.on(thursday()).bookings
    .map(booking => max(Int(booking.lift.rigging_kg), 150))
}

test "no request is booked with less rigging than its first Rigging line without > gives" (
  passages: List<Passage>,
) {
  var diary = Diary.new()
  if each(false, true) {
    _ = receive(edit diary, message("ann", "1", lift_lines("Rebar") + "\nRigging: 800 kg"))
  }

  text = "{lift_lines("Rebar")}\n{passages.map(passage => passage.text).join("\n")}"
  _ = receive(edit diary, each(message("ann", "2", text), reply("ann", "2", "1", text)))
  if not last_reply(diary).starts_with("Confirmed") { return }
  declared = passages.filter_map(passage => passage.rigging_kg).first() else 0
  expect counted_rigging(diary) is [counted] and counted >= declared
}

test "a skipped Rigging line is queried just if it gives more than would be counted" {
  (earlier_kg, skipped_kg) = (each(0, 100, 800), each(150, 151, 800, 801))
  own = each("", "Rigging: 0 kg\n")
  var diary = Diary.new()
  _ = receive(edit diary, message("ann", "1", lift_lines("Rebar") + "\nRigging: {earlier_kg} kg"))
  before = json.encode(diary.register)
  line = "Rigging: {skipped_kg} kg"
  quote = "From: ann@trade.example\nRigging: 1 kg\n{line}\nRigging: 2 kg\n> Rigging: 900 kg"
  handled = receive(edit diary, message("ann", "2", "{lift_lines("Rebar")}\n{own}{quote}"))
  if own == "" and skipped_kg > max(earlier_kg, 150) {
    expect handled == :replied("unreadable: The Rigging line wasn't understood.")
    expect last_reply(diary).contains("\n> {line}\n") and json.encode(diary.register) == before
  } else {
    expect last_reply(diary).starts_with("Confirmed")
    expect counted_rigging(diary) == [if own == "" { max(earlier_kg, 150) } else { 150 }]
  }
}

test "a skipped Rigging line that gives no weight isn't queried, nor is our own advice on it" {
  var diary = Diary.new()
  _ = receive(edit diary, message("ann", "1", "Load: Rebar"))
  quote = each(last_reply(diary), Text("Rigging: none"), Text("Rigging:"))
  _ = receive(
    edit diary,
    reply("ann", "2", "1", "{lift_lines("Rebar")}\nFrom: lifts@quay-street.example\n{quote}"),
  )
  expect loads(diary) == "Rebar"
}

test "a Rigging line isn't lost if a stray space joins it to the line above" {
  headers = "Content-Type: text/plain; format=flowed; delsp={each("yes", "no")}\n"
  lines = lift_lines("Rebar").lines()
  at = each(1..=lines.size)
  text =
    "{lines[..at].join("\n")}{each("", "\nThanks")} \nRigging: 800 kg\n{lines[at..].join("\n")}"
  var diary = Diary.new()
  expect receive(edit diary, message("ann", "1", text, headers)) is :replied(_)
  expect counted_rigging(diary).all(kg => kg == 800)
}

test "a request whose Rigging line was lost to damage isn't booked without it" {
  var diary = Diary.new()
  encoded = codec.base64(lift_lines("Rebar").replace("1.2 t", "4.3 t") + "\nRigging: 800 kg\n")
  request = message("ann", "1", encoded[..encoded.size - 19], "Content-Transfer-Encoding: base64\n")
  expect receive(edit diary, request) == :left(:damaged)
}
