// What a message quotes isn't read, and a wrapped line is read whole.
import json
import server/scenarios { write_file }
import ../diary { Diary, last_reply, loads, receive }
import ../main { answer_text, book_at, with_site }
import ../samples { chiller, lift_lines, message, overloaded, reply, rigging_queried }

test "a remark below the Window line doesn't hide the lines after it" with scenarios {
  beam = "The spreader beam is 2000 kg, according to bob@hire.example:\nRigging: 2000 kg"
  plan = "From our 2027 lift plan, agreed with jo@plant.example:\nDate: 2027-01-08\nDuration: 2 h"
  inbox = message("cat", "1", chiller(beam)) + message("bob", "2", "{lift_lines("Blocks")}\n{plan}")
  with_site(inbox, () => {
    expect book_at("06:30") == """
      cat: refused Chiller: {overloaded(6000)}
      bob: confirmed Blocks: TC1 on Friday 2027-01-08, 09:00-11:00.

      """
  })
}

test "a line only begins a quote if it's in a reply, and reads as an answer's first" {
  (headers, line, is_quote) = each(
    ("In-Reply-To: <0@other.example>\n", "Confirmed: the lorry", true),
    ("References: <0@other.example>\n", "Cancelled:\u{a0}Ply", true),
    ("", "Confirmed: Rebar", false),
    ("In-Reply-To: <0@other.example>\n", "> Confirmed: Rebar", false),
    ("In-Reply-To: <0@other.example>\n", "Confirmed with the driver: 8 o'clock", false),
    ("In-Reply-To: <0@other.example>\n", "Confirmed:", false),
    ("In-Reply-To: <0@other.example>\n", "As you Confirmed: Rebar", false),
  )

  var diary = Diary.new()
  _ = receive(edit diary, message("ann", "1", "{line}\n{lift_lines("Rebar")}", headers))
  expect loads(diary) == if is_quote { "" } else { "Rebar" }
}

test "our answer isn't read as a request, whatever it's quoted under" with scenarios {
  inbox = message("ann", "1", lift_lines("Rebar"))
    + reply("ann", "2", "1", lift_lines("Rebar", "14:00-15:00"))
    + message("bob", "3", lift_lines("Blocks", "14:00-14:30"))
    + message("dee", "4", lift_lines("Glass") + "\nConfirmed: the lorry is here\nDate: 2027-01-08")
  desk = "Quay Street lifts <lifts@quay-street.example>"
  header = each(
    "Von: {desk}\nGesendet: Donnerstag, 7. Januar 2027 06:30\nBetreff: Re: lift\n",
    "On 07/01/2027 06:30, {desk} wrote:",
    Text("On 7 Jan 2027 at 06:30, Quay Street lifts wrote:"),
  )

  with_site(inbox, () => {
    expect book_at("06:30").ends_with("confirmed Glass: TC1 on Friday 2027-01-08, 09:00-09:30.\n")
    (confirmation, refusal) = ("\n\n{header}\n{answer_text(0)}", "\n\n{header}\n{answer_text(2)}")
    write_file(
      "in",
      reply("ann", "5", "1", "Thanks!{confirmation}")
        + reply("bob", "6", "3", "No thanks, that's too early for us.{refusal}")
        + reply("ann", "7", "1", lift_lines("Rebar", "15:00-16:00") + confirmation)
        + reply("ann", "8", "1", "Cancel{confirmation}")
        + reply("bob", "9", "3", "Accept{refusal}"),
    )

    released = "Released Rebar, TC1 on Thursday 2027-01-07,"
    expect book_at("06:45") == """
      ann: "Lift 5" is left for you, as it has no request lines in plain text.
      bob: "Lift 6" is left for you, as it has no request lines in plain text.
      ann: confirmed Rebar: TC1 on Thursday 2027-01-07, 15:00-15:30. {released} 14:00-14:30.
      ann: cancelled Rebar. {released} 15:00-15:30.
      bob: confirmed Blocks: TC1 on Thursday 2027-01-07, 07:00-07:30.

      """
  })
}

test "thanks for an old confirmation, quoted without >, don't bring its time back" {
  var diary = Diary.new()
  _ = receive(edit diary, message("ann", "1", lift_lines("Rebar")))
  _ = receive(edit diary, message("ann", "2", lift_lines("Rebar", "14:00-15:00")))
  (_, some(confirmation)) = diary.unsent[0].text.cut_text("\n\n") else panic("it has a body")
  thanks = " Thanks!\n    On Thursday, 7 January 2027 at 06:30:00 GMT, Quay Street lifts"
    + " <lifts@quay-street.example> wrote:  \n \n {confirmation}"
  expect receive(edit diary, message("ann", "3", thanks)) == :left(:no_request)
}

// Between them, these get every kind of answer.
table Step  | text: Str {
  request   | "Load: Rebar\nWeight: 1 t\nPick-up: West gate\nSet-down: Core A\nWindow: 07:00-18:00"
  too_early | "Load: Rebar\nWeight: 1 t\nPick-up: West gate\nSet-down: Core A\nWindow: 05:00-06:00"
  too_heavy | "Load: Rebar\nWeight: 9 t\nPick-up: West gate\nSet-down: Core A\nWindow: 07:00-18:00"
  faulty    | "Load: Rebar"
  accept    | "Accept"
  decline   | "Decline"
  cancel    | "Cancel"
}

test "a reply is handled alike with or without any answer of ours below it" {
  var diary = Diary.new()
  for i in 0..2 {
    _ = receive(edit diary, reply("ann", "{i}", "{i - 1}", each(Step.all).text), minute: 421 * i)
  }

  own = each("No thanks", "Cancel", Step.request.text)
  (header, indent) = each(("", ""), ("Von: lifts@quay-street.example\nBetreff: Re: Lift\n", " \t"))

  // Not every answer has a request's lines, but the thread goes on below it.
  thread = "{last_reply(diary)}\n{Step.too_early.text}"
  quote = header + thread.lines().map(line => "{indent}{line}\n").join("")
  var plain = copy diary
  expect receive(edit diary, reply("ann", "2", "1", "{own}\n\n{quote}"), minute: 422)
    == receive(edit plain, reply("ann", "2", "1", own), minute: 422)
  expect json.encode(diary.register) == json.encode(plain.register)
}

test "lines that are wrapped in format=flowed mail are read whole" with scenarios {
  flowed = "Content-Type: text/plain; format=flowed\n"
  stairs = "Precast stair flight for Core A, from the Bison lorry at the gate, "
  remark = "Rigging weight, with the spreader beam and the four chain slings, is \n2000 kg"
  inbox = message("cat", "1", lift_lines("{stairs}\nnumber 1", "09:00-10:00"), flowed)
    + message("cat", "2", lift_lines("{stairs}\nnumber 2", "13:00-14:00"), flowed)
    + message("dee", "3", chiller(remark), flowed)
    + message(
      "eve",
      "4",
      lift_lines("Duct \nwork", "10:00-11:00"),
      flowed.replace("\n", "; delsp=yes\n"),
    )
    + message("bob", "5", lift_lines("Blocks ", "11:00-12:00"))
  with_site(inbox, () => {
    expect book_at("06:30") == """
      cat: confirmed {stairs}number 1: TC1 on Thursday 2027-01-07, 09:00-09:30.
      cat: confirmed {stairs}number 2: TC1 on Thursday 2027-01-07, 13:00-13:30.
      dee: {rigging_queried}
      eve: confirmed Ductwork: TC1 on Thursday 2027-01-07, 10:00-10:30.
      bob: confirmed Blocks: TC1 on Thursday 2027-01-07, 11:00-11:30.

      """
  })
}
