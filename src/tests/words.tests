// Accept, Decline and Cancel act on their sender's own lift, and on no other.
import json
import server/scenarios
import ../diary { Diary, last_reply, loads, no_offer, receive }
import ../main { book_at, with_site }
import ../samples { between, lift_lines, message, overloaded, reply }

// Ann's message 1 is refused, and she's offered 07:00-07:45.
fn with_offer() -> Diary {
  var diary = Diary.new()
  lines = lift_lines("Rebar", "05:00-06:00") + "\nRigging: 800 kg\nDuration: 45 min"
  _ = receive(edit diary, message("ann", "1", lines))
  json.decode_saved<Diary>(json.encode(diary))
}

test "Accept books the offered time with all else as before, and only once" {
  var diary = with_offer()
  parent = each("1@trade.example", diary.unsent[0].message_id[..])
  expect receive(edit diary, message("ann", "2", "Accept", "In-Reply-To: <{parent}>\n"))
    == :replied("confirmed Rebar: TC1 on Thursday 2027-01-07, 07:00-07:45.")
  expect last_reply(diary).contains("Weight: 1200 kg\nRigging: 800 kg\n")

  expect receive(edit diary, reply("ann", "3", each("1", "2"), each("Accept", "Decline")))
    == no_offer
  expect last_reply(diary).contains("is booked:\nRebar, TC1 on Thursday 2027-01-07, 07:00-07:45")
}

test "with no holds, an acceptance gets its time only if that's still free" with scenarios {
  saturday = "\nDate: 2027-01-09"
  inbox = message(
    "ann",
    "1",
    lift_lines("Rebar", weight: "3500 kg") + "{saturday}\nDuration: 45 min\nRigging: 800 kg",
  )
    + message("bob", "2", between("Blocks", "East gate", "Core B") + saturday)
    + reply("ann", "3", "1", "Hello,\n\naccept.\n\nAnn")
    + reply("ann", "4", "1", "Accept")
    + reply("bob", "5", "2", "Accept")
    + reply("ann", "6", "3", "CANCEL")
    + reply("ann", "7", "6", lift_lines("Rebar", weight: "4300 kg"))
  hold_minutes: Int? = if each(false, true) { 0 } else { none }
  with_site(inbox, hold_minutes, () => {
    expect book_at("06:30") == """
      ann: refused Rebar: The site is closed on Saturday 2027-01-09. Offered TC1 on Monday 2027-01-11, 07:00-07:45.
      bob: refused Blocks: The site is closed on Saturday 2027-01-09. Offered TC2 on Monday 2027-01-11, 07:00-07:30.
      ann: confirmed Rebar: TC1 on Monday 2027-01-11, 07:00-07:45.
      ann: unreadable: It replies to no open offer.
      bob: refused Blocks: Other lifts leave no 30 min free in 07:00-07:30 on Monday 2027-01-11. Offered TC2 on Monday 2027-01-11, 07:45-08:15.
      ann: cancelled Rebar. Released Rebar, TC1 on Monday 2027-01-11, 07:00-07:45.
      ann: refused Rebar: {overloaded(5100)}

      """
  })
}

test "an acceptance of an old refusal doesn't book the offer of a newer one" {
  var diary = with_offer()
  expect receive(edit diary, reply("ann", "2", "1", "Accept"), minute: 421) == :replied(
    "refused Rebar: It's too late for 07:00-07:45 on Thursday 2027-01-07."
      + " Offered TC1 on Thursday 2027-01-07, 07:01-07:46."
  )

  before = json.encode(diary.register)
  headers = "References: <2@trade.example> <1@trade.example> <other@trade.example>\n"
  expect receive(edit diary, message("ann", "3", "Accept", headers), minute: 421) == no_offer
  expect last_reply(diary).contains("on offer:\nRebar, TC1 on Thursday 2027-01-07, 07:01-07:46")
  expect json.encode(diary.register) == before

  // Message 3 changed nothing, so it isn't one of the lift's.
  thread = "References: <1@trade.example> <2@trade.example> <3@trade.example>\n"
  expect receive(edit diary, message("ann", "4", "Accept", thread), minute: 421)
    == :replied("confirmed Rebar: TC1 on Thursday 2027-01-07, 07:01-07:46.")
}

test "Decline or Cancel closes an offer, and the lift can still be amended" {
  var diary = with_offer()
  (word, summary) = each(("Decline", "declined Rebar."), ("Cancel", "cancelled Rebar."))
  expect receive(edit diary, reply("ann", "2", "1", word)) == :replied(summary)
  expect receive(edit diary, reply("ann", "3", "1", "Accept")) == no_offer
  expect last_reply(diary).contains("Rebar has no booking and no open offer.")

  expect receive(edit diary, reply("ann", "4", "2", lift_lines("Mesh")))
    == :replied("confirmed Mesh: TC1 on Thursday 2027-01-07, 09:00-09:45.")
}

test "nobody else can accept or decline an offer" {
  var diary = with_offer()
  before = json.encode(diary.register)
  headers = "In-Reply-To: <1@trade.example>\nReply-To: ann@trade.example\n"
  expect receive(edit diary, message("bob", "2", each("Accept", "Decline"), headers))
    == :replied("unreadable: It replies to none of your lifts.")
  expect json.encode(diary.register) == before
}

test "only its requester can cancel a lift, by replying to one of its messages" {
  var diary = Diary.new()
  _ = receive(edit diary, message("ann", "1", lift_lines("Rebar")))
  before = json.encode(diary.register)
  stray = each(reply("bob", "2", "1", "Cancel"), message("ann", "2", "Cancel"))
  expect receive(edit diary, stray) == :replied("unreadable: It replies to none of your lifts.")
  expect json.encode(diary.register) == before

  cancel = message("ann", "3", "Cancel", "In-Reply-To: <{diary.unsent[0].message_id}>\n")
  expect receive(edit diary, cancel)
    == :replied("cancelled Rebar. Released Rebar, TC1 on Thursday 2027-01-07, 09:00-09:30.")
  expect loads(diary) == "" and last_reply(diary).starts_with("Cancelled: Rebar\n")
  expect receive(edit diary, cancel) == :already_answered
}

test "the answer to Cancel names a booking that has begun, even if the lift has moved to another day" {
  var diary = Diary.new()
  _ = receive(edit diary, message("ann", "1", lift_lines("Rebar")))
  has_moved = each(false, true)
  if has_moved {
    _ = receive(
      edit diary,
      reply("ann", "2", "1", lift_lines("Rebar") + "\nDate: 2027-01-08"),
      minute: 541,
    )
  }

  expect receive(edit diary, reply("ann", "3", "1", "Cancel"), minute: 542) == :replied(
    if has_moved {
      "cancelled Rebar. Released Rebar, TC1 on Friday 2027-01-08, 09:00-09:30."
    } else {
      "nothing to cancel for Rebar."
    }
  )

  expect last_reply(diary).contains("so it stands:\nRebar, TC1 on Thursday 2027-01-07, 09:00-09:30")
  expect loads(diary) == "Rebar"
}
