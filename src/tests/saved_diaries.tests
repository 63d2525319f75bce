// A diary keeps its form, and one from an older build still opens.
import json
import lifting/times { Date }
import server/scenarios { read_file, write_file }
import ../diary { Diary, last_reply, no_offer, receive, thursday }
import ../main { book_at, contents, with_site }
import ../samples { lift_lines, message, older_diary, overloaded, reply }

// What the next test's two runs save. The first has a booking and a held offer.
const diary_at_0630: [u8] = embed "golden/diary-at-0630.json"
const diary_at_0910: [u8] = embed "golden/diary-at-0910.json"

test "a diary is written and read in the same form as before, byte for byte" with scenarios {
  rebar = message("ann", "1", lift_lines("Rebar"))
  blocks = lift_lines("Blocks", "05:00-06:00") + "\nDate: 2027-01-08\nDuration: 45 min"
  with_site(rebar + message("bob", "2", blocks), hold_minutes: 240, () => {
    _ = book_at("06:30")
    expect contents("site/diary.json").bytes == diary_at_0630

    write_file(
      "in",
      rebar
        + reply("ann", "3", "1", lift_lines("Rebar", "13:00-14:00") + "\nRigging: 800 kg")
        + message("ann", "4", lift_lines("Rebar"))
        + message("cy", "5", lift_lines("Pipes", "07:00-09:00") + "\nDate: 2027-01-08")
        + reply("bob", "6", "2", "Accept"),
    )
    expect book_at("09:10") == """
      ann: "Lift 1" has been answered already.
      ann: confirmed Rebar: TC1 on Thursday 2027-01-07, 13:00-13:30.
      ann: nothing more to book for Rebar: TC1 on Thursday 2027-01-07, 09:00-09:30 has begun.
      cy: confirmed Pipes: TC1 on Friday 2027-01-08, 07:45-08:15.
      bob: confirmed Blocks: TC1 on Friday 2027-01-08, 07:00-07:45.

      """
    expect contents("site/diary.json").bytes == diary_at_0910
  })
}

test "a message that an older diary has as answered is marked, whatever it says" with scenarios {
  with_site(message("ann", "1", lift_lines("Rebar", weight: "6 t")), () => {
    write_file("site/diary.json", older_diary)
    expect book_at("06:30") == "ann: \"Lift 1\" has been answered already.\n"
    expect contents("in").contains("\nX-Status: A\n") and read_file("out") is none
  })
}

test "a lift in an older diary keeps what its booking records, if it has one" with scenarios {
  inbox = reply("ann", "3", "1", lift_lines("Rebar", weight: "4300 kg"))
    + reply("ann", "4", "3", lift_lines("Rebar"))
    + reply("ann", "5", "2", lift_lines("Mesh", weight: "4300 kg"))
  with_site(inbox, () => {
    write_file("site/diary.json", older_diary)
    expect book_at("06:30") == """
      ann: refused Rebar: {overloaded(5100)} Released Rebar, TC1 on Friday 2027-01-08, 09:00-10:30.
      ann: confirmed Rebar: TC1 on Friday 2027-01-08, 09:00-10:30.
      ann: confirmed Mesh: TC1 on Friday 2027-01-08, 10:30-11:00.

      """
  })
}

test "a repeat of a booking in an older diary books nothing" {
  var diary = json.decode_saved<Diary>(older_diary)
  friday = Date { number: thursday().number + 1 }
  expect receive(edit diary, message("ann", "3", lift_lines("Rebar")), friday, minute: 550)
    == :replied("nothing more to book for Rebar: TC1 on Friday 2027-01-08, 09:00-10:30 has begun.")
}

test "an older diary has no open offers" {
  var diary = json.decode_saved<Diary>(older_diary)
  expect receive(edit diary, reply("ann", "3", "2", each("Accept", "Decline"))) == no_offer
}

test "a lift that's cancelled in an older diary keeps its name, and hands on its rigging" {
  var diary = json.decode_saved<Diary>(older_diary)
  expect receive(edit diary, reply("ann", "3", "1", "Cancel"))
    == :replied("cancelled Rebar. Released Rebar, TC1 on Friday 2027-01-08, 09:00-10:30.")
  diary = json.decode_saved<Diary>(json.encode(diary))
  expect receive(edit diary, reply("ann", "4", "3", "Cancel"))
    == :replied("nothing to cancel for Rebar.")
  expect receive(edit diary, reply("ann", "5", "2", "Cancel"))
    == :replied("nothing to cancel for mesh.")

  _ = receive(edit diary, reply("ann", "6", "4", lift_lines("Rebar")))
  expect ["Confirmed", "Rigging: 800 kg", "Date: 2027-01-08", "Duration: 90 min"].all(
    line => last_reply(diary).contains(line)
  )
}

test "an older diary's lifts can be cancelled, and then amended" with scenarios {
  inbox = reply("ann", "3", "2", "Accept")
    + reply("ann", "4", "2", "Cancel")
    + reply("ann", "5", "1", "Cancel")
    + reply("ann", "6", "5", lift_lines("Rebar", weight: "4300 kg"))
    + reply("ann", "7", "6", lift_lines("Rebar"))
  with_site(inbox, () => {
    write_file("site/diary.json", older_diary)
    expect book_at("06:30") == """
      ann: unreadable: It replies to no open offer.
      ann: nothing to cancel for mesh.
      ann: cancelled Rebar. Released Rebar, TC1 on Friday 2027-01-08, 09:00-10:30.
      ann: refused Rebar: {overloaded(5100)}
      ann: confirmed Rebar: TC1 on Friday 2027-01-08, 09:00-10:30.

      """
  })
}
