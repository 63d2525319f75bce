// When a lift keeps the time that it was booked or offered, even inside the notice.
// lifting/register.tests also tries its old slot, with no notice.
import server/scenarios { write_file }
import ../main { book_at, with_site }
import ../samples { between, lift_lines, message, reply, site_json }

fn too_soon(window: Str, offer: Str) -> Text {
  "ann: refused Rebar: It's too soon for {window} on Thursday 2027-01-07, as lifts need 45 min"
    + " of notice. Offered TC1 on Thursday 2027-01-07, {offer}."
}

// At 06:30, with 45 minutes of notice, Ann is offered 07:15-07:45.
fn at_opening() -> Text { message("ann", "1", lift_lines("Rebar", "07:00-07:30")) }

test "a held offer can be taken up within the notice, even if that's been raised" with scenarios {
  answer = each(Text("Accept"), lift_lines("Rebar", "07:15-07:45"))
  (time, notice) = each(("06:31", 45), ("07:00", 45), ("07:00", 10_080))
  with_site(at_opening(), hold_minutes: 30, notice_minutes: 45, () => {
    expect book_at("06:30")
      == too_soon("07:00-07:30", "07:15-07:45") + " Held until 2027-01-07 07:00.\n"
    write_file("site/site.json", site_json(hold_minutes: 30, notice_minutes: notice))
    write_file("in", reply("ann", "2", "1", answer))
    expect book_at(time) == "ann: confirmed Rebar: TC1 on Thursday 2027-01-07, 07:15-07:45.\n"
  })
}

test "an acceptance that's waiting after its deadline needs no notice" with scenarios {
  with_site(at_opening(), hold_minutes: 30, notice_minutes: 45, () => {
    _ = book_at("06:30")
    write_file("in", reply("ann", "2", "1", "Accept"))
    expect book_at("07:15") == "ann: confirmed Rebar: TC1 on Thursday 2027-01-07, 07:15-07:45.\n"
  })
}

test "an offer that was never held, or whose hold has lapsed, needs no notice" with scenarios {
  with_site(at_opening(), hold_minutes: each(0, 10), notice_minutes: 45, () => {
    _ = book_at("06:30")
    _ = book_at("06:41")
    write_file(
      "in",
      reply("ann", "2", "1", each(Text("Accept"), lift_lines("Rebar", "07:15-07:45"))),
    )
    expect book_at(each("06:45", "07:15"))
      == "ann: confirmed Rebar: TC1 on Thursday 2027-01-07, 07:15-07:45.\n"
  })
}

test "an offer that's been closed needs the notice again" with scenarios {
  inbox = at_opening() + reply("ann", "2", "1", each("Decline", "Cancel"))
  with_site(inbox, hold_minutes: each(0, 30), notice_minutes: 45, () => {
    _ = book_at("06:30")
    write_file("in", reply("ann", "3", "1", lift_lines("Rebar", "07:15-07:45")))
    expect book_at("06:45").starts_with(too_soon("07:15-07:45", "07:30-08:00"))
  })
}

test "a version that asks for more than its held time needs the notice" with scenarios {
  with_site(at_opening(), hold_minutes: 30, notice_minutes: 45, () => {
    _ = book_at("06:30")
    write_file("in", reply("ann", "2", "1", lift_lines("Rebar", "07:00-09:00")))
    expect book_at("06:45") == "ann: confirmed Rebar: TC1 on Thursday 2027-01-07, 07:30-08:00.\n"
  })
}

test "an offer that another lift has taken isn't moved to another crane within the notice"
    with scenarios {
  inbox = message("ann", "1", between("Rebar", "30, -5", "30, 5", "07:00-07:30"))
    + message("bob", "2", between("Ply", "-5, 20", "-10, 20", "07:15-07:45"))
  with_site(inbox, notice_minutes: 45, () => {
    expect book_at("06:30").starts_with(too_soon("07:00-07:30", "07:15-07:45"))
    write_file("in", reply("ann", "3", "1", "Accept"))
    expect book_at("06:35")
      == "ann: refused Rebar: Other lifts leave no 30 min free in 07:15-07:45 on Thursday"
        + " 2027-01-07. Offered TC2 on Thursday 2027-01-07, 07:20-07:50.\n"
  })
}

test "within the notice, a version keeps its booking's start but gets no other time"
    with scenarios {
  confirmed = "ann: confirmed Rebar: TC1 on Thursday 2027-01-07,"
  (lines, answer) = each(
    (lift_lines("Rebar"), "{confirmed} 09:00-09:30."),
    (lift_lines("Rebar", "08:50-09:30", "2 t"), "{confirmed} 09:00-09:30."),
    (lift_lines("Rebar", "09:00-09:20") + "\nDuration: 20 min", "{confirmed} 09:00-09:20."),
    (lift_lines("Rebar") + "\nDuration: 31 min", "{confirmed} 09:35-10:06."),
    (lift_lines("Rebar", "09:01-11:00"), "{confirmed} 09:35-10:05."),
    (lift_lines("Rebar", "09:01-09:31"), too_soon("09:01-09:31", "09:35-10:05")),
  )

  with_site(message("ann", "1", lift_lines("Rebar")), notice_minutes: 45, () => {
    _ = book_at("06:30")
    write_file("in", reply("ann", "2", "1", lines))
    expect book_at("08:50") == "{answer} Released Rebar, TC1 on Thursday 2027-01-07, 09:00-09:30.\n"
  })
}

test "a window with only part of the old slot keeps its start just within the notice"
    with scenarios {
  pipes = between("Pipes", "Stores", "East gate", "09:00-09:55") + "\nDuration: 20 min"
  inbox = message("bob", "1", lift_lines("Blocks", "09:00-09:30"))
    + message("ann", "2", lift_lines("Rebar"))
    + reply("bob", "3", "1", "Cancel")
    + reply("ann", "4", "2", lift_lines("Rebar", weight: "1500 kg"))
    + message("cy", "5", between("Pipes", "Stores", "East gate", "09:30-10:00"))
    + message("cy", "6", pipes)
  with_site(inbox, notice_minutes: 45, () => {
    expect book_at("06:30") == """
      bob: confirmed Blocks: TC1 on Thursday 2027-01-07, 09:00-09:30.
      ann: confirmed Rebar: TC1 on Thursday 2027-01-07, 09:30-10:00.
      bob: cancelled Blocks. Released Blocks, TC1 on Thursday 2027-01-07, 09:00-09:30.
      ann: confirmed Rebar: TC1 on Thursday 2027-01-07, 09:30-10:00. Released Rebar, TC1 on Thursday 2027-01-07, 09:30-10:00.
      cy: confirmed Pipes: TC2 on Thursday 2027-01-07, 09:30-10:00.
      cy: confirmed Pipes: TC2 on Thursday 2027-01-07, 09:00-09:20. Released Pipes, TC2 on Thursday 2027-01-07, 09:30-10:00.

      """

    valves = between("Valves", "Stores", "East gate", "13:00-14:00") + "\nDuration: 45 min"
    write_file(
      "in",
      reply("ann", "7", "2", lift_lines("Rebar", "09:00-09:55") + "\nDuration: 20 min")
        + reply("cy", "8", "6", valves)
        + message("cy", "9", pipes),
    )
    expect book_at("09:10") == """
      ann: confirmed Rebar: TC1 on Thursday 2027-01-07, 09:30-09:50. Released Rebar, TC1 on Thursday 2027-01-07, 09:30-10:00.
      cy: confirmed Valves: TC2 on Thursday 2027-01-07, 13:00-13:45.
      cy: nothing more to book for Pipes: TC2 on Thursday 2027-01-07, 09:00-09:20 has begun.

      """
  })
}

test "within the notice, a lift that moves to another crane doesn't keep its start" with scenarios {
  with_site(message("ann", "1", lift_lines("Rebar")), notice_minutes: 45, () => {
    _ = book_at("06:30")
    write_file("in", reply("ann", "2", "1", between("Skip", "East gate", "Core B")))
    expect book_at("08:59")
      == "ann: confirmed Skip: TC2 on Thursday 2027-01-07, 09:44-10:14."
        + " Released Rebar, TC1 on Thursday 2027-01-07, 09:00-09:30.\n"
  })
}

test "within the notice, a lift stays on its crane, even if the first has come free"
    with scenarios {
  (window, answer) = each(
    ("07:15-07:45", between("Rebar", "30, -5", "30, 5", "07:15-07:45")),
    ("07:00-07:30", between("Rebar", "30, -5", "30, 5", "07:15-07:45")),
    ("07:00-07:30", Text("Accept")),
  )

  // TC1 is busy, so Ann is booked or offered TC2.
  inbox = message("bob", "1", between("Ply", "-5, 20", "-10, 20", "07:15-07:45"))
    + message("ann", "2", between("Rebar", "30, -5", "30, 5", window))
  (hold_minutes, name) = (each(0, 30), each("TC2", "tc2"))
  with_site(inbox, hold_minutes: hold_minutes, notice_minutes: 45, () => {
    expect book_at("06:30").contains("TC2 on Thursday 2027-01-07, 07:15-07:45.")
    write_file("site/site.json", site_json(hold_minutes, notice_minutes: 45).replace("TC2", name))
    write_file("in", reply("bob", "3", "1", "Cancel") + reply("ann", "4", "2", answer))
    expect book_at("06:50").contains("confirmed Rebar: {name} on Thursday 2027-01-07, 07:15-07:45.")
  })
}

test "a lift that's kept from its own time by another isn't told that it's too soon"
    with scenarios {
  inbox = message("ann", "1", between("Rebar", "Stores", "75, 10", "09:00-09:30"))
    + message("bob", "2", lift_lines("Ply", "09:00-09:30"))
  (lines, refusal) = each(
    (
      between("Rebar", "East gate", "Core B", "09:00-09:30"),
      "ann: refused Rebar: Other lifts leave no 30 min free in 09:00-09:30 on Thursday"
        + " 2027-01-07. Offered TC2 on Thursday 2027-01-07, 09:35-10:05.",
    ),

    // Only TC1 can make this one, so the time is no longer its own.
    (lift_lines("Rebar", "09:00-09:30"), too_soon("09:00-09:30", "09:35-10:05")),
  )

  with_site(inbox, notice_minutes: 45, () => {
    _ = book_at("06:30")
    write_file("in", reply("ann", "3", "1", lines))
    expect book_at("08:50")
      == "{refusal} Released Rebar, TC2 on Thursday 2027-01-07, 09:00-09:30.\n"
  })
}
