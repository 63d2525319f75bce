// No new slot is booked or offered with less notice than the site asks for. For the times that
// aren't new, see own_times.tests.
import server/scenarios { run_command, write_file }
import ../main { book_at, book_command, contents, show_at, with_site }
import ../samples { between, lift_lines, message, reply, site_json, two_requests }

test "bookings and offers give the site's notice, and Cancel needs none" with scenarios {
  inbox = message("ann", "1", lift_lines("Rebar", "07:00-09:00"))
    + message("bob", "2", between("Blocks", "East gate", "Core B", "07:00-07:40"))
    + message("ed", "3", between("Tiles", "Stores", "East gate", "07:14-07:44"))
    + message("cy", "4", between("Pipes", "Stores", "East gate", "07:15-07:45"))
    + message("di", "5", lift_lines("Glass", "07:00-07:45"))
  with_site(inbox, notice_minutes: 45, () => {
    expect book_at("06:30") == """
      ann: confirmed Rebar: TC1 on Thursday 2027-01-07, 07:15-07:45.
      bob: refused Blocks: It's too soon for 07:00-07:40 on Thursday 2027-01-07, as lifts need 45 min of notice. Offered TC2 on Thursday 2027-01-07, 07:45-08:15.
      ed: refused Tiles: It's too soon for 07:14-07:44 on Thursday 2027-01-07, as lifts need 45 min of notice. Offered TC2 on Thursday 2027-01-07, 07:15-07:45.
      cy: confirmed Pipes: TC2 on Thursday 2027-01-07, 07:15-07:45.
      di: refused Glass: Other lifts leave no 30 min free in 07:00-07:45 on Thursday 2027-01-07. Offered TC1 on Thursday 2027-01-07, 07:45-08:15.

      """
    expect contents("out").contains(
      "Refused: Blocks\nIt's too soon for 07:00-07:40 on Thursday 2027-01-07, as lifts need 45 min"
    )

    write_file(
      "in",
      reply("ann", "6", "1", "Cancel") + message("di", "7", lift_lines("Frames", "07:15-09:00")),
    )
    expect book_at("07:10") == """
      ann: cancelled Rebar. Released Rebar, TC1 on Thursday 2027-01-07, 07:15-07:45.
      di: confirmed Frames: TC1 on Thursday 2027-01-07, 07:55-08:25.

      """
  })
}

test "other reasons come before too soon, and held offers give the notice" with scenarios {
  inbox = message("ann", "1", lift_lines("Rebar", "08:00-09:00"))
    + message("bob", "2", between("Blocks", "East gate", "Core B", "10:10-10:30"))
    + message("cy", "3", lift_lines("Pipes", "10:00-10:37"))
  with_site(inbox, hold_minutes: 30, notice_minutes: 45, () => {
    expect book_at("10:07") == """
      ann: refused Rebar: It's too late for 08:00-09:00 on Thursday 2027-01-07. Offered TC1 on Thursday 2027-01-07, 10:52-11:22. Held until 2027-01-07 10:37.
      bob: refused Blocks: The lift takes 30 min, which doesn't fit in 10:10-10:30. Offered TC2 on Thursday 2027-01-07, 11:22-11:52. Held until 2027-01-07 10:37.
      cy: refused Pipes: It's too soon for 10:00-10:37 on Thursday 2027-01-07, as lifts need 45 min of notice. Offered TC1 on Thursday 2027-01-07, 11:52-12:22. Held until 2027-01-07 10:37.

      """
  })
}

test "notice is counted straight through nights and closed days" with scenarios {
  inbox = message("ann", "1", lift_lines("Rebar", "07:00-09:00") + "\nDate: 2027-01-11")
    + message("bob", "2", between("Blocks", "East gate", "Core B", "17:00-18:00"))
    + message(
      "cy",
      "3",
      between("Pipes", "Stores", "East gate", "09:00-10:00") + "\nDate: 2027-01-09",
    )
  with_site(inbox, notice_minutes: 3780, () => {
    expect book_at("17:00", "2027-01-08") == """
      ann: confirmed Rebar: TC1 on Monday 2027-01-11, 08:00-08:30.
      bob: refused Blocks: It's too soon for 17:00-18:00 on Friday 2027-01-08, as lifts need 3780 min of notice. Offered TC2 on Monday 2027-01-11, 08:30-09:00.
      cy: refused Pipes: The site is closed on Saturday 2027-01-09. Offered TC2 on Monday 2027-01-11, 08:00-08:30.

      """
  })
}

test "a minute that has begun doesn't count as notice" with scenarios {
  with_site(message("ann", "1", lift_lines("Rebar")), notice_minutes: 45, () => {
    expect book_at("09:00:01").ends_with("09:46-10:16.\n")
  })
}

test "raising the notice from none to a week moves no booking, and warns of none" with scenarios {
  inbox = message("ann", "1", lift_lines("Rebar", "10:00-11:00"))
    + message("bob", "2", between("Blocks", "East gate", "Core B", "10:00-12:00"))
  with_site(inbox, notice_minutes: 0, () => {
    expect book_at("10:07") == """
      ann: confirmed Rebar: TC1 on Thursday 2027-01-07, 10:07-10:37.
      bob: confirmed Blocks: TC2 on Thursday 2027-01-07, 10:37-11:07.

      """

    write_file("site/site.json", site_json(notice_minutes: 10_080))
    write_file(
      "in",
      message("cy", "3", lift_lines("Pipes", "07:00-12:00") + "\nDate: 2027-01-14")
        + message("di", "4", lift_lines("Glass", "07:00-18:00") + "\nDate: 2027-01-13"),
    )
    expect book_at("10:20") == """
      cy: confirmed Pipes: TC1 on Thursday 2027-01-14, 10:20-10:50.
      di: refused Glass: It's too soon for 07:00-18:00 on Wednesday 2027-01-13, as lifts need 10080 min of notice. Offered TC1 on Thursday 2027-01-14, 10:50-11:20.

      """
    expect show_at("10:20") == """
      2027-01-07 10:07-10:37 TC1 Rebar, 1200 kg, for ann. West gate to Core A, slewing anticlockwise.
      2027-01-07 10:37-11:07 TC2 Blocks, 1200 kg, for bob. East gate to Core B, slewing clockwise.
      2027-01-14 10:20-10:50 TC1 Pipes, 1200 kg, for cy. West gate to Core A, slewing anticlockwise.

      """
  })
}

test "a site file with too much notice is refused" with scenarios {
  with_site(two_requests(), notice_minutes: 10_081, () => {
    result = run_command(book_command("06:30"))
    expect result.exit_code == 1
      and result.stdout == ""
      and result.stderr.contains("notice_minutes")
  })
}
