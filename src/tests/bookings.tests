// Where and when a lift is booked, how that's shown, and what a change to the site file does to it.
import server/scenarios { CommandResult, run_command, write_file }
import ../main { book_at, show_at, with_site }
import ../samples { between, lift_lines, message, site_json, two_requests }

test "a lift goes round an exclusion area, or is told what stops each crane" with scenarios {
  inbox = message("ann", "1", between("Trusses", "-10, 20", "-10, -20"))
    + message("bob", "2", between("Blocks", "East gate", "Core B"))
    + message("cy", "3", between("Pipes", "-20, 0", "Core A"))
    + message("di", "4", between("Glass", "2, 0", "Core A"))
    + message("eve", "5", between("Ducts", "70, 0", "80, 0").replace("1.2 t", "4850 kg"))
    + message("fay", "6", lift_lines("Doors") + "\nDuration: 12 h")
  with_site(inbox, () => {
    expect book_at("06:30") == """
      ann: confirmed Trusses: TC1 on Thursday 2027-01-07, 09:00-09:30.
      bob: confirmed Blocks: TC2 on Thursday 2027-01-07, 09:30-10:00.
      cy: refused Pipes: No crane can make this lift. TC1: either way round, the jib would pass over School yard. TC2: 80.0 m is out of reach.
      di: refused Glass: No crane can make this lift. TC1: it's too close to the mast. TC2: 58.0 m is out of reach.
      eve: confirmed Ducts: TC2 on Thursday 2027-01-07, 09:00-09:30.
      fay: refused Doors: 720 min is longer than the working day, 07:00-18:00.

      """
    expect show_at("06:30") == """
      2027-01-07 09:00-09:30 TC1 Trusses, 1200 kg, for ann. -10, 20 to -10, -20, slewing clockwise.
      2027-01-07 09:00-09:30 TC2 Ducts, 4850 kg, for eve. 70, 0 to 80, 0, without slewing.
      2027-01-07 09:30-10:00 TC2 Blocks, 1200 kg, for bob. East gate to Core B, slewing clockwise.

      """
  })
}

test "a minute that has begun on the site's clock can't be booked" with scenarios {
  with_site(message("cat", "3", lift_lines("Bricks")), () => {
    expect book_at("09:00:01").ends_with("09:01-09:31.\n")
  })
}

test "show lists the bookings in order of time, from today on" with scenarios {
  inbox = message("ann", "1", lift_lines("Rebar") + "\nDate: 2027-01-08")
    + message("bob", "2", lift_lines("Ply", "14:00-15:00"))
    + message("cat", "3", lift_lines("Bricks"))
  with_site(inbox, () => {
    expect run_command("show site") == CommandResult {}
    _ = book_at("06:30")
    path = "West gate to Core A, slewing anticlockwise.\n"
    friday = "2027-01-08 09:00-09:30 TC1 Rebar, 1200 kg, for ann. {path}"
    expect show_at("23:00")
      == "2027-01-07 09:00-09:30 TC1 Bricks, 1200 kg, for cat. {path}"
        + "2027-01-07 14:00-14:30 TC1 Ply, 1200 kg, for bob. {path}{friday}"
    expect show_at("00:00", "2027-01-08") == friday
  })
}

test "a booking that a new site file rules out is warned of until it has ended" with scenarios {
  (was, is_now) = each(
    (`"kg": 4500`, `"kg": 1349`),
    (`"jib": 40`, `"jib": 45`),
    (`"x": 0, "y": 0`, `"x": 1, "y": 0`),
    (`"TC1"`, `"TC9"`),
    (`"x": -30, "y": 5`, `"x": 5, "y": 5`),
    ("07:00-", "09:01-"),
    ("saturday", "thursday"),
  )

  with_site(two_requests(), () => {
    _ = book_at("06:30")
    write_file(
      "site/site.json",
      site_json().replace(`"kg": 2500`, `"kg": 1000`).replace(was, is_now),
    )
    warning = "WARNING: the site file no longer allows Rebar, TC1 on Thursday 2027-01-07, 09:00-09:30, for ann.\n"
    expect book_at("06:30") == warning
    expect show_at("09:29").ends_with(warning)
    expect not show_at("09:30").contains("WARNING")
  })
}

test "after a jib is lengthened, new lifts keep clear of its whole circle" with scenarios {
  inbox = message("ann", "1", lift_lines("Rebar"))
    + message("ann", "2", between("Mesh", "-10, 20", "Core A", "13:00-14:00"))
  with_site(inbox, () => {
    write_file("site/site.json", site_json().replace(`"jib": 40`, `"jib": 24`))
    expect book_at("06:30") == """
      ann: confirmed Rebar: TC1 on Thursday 2027-01-07, 09:00-09:30.
      ann: confirmed Mesh: TC1 on Thursday 2027-01-07, 13:00-13:30.

      """

    write_file("site/site.json", site_json())
    write_file(
      "in",
      message("bob", "3", between("Blocks", "East gate", "Core B"))
        + message("cy", "4", between("Pipes", "Stores", "East gate"))
        + message("bob", "5", between("Lintels", "East gate", "Core B", "13:00-14:00")),
    )
    expect book_at("07:30") == """
      bob: confirmed Blocks: TC2 on Thursday 2027-01-07, 09:30-10:00.
      cy: confirmed Pipes: TC2 on Thursday 2027-01-07, 09:00-09:30.
      bob: confirmed Lintels: TC2 on Thursday 2027-01-07, 13:30-14:00.
      WARNING: the site file no longer allows Rebar, TC1 on Thursday 2027-01-07, 09:00-09:30, for ann.
      WARNING: the site file no longer allows Mesh, TC1 on Thursday 2027-01-07, 13:00-13:30, for ann.

      """
  })
}
