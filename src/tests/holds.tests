// An offer is held until its deadline, and for whoever accepts it in time.
import sim
import server/scenarios { run_command, write_file }
import ../main { book_at, contents, most_operations, sent, show_at, with_site }
import ../samples { between, early_on_friday, lift_lines, message, overloaded, reply, site_json }

fn crowded_morning() -> Text {
  message("ann", "1", lift_lines("Rebar", "07:00-08:00") + "\nDuration: 60 min")
    + message("bob", "2", between("Blocks", "East gate", "Core B", "07:00-08:00"))
    + message("cy", "3", lift_lines("Pipes", "07:00-08:00"))
    + message("dee", "4", lift_lines("Glass", "08:00-10:00"))
    + message("eve", "5", between("Ducts", "Stores", "East gate", "07:00-07:20"))
    + message("fay", "6", lift_lines("Doors", "07:00-08:00"))
}

test "a held offer blocks other lifts, and is shown until its deadline has passed" with scenarios {
  with_site(crowded_morning(), hold_minutes: 60, () => {
    full = "Other lifts leave no 30 min free in 07:00-08:00 on Thursday 2027-01-07."
    expect book_at("06:30") == """
      ann: confirmed Rebar: TC1 on Thursday 2027-01-07, 07:00-08:00.
      bob: refused Blocks: {full} Offered TC2 on Thursday 2027-01-07, 08:00-08:30. Held until 2027-01-07 07:30.
      cy: refused Pipes: {full} Offered TC1 on Thursday 2027-01-07, 08:30-09:00. Held until 2027-01-07 07:30.
      dee: confirmed Glass: TC1 on Thursday 2027-01-07, 09:00-09:30.
      eve: refused Ducts: The lift takes 30 min, which doesn't fit in 07:00-07:20. Offered TC2 on Thursday 2027-01-07, 07:00-07:30. Held until 2027-01-07 07:00.
      fay: refused Doors: {full} Offered TC1 on Thursday 2027-01-07, 09:30-10:00. Held until 2027-01-07 07:30.

      """
    expect contents("out").contains("08:00-08:30\n\nHeld until 2027-01-07 07:30.\n")

    path = "West gate to Core A, slewing anticlockwise."
    expect show_at("07:30") == """
      2027-01-07 07:00-08:00 TC1 Rebar, 1200 kg, for ann. {path}
      2027-01-07 08:00-08:30 TC2 Blocks, 1200 kg, for bob. East gate to Core B, slewing clockwise. Held until 2027-01-07 07:30.
      2027-01-07 08:30-09:00 TC1 Pipes, 1200 kg, for cy. {path} Held until 2027-01-07 07:30.
      2027-01-07 09:00-09:30 TC1 Glass, 1200 kg, for dee. {path}
      2027-01-07 09:30-10:00 TC1 Doors, 1200 kg, for fay. {path} Held until 2027-01-07 07:30.

      """
    expect show_at("07:30:01").lines()
      == show_at("07:30").lines().filter(line => not line.contains("Held"))
  })
}

test "holds lapse unless they're accepted, and their offers stay open" with scenarios {
  with_site(crowded_morning(), hold_minutes: 60, () => {
    _ = book_at("06:30")
    write_file(
      "in",
      message("gus", "7", lift_lines("Tiles", "08:00-09:00"))
        + reply("bob", "8", "2", "Accept")
        + reply("eve", "9", "5", "Accept"),
    )
    expect book_at("07:45") == """
      LAPSED: Ducts, TC2 on Thursday 2027-01-07, 07:00-07:30, for eve.
      LAPSED: Pipes, TC1 on Thursday 2027-01-07, 08:30-09:00, for cy.
      LAPSED: Doors, TC1 on Thursday 2027-01-07, 09:30-10:00, for fay.
      gus: confirmed Tiles: TC1 on Thursday 2027-01-07, 08:30-09:00.
      bob: confirmed Blocks: TC2 on Thursday 2027-01-07, 08:00-08:30.
      eve: refused Ducts: It's too late for 07:00-07:30 on Thursday 2027-01-07. Offered TC2 on Thursday 2027-01-07, 08:30-09:00. Held until 2027-01-07 08:30.

      """
    expect sent().size == 9

    write_file(
      "in",
      reply("fay", "10", "6", "Accept")
        + reply("cy", "11", "3", "Accept")
        + reply("eve", "12", "5", "Accept")
        + reply("eve", "13", "9", "Decline")
        + reply("bob", "14", "2", "Cancel")
        + reply("dee", "15", "4", "Cancel")
        + reply("cy", "16", "11", lift_lines("Pipes", "09:00-10:30"))
        + message("gus", "17", lift_lines("Felt"))
        + message("gus", "18", between("Battens", "Stores", "East gate", "08:00-10:00")),
    )
    expect book_at("08:10") == """
      fay: confirmed Doors: TC1 on Thursday 2027-01-07, 09:30-10:00.
      cy: refused Pipes: Other lifts leave no 30 min free in 08:30-09:00 on Thursday 2027-01-07. Offered TC1 on Thursday 2027-01-07, 10:00-10:30. Held until 2027-01-07 09:10.
      eve: unreadable: It replies to no open offer.
      eve: declined Ducts.
      bob: nothing to cancel for Blocks.
      dee: cancelled Glass. Released Glass, TC1 on Thursday 2027-01-07, 09:00-09:30.
      cy: confirmed Pipes: TC1 on Thursday 2027-01-07, 09:00-09:30.
      gus: confirmed Felt: TC1 on Thursday 2027-01-07, 10:00-10:30.
      gus: confirmed Battens: TC2 on Thursday 2027-01-07, 08:30-09:00.

      """
    expect contents("out").contains("10:00-10:30\n\nHeld until 2027-01-07 09:10.\n")
    expect contents("in").count("\nX-Status: A\n") == 9
  })
}

const lapsed_rebar = "LAPSED: Rebar, TC1 on Friday 2027-01-08, 07:00-07:30, for ann.\n"

test "a hold lapses once, in the first run after its deadline, even days later" with scenarios {
  with_site(early_on_friday(), hold_minutes: 60, () => {
    _ = book_at("06:30")
    expect book_at("07:30") == ""
    (time, day) = each(("07:30:01", "2027-01-07"), ("06:00", "2027-02-01"))
    expect book_at(time, day) == lapsed_rebar
    expect book_at(time, day) == "" and sent().size == 1
  })
}

test "only a message that will be taken as its acceptance keeps a hold" with scenarios {
  (inbox, is_kept) = each(
    (reply("ann", "2", "1", "Accept"), true),
    (reply("ann", "2", "1", "Thanks") + reply("ann", "2", "1", "Accept"), true),
    (reply("ann", "2", "1", "Load: Ply") + reply("ann", "2", "1", "Accept"), false),
    (reply("ann", "1", "1", "Accept"), false),
    (reply("bob", "2", "1", "Accept"), false),
    (message("ann", "2", "Accept"), false),
    (reply("ann", "2", "1", "Accept\nDecline"), false),
    (reply("ann", "2", "1", "Decline"), false),
    (message("ann", "2", "Accept", "In-Reply-To: <1@trade.example>\nReturn-Path: <>\n"), false),
  )

  with_site(early_on_friday(), hold_minutes: 60, () => {
    _ = book_at("06:30")
    write_file("in", inbox)
    expect book_at("08:00").starts_with(lapsed_rebar) == not is_kept
    expect show_at("06:30").contains("Rebar") == is_kept
  })
}

test "a hold doesn't lapse if it's accepted during a run that passes its deadline" with scenarios {
  request = message("ann", "1", lift_lines("Rebar", "05:00-06:00") + "\nDate: 2999-01-08")
  with_site(request, hold_minutes: 1, () => {
    // A run at half past a minute sets a deadline that's 90 seconds away.
    scenarios.wait(90s - Duration.from_ms(Clock.now().ms() % 60_000))
    _ = run_command("book site in out")
    scenarios.wait(89s)
    operation = each(1..=most_operations)
    (result, delivery) = sim.pause_at_file_operation(
      operation,
      1m,
      () => run_command("book site in out"),
      _ => {
        write_file("in", contents("in") + reply("ann", "2", "1", "Accept"))
        scenarios.wait(2s)
      },
    )

    if operation == 1 { expect delivery is not none }
    if operation == most_operations { expect delivery is none }
    expect result.exit_code == 0 and not result.stdout.contains("LAPSED")
  })
}

test "stray words leave a hold alone, and a new site file can overrule one" with scenarios {
  friday = "\nDate: 2027-01-08"
  inbox = early_on_friday()
    + reply("bob", "2", "1", "Cancel")
    + reply("ann", "3", "1", "Accept\nCancel")
    + reply("ann", "4", "1", "Cancel\n\n" + lift_lines("Rebar"))
    + reply("ann", "5", "1", "I can't accept yet.\n\n> Accept")
    + message("ann", "6", "Accept")
    + message("bob", "7", between("Blocks", "East gate", "Core B", "07:00-09:00") + friday)
    + reply("ann", "8", "1", "Cancel")
    + message("dee", "9", lift_lines("Glass", "05:00-06:00", "4000 kg") + friday)
  with_site(inbox, hold_minutes: 60, () => {
    too_early = "Too little of 05:00-06:00 is in working hours, 07:00-18:00."
      + " Offered TC1 on Friday 2027-01-08, 07:00-07:30. Held until 2027-01-07 07:30."
    expect book_at("06:30") == """
      ann: refused Rebar: {too_early}
      bob: unreadable: It replies to none of your lifts.
      ann: unreadable: It asks for more than one thing.
      ann: unreadable: It asks for more than one thing.
      ann: "Lift 5" is left for you, as it has no request lines in plain text.
      ann: unreadable: It replies to none of your lifts.
      bob: confirmed Blocks: TC2 on Friday 2027-01-08, 07:30-08:00.
      ann: cancelled Rebar.
      dee: refused Glass: {too_early}

      """

    write_file("site/site.json", site_json(hold_minutes: 60).replace(`"kg": 4500`, `"kg": 4000`))
    expect not show_at("07:00").contains("WARNING")

    blocks = between("Blocks", "East gate", "Core B", "13:00-14:00")
    write_file(
      "in",
      reply("dee", "10", "9", "Accept")
        + message("bob", "11", between("Lintels", "East gate", "Core B"))
        + reply("bob", "12", "11", blocks)
        + reply("bob", "13", "11", blocks + "\nDate: 2027-01-07"),
    )
    expect book_at("07:00") == """
      dee: refused Glass: {overloaded(4150, 4000)}
      bob: confirmed Lintels: TC2 on Thursday 2027-01-07, 09:00-09:30.
      bob: unreadable: It replies to one lift but names another.
      bob: confirmed Blocks: TC2 on Thursday 2027-01-07, 13:00-13:30. Released Lintels, TC2 on Thursday 2027-01-07, 09:00-09:30.

      """
  })
}

test "a hold on a later day ends with its offer, and isn't reported as released" with scenarios {
  (answer, summary) = each(
    (Text("Accept"), "confirmed Rebar: TC1 on Monday 2027-01-11, 07:00-07:30."),
    (Text("Decline"), "declined Rebar."),
    (Text("Cancel"), "cancelled Rebar."),
    (
      lift_lines("Rebar") + "\nDate: 2027-01-11",
      "confirmed Rebar: TC1 on Monday 2027-01-11, 09:00-09:30.",
    ),
  )

  with_site(
    message("ann", "1", lift_lines("Rebar") + "\nDate: 2027-01-09"),
    hold_minutes: 60,
    () => {
      expect book_at("06:30").ends_with("2027-01-11, 07:00-07:30. Held until 2027-01-07 07:30.\n")
      write_file("in", reply("ann", "2", "1", answer))
      expect book_at("06:40") == "ann: {summary}\n"
      expect not show_at("06:40").contains("Held")
    },
  )
}

test "a site file with too long a hold is refused" with scenarios {
  with_site("", hold_minutes: 10_081, () => {
    result = run_command("show site")
    expect result.exit_code == 1 and result.stdout == "" and result.stderr.contains("hold_minutes")
  })
}
