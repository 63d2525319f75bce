import lifting/register { Envelope, Register, Request }
import lifting/sites { Exclusion }
import lifting/times { Now }
import ./samples { one_crane, rebar_lines, today }

fn answer(edit desk: Register, lines: Str, site: Site = one_crane(), minute: Int = 0) -> Text {
  some(:complete(form)) =
    forms.read(lines, site, is_reply: false) else panic("the test's request is complete")
  envelope = Envelope { requester: "ann@steel.example" }
  request = Request { envelope, load: form.load, wish: form.wish }
  :decided(decision) =
    desk.handle(site, Now { date: today(), minute }, request) else panic("it's no repeat")
  decision_text(site, decision)
}

test "a confirmation gives the crane, the time and the request as it was understood" {
  var desk = Register.new()
  expect answer(edit desk, rebar_lines) == """
    Confirmed: Rebar
    TC1 on Thursday 2027-01-07, 09:00-09:30
    10.5, -20 to Core A, slewing anticlockwise
    1350 kg with rigging, at a radius of 22.6 m

    To cancel this lift before it begins, reply with just the word Cancel.
    To change this lift, reply with all of these lines, as they should be.
    For another lift, send a new message with a different load.

    Load: Rebar
    Weight: 1200 kg
    Pick-up: 10.5, -20
    Set-down: Core A
    Date: 2027-01-07
    Window: 09:00-11:00
    Duration: 30 min

    """
}

test "a confirmation says which way the jib goes" {
  (pick_up, slew) = each(("0, 20", "slewing clockwise"), ("20, 30", "without slewing"))
  var desk = Register.new()
  expect answer(edit desk, rebar_lines.replace("10.5, -20", pick_up))
    .contains("to Core A, {slew}\n")
}

test "a refusal gives the reason, what was cancelled, and lines that book the offer" {
  var desk = Register.new()
  _ = answer(edit desk, rebar_lines)
  refusal = answer(edit desk, rebar_lines + "Duration: 3 h")
  expect refusal.starts_with("""
    Refused: Rebar
    The lift takes 180 min, which doesn't fit in 09:00-11:00.

    This request cancels your earlier booking:
    Rebar, TC1 on Thursday 2027-01-07, 09:00-09:30

    The earliest slot that would work is:
    TC1 on Thursday 2027-01-07, 07:00-10:00
    """)
  expect ["just the word Accept", "just the word Decline"].all(words => refusal.contains(words))
  expect answer(edit desk, refusal)
    .starts_with("Confirmed: Rebar\nTC1 on Thursday 2027-01-07, 07:00-10:00")
  expect answer(edit desk, rebar_lines, minute: 8 * 60)
    .contains("had already begun, so it stands:\nRebar, TC1")
}

test "a refusal that offers another day, or none, still shows the values that were used" {
  var desk = Register.new()
  _ = answer(edit desk, rebar_lines + "Rigging: 800 kg\nDuration: 45 min")
  expect answer(edit desk, rebar_lines.replace("1.2 t", "2 t")).ends_with("""
    No slot would work for this lift as it stands.

    Load: Rebar
    Weight: 2000 kg
    Rigging: 800 kg
    Pick-up: 10.5, -20
    Set-down: Core A
    Date: 2027-01-07
    Window: 09:00-11:00
    Duration: 45 min

    """)
  expect answer(edit desk, rebar_lines, minute: 18 * 60).contains("""
    There's no slot on Thursday 2027-01-07.
    The earliest slot that would work is:
    TC1 on Friday 2027-01-08, 07:00-07:45
    """)
}

test "each reason is put in words" {
  (right, wrong, reason) = each(
    (
      "1.2 t",
      "2351 kg",
      "TC1: 2501 kg with rigging is over its 2500 kg at 22.6 m.\n\nNo slot would work",
    ),
    ("Core A", "40.001, 0", "TC1: 40.1 m is out of reach."),
    ("Core A", "1, 1", "TC1: it's too close to the mast."),
    ("Core A", "-10, 0", "TC1: either way round, the jib would pass over School."),
    ("Load", "Duration: 12 h\nLoad", "720 min is longer than the working day, 07:00-18:00."),
    ("Load", "Date: 2027-01-10\nLoad", "The site is closed on Sunday 2027-01-10."),
    ("Load", "Date: 2027-01-06\nLoad", "It's too late for 09:00-11:00 on Wednesday 2027-01-06."),
    ("09:00-11:00", "06:00-07:29", "Too little of 06:00-07:29 is in working hours, 07:00-18:00."),
    ("09:00-11:00", "13:00-13:59", "Other lifts leave no 30 min free in 13:00-13:59 on Thursday"),
  )

  corners: List<Point> = [Point { x: -30, y: -5 }, Point { x: -30, y: 5 }, Point { x: -50, y: 0 }]
  site = Site {
    ..one_crane(),
    closed: [:sunday],
    exclusions: [Exclusion { name: "School", corners }],
  }

  var desk = Register.new()
  _ = answer(
    edit desk,
    rebar_lines.replace("Rebar", "Ply").replace("09:00-11:00", "13:00-14:00"),
    site,
  )
  expect answer(edit desk, rebar_lines.replace(right, wrong), site).contains(reason)
}

test "an unreadable request is told what's wrong, and how to write one" {
  text = problems_text(one_crane(), [:missing(:window), :unreadable(:pick_up), :repeated(:load)])
  expect text.contains(
    "The Window line is missing.\nThe Pick-up line wasn't understood.\nThe Load line is there more"
  )
  expect text.contains("any Rigging in that request must be given again")
  expect text.contains("\nWeight: whole kilograms or tonnes")
    and text.ends_with("places are:\nCore A\n")
}
