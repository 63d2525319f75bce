import lifting/plane { Point }
import ./samples { site_json }

test "places are found whatever their case and spacing" {
  (site, _) = read(site_json())
  expect site.place(" core   a") == Point { x: 10, y: 15 }
  expect site.place("Core C") is none
}

test "a place can be named although the site file has a no-break space in it" {
  (site, _) = read(site_json().replace("Core A", "Core\u{a0}A"))
  expect site.place("Core A") == Point { x: 10, y: 15 }
}

test "a mistake in the site file is refused, with the reason" {
  (right, wrong, reason) = each(
    (`"kg": 4500`, `"kg": 8500`, "can't allow more weight further out"),
    (`"radius": 25`, `"radius": 15`, "must go outwards"),
    (`"TC2"`, `"tc1"`, "two cranes have the same name"),
    (`"Core B"`, `"CORE A"`, "two places have the same name"),
    (`"TC2"`, `"T\nC"`, "control character"),
    ("lifts@", "lifts ", "isn't an email address"),
    (`"jib": 40`, `"jib": 0`, "jib"),
    (`"exclusions"`, `"exclusion"`, "exclusion"),
    (`, {"x": -30, "y": 5}, {"x": -45, "y": 5}`, "", "at least three corners"),
    ("07:00-18:00", "18:00-07:00", "a start and a later end"),
    (`"cranes"`, `"hold_minutes": 10081, "cranes"`, "hold_minutes"),
    (`"cranes"`, `"hold_minutes": -1, "cranes"`, "hold_minutes"),
    (`"cranes"`, `"hold_minutes": 1.5, "cranes"`, "hold_minutes"),
    (`"cranes"`, `"notice_minutes": 10081, "cranes"`, "notice_minutes"),
    (`"cranes"`, `"notice_minutes": -1, "cranes"`, "notice_minutes"),
    (`"cranes"`, `"notice_minutes": 1.5, "cranes"`, "notice_minutes"),
    (`"cranes"`, `"notice_minutes": "45", "cranes"`, "notice_minutes"),
    (`"lift_minutes": 30`, `"lift_minutes": 661`, "longer than the working day"),
    (
      `"sunday"`,
      `"sunday", "monday", "tuesday", "wednesday", "thursday", "friday"`,
      "closed every day",
    ),
  )

  expect read(site_json().replace(right, wrong)) fails Invalid { why } and why.contains(reason)
}
