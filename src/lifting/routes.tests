import ./samples { at, square, three_cranes }
import ./sites { Exclusion }

fn first_crane_fit(lift: Lift, site: Site = three_cranes()) -> Fit {
  fit(site, site.cranes[0], lift)
}

fn lift_at(point: Point, load_kg: Kg) -> Lift {
  Lift { load_kg, pick_up: at(0, -5), set_down: point }
}

test "the load and its rigging may come to exactly what the chart allows" {
  expect first_crane_fit(lift_at(at(15, 0), 7850)) is :fits(_)
  expect first_crane_fit(lift_at(at(15, 0), 7851)) == :blocked(:too_heavy(8000))
}

test "a hair beyond a row, the next row applies, at either end of the lift" {
  lift = lift_at(at(15, 0.001), 4351)
  expect first_crane_fit(lift) == :blocked(:too_heavy(4500))
  expect first_crane_fit(Lift { ..lift, pick_up: lift.set_down, set_down: lift.pick_up })
    == :blocked(:too_heavy(4500))
}

test "declared rigging counts if it's more than the site's allowance" {
  expect first_crane_fit(Lift { ..lift_at(at(9, 0), 7500), rigging_kg: 500 }) is :fits(_)
  expect first_crane_fit(Lift { ..lift_at(at(9, 0), 7500), rigging_kg: 501 }) is :blocked(_)
  expect first_crane_fit(Lift { ..lift_at(at(9, 0), 7851), rigging_kg: 1 }) is :blocked(_)
}

test "the hook reaches from the least radius to the end of the jib or the chart" {
  expect first_crane_fit(lift_at(each(at(3, 0), at(24, 32)), 1)) is :fits(_)
  expect first_crane_fit(lift_at(at(2.999, 0), 1)) == :blocked(:too_close)
  expect first_crane_fit(lift_at(at(24, 32.001), 1)) == :blocked(:out_of_reach)

  site = three_cranes()
  crane = site.cranes[0]
  expect fit(site, Crane { ..crane, jib: 30 }, lift_at(at(31, 0), 1)) == :blocked(:out_of_reach)
  expect fit(site, Crane { ..crane, jib: 50 }, lift_at(at(41, 0), 1)) == :blocked(:out_of_reach)
  expect fit(site, Crane { ..crane, min_radius: none }, lift_at(at(0, 0), 1))
    == :blocked(:too_close)
}

test "the jib goes the long way round an exclusion area, if that's clear" {
  lift = Lift { load_kg: 1, pick_up: at(10, 0), set_down: at(0, 10) }
  short = Arc { mast: at(0, 0), jib: 40, from: at(10, 0), to: at(0, 10) }
  var site = three_cranes()
  expect first_crane_fit(lift, site) == :fits(Route { crane: "TC1", arc: short })

  site.exclusions.push(Exclusion { name: "School", corners: square(25, 25, 5) })
  long = Arc { ..short, from: short.to, to: short.from }
  expect first_crane_fit(lift, site) == :fits(Route { crane: "TC1", arc: long })

  site.exclusions.push(Exclusion { name: "Far away", corners: square(200, 200, 5) })
  site.exclusions.push(Exclusion { name: "Railway", corners: square(-25, -25, 5) })
  expect first_crane_fit(lift, site) == :blocked(:excluded(["School", "Railway"]))
}

test "for exactly half a turn, the jib goes anticlockwise unless that's excluded" {
  lift = Lift { load_kg: 1, pick_up: at(10, 0), set_down: at(-20, 0) }
  by_north = Arc { mast: at(0, 0), jib: 40, from: lift.pick_up, to: lift.set_down }
  expect first_crane_fit(lift) == :fits(Route { crane: "TC1", arc: by_north })

  school = Exclusion { name: "School", corners: square(0, 25, 5) }
  by_south = Arc { ..by_north, from: lift.set_down, to: lift.pick_up }
  expect first_crane_fit(lift, Site { ..three_cranes(), exclusions: [school] })
    == :fits(Route { crane: "TC1", arc: by_south })
}

test "every crane that can make a lift has a route" {
  lift = Lift { load_kg: 2000, pick_up: at(24, 0), set_down: at(24, 5) }
  expect routes(three_cranes(), lift).map(route => route.crane) == ["TC1", "TC2"]
  expect routes(three_cranes(), Lift { ..lift, load_kg: 3000 }).map(route => route.crane) == ["TC1"]
}

test "any lift gets an answer" (lift: Lift, crane: Crane, area: Exclusion) {
  _ = fit(Site { ..three_cranes(), exclusions: [area] }, crane, lift)
}
