// Which cranes can make a lift, and how each would swing. Time doesn't come into it.
pub module

import json { Json }
import ./arcs { Arc }
import ./plane { Point, Radius, dot }
import ./sites { Crane, Kg, Name, Site }

// `rigging_kg` is what the requester declared.
pub data Lift { load_kg: Kg, rigging_kg: Kg = 0, pick_up: Point, set_down: Point }

pub Lift is Json

// One crane's way to make a lift.
pub data Route { crane: Name, arc: Arc }

pub Route is Json

// Why a crane can't make a lift at any time.
pub type Obstacle =
  | out_of_reach
  | too_close
  | too_heavy(capacity_kg: Kg)
  | excluded(areas: List<Name>)

pub type Fit = fits(Route) | blocked(Obstacle)

// A requester can declare more rigging than the site allows for, but not less.
pub fn Lift.hook_kg(self, site: Site) -> Int { @load_kg + max(@rigging_kg, site.rigging_kg) }

// In square millimetres.
spec fn squared_radius(crane: Crane, point: Point) -> Int {
  (x, y) = (point.x.units - crane.mast.x.units, point.y.units - crane.mast.y.units)
  x * x + y * y
}

spec fn squared(radius: Radius) -> Int { radius.units * radius.units }

// Neither end of the lift is at the mast, or inside the crane's least radius.
pub spec fn is_off_mast(crane: Crane, lift: Lift) -> Bool {
  nearer = min(squared_radius(crane, lift.pick_up), squared_radius(crane, lift.set_down))
  if crane.min_radius is some(least) { nearer >= squared(least) } else { nearer > 0 }
}

// Neither end of the lift is beyond the jib, or beyond the chart.
pub spec fn is_in_reach(crane: Crane, lift: Lift) -> Bool {
  further = max(squared_radius(crane, lift.pick_up), squared_radius(crane, lift.set_down))
  further <= squared(crane.jib) and any row in crane.chart { further <= squared(row.radius) }
}

// Whether the chart allows this weight at the point's radius, and at every row on the way out.
pub spec fn chart_allows(crane: Crane, point: Point, kg: Int) -> Bool {
  any last, row in crane.chart {
    squared_radius(crane, point) <= squared(row.radius)
      and every i in 0..last + 1 { crane.chart[i].kg >= kg }
  }
}

spec fn allows_both_ends(crane: Crane, lift: Lift, kg: Int) -> Bool {
  chart_allows(crane, lift.pick_up, kg) and chart_allows(crane, lift.set_down, kg)
}

// The chart allows the load with either figure for its rigging.
pub spec fn is_within_chart(site: Site, crane: Crane, lift: Lift) -> Bool {
  allows_both_ends(crane, lift, lift.load_kg + max(site.rigging_kg, lift.rigging_kg))
}

// The route is that crane's whole jib, going between the two ends of the lift.
pub spec fn is_sweep_of(route: Route, crane: Crane, lift: Lift) -> Bool {
  (from, to) = (route.arc.from, route.arc.to)
  route.crane == crane.name
    and route.arc.mast == crane.mast
    and route.arc.jib == crane.jib
    and ((from == lift.pick_up and to == lift.set_down)
      or (from == lift.set_down and to == lift.pick_up))
}

pub spec fn can_lift(site: Site, crane: Crane, lift: Lift) -> Bool {
  is_off_mast(crane, lift) and is_in_reach(crane, lift) and is_within_chart(site, crane, lift)
}

pub spec fn is_clear(site: Site, arc: Arc) -> Bool {
  every area in site.exclusions { not arc.sweeps_over(area.corners) }
}

pub spec fn is_safe_route(site: Site, lift: Lift, route: Route) -> Bool {
  is_clear(site, route.arc) and any crane in site.cranes {
    is_sweep_of(route, crane, lift) and can_lift(site, crane, lift)
  }
}

// The jib takes the shorter way round, unless that's over an exclusion area. For exactly half a
// turn, anticlockwise counts as the shorter.
pub spec fn goes_right_way(site: Site, lift: Lift, arc: Arc) -> Bool {
  turn = plane.cross(arc.mast.to(arc.from), arc.mast.to(arc.to))
  turn > 0
    or (turn == 0 and arc.from == lift.pick_up)
    or not is_clear(site, Arc { ..arc, from: arc.to, to: arc.from })
}

// All that the rules ask of a route. It doesn't depend on how `fit` finds one.
pub spec fn is_allowed_route(site: Site, lift: Lift, route: Route) -> Bool {
  is_safe_route(site, lift, route) and goes_right_way(site, lift, route.arc)
}

// Whether a refusal that blames this obstacle tells the truth.
pub spec fn is_real_obstacle(site: Site, crane: Crane, lift: Lift, obstacle: Obstacle) -> Bool {
  match obstacle {
    :too_close => not is_off_mast(crane, lift)
    :out_of_reach => not is_in_reach(crane, lift)
    :too_heavy(capacity_kg) => not is_within_chart(site, crane, lift)
      and allows_both_ends(crane, lift, capacity_kg)
      and not allows_both_ends(crane, lift, capacity_kg + 1)
    :excluded(_) => every route: Route {
      if is_sweep_of(route, crane, lift) { not is_clear(site, route.arc) }
    }
  }
}

// The route of each crane that can make the lift, in the site file's order.
pub fn routes(site: Site, lift: Lift) -> List<Route> {
  claim every route in result { is_allowed_route(site, lift, route) }
  claim every route: Route {
    if is_allowed_route(site, lift, route) { result.has(route) }
  }

  var found = List<Route>()
  for crane in site.cranes {
    if fit(site, crane, lift) is :fits(route) { found.push(route) }
  }

  prove every crane in site.cranes {
    if fit(site, crane, lift) is :fits(route) { found.has(route) }
  }

  found
}

pub fn fit(site: Site, crane: Crane, lift: Lift) -> Fit {
  claim if result is :fits(route) {
    is_sweep_of(route, crane, lift)
      and can_lift(site, crane, lift)
      and is_clear(site, route.arc)
      and goes_right_way(site, lift, route.arc)
  }

  // No crane is overlooked, and it has no other route that the rules allow.
  claim every route: Route {
    if is_sweep_of(route, crane, lift)
        and can_lift(site, crane, lift)
        and is_clear(site, route.arc)
        and goes_right_way(site, lift, route.arc) {
      result == :fits(route)
    }
  }

  claim if result is :blocked(obstacle) { is_real_obstacle(site, crane, lift, obstacle) }

  if is_too_close(crane, lift.pick_up) or is_too_close(crane, lift.set_down) {
    return :blocked(:too_close)
  }

  at_pick_up = capacity_at(crane, lift.pick_up) else return :blocked(:out_of_reach)
  at_set_down = capacity_at(crane, lift.set_down) else return :blocked(:out_of_reach)
  capacity = min(at_pick_up, at_set_down)
  if lift.hook_kg(site) > capacity { return :blocked(:too_heavy(capacity)) }

  ways = arcs.ways_round(crane.mast, crane.jib, lift.pick_up, lift.set_down)
  for arc in ways {
    if not site.exclusions.any(area => arc.sweeps_over(area.corners)) {
      return :fits(Route { crane: crane.name, arc })
    }
  }

  in_the_way = site.exclusions.filter(area => ways.any(arc => arc.sweeps_over(area.corners)))
  :blocked(:excluded(in_the_way.map(area => area.name)))
}

fn is_too_close(crane: Crane, point: Point) -> Bool {
  offset = crane.mast.to(point)
  least = crane.min_radius else return point == crane.mast
  dot(offset, offset) < i128(least.units) * least.units
}

// Between two rows of the chart, the outer one applies. None beyond the jib or the chart.
fn capacity_at(crane: Crane, point: Point) -> Kg? {
  offset = crane.mast.to(point)
  if not offset.is_within(crane.jib) { return none }
  crane.chart.first_where(row => offset.is_within(row.radius))?.kg
}

// The distance from the mast to the further end of the lift, in metres. It's only for showing.
pub fn Lift.radius_from(self, mast: Point) -> F64 {
  max(mast.to(@pick_up).length(), mast.to(@set_down).length()) / 1000.0
}

spec fn is_as_booked(crane: Crane, route: Route) -> Bool {
  crane.mast == route.arc.mast and crane.jib == route.arc.jib
}

// The route's crane as the site file now has it, if that's with another mast or jib.
pub fn changed_crane(site: Site, route: Route) -> Crane? {
  claim if result is some(crane) {
    site.cranes.has(crane) and crane.is_named(route.crane) and not is_as_booked(crane, route)
  } else if any crane in site.cranes { crane.is_named(route.crane) } {
    any crane in site.cranes { crane.is_named(route.crane) and is_as_booked(crane, route) }
  } else {
    true
  }

  crane = try site.crane(route.crane)
  if crane.mast == route.arc.mast and crane.jib == route.arc.jib { none } else { crane }
}

// Whether a route that was booked under an older site file is still safe under this one.
pub fn still_fits(site: Site, lift: Lift, route: Route) -> Bool {
  claim if result { is_clear(site, route.arc) }
  claim if result {
    any crane in site.cranes {
      crane.name == route.crane
        and crane.mast == route.arc.mast
        and crane.jib == route.arc.jib
        and can_lift(site, crane, lift)
    }
  }

  crane = site.cranes.first_where(crane => crane.name == route.crane) else return false
  crane.mast == route.arc.mast
    and crane.jib == route.arc.jib
    and fit(site, crane, lift) is :fits(_)
    and not site.exclusions.any(area => route.arc.sweeps_over(area.corners))
}
