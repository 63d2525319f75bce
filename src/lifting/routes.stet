// Which cranes can make a lift, and how each would swing. Time doesn't come into it.
pub module

import json { Json }
import ./arcs { Arc }
import ./plane { Point, Radius, dot }
import ./sites { Crane, Kg, Name, Site }

// `rigging_kg` is what the requester declared.
pub data Lift { load_kg: Kg, rigging_kg: Kg = 0, pick_up: Point, set_down: Point }

pub Lift is Json

// One crane's way to make a lift.
pub data Route { crane: Name, arc: Arc }

pub Route is Json

// Why a crane can't make a lift at any time.
pub type Obstacle =
  | out_of_reach
  | too_close
  | too_heavy(capacity_kg: Kg)
  | excluded(areas: List<Name>)

pub type Fit = fits(Route) | blocked(Obstacle)

// A requester can declare more rigging than the site allows for, but not less.
pub fn Lift.hook_kg(self, site: Site) -> Int { @load_kg + max(@rigging_kg, site.rigging_kg) }

// Whether the chart allows this weight at the point's radius, and at every row on the way out.
pub spec fn chart_allows(crane: Crane, point: Point, kg: Int) -> Bool {
  (x, y) = (point.x.units - crane.mast.x.units, point.y.units - crane.mast.y.units)
  any last, row in crane.chart {
    x * x + y * y <= row.radius.units * row.radius.units
      and every i in 0..last + 1 { crane.chart[i].kg >= kg }
  }
}

// The chart allows the load with either figure for its rigging, at both ends of the lift.
pub spec fn is_within_chart(site: Site, crane: Crane, lift: Lift) -> Bool {
  kg = lift.load_kg + max(site.rigging_kg, lift.rigging_kg)
  chart_allows(crane, lift.pick_up, kg) and chart_allows(crane, lift.set_down, kg)
}

// The route is that crane's whole jib, going between the two ends of the lift.
pub spec fn is_sweep_of(route: Route, crane: Crane, lift: Lift) -> Bool {
  (from, to) = (route.arc.from, route.arc.to)
  route.crane == crane.name
    and route.arc.mast == crane.mast
    and route.arc.jib == crane.jib
    and ((from == lift.pick_up and to == lift.set_down)
      or (from == lift.set_down and to == lift.pick_up))
}

pub spec fn is_safe_route(site: Site, lift: Lift, route: Route) -> Bool {
  (any crane in site.cranes {
    is_sweep_of(route, crane, lift) and is_within_chart(site, crane, lift)
  }) and every area in site.exclusions { not route.arc.sweeps_over(area.corners) }
}

// The route of each crane that can make the lift, in the site file's order.
pub fn routes(site: Site, lift: Lift) -> List<Route> {
  claim every route in result { is_safe_route(site, lift, route) }
  claim every crane in site.cranes {
    if fit(site, crane, lift) is :fits(route) { result.has(route) }
  }

  var found = List<Route>()
  for crane in site.cranes {
    if fit(site, crane, lift) is :fits(route) { found.push(route) }
  }

  found
}

// The jib takes the shorter way round, unless that's over an exclusion area.
pub fn fit(site: Site, crane: Crane, lift: Lift) -> Fit {
  claim if result is :fits(route) {
    is_sweep_of(route, crane, lift)
      and is_within_chart(site, crane, lift)
      and every area in site.exclusions { not route.arc.sweeps_over(area.corners) }
  }

  claim if result is :blocked(:too_heavy(_)) { not is_within_chart(site, crane, lift) }

  if is_too_close(crane, lift.pick_up) or is_too_close(crane, lift.set_down) {
    return :blocked(:too_close)
  }

  at_pick_up = capacity_at(crane, lift.pick_up) else return :blocked(:out_of_reach)
  at_set_down = capacity_at(crane, lift.set_down) else return :blocked(:out_of_reach)
  capacity = min(at_pick_up, at_set_down)
  if lift.hook_kg(site) > capacity { return :blocked(:too_heavy(capacity)) }

  ways = arcs.ways_round(crane.mast, crane.jib, lift.pick_up, lift.set_down)
  for arc in ways {
    if not site.exclusions.any(area => arc.sweeps_over(area.corners)) {
      return :fits(Route { crane: crane.name, arc })
    }
  }

  in_the_way = site.exclusions.filter(area => ways.any(arc => arc.sweeps_over(area.corners)))
  :blocked(:excluded(in_the_way.map(area => area.name)))
}

fn is_too_close(crane: Crane, point: Point) -> Bool {
  offset = crane.mast.to(point)
  least = crane.min_radius else return point == crane.mast
  dot(offset, offset) < i128(least.units) * least.units
}

// Between two rows of the chart, the outer one applies. None beyond the jib or the chart.
fn capacity_at(crane: Crane, point: Point) -> Kg? {
  offset = crane.mast.to(point)
  if not offset.is_within(crane.jib) { return none }
  crane.chart.first_where(row => offset.is_within(row.radius))?.kg
}

// The distance from the mast to the further end of the lift, in metres. It's only for showing.
pub fn Lift.radius_from(self, mast: Point) -> F64 {
  max(mast.to(@pick_up).length(), mast.to(@set_down).length()) / 1000.0
}

// Whether a route that was booked under an older site file is still safe under this one.
pub fn still_fits(site: Site, lift: Lift, route: Route) -> Bool {
  claim if result {
    every area in site.exclusions { not route.arc.sweeps_over(area.corners) }
  }

  claim if result {
    any crane in site.cranes {
      crane.name == route.crane and is_within_chart(site, crane, lift)
    }
  }

  crane = site.cranes.first_where(crane => crane.name == route.crane) else return false
  crane.mast == route.arc.mast
    and crane.jib == route.arc.jib
    and fit(site, crane, lift) is :fits(_)
    and not site.exclusions.any(area => route.arc.sweeps_over(area.corners))
}
