part of plane

spec fn straddle(a: Int, b: Int) -> Bool { a != b and (a <= 0 <= b or b <= 0 <= a) }

// Whether the edge from `start` to `end` cuts or touches the path from a to b, at an angle.
internal spec fn cuts(start: Point, end: Point, a: Point, b: Point) -> Bool {
  straddle(side_of(start, end, a), side_of(start, end, b))
    and straddle(side_of(a, b, start), side_of(a, b, end))
}

// The edges wind round both ends of a path the same number of times, if none of them cuts it.
internal proof fn same_winding(edges: [(Point, Point)], a: Point, b: Point) {
  require every i, edge in edges { edge.1 == edges[(i + 1) % edges.size].0 }
  require every edge in edges { not cuts(edge.0, edge.1, a, b) }
  claim winding(edges, a) == winding(edges, b)

  if edges.size > 0 { winding_so_far(edges, edges.size, a, b) }
}

// Not 0 for a corner that's due east of some of the path from a to b. Its sign is the path's way.
spec fn beside(corner: Point, a: Point, b: Point) -> Int {
  if a.y < corner.y <= b.y and side_of(a, b, corner) < 0 { return 1 }
  if b.y < corner.y <= a.y and side_of(a, b, corner) > 0 { -1 } else { 0 }
}

// The two counts differ only while the outline is east of the path, so they agree once it closes.
proof fn winding_so_far(edges: [(Point, Point)], count: Int, a: Point, b: Point) {
  require 1 <= count <= edges.size
  require every i, edge in edges { edge.1 == edges[(i + 1) % edges.size].0 }
  require every edge in edges { not cuts(edge.0, edge.1, a, b) }
  decreases count
  claim winding(edges[..count], a) - winding(edges[..count], b)
    == beside(edges[count - 1].1, a, b) - beside(edges[0].0, a, b)

  one_edge(edges[count - 1].0, edges[count - 1].1, a, b)
  if count > 1 {
    winding_so_far(edges, count - 1, a, b)
    prove edges[count - 2].1 == edges[count - 1].0
  }
}

proof fn one_edge(start: Point, end: Point, a: Point, b: Point) {
  require not cuts(start, end, a, b)
  claim passes_east(start, end, a) - passes_east(start, end, b)
    == beside(end, a, b) - beside(start, a, b)

  (ys, ye, ya, yb) = (start.y.units, end.y.units, a.y.units, b.y.units)
  (at_a, at_b) = (side_of(start, end, a), side_of(start, end, b))
  (at_start, at_end) = (side_of(a, b, start), side_of(a, b, end))
  prove at_b - at_a == at_start - at_end
  prove (yb - ys) * at_a + (ys - ya) * at_b + (ye - ys) * at_start == 0
  prove (yb - ye) * at_a + (ye - ya) * at_b + (ye - ys) * at_end == 0
  prove (ye - ya) * at_start + (ya - ys) * at_end + (yb - ya) * at_a == 0
  prove (ye - yb) * at_start + (yb - ys) * at_end + (yb - ya) * at_b == 0
}

internal proof fn part_way_along(spot: Spot, start: Point, end: Point, part: i128) {
  require 0 <= part <= spot.scale
  require spot.x == start.x.units * (spot.scale - part) + end.x.units * part
  require spot.y == start.y.units * (spot.scale - part) + end.y.units * part
  claim is_on_segment(spot, start, end)
}
