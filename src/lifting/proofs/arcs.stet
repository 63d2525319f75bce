part of arcs

// If some spot is in both circles, their centres are no further apart than their radii add up to.
proof fn circles_apart(a: Arc, centre: Point, radius: Radius, spot: Spot) {
  claim if plane.is_in_circle(spot, a.mast, a.jib) and plane.is_in_circle(spot, centre, radius) {
    a.mast.to(centre).is_within(a.jib + radius)
  }

  if plane.is_in_circle(spot, a.mast, a.jib) and plane.is_in_circle(spot, centre, radius) {
    (p, q, d) = (offset(a.mast, spot), offset(centre, spot), a.mast.to(centre))
    reach = a.jib.units + radius.units
    triangle(p.x, p.y, -q.x, -q.y, a.jib.units * spot.scale, radius.units * spot.scale)
    prove p.x - q.x == d.x * spot.scale and p.y - q.y == d.y * spot.scale
    prove (d.x * d.x + d.y * d.y) * (spot.scale * spot.scale)
      <= reach * reach * (spot.scale * spot.scale)
    prove d.x * d.x + d.y * d.y <= reach * reach
  }
}

proof fn triangle(px: Int, py: Int, qx: Int, qy: Int, r: Int, s: Int) {
  require r >= 0, s >= 0, px * px + py * py <= r * r, qx * qx + qy * qy <= s * s
  claim (px + qx) * (px + qx) + (py + qy) * (py + qy) <= (r + s) * (r + s)

  (along, across) = (px * qx + py * qy, px * qy - py * qx)
  prove along * along + across * across == (px * px + py * py) * (qx * qx + qy * qy)
  mul_monotonic(px * px + py * py, r * r, qx * qx + qy * qy)
  mul_monotonic(qx * qx + qy * qy, s * s, r * r)
  prove along * along <= (r * s) * (r * s)
  convex.root_keeps_order(along, r * s)
}

// Seen from `first`, p is at (a, b) and `last` is at (c, d). That turns each question about `last`
// into one about the signs of those four.
proof fn seen_from(p: Offset, first: Side, last: Side) {
  claim dot(first, last) != 0 or cross(first, last) != 0
  claim (leftward(last, p) <= 0)
    == (dot(first, last) * leftward(first, p) <= cross(first, last) * ahead(first, p))
  claim (ahead(last, p) >= 0)
    == (dot(first, last) * ahead(first, p) + cross(first, last) * leftward(first, p) >= 0)

  (a, b) = (ahead(first, p), leftward(first, p))
  (c, d) = (first.x * last.x + first.y * last.y, first.x * last.y - first.y * last.x)
  square = first.x * first.x + first.y * first.y
  prove square > 0 and last.x * last.x + last.y * last.y > 0
  prove c * c + d * d == square * (last.x * last.x + last.y * last.y)
  prove square * leftward(last, p) == c * b - d * a
  prove square * ahead(last, p) == c * a + d * b
}

proof fn narrow_is_wedge(p: Offset, first: Side, last: Side) {
  require is_within_quarter_turn(first, last)
  claim if is_between(p, first, last) { convex.is_in_wedge(p, first, last) }

  seen_from(p, first, last)
}

proof fn both_ways_cover(p: Offset, first: Side, last: Side) {
  claim if cross(first, last) != 0 or dot(first, last) <= 0 {
    is_between(p, first, last) or is_between(p, last, first)
  }

  seen_from(p, first, last)
  prove if cross(first, last) == 0 and dot(first, last) < 0 and leftward(first, p) < 0 {
    leftward(last, p) > 0
  }
}

// What's between `first` and `last` is in the first quarter turn, or in what's left.
spec fn splits(p: Offset, first: Side, last: Side) -> Bool {
  not is_between(p, first, last)
    or convex.is_in_wedge(p, first, first.left())
    or is_between(p, first.left(), last)
}

proof fn quarter_splits(p: Offset, first: Side, last: Side) {
  require not is_within_quarter_turn(first, last)
  claim splits(p, first, last)

  seen_from(p, first, last)
}

// How many whole quarter turns `wedges` has still to cut.
spec fn quarter_turns(first: Side, last: Side) -> Int {
  (ahead_of, left_of) = (dot(first, last), cross(first, last))
  if left_of >= 0 {
    if ahead_of >= 0 { 0 } else { 1 }
  } else if ahead_of <= 0 {
    2
  } else {
    3
  }
}

// The jib is a path from the mast to each point that it covers, so an edge that it misses can't
// come between them.
proof fn winds_as_at_mast(arc: Arc, edges: [(Point, Point)], point: Point) {
  require every i, edge in edges { edge.1 == edges[(i + 1) % edges.size].0 }
  require arc.covers(plane.spot_at(point)), every edge in edges { arc.misses(edge.0, edge.1) }
  claim plane.winding(edges, point) == plane.winding(edges, arc.mast)

  prove every edge in edges { not plane.cuts(edge.0, edge.1, arc.mast, point) } by {
    cut_is_covered(arc, edge.0, edge.1, point)
  }

  plane.same_winding(edges, arc.mast, point)
}

proof fn cut_is_covered(arc: Arc, start: Point, end: Point, point: Point) {
  require arc.covers(plane.spot_at(point))
  claim if plane.cuts(start, end, arc.mast, point) { not arc.misses(start, end) }

  if plane.cuts(start, end, arc.mast, point) {
    (at_start, at_end) =
      (plane.side_of(arc.mast, point, start), plane.side_of(arc.mast, point, end))
    (at_mast, at_point) = (plane.side_of(start, end, arc.mast), plane.side_of(start, end, point))
    prove at_point - at_mast == at_start - at_end
    sign = if at_start > at_end { 1 } else { -1 }
    (scale, part, out) = (sign * (at_start - at_end), sign * at_start, -sign * at_mast)
    prove 0 <= part <= scale and 0 <= out <= scale and 1 <= scale <= 1 << 72
    spot = Spot {
      x: start.x.units * (scale - part) + end.x.units * part,
      y: start.y.units * (scale - part) + end.y.units * part,
      scale,
    }

    plane.part_way_along(spot, start, end, part)
    way = arc.mast.to(point)
    prove offset(arc.mast, spot).x == way.x * out and offset(arc.mast, spot).y == way.y * out
    nearer_is_covered(arc, point, spot, out)
  }
}

// The spot is `out / spot.scale` of the way from the mast to the point.
proof fn nearer_is_covered(arc: Arc, point: Point, spot: Spot, out: Int) {
  require arc.covers(plane.spot_at(point)), 0 <= out <= spot.scale
  require offset(arc.mast, spot).x == arc.mast.to(point).x * out
  require offset(arc.mast, spot).y == arc.mast.to(point).y * out
  claim arc.covers(spot)

  (p, q) = (offset(arc.mast, plane.spot_at(point)), offset(arc.mast, spot))
  (first, last) = (arc.mast.to(arc.from), arc.mast.to(arc.to))
  prove q.x == p.x * out and q.y == p.y * out
  prove leftward(first, q) == leftward(first, p) * out
  prove leftward(last, q) == leftward(last, p) * out
  prove ahead(first, q) == ahead(first, p) * out
  prove is_between(q, first, last)
  mul_monotonic(p.x * p.x + p.y * p.y, arc.jib.units * arc.jib.units, out * out)
  prove out * out <= spot.scale * spot.scale
  mul_monotonic(out * out, spot.scale * spot.scale, arc.jib.units * arc.jib.units)
  prove plane.is_in_circle(spot, arc.mast, arc.jib)
}
