part of arcs

// If some spot is in both circles, their centres are no further apart than their radii add up to.
proof fn circles_apart(a: Arc, b: Arc, spot: Spot) {
  claim if plane.is_in_circle(spot, a.mast, a.jib) and plane.is_in_circle(spot, b.mast, b.jib) {
    a.mast.to(b.mast).is_within(a.jib + b.jib)
  }

  if plane.is_in_circle(spot, a.mast, a.jib) and plane.is_in_circle(spot, b.mast, b.jib) {
    (p, q, d) = (offset(a.mast, spot), offset(b.mast, spot), a.mast.to(b.mast))
    reach = a.jib.units + b.jib.units
    triangle(p.x, p.y, -q.x, -q.y, a.jib.units * spot.scale, b.jib.units * spot.scale)
    prove p.x - q.x == d.x * spot.scale and p.y - q.y == d.y * spot.scale
    prove (d.x * d.x + d.y * d.y) * (spot.scale * spot.scale)
      <= reach * reach * (spot.scale * spot.scale)
    prove d.x * d.x + d.y * d.y <= reach * reach
  }
}

proof fn triangle(px: Int, py: Int, qx: Int, qy: Int, r: Int, s: Int) {
  require r >= 0, s >= 0, px * px + py * py <= r * r, qx * qx + qy * qy <= s * s
  claim (px + qx) * (px + qx) + (py + qy) * (py + qy) <= (r + s) * (r + s)

  (along, across) = (px * qx + py * qy, px * qy - py * qx)
  prove along * along + across * across == (px * px + py * py) * (qx * qx + qy * qy)
  mul_monotonic(px * px + py * py, r * r, qx * qx + qy * qy)
  mul_monotonic(qx * qx + qy * qy, s * s, r * r)
  prove along * along <= (r * s) * (r * s)
  convex.root_keeps_order(along, r * s)
}

// Seen from `first`, p is at (a, b) and `last` is at (c, d). That turns each question about `last`
// into one about the signs of those four.
proof fn seen_from(p: Offset, first: Side, last: Side) {
  claim dot(first, last) != 0 or cross(first, last) != 0
  claim (leftward(last, p) <= 0)
    == (dot(first, last) * leftward(first, p) <= cross(first, last) * ahead(first, p))
  claim (ahead(last, p) >= 0)
    == (dot(first, last) * ahead(first, p) + cross(first, last) * leftward(first, p) >= 0)

  (a, b) = (ahead(first, p), leftward(first, p))
  (c, d) = (first.x * last.x + first.y * last.y, first.x * last.y - first.y * last.x)
  square = first.x * first.x + first.y * first.y
  prove square > 0 and last.x * last.x + last.y * last.y > 0
  prove c * c + d * d == square * (last.x * last.x + last.y * last.y)
  prove square * leftward(last, p) == c * b - d * a
  prove square * ahead(last, p) == c * a + d * b
}

proof fn narrow_is_wedge(p: Offset, first: Side, last: Side) {
  require is_within_quarter_turn(first, last)
  claim if is_between(p, first, last) { convex.is_in_wedge(p, first, last) }

  seen_from(p, first, last)
}

proof fn both_ways_cover(p: Offset, first: Side, last: Side) {
  claim if cross(first, last) != 0 or dot(first, last) <= 0 {
    is_between(p, first, last) or is_between(p, last, first)
  }

  seen_from(p, first, last)
  prove if cross(first, last) == 0 and dot(first, last) < 0 and leftward(first, p) < 0 {
    leftward(last, p) > 0
  }
}

// What's between `first` and `last` is in the first quarter turn, or in what's left.
spec fn splits(p: Offset, first: Side, last: Side) -> Bool {
  not is_between(p, first, last)
    or convex.is_in_wedge(p, first, first.left())
    or is_between(p, first.left(), last)
}

proof fn quarter_splits(p: Offset, first: Side, last: Side) {
  require not is_within_quarter_turn(first, last)
  claim splits(p, first, last)

  seen_from(p, first, last)
}

// How many whole quarter turns `wedges` has still to cut.
spec fn quarter_turns(first: Side, last: Side) -> Int {
  (ahead_of, left_of) = (dot(first, last), cross(first, last))
  if left_of >= 0 {
    if ahead_of >= 0 { 0 } else { 1 }
  } else if ahead_of <= 0 {
    2
  } else {
    3
  }
}
