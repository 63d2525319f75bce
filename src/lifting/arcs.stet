// The arc that a jib sweeps, seen from above: a slice of the circle around its mast.
pub module

part proofs/arcs

import json { Json }
import ./convex { Shape, Side, Wedge }
import ./plane { Offset, Point, Radius, Spot, Vector, ahead, cross, dot, leftward, offset }

// The jib sweeps anticlockwise from where it points at `from` to where it points at `to`. If those
// are in the same direction, it stays still, and the arc is just the jib.
pub data Arc { mast: Point, jib: Radius, from: Point, to: Point }
  where is_under_jib(mast, jib, from) and is_under_jib(mast, jib, to)

pub Arc is Json

// Whether the jib passes over the spot.
pub spec fn Arc.covers(self, spot: Spot) -> Bool {
  plane.is_in_circle(spot, @mast, @jib)
    and is_between(offset(@mast, spot), @mast.to(@from), @mast.to(@to))
}

// Whether a ray passes over p as it turns anticlockwise from `first` to `last`.
spec fn is_between(p: Offset, first: Vector, last: Vector) -> Bool {
  turn = first.x * last.y - first.y * last.x
  if turn > 0 { return leftward(first, p) >= 0 and leftward(last, p) <= 0 }
  if turn < 0 { return leftward(first, p) >= 0 or leftward(last, p) <= 0 }
  is_half_turn = first.x * last.x + first.y * last.y < 0
  if is_half_turn {
    leftward(first, p) >= 0
  } else {
    leftward(first, p) == 0 and ahead(first, p) >= 0
  }
}

// The claims that arcs are apart would mean little if `covers` left something out. An arc covers
// both ends of its lift, and a jib that goes on round to where it began covers its circle.
pub proof fn covers_enough(arc: Arc, spot: Spot) {
  claim arc.covers(plane.spot_at(arc.from)) and arc.covers(plane.spot_at(arc.to))
  claim if plane.is_in_circle(spot, arc.mast, arc.jib) and not arc.is_still() {
    arc.covers(spot) or Arc { ..arc, from: arc.to, to: arc.from }.covers(spot)
  }

  both_ways_cover(offset(arc.mast, spot), arc.mast.to(arc.from), arc.mast.to(arc.to))
}

pub fn is_under_jib(mast: Point, jib: Radius, point: Point) -> Bool {
  point != mast and mast.to(point).is_within(jib)
}

// The two ways for a jib to get from one point to the other, the shorter first.
pub fn ways_round(mast: Point, jib: Radius, a: Point, b: Point) -> List<Arc> {
  require is_under_jib(mast, jib, a), is_under_jib(mast, jib, b)

  anticlockwise = Arc { mast, jib, from: a, to: b }
  clockwise = Arc { mast, jib, from: b, to: a }
  if cross(mast.to(a), mast.to(b)) >= 0 {
    [anticlockwise, clockwise]
  } else {
    [clockwise, anticlockwise]
  }
}

pub fn Arc.is_still(self) -> Bool {
  cross(@mast.to(@from), @mast.to(@to)) == 0 and dot(@mast.to(@from), @mast.to(@to)) > 0
}

// Arcs that touch count as overlapping, so all the arcs around one mast do.
pub fn Arc.overlaps(self, other: Arc) -> Bool {
  claim never panics
  claim terminates
  claim if not result {
    every spot: Spot { not (@covers(spot) and other.covers(spot)) }
  }

  // Cranes whose circles are apart never hold each other up.
  spec apart = @mast.to(other.mast)
  spec reach = @jib.units + other.jib.units
  claim if apart.x * apart.x + apart.y * apart.y > reach * reach { not result }

  if not @mast.to(other.mast).is_within(@jib + other.jib) {
    prove every spot: Spot { not (@covers(spot) and other.covers(spot)) } by {
      circles_apart(self, other.mast, other.jib, spot)
    }

    return false
  }

  theirs = other.wedges()
  not @wedges().all(a => theirs.all(b => convex.are_apart(:wedge(a), :wedge(b))))
}

// Whether the jib passes over or touches any part of another crane's whole circle.
pub fn Arc.meets_circle(self, centre: Point, radius: Radius) -> Bool {
  claim never panics
  claim terminates
  claim if not result {
    every spot: Spot {
      not (@covers(spot) and plane.is_in_circle(spot, centre, radius))
    }
  }

  // Cranes whose circles are apart never hold each other up.
  spec apart = @mast.to(centre)
  spec reach = @jib.units + radius.units
  claim if apart.x * apart.x + apart.y * apart.y > reach * reach { not result }

  if not @mast.to(centre).is_within(@jib + radius) {
    prove every spot: Spot {
      not (@covers(spot) and plane.is_in_circle(spot, centre, radius))
    } by {
      circles_apart(self, centre, radius, spot)
    }

    return false
  }

  quarters = quarters_of(centre, radius)
  not @wedges().all(a => quarters.all(b => convex.are_apart(:wedge(a), :wedge(b))))
}

fn quarters_of(centre: Point, radius: Radius) -> List<Wedge> {
  claim every spot: Spot {
    if plane.is_in_circle(spot, centre, radius) {
      any wedge in result { Shape.wedge(wedge).holds(spot) }
    }
  }

  (east, north) = (Vector { x: 1, y: 0 }, Vector { x: 0, y: 1 })
  (west, south) = (east.opposite(), north.opposite())
  [
    Wedge { centre, radius, first: east, last: north },
    Wedge { centre, radius, first: north, last: west },
    Wedge { centre, radius, first: west, last: south },
    Wedge { centre, radius, first: south, last: east },
  ]
}

// Whether the jib passes over any part of a polygon, or touches its edge. An arc that meets no
// edge is either all outside the polygon or all inside, and its mast tells which.
pub fn Arc.sweeps_over(self, corners: [Point]) -> Bool {
  claim if not result {
    every i in 0..corners.size {
      every spot: Spot {
        if plane.is_on_segment(spot, corners[i], corners[(i + 1) % corners.size]) {
          not @covers(spot)
        }
      }
    }
  }

  // No point under the jib is inside the polygon.
  claim if not result {
    every point: Point {
      if @covers(plane.spot_at(point)) { plane.winding(plane.edges(corners), point) == 0 }
    }
  }

  edges = plane.edges(corners)
  prove every point: Point {
    if @covers(plane.spot_at(point)) and every edge in edges { @misses(edge.0, edge.1) } {
      plane.winding(edges, point) == plane.winding(edges, @mast)
    }
  } by {
    winds_as_at_mast(self, edges, point)
  }

  edges.any(((start, end)) => @meets_line(start, end)) or plane.encloses(edges, @mast)
}

spec fn Arc.misses(self, start: Point, end: Point) -> Bool {
  every spot: Spot {
    if plane.is_on_segment(spot, start, end) { not @covers(spot) }
  }
}

fn Arc.meets_line(self, start: Point, end: Point) -> Bool {
  claim if not result { @misses(start, end) }

  not @wedges().all(wedge => convex.are_apart(:wedge(wedge), :segment(start, end)))
}

// Cuts the arc into convex pieces: whole quarter turns, and then what's left.
fn Arc.wedges(self) -> List<Wedge> {
  claim every spot: Spot {
    if @covers(spot) {
      any wedge in result { Shape.wedge(wedge).holds(spot) }
    }
  }

  last: Side = @mast.to(@to)
  var wedges = List<Wedge>(), first: Side = @mast.to(@from)
  while not is_within_quarter_turn(first, last) {
    decreases quarter_turns(first, last)
    invariant wedges.size + quarter_turns(first, last) <= 3
    invariant every spot: Spot {
      if @covers(spot) {
        is_between(offset(@mast, spot), first, last)
          or any wedge in wedges { Shape.wedge(wedge).holds(spot) }
      }
    }

    prove every spot: Spot { splits(offset(@mast, spot), first, last) } by {
      quarter_splits(offset(@mast, spot), first, last)
    }

    wedges.push(Wedge { centre: @mast, radius: @jib, first, last: first.left() })
    first = first.left()
  }

  prove every spot: Spot {
    if is_between(offset(@mast, spot), first, last) {
      convex.is_in_wedge(offset(@mast, spot), first, last)
    }
  } by {
    narrow_is_wedge(offset(@mast, spot), first, last)
  }

  wedges.push(Wedge { centre: @mast, radius: @jib, first, last })
  wedges
}

fn is_within_quarter_turn(first: Vector, last: Vector) -> Bool {
  cross(first, last) >= 0 and dot(first, last) >= 0
}
