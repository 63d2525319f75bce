// The arc that a jib sweeps, seen from above: a slice of the circle around its mast.
pub module

import json { Json }
import ./convex { Wedge }
import ./plane { Point, Radius, Vector, cross, dot }

// The jib sweeps anticlockwise from where it points at `from` to where it points at `to`. If those
// are in the same direction, it stays still, and the arc is just the jib.
pub data Arc { mast: Point, jib: Radius, from: Point, to: Point }
  where is_under_jib(mast, jib, from) and is_under_jib(mast, jib, to)

pub Arc is Json

pub fn is_under_jib(mast: Point, jib: Radius, point: Point) -> Bool {
  point != mast and mast.to(point).is_within(jib)
}

// The two ways for a jib to get from one point to the other, the shorter first.
pub fn ways_round(mast: Point, jib: Radius, a: Point, b: Point) -> List<Arc> {
  require is_under_jib(mast, jib, a), is_under_jib(mast, jib, b)

  anticlockwise = Arc { mast, jib, from: a, to: b }
  clockwise = Arc { mast, jib, from: b, to: a }
  if cross(mast.to(a), mast.to(b)) >= 0 {
    [anticlockwise, clockwise]
  } else {
    [clockwise, anticlockwise]
  }
}

pub fn Arc.is_still(self) -> Bool {
  cross(@mast.to(@from), @mast.to(@to)) == 0 and dot(@mast.to(@from), @mast.to(@to)) > 0
}

// Arcs that touch count as overlapping, so all the arcs around one mast do.
pub fn Arc.overlaps(self, other: Arc) -> Bool {
  if not @mast.to(other.mast).is_within(@jib + other.jib) { return false }
  theirs = other.wedges()
  not @wedges().all(a => theirs.all(b => convex.are_apart(:wedge(a), :wedge(b))))
}

// Whether the jib passes over any part of a polygon, or touches its edge. An arc that meets no
// edge is either all outside the polygon or all inside, and its mast tells which.
pub fn Arc.sweeps_over(self, corners: [Point]) -> Bool {
  edges = plane.edges(corners)
  edges.any(((start, end)) => @meets_line(start, end)) or plane.encloses(edges, @mast)
}

fn Arc.meets_line(self, start: Point, end: Point) -> Bool {
  not @wedges().all(wedge => convex.are_apart(:wedge(wedge), :segment(start, end)))
}

// Cuts the arc into convex pieces: whole quarter turns, and then what's left.
fn Arc.wedges(self) -> List<Wedge> {
  last = @mast.to(@to)
  var wedges = List<Wedge>(), first = @mast.to(@from)
  while not is_within_quarter_turn(first, last) {
    wedges.push(Wedge { centre: @mast, radius: @jib, first, last: first.left() })
    first = first.left()
  }

  wedges.push(Wedge { centre: @mast, radius: @jib, first, last })
  wedges
}

fn is_within_quarter_turn(first: Vector, last: Vector) -> Bool {
  cross(first, last) >= 0 and dot(first, last) >= 0
}
