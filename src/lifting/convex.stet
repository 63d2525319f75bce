// Tells whether two convex shapes are apart, by looking for a straight line between them.
//
// Floats only suggest which way the line might run. Whether it divides the shapes is then settled
// in whole numbers, rounding towards "no", so rounding can never hide an overlap.
part proofs/convex

import ./plane { Offset, Point, Radius, Spot, Vector, ahead, cross, dot, leftward, offset }

// A slice of a circle, of at most a quarter turn anticlockwise from `first` to `last`.
internal data Wedge { centre: Point, radius: Radius, first: Side, last: Side }

// The way from the centre to a point that a jib can reach.
internal type Side = Vector
  where not it.is_zero() and -1_000_000 <= it.x <= 1_000_000 and -1_000_000 <= it.y <= 1_000_000

internal type Shape = wedge(Wedge) | segment(Point, Point)

internal spec fn is_in_wedge(p: Offset, first: Vector, last: Vector) -> Bool {
  (first.x != 0 or first.y != 0)
    and (last.x != 0 or last.y != 0)
    and leftward(first, p) >= 0
    and leftward(last, p) <= 0
    and ahead(first, p) >= 0
    and ahead(last, p) >= 0
}

internal spec fn Shape.holds(self, spot: Spot) -> Bool {
  match self {
    :wedge(wedge) => plane.is_in_circle(spot, wedge.centre, wedge.radius)
      and is_in_wedge(offset(wedge.centre, spot), wedge.first, wedge.last)
    :segment(start, end) => plane.is_on_segment(spot, start, end)
  }
}

// Long enough that rounding a direction to whole numbers hardly turns it.
const direction_length = 1_000_000_000

type Direction = Vector
  where -direction_length <= it.x <= direction_length
    and -direction_length <= it.y <= direction_length

// Shapes that only touch aren't apart, and those within a few millimetres may not count as apart.
internal fn are_apart(a: Shape, b: Shape) -> Bool {
  claim if result {
    every spot: Spot { not (a.holds(spot) and b.holds(spot)) }
  }

  likely_directions(a, b).any(direction => is_gap_along(direction, a, b))
}

// Whether, going in this direction, all of `a` comes before any of `b`.
fn is_gap_along(direction: Direction, a: Shape, b: Shape) -> Bool {
  claim if result {
    every spot: Spot { not (a.holds(spot) and b.holds(spot)) }
  }

  a.extent(direction) + b.extent(direction.opposite()) < 0
}

// If the shapes are apart, the shortest line between them joins two corners, runs from a corner to
// a centre, which is a corner too, or is square to a side.
fn likely_directions(a: Shape, b: Shape) -> List<Direction> {
  var directions = List<Vector>()
  for i, start in a.corners() {
    invariant directions.size <= 3 * i

    directions.extend(b.corners().map(end => end.plus(start.opposite())))
  }

  across = (a.sides() + b.sides()).map(side => side.left())
  directions += across + across.map(direction => direction.opposite())
  directions.map(direction => direction.scaled_to(direction_length))
}

fn Shape.corners(self) -> List<Vector> {
  match self {
    :wedge(wedge) => [wedge.centre.position(), wedge.tip(wedge.first), wedge.tip(wedge.last)]
    :segment(start, end) => [start.position(), end.position()]
  }
}

fn Wedge.tip(self, side: Side) -> Vector { @centre.position().plus(side.scaled_to(@radius.units)) }

fn Shape.sides(self) -> List<Vector> {
  match self {
    :wedge(wedge) => [wedge.first, wedge.last]
    :segment(start, end) => [start.to(end)]
  }
}

// No point of the shape has a larger dot product with `direction` than this.
fn Shape.extent(self, direction: Direction) -> i128 {
  claim -(1 << 100) <= result <= 1 << 100
  claim every spot: Spot {
    if @holds(spot) {
      direction.x * spot.x + direction.y * spot.y <= result * spot.scale
    }
  }

  match self {
    :wedge(wedge) => dot(direction, wedge.centre.position()) + wedge.extent_from_centre(direction)
    :segment(start, end) => max(dot(direction, start.position()), dot(direction, end.position()))
  }
}

fn Wedge.extent_from_centre(self, direction: Direction) -> i128 {
  claim 0 <= result <= 1 << 90
  claim every spot: Spot {
    if Shape.wedge(self).holds(spot) {
      ahead(direction, offset(@centre, spot)) <= result * spot.scale
    }
  }

  if cross(@first, direction) <= 0 { return @side_extent(@first, direction) }
  if cross(direction, @last) <= 0 { return @side_extent(@last, direction) }
  length = Int(dot(direction, direction)).isqrt() + 1
  prove every spot: Spot {
    if plane.is_in_circle(spot, @centre, @radius) {
      ahead(direction, offset(@centre, spot)) <= @radius.units * spot.scale * length
    }
  } by {
    circle_bound(direction, length, offset(@centre, spot), @radius.units * spot.scale)
  }

  i128(@radius.units) * length
}

// The extent from the centre of one straight side, which bounds all that's behind that side.
fn Wedge.side_extent(self, side: Side, direction: Direction) -> i128 {
  claim 0 <= result <= 1 << 90
  claim every spot: Spot {
    if is_behind_side(spot, self, side, direction) {
      ahead(direction, offset(@centre, spot)) <= result * spot.scale
    }
  }

  // A short side is measured in finer parts of a millimetre, so that rounding its length adds at
  // most a millimetre to the longest jib.
  square = Int(dot(side, side))
  parts = if square < 1_000_000 { 1_000_000 } else { 1000 }
  length = (square * (parts * parts)).isqrt()
  along = dot(direction, side)
  extent = if along <= 0 { 0 } else { along * @radius.units * parts / length + 1 }
  prove every spot: Spot {
    if is_behind_side(spot, self, side, direction) {
      ahead(direction, offset(@centre, spot)) <= extent * spot.scale
    }
  } by {
    side_bound(
      side,
      direction,
      offset(@centre, spot),
      @radius.units,
      spot.scale,
      extent,
      length,
      parts,
    )
  }

  extent
}

spec fn is_behind_side(spot: Spot, wedge: Wedge, side: Vector, direction: Vector) -> Bool {
  p = offset(wedge.centre, spot)
  turn = side.x * direction.y - side.y * direction.x
  (side.x != 0 or side.y != 0)
    and plane.is_in_circle(spot, wedge.centre, wedge.radius)
    and ahead(side, p) >= 0
    and ((turn <= 0 and leftward(side, p) >= 0) or (turn >= 0 and leftward(side, p) <= 0))
}
