// Tells whether two convex shapes are apart, by looking for a straight line between them.
//
// Floats only suggest which way the line might run. Whether it divides the shapes is then settled
// in whole numbers, rounding towards "no", so rounding can never hide an overlap.
import ./plane { Point, Radius, Vector, cross, dot }

// A slice of a circle, of at most a quarter turn anticlockwise from `first` to `last`.
internal data Wedge { centre: Point, radius: Radius, first: Vector, last: Vector }

internal type Shape = wedge(Wedge) | segment(Point, Point)

// Long enough that rounding a direction to whole numbers hardly turns it.
const direction_length = 1_000_000_000

// Shapes that only touch aren't apart, and those within a few millimetres may not count as apart.
internal fn are_apart(a: Shape, b: Shape) -> Bool {
  likely_directions(a, b).any(direction => is_gap_along(direction, a, b))
}

// Whether, going in this direction, all of `a` comes before any of `b`.
fn is_gap_along(direction: Vector, a: Shape, b: Shape) -> Bool {
  a.extent(direction) + b.extent(direction.opposite()) < 0
}

// If the shapes are apart, the shortest line between them joins two corners, runs from a corner to
// a centre, which is a corner too, or is square to a side.
fn likely_directions(a: Shape, b: Shape) -> List<Vector> {
  var directions = List<Vector>()
  for start in a.corners() {
    for end in b.corners() { directions.push(end.plus(start.opposite())) }
  }

  for side in a.sides() + b.sides() { directions.extend([side.left(), side.left().opposite()]) }
  directions.map(direction => direction.scaled_to(direction_length))
}

fn Shape.corners(self) -> List<Vector> {
  match self {
    :wedge(wedge) => [wedge.centre.position(), wedge.tip(wedge.first), wedge.tip(wedge.last)]
    :segment(start, end) => [start.position(), end.position()]
  }
}

fn Wedge.tip(self, side: Vector) -> Vector {
  @centre.position().plus(side.scaled_to(@radius.units))
}

fn Shape.sides(self) -> List<Vector> {
  match self {
    :wedge(wedge) => [wedge.first, wedge.last]
    :segment(start, end) => [start.to(end)]
  }
}

// No point of the shape has a larger dot product with `direction` than this.
fn Shape.extent(self, direction: Vector) -> i128 {
  match self {
    :wedge(wedge) => dot(direction, wedge.centre.position()) + wedge.extent_from_centre(direction)
    :segment(start, end) => max(dot(direction, start.position()), dot(direction, end.position()))
  }
}

fn Wedge.extent_from_centre(self, direction: Vector) -> i128 {
  if cross(@first, direction) <= 0 { return side_extent(@first, @radius, direction) }
  if cross(direction, @last) <= 0 { return side_extent(@last, @radius, direction) }
  i128(@radius.units) * (Int(dot(direction, direction)).isqrt() + 1)
}

// The extent of a line of length `radius` that runs from the origin along `side`.
fn side_extent(side: Vector, radius: Radius, direction: Vector) -> i128 {
  along = dot(direction, side)
  if along <= 0 { return 0 }
  micrometres = Int(dot(side, side) * 1_000_000).isqrt()
  along * radius.units * 1000 / micrometres + 1
}
