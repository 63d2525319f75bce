// Points and directions on the site plan, in whole millimetres. x runs east and y runs north.
pub module

part proofs/plane

import json { Json }

pub type Metres = Decimal(3)

// The range leaves room for national grid references.
pub type Coordinate = Metres where -10_000_000 <= it <= 10_000_000

// The length of a jib, or a distance along one. No crane comes near a kilometre.
pub type Radius = Metres where 0 < it <= 1000

pub data Point { x: Coordinate, y: Coordinate }

pub Point is Json

// A displacement in millimetres, or a direction.
pub data Vector { x: Int, y: Int }

// From the origin of the plan.
pub fn Point.position(self) -> Vector { Vector { x: @x.units, y: @y.units } }

pub fn Point.to(self, other: Point) -> Vector {
  Vector { x: other.x.units - @x.units, y: other.y.units - @y.units }
}

pub fn dot(a: Vector, b: Vector) -> i128 { i128(a.x) * b.x + i128(a.y) * b.y }

// Positive if b is less than half a turn anticlockwise of a, and 0 if they're in line.
pub fn cross(a: Vector, b: Vector) -> i128 { i128(a.x) * b.y - i128(a.y) * b.x }

pub fn Vector.plus(self, other: Vector) -> Vector { Vector { x: @x + other.x, y: @y + other.y } }

pub fn Vector.is_zero(self) -> Bool { @x == 0 and @y == 0 }

pub fn Vector.opposite(self) -> Vector { Vector { x: -@x, y: -@y } }

// A quarter of a turn anticlockwise.
pub fn Vector.left(self) -> Vector { Vector { x: -@y, y: @x } }

pub fn Vector.length(self) -> F64 { F64(@x).hypot(F64(@y)) }

pub fn Vector.is_within(self, distance: Metres) -> Bool {
  dot(self, self) <= i128(distance.units) * distance.units
}

// About the same direction, with about that length. The zero vector stays as it is.
pub fn Vector.scaled_to(self, length: Size) -> Vector {
  if @is_zero() { return self }
  factor = F64(length) / @length()

  // No part of a vector is longer than the vector, whatever the floats' rounding says.
  Vector {
    x: (F64(@x) * factor).round().to_int_clamped(-length, length),
    y: (F64(@y) * factor).round().to_int_clamped(-length, length),
  }
}

// Joins each corner of a polygon to the next, and the last to the first.
pub fn edges(corners: [Point]) -> List<(Point, Point)> {
  claim result.size == corners.size
  claim every i, edge in result { edge == (corners[i], corners[(i + 1) % corners.size]) }

  List.filled_by(corners.size, i => (corners[i], corners[(i + 1) % corners.size]))
}

// Whether the edges wind round a point that isn't on any of them. Counting turns, and not just
// crossings, keeps the middle of an outline that crosses itself inside.
pub fn encloses(edges: [(Point, Point)], point: Point) -> Bool {
  claim result == (winding(edges, point) != 0)

  var turns = 0
  for (start, end) in edges {
    side = cross(start.to(end), start.to(point))
    if start.y <= point.y < end.y and side > 0 { turns += 1 }
    if end.y <= point.y < start.y and side < 0 { turns -= 1 }
  }

  turns != 0
}

// ## For claims

// The point (x / scale, y / scale), in millimetres. Two thin arcs can cross between whole
// millimetres, so claims have to speak of fractions too.
pub data Spot { x: i128, y: i128, scale: i128 } where scale >= 1

pub spec fn spot_at(point: Point) -> Spot { Spot { x: point.x.units, y: point.y.units, scale: 1 } }

// The way from a point to a spot, multiplied by the spot's scale.
pub spec data Offset { x: Int, y: Int }

pub spec fn offset(from: Point, to: Spot) -> Offset {
  Offset { x: to.x - from.x.units * to.scale, y: to.y - from.y.units * to.scale }
}

// As `dot` and `cross`.
pub spec fn ahead(a: Vector, b: Offset) -> Int { a.x * b.x + a.y * b.y }

pub spec fn leftward(a: Vector, b: Offset) -> Int { a.x * b.y - a.y * b.x }

pub spec fn is_in_circle(spot: Spot, centre: Point, radius: Radius) -> Bool {
  (p, r) = (offset(centre, spot), radius.units * spot.scale)
  p.x * p.x + p.y * p.y <= r * r
}

pub spec fn is_on_segment(spot: Spot, start: Point, end: Point) -> Bool {
  any part: i128 {
    0 <= part <= spot.scale
      and spot.x == start.x.units * (spot.scale - part) + end.x.units * part
      and spot.y == start.y.units * (spot.scale - part) + end.y.units * part
  }
}

// Positive if the point is to the left of the line from `start` to `end`, and 0 if it's on it.
pub spec fn side_of(start: Point, end: Point, point: Point) -> Int {
  (end.x.units - start.x.units) * (point.y.units - start.y.units)
    - (end.y.units - start.y.units) * (point.x.units - start.x.units)
}

// How many times the edges go anticlockwise round the point. It's 0 for a point outside them.
pub spec fn winding(edges: [(Point, Point)], point: Point) -> Int {
  edges.sum(edge => passes_east(edge.0, edge.1, point))
}

// 1 for an edge that passes due east of the point going north, and -1 for one going south.
spec fn passes_east(start: Point, end: Point, point: Point) -> Int {
  if start.y <= point.y < end.y and side_of(start, end, point) > 0 { return 1 }
  if end.y <= point.y < start.y and side_of(start, end, point) < 0 { -1 } else { 0 }
}
