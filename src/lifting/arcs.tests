import math { tau }
import random
import ./plane { Metres }
import ./samples { at, square }

fn short_way(mast: Point, jib: Radius, a: Point, b: Point) -> Arc { ways_round(mast, jib, a, b)[0] }

test "the shorter way round comes first" {
  (east, north) = (at(10, 0), at(0, 10))
  quarter = Arc { mast: at(0, 0), jib: 30, from: east, to: north }
  rest = Arc { ..quarter, from: north, to: east }
  expect ways_round(at(0, 0), 30, east, north) == [quarter, rest]
  expect ways_round(at(0, 0), 30, north, east) == [quarter, rest]
}

test "cranes whose circles overlap only clash when their jibs sweep the shared part" {
  facing_east = short_way(at(0, 0), 30, at(5, -5), at(5, 5))
  facing_west = short_way(at(50, 0), 30, at(45, -5), at(45, 5))
  expect facing_east.overlaps(facing_west)
  expect not facing_east.overlaps(short_way(at(50, 0), 30, at(55, -5), at(55, 5)))
  expect facing_east.overlaps(ways_round(at(50, 0), 30, at(55, -5), at(55, 5))[1])
}

test "arcs that touch overlap, and a centimetre between them is enough" {
  facing_east = short_way(at(0, 0), 30, at(5, -5), at(5, 5))
  expect facing_east.overlaps(short_way(at(60, 0), 30, at(55, -5), at(55, 5)))
  expect not facing_east.overlaps(short_way(at(60.01, 0), 30, at(55, -5), at(55, 5)))
}

test "a jib that stays still sweeps just the line that it's on" {
  still = short_way(at(0, 0), 30, at(5, 0), at(20, 0))
  expect still.overlaps(short_way(at(25, -20), 30, at(25, -10), at(25, -10)))
  expect not still.overlaps(short_way(at(-5, -20), 30, at(-5, -10), at(-5, -10)))
  expect not still.overlaps(short_way(at(0, 0.01), 30, at(5, 0.01), at(20, 0.01)))
}

test "opposite arcs of one crane overlap at its mast" {
  north = short_way(at(0, 0), 30, at(1, 9), at(-1, 9))
  expect north.overlaps(short_way(at(0, 0), 30, at(1, -9), at(-1, -9)))
}

test "the longest jibs work in the far corner of the plan" {
  (mast, other_mast) = (at(10_000_000, -10_000_000), at(9_998_500, -10_000_000))
  arc = short_way(mast, 1000, at(9_999_000, -10_000_000), at(10_000_000, -9_999_999.999))
  expect arc.overlaps(
    short_way(other_mast, 1000, at(9_998_501, -10_000_000), at(9_998_500, -9_999_000))
  )
  expect not arc.overlaps(
    short_way(other_mast, 1000, at(9_998_499, -10_000_000), at(9_998_500, -9_999_000))
  )
}

// The model works with angles and floats, and shares nothing with the code.
type Sector { x: F64, y: F64, radius: F64, start: F64, sweep: F64 }

fn turn(angle: F64) -> F64 { angle - (angle / tau).floor() * tau }

fn bearing(mast: Point, point: Point) -> F64 { F64(point.y - mast.y).atan2(F64(point.x - mast.x)) }

fn sector(arc: Arc) -> Sector {
  start = bearing(arc.mast, arc.from)
  sweep = turn(bearing(arc.mast, arc.to) - start)
  Sector { x: F64(arc.mast.x), y: F64(arc.mast.y), radius: F64(arc.jib), start, sweep }
}

fn Sector.point(self, angle: F64, distance: F64) -> (F64, F64) {
  (@x + distance * angle.cos(), @y + distance * angle.sin())
}

const model_step = 0.1  // metres

// Points all round the edge, at most `model_step` apart.
fn Sector.outline(self) -> List<(F64, F64)> {
  var points = List<(F64, F64)>(), walked = 0.0
  while walked < @radius * max(@sweep, 1.0) + model_step {
    points.push(@point(@start + min(walked / @radius, @sweep), @radius))
    if walked < @radius {
      points.extend([@point(@start, walked), @point(@start + @sweep, walked)])
    }

    walked += model_step
  }

  points
}

// 0 for a point inside.
fn Sector.distance_to(self, point: (F64, F64)) -> F64 {
  (dx, dy) = (point.0 - @x, point.1 - @y)
  if turn(dy.atan2(dx) - @start) <= @sweep { return max(dx.hypot(dy) - @radius, 0.0) }
  min(@distance_to_side(@start, point), @distance_to_side(@start + @sweep, point))
}

fn Sector.distance_to_side(self, angle: F64, point: (F64, F64)) -> F64 {
  along = (point.0 - @x) * angle.cos() + (point.1 - @y) * angle.sin()
  (x, y) = @point(angle, along.clamp(0.0, @radius))
  (point.0 - x).hypot(point.1 - y)
}

fn Sector.distance_to_nearest(self, points: [(F64, F64)]) -> F64 {
  var nearest = F64.infinity()
  for point in points { nearest = min(nearest, @distance_to(point)) }
  nearest
}

// Up to `most` metres either way. Half are whole metres, so that things line up and touch.
fn random_offset(edit rng: random.Rng, most: Int) -> Metres {
  if rng.below(2) == 0 { return Metres(rng.below(2 * most + 1) - most) }
  Metres.units(rng.below(2000 * most + 1) - 1000 * most)
}

fn random_point(edit rng: random.Rng, near: Point, most: Int) -> Point {
  at(near.x + random_offset(edit rng, most), near.y + random_offset(edit rng, most))
}

fn random_arc(edit rng: random.Rng) -> Arc {
  mast = random_point(edit rng, at(0, 0), 15)
  loop {
    (from, to) = (random_point(edit rng, mast, 3), random_point(edit rng, mast, 3))
    if from != mast and to != mast {
      return Arc { mast, jib: Metres(5 + rng.below(15)), from, to }
    }
  }
}

test "overlaps agree with a model that measures the distance between arcs" {
  var rng = random.new(1), overlapping = 0
  for _ in 0..3000 {
    (a, b) = (random_arc(edit rng), random_arc(edit rng))
    gap = min(
      sector(a).distance_to_nearest(sector(b).outline()),
      sector(b).distance_to_nearest(sector(a).outline()),
    )

    expect a.overlaps(b) == b.overlaps(a)
    if a.overlaps(b) { overlapping += 1 }
    expect if a.overlaps(b) { gap < model_step } else { gap > 0.0 }
  }

  expect 1000 < overlapping < 2000
}

test "an arc sweeps over an area that it crosses, contains or lies inside" {
  arc = short_way(at(0, 0), 30, at(10, 0), at(0, 10))
  expect arc.sweeps_over(square(20, 20, 50))
  expect arc.sweeps_over(square(5, 5, 1))
  expect arc.sweeps_over(square(-100, -100, 200))
  expect arc.sweeps_over(square(-100, -100, 200).reversed())
  expect arc.sweeps_over(square(30, 0, 5))
  expect not arc.sweeps_over(square(30.01, 0, 5))
  expect not arc.sweeps_over(square(-10, -10, 9))
}

test "a crane can work in the notch of an area that bends round it" {
  bend = [at(-9, 40), at(-9, -9), at(40, -9), at(40, -1), at(-1, -1), at(-1, 40)]
  expect not short_way(at(0, 0), 30, at(10, 0), at(0, 10)).sweeps_over(bend)
  expect short_way(at(0, 0), 30, at(10, 0), at(-1, 10)).sweeps_over(bend)
}

test "an area may be as large as the plan" {
  half = [at(-10_000_000, -10_000_000), at(10_000_000, -10_000_000), at(10_000_000, 10_000_000)]
  expect short_way(at(0, 1400), 1000, at(0, 1000), at(900, 1400)).sweeps_over(half)
  expect not short_way(at(0, 1415), 1000, at(0, 1000), at(900, 1415)).sweeps_over(half)
}

test "meeting a line agrees with a model that measures the distance to it" {
  var rng = random.new(2), meeting = 0
  for _ in 0..3000 {
    arc = random_arc(edit rng)
    (start, end) = (random_point(edit rng, at(0, 0), 20), random_point(edit rng, at(0, 0), 20))
    points = List.filled_by(601, i => {
      part = F64(i) / 600.0
      (F64(start.x) + part * F64(end.x - start.x), F64(start.y) + part * F64(end.y - start.y))
    })

    gap = sector(arc).distance_to_nearest(points)
    if arc.meets_line(start, end) { meeting += 1 }
    expect if arc.meets_line(start, end) { gap < model_step } else { gap > 0.0 }
  }

  expect 1000 < meeting < 2000
}

// The proofs only say that no contact is missed. These tests are for the other mistake, which would
// refuse or delay a lift for nothing.
const tolerance = 0.005  // metres

fn Sector.corners(self) -> List<(F64, F64)> {
  [(@x, @y), @point(@start, @radius), @point(@start + @sweep, @radius)]
}

// The next three measure between shapes that are apart.
fn Sector.gap_to_line(self, start: (F64, F64), end: (F64, F64)) -> F64 {
  (dx, dy) = (end.0 - start.0, end.1 - start.1)
  nearest = @corners().map(((x, y)) => {
    along = ((x - start.0) * dx + (y - start.1) * dy) / max(dx * dx + dy * dy, 1e-12)
    (start.0 + along.clamp(0.0, 1.0) * dx, start.1 + along.clamp(0.0, 1.0) * dy)
  })

  @distance_to_nearest(nearest + [start, end])
}

fn Sector.gap_to_sides(self, other: Sector) -> F64 {
  corners = other.corners()
  min(@gap_to_line(corners[0], corners[1]), @gap_to_line(corners[0], corners[2]))
}

fn Sector.gap_to(self, other: Sector) -> F64 {
  at_side = min(@gap_to_sides(other), other.gap_to_sides(self))
  facing = (@y - other.y).atan2(@x - other.x)
  if turn(facing - other.start) > other.sweep { return at_side }
  min(at_side, @distance_to(other.point(facing, other.radius)))
}

fn eastwards(point: Point, mm: Int) -> Point { at(point.x + Metres.units(mm), point.y) }

fn Arc.moved(self, mm: Int) -> Arc {
  Arc { mast: eastwards(@mast, mm), jib: @jib, from: eastwards(@from, mm), to: eastwards(@to, mm) }
}

// Finds a shift at which two shapes are apart, although they met with a millimetre less.
fn just_apart(meet: fn(Int) -> Bool) -> Int {
  var near = 0, far = 5_000_000
  while far - near > 1 {
    middle = (near + far) / 2
    if meet(middle) { near = middle } else { far = middle }
  }

  far
}

test "arcs only count as overlapping when they're within a few millimetres" {
  stretch = each(1, 50)  // Jibs go up to a kilometre.
  var rng = random.new(3), tried = 0
  for _ in 0..1000 {
    (short_a, short_b) = (random_arc(edit rng), random_arc(edit rng))
    a = Arc { ..short_a, jib: short_a.jib * stretch }
    b = Arc { ..short_b, jib: short_b.jib * stretch }
    if not a.overlaps(b) { continue }
    shift = just_apart(mm => a.overlaps(b.moved(mm)))
    expect 0.0 < sector(a).gap_to(sector(b.moved(shift))) < tolerance

    // A hold would be lost if the answer depended on which arc came first.
    expect b.moved(shift - 1).overlaps(a) and not b.moved(shift).overlaps(a)
    tried += 1
  }

  expect tried > 300
}

test "a circle is only in the way when it's within a few millimetres of the arc" {
  stretch = each(1, 50)
  var rng = random.new(5), tried = 0
  for _ in 0..1000 {
    (short, other) = (random_arc(edit rng), random_arc(edit rng))
    (arc, radius) = (Arc { ..short, jib: short.jib * stretch }, other.jib * stretch)
    if not arc.meets_circle(other.mast, radius) { continue }
    centre =
      eastwards(other.mast, just_apart(mm => arc.meets_circle(eastwards(other.mast, mm), radius)))
    expect 0.0 < sector(arc).distance_to((F64(centre.x), F64(centre.y))) - F64(radius) < tolerance
    tried += 1
  }

  expect tried > 300
}

test "a lift that ends right by the mast doesn't make the jib seem longer" {
  still = short_way(at(0, 0), 1000, at(0.001, 0.001), at(0.001, 0.001))  // Its tip is at 707.107.
  expect still.sweeps_over(square(707.106, 700, 50))
  expect not still.sweeps_over(square(707.111, 700, 50))

  near = Arc { mast: at(7.853, 4.93), jib: 450, from: at(7.885, 4.922), to: at(5.853, 3.93) }
  far = Arc { mast: at(769.069, 4), jib: 450, from: at(766.069, 3), to: at(768.802, 5.243) }
  expect not near.overlaps(far)
}

test "an area is only in the way when it's within a few millimetres of the arc" {
  stretch = each(1, 50)
  var rng = random.new(4), tried = 0
  for _ in 0..1000 {
    short = random_arc(edit rng)
    arc = Arc { ..short, jib: short.jib * stretch }
    area = List.filled_by(3 + rng.below(4), _ => random_point(edit rng, at(0, 0), 30 * stretch))
    if not arc.sweeps_over(area) { continue }
    shift = just_apart(mm => arc.sweeps_over(area.map(corner => eastwards(corner, mm))))
    moved = area.map(corner => (F64(eastwards(corner, shift).x), F64(corner.y)))
    gaps = List.filled_by(moved.size, i => {
      sector(arc).gap_to_line(moved[i], moved[(i + 1) % moved.size])
    })

    expect gaps.all(gap => gap > 0.0) and gaps.any(gap => gap < tolerance)
    tried += 1
  }

  expect tried > 300
}
