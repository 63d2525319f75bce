part of convex

spec fn squared(v: Vector) -> Int { v.x * v.x + v.y * v.y }

internal proof fn root_keeps_order(a: Int, b: Int) {
  require b >= 0, a * a <= b * b
  claim a <= b
}

// Cauchy and Schwarz.
proof fn dot_squared_bound(v: Vector, p: Offset, r: Int) {
  require p.x * p.x + p.y * p.y <= r * r
  claim ahead(v, p) * ahead(v, p) <= squared(v) * (r * r)

  prove ahead(v, p) * ahead(v, p) + leftward(v, p) * leftward(v, p)
    == squared(v) * (p.x * p.x + p.y * p.y)

  mul_monotonic(p.x * p.x + p.y * p.y, r * r, squared(v))
}

proof fn circle_bound(v: Vector, length: Int, p: Offset, r: Int) {
  require r >= 0, length >= 0, p.x * p.x + p.y * p.y <= r * r, squared(v) <= length * length
  claim ahead(v, p) <= r * length

  dot_squared_bound(v, p, r)
  mul_monotonic(squared(v), length * length, r * r)
  root_keeps_order(ahead(v, p), r * length)
}

// With `direction` on one side of `side` and `p` on the other, p is no further in that direction
// than its shadow on `side` is.
proof fn shadow_bound(side: Vector, direction: Vector, p: Offset) {
  require (side.x * direction.y - side.y * direction.x) * leftward(side, p) <= 0
  claim ahead(direction, p) * squared(side)
    <= (direction.x * side.x + direction.y * side.y) * ahead(side, p)

  prove ahead(direction, p) * squared(side)
    == (direction.x * side.x + direction.y * side.y) * ahead(side, p)
      + (side.x * direction.y - side.y * direction.x) * leftward(side, p)
}

// The same in plain numbers. `micrometres` is at most a thousand times the side's length.
proof fn scaled_bound(reach: Int, square: Int, along: Int, shadow: Int, r: Int, micrometres: Int) {
  require square > 0, along > 0, shadow >= 0, r >= 0, micrometres > 0
  require reach * square <= along * shadow, shadow * shadow <= square * (r * r)
  require micrometres * micrometres <= square * 1_000_000
  claim reach * micrometres <= along * r * 1000

  mul_monotonic(shadow * shadow, square * (r * r), micrometres * micrometres)
  mul_monotonic(micrometres * micrometres, square * 1_000_000, square * (r * r))
  root_keeps_order(shadow * micrometres, square * r * 1000)
  mul_monotonic(reach * square, along * shadow, micrometres)
  mul_monotonic(shadow * micrometres, square * r * 1000, along)
  prove reach * micrometres * square <= along * r * 1000 * square
}

proof fn side_bound(
  side: Vector,
  direction: Vector,
  p: Offset,
  radius: Int,
  scale: Int,
  extent: Int,
  micrometres: Int,
) {
  require squared(side) > 0, radius >= 0, scale >= 1, ahead(side, p) >= 0
  require p.x * p.x + p.y * p.y <= (radius * scale) * (radius * scale)
  require (side.x * direction.y - side.y * direction.x) * leftward(side, p) <= 0
  require extent >= 0
  require if direction.x * side.x + direction.y * side.y > 0 {
    micrometres > 0
      and micrometres * micrometres <= squared(side) * 1_000_000
      and (direction.x * side.x + direction.y * side.y) * radius * 1000 <= extent * micrometres
  }

  claim ahead(direction, p) <= extent * scale

  along = direction.x * side.x + direction.y * side.y
  shadow_bound(side, direction, p)
  if along > 0 {
    dot_squared_bound(side, p, radius * scale)
    scaled_bound(
      ahead(direction, p),
      squared(side),
      along,
      ahead(side, p),
      radius * scale,
      micrometres,
    )
    mul_monotonic(along * radius * 1000, extent * micrometres, scale)
    prove ahead(direction, p) * micrometres <= extent * scale * micrometres
  } else {
    prove ahead(direction, p) * squared(side) <= 0
    prove ahead(direction, p) <= 0
  }
}
