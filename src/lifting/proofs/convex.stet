part of convex

spec fn squared(v: Vector) -> Int { v.x * v.x + v.y * v.y }

internal proof fn root_keeps_order(a: Int, b: Int) {
  require b >= 0, a * a <= b * b
  claim a <= b
}

// Cauchy and Schwarz.
proof fn dot_squared_bound(v: Vector, p: Offset, r: Int) {
  require p.x * p.x + p.y * p.y <= r * r
  claim ahead(v, p) * ahead(v, p) <= squared(v) * (r * r)

  prove ahead(v, p) * ahead(v, p) + leftward(v, p) * leftward(v, p)
    == squared(v) * (p.x * p.x + p.y * p.y)

  mul_monotonic(p.x * p.x + p.y * p.y, r * r, squared(v))
}

proof fn circle_bound(v: Vector, length: Int, p: Offset, r: Int) {
  require r >= 0, length >= 0, p.x * p.x + p.y * p.y <= r * r, squared(v) <= length * length
  claim ahead(v, p) <= r * length

  dot_squared_bound(v, p, r)
  mul_monotonic(squared(v), length * length, r * r)
  root_keeps_order(ahead(v, p), r * length)
}

// With `direction` on one side of `side` and `p` on the other, p is no further in that direction
// than its shadow on `side` is.
proof fn shadow_bound(side: Vector, direction: Vector, p: Offset) {
  require (side.x * direction.y - side.y * direction.x) * leftward(side, p) <= 0
  claim ahead(direction, p) * squared(side)
    <= (direction.x * side.x + direction.y * side.y) * ahead(side, p)

  prove ahead(direction, p) * squared(side)
    == (direction.x * side.x + direction.y * side.y) * ahead(side, p)
      + (side.x * direction.y - side.y * direction.x) * leftward(side, p)
}

// The same in plain numbers. `length` is at most `parts` times the side's length.
proof fn scaled_bound(
  reach: Int,
  square: Int,
  along: Int,
  shadow: Int,
  r: Int,
  length: Int,
  parts: Int,
) {
  require square > 0, along > 0, shadow >= 0, r >= 0, length > 0, parts > 0
  require reach * square <= along * shadow, shadow * shadow <= square * (r * r)
  require length * length <= square * (parts * parts)
  claim reach * length <= along * r * parts

  mul_monotonic(shadow * shadow, square * (r * r), length * length)
  mul_monotonic(length * length, square * (parts * parts), square * (r * r))
  root_keeps_order(shadow * length, square * r * parts)
  mul_monotonic(reach * square, along * shadow, length)
  mul_monotonic(shadow * length, square * r * parts, along)
  prove reach * length * square <= along * r * parts * square
}

proof fn side_bound(
  side: Vector,
  direction: Vector,
  p: Offset,
  radius: Int,
  scale: Int,
  extent: Int,
  length: Int,
  parts: Int,
) {
  require squared(side) > 0, radius >= 0, scale >= 1, ahead(side, p) >= 0
  require p.x * p.x + p.y * p.y <= (radius * scale) * (radius * scale)
  require (side.x * direction.y - side.y * direction.x) * leftward(side, p) <= 0
  require extent >= 0, parts > 0
  require if direction.x * side.x + direction.y * side.y > 0 {
    length > 0
      and length * length <= squared(side) * (parts * parts)
      and (direction.x * side.x + direction.y * side.y) * radius * parts <= extent * length
  }

  claim ahead(direction, p) <= extent * scale

  along = direction.x * side.x + direction.y * side.y
  shadow_bound(side, direction, p)
  if along > 0 {
    dot_squared_bound(side, p, radius * scale)
    scaled_bound(
      ahead(direction, p),
      squared(side),
      along,
      ahead(side, p),
      radius * scale,
      length,
      parts,
    )
    mul_monotonic(along * radius * parts, extent * length, scale)
    prove ahead(direction, p) * length <= extent * scale * length
  } else {
    prove ahead(direction, p) * squared(side) <= 0
    prove ahead(direction, p) <= 0
  }
}
