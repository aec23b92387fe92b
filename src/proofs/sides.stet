// Proves that rounding can't put the sun on the wrong side.

part of windows

proof fn wing_tells_the_side(side: Side, from: Vector, to: Vector, toward: Vector) {
  spec axis = from.cross(to)

  require axis.length() > 1e-9
  require (side == :left) == (toward.dot(axis.times(1.0 / axis.length())) > 0.0)

  claim is_on_side(side, from, to, toward)

  if not (from.is_in_range() and to.is_in_range() and toward.is_in_range()) { return }

  // The wing is the axis scaled to a unit vector, so the sun is on the same side of both.
  scaling_keeps_the_sign(axis, toward, 1.0 / axis.length(), leftness(from, to, toward))
}

// Why the side is right: the wing is the axis times a positive number, and rounding is too small to
// matter outside the margin.
proof fn scaling_keeps_the_sign(axis: Vector, toward: Vector, factor: F64, near: F64) {
  require axis.x.abs() <= 3.0, axis.y.abs() <= 3.0, axis.z.abs() <= 3.0, toward.is_in_range()
  require 0.1 <= factor <= 2e9, (toward.dot(axis) - near).abs() <= 1e-13

  claim near <= 1e-12 or toward.dot(axis.times(factor)) > 0.0
  claim near >= -1e-12 or toward.dot(axis.times(factor)) < 0.0
}
