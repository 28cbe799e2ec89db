// The line that a label is wrapped round, and where things are in relation to it.

import math { tau }
import vectors { Vec2, vec2, vec3 }
import ./angles { Angles, short_way }
import ./geometry { Vec3, Weights }
import ./problem { Problem }
import ./unit { unit }

pub data Axis {
  point: Vec3,      // Any point on it.
  direction: Vec3,  // Toward the top of the picture. Any length will do.
}

// An axis that has been checked. Its three directions are 1 long and square to each other.
internal type Spindle { point: Vec3, up: Vec3, front: Vec3, right: Vec3 }

internal fn Spindle.new(axis: Axis) -> Spindle fails Problem {
  if not geometry.is_in_range(axis.point) { fail :bad_point }
  up = unit(axis.direction) else fail :bad_direction
  front = up.unit_perpendicular() else fail :bad_direction
  Spindle { point: axis.point, up, front, right: up.cross(front) }
}

// A position's angle round the axis as x, its height as y and its distance as z. The angle is in
// turns, and grows toward the right as seen from outside. Only differences in it and in the height
// mean anything.
internal fn Spindle.measure(self, position: Vec3) -> Vec3 {
  offset = @offset(position)

  // Adding 0 turns -0 into 0, or else one point could have two angles that round differently.
  vec3((offset.y + 0.0).atan2(offset.x) / tau, position.dot(@up), offset.length())
}

internal fn Spindle.measures(self, corners: [Vec3; 3]) -> [Vec3; 3] {
  [@measure(corners[0]), @measure(corners[1]), @measure(corners[2])]
}

// The same for a point of a face, across which they run evenly.
internal fn Spindle.measure_at(self, corners: [Vec3; 3], weights: Weights) -> Vec3 {
  var measures = @measures(corners)
  from = measures[geometry.heavy_corner(weights)].x
  for edit measure in measures { measure.x = from + short_way(measure.x - from) }
  geometry.point_at(measures, weights)
}

// The way that runs square out from the axis through the average of a face's corners.
internal fn Spindle.outward(self, corners: [Vec3; 3]) -> Vec3 {
  sum = @offset(corners[0]) + @offset(corners[1]) + @offset(corners[2])
  (@front * sum.x + @right * sum.y).normalize_or_zero()
}

// Whether the axis passes through a face, or within rounding of it.
internal fn Spindle.touches(self, corners: [Vec3; 3]) -> Bool {
  [a, b, c] = @measures(corners)
  @touches_at(corners, [a.x, b.x, c.x])
}

// The same, given the corners' angles. They may be measured from anywhere, and either way round.
internal fn Spindle.touches_at(self, corners: [Vec3; 3], turns: Angles) -> Bool {
  (a, b, c) = (@offset(corners[0]), @offset(corners[1]), @offset(corners[2]))
  to_outline = min(distance_to_edge(a, b), min(distance_to_edge(b, c), distance_to_edge(c, a)))
  to_outline <= @noise(corners) or angles.encircle(turns)
}

// How much of a corner's distance from the axis may be due to rounding.
internal fn Spindle.noise(self, corners: [Vec3; 3]) -> F64 {
  64.0 * F64.epsilon() * max(geometry.largest_coordinate(corners), @largest_coordinate())
}

// A coordinate that the axis runs straight along is left out, since no measure depends on it.
internal fn Spindle.largest_coordinate(self) -> F64 {
  max((@point * @front).max_abs_component(), (@point * @right).max_abs_component())
}

// Where a position is, as seen from along the axis.
fn Spindle.offset(self, position: Vec3) -> Vec2<F64> {
  vec2((position - @point).dot(@front), (position - @point).dot(@right))
}

// How far the origin is from an edge.
fn distance_to_edge(from: Vec2<F64>, to: Vec2<F64>) -> F64 {
  along = to - from
  if from.dot(along) >= 0.0 { return from.length() }
  if to.dot(along) <= 0.0 { return to.length() }
  from.cross(along).abs() / along.length()
}
