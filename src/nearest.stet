// Finds the point of a triangle that's nearest to a point in space.

import ./geometry { Vec3, Weights }

internal data Nearest { weights: Weights, distance_squared: F64 }

internal fn on_triangle(corners: [Vec3; 3], point: Vec3) -> Nearest {
  var best = on_side(corners, 0, point)
  for from in 1..3 {
    other = on_side(corners, from, point)
    if other.distance_squared < best.distance_squared { best = other }
  }

  // The sides compete with the inside, since rounding can spoil a sliver's normal.
  inside = directly_under(corners, point) else return best
  if inside.distance_squared <= best.distance_squared { inside } else { best }
}

// The squared distance to the triangle's bounding box, which is quick to find.
internal fn lower_bound(corners: [Vec3; 3], point: Vec3) -> F64 {
  [a, b, c] = corners
  (point.max(a.min(b).min(c)).min(a.max(b).max(c)) - point).length_squared()
}

fn on_side(corners: [Vec3; 3], from: Int, point: Vec3) -> Nearest {
  require 0 <= from < 3

  to = (from + 1) % 3
  side = corners[to] - corners[from]
  along = side.dot(point - corners[from])
  fraction = if along <= 0.0 { 0.0 } else { min(along / side.length_squared(), 1.0) }

  var weights = [0.0; 3]
  weights[from] = 1.0 - fraction
  weights[to] = fraction
  measure(corners, weights, point)
}

fn directly_under(corners: [Vec3; 3], point: Vec3) -> Nearest? {
  [a, b, c] = corners
  normal = geometry.normal_of(corners)
  u = normal.dot((c - b).cross(point - b))
  v = normal.dot((a - c).cross(point - c))
  w = normal.dot((b - a).cross(point - a))
  total = u + v + w
  if u < 0.0 or v < 0.0 or w < 0.0 or total == 0.0 { return none }
  measure(corners, [u / total, v / total, w / total], point)
}

fn measure(corners: [Vec3; 3], weights: Weights, point: Vec3) -> Nearest {
  Nearest { weights, distance_squared: (geometry.blend(corners, weights) - point).length_squared() }
}
