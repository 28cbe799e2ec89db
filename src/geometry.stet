// Points and triangles.
//
// Here and in the other modules, `name_spec` is the rule that claims go by, and `name` is the code
// that's proved to follow it. They're written separately, so that one slip can't change both.

import vectors

pub type Vec3 = vectors.Vec3<F64>

// The indexes of a triangle's vertices, which run counterclockwise as seen from its front.
pub type Face = [Int; 3]

// Whether a mesh with this many vertices has all of a face's.
internal spec fn is_among(face: Face, vertex_count: Int) -> Bool {
  every k in 0..3 { 0 <= face[k] < vertex_count }
}

internal spec fn has_vertex(face: Face, vertex: Int) -> Bool {
  face[0] == vertex or face[1] == vertex or face[2] == vertex
}

internal spec fn is_used(faces: [Face], vertex: Int) -> Bool {
  opaque
  any face in faces { has_vertex(face, vertex) }
}

internal spec fn are_distinct_spec(face: Face) -> Bool {
  face[0] != face[1] and face[1] != face[2] and face[2] != face[0]
}

internal fn are_distinct(face: Face) -> Bool {
  claim result == are_distinct_spec(face)

  [a, b, c] = face
  not (a == b or b == c or c == a)
}

// Finding an area takes a length to the fourth power, which has to fit in an F64.
internal const min_length = 1e-50
internal const max_length = 1e50

internal fn is_size(length: F64) -> Bool { min_length <= length <= max_length }

internal fn is_in_range(point: Vec3) -> Bool {
  point.x.abs() <= max_length and point.y.abs() <= max_length and point.z.abs() <= max_length
}

internal spec fn are_in_range(positions: [Vec3]) -> Bool {
  every p in positions {
    p.x.abs() <= 1e50 and p.y.abs() <= 1e50 and p.z.abs() <= 1e50
  }
}

// How much each of a face's three vertices counts toward a point (its barycentric coordinates).
pub type Weights = [F64; 3]

internal spec fn is_within_face(weights: Weights) -> Bool {
  [u, v, w] = weights
  u >= 0.0 and v >= 0.0 and w >= 0.0 and (u + v + w - 1.0).abs() <= 1e-13
}

// What weights on a face mean. Claims use this, so that they don't share a slip in `blend`.
internal spec fn point_on(face: Face, weights: Weights, positions: [Vec3]) -> Vec3 {
  [u, v, w] = weights
  positions[face[0]] * u + positions[face[1]] * v + positions[face[2]] * w
}

// Whether a point of the face `mine` is on an edge or a vertex that `theirs` has too.
internal spec fn is_common(weights: Weights, mine: Face, theirs: Face) -> Bool {
  (weights[0] == 0.0 or weights[1] == 0.0 or weights[2] == 0.0)
    and every k in 0..3 { weights[k] == 0.0 or has_vertex(theirs, mine[k]) }
}

// The weights on the face `to` that give each of its vertices what it had on the face `from`.
internal spec fn carried_over(weights: Weights, from: Face, to: Face) -> Weights {
  [
    weight_of(to[0], from, weights),
    weight_of(to[1], from, weights),
    weight_of(to[2], from, weights),
  ]
}

spec fn weight_of(vertex: Int, face: Face, weights: Weights) -> F64 {
  if face[0] == vertex { return weights[0] }
  if face[1] == vertex { return weights[1] }
  if face[2] == vertex { weights[2] } else { 0.0 }
}

internal fn corners_of(face: Face, positions: [Vec3]) -> [Vec3; 3] {
  proved require is_among(face, positions.size)

  [positions[face[0]], positions[face[1]], positions[face[2]]]
}

internal fn blend(corners: [Vec3; 3], weights: Weights) -> Vec3 {
  corners[0] * weights[0] + corners[1] * weights[1] + corners[2] * weights[2]
}

// Like `blend`, for a caller's weights. Measuring from a corner keeps an error in those from
// growing with the distance to the origin.
internal fn point_at(corners: [Vec3; 3], weights: Weights) -> Vec3 {
  [a, b, c] = corners
  a + (b - a) * weights[1] + (c - a) * weights[2]
}

// Three weights add up to about 1, so one of them is over this. It's a little under a third, to
// allow for their error.
internal const heavy_weight = 0.3

// A corner that has a good part of the weight, and so one that no rounding takes it all from.
internal fn heavy_corner(weights: Weights) -> Int {
  if weights[1] > heavy_weight { 1 } else if weights[2] > heavy_weight { 2 } else { 0 }
}

// Points out of the triangle's front, and is as long as twice its area.
internal fn normal_of(corners: [Vec3; 3]) -> Vec3 {
  (corners[1] - corners[0]).cross(corners[2] - corners[0])
}

internal fn area_of(corners: [Vec3; 3]) -> F64 { normal_of(corners).length() / 2.0 }

// Whether a triangle's area is more than rounding.
internal spec fn has_area_spec(corners: [Vec3; 3]) -> Bool {
  [a, b, c] = corners
  extent = max((b - a).max_abs_component(), (c - a).max_abs_component())
  noise = max(32.0 * F64.epsilon() * extent * largest_coordinate(corners), 1e-150)
  not (b - a).cross(c - a).max_abs_component() <= noise
}

internal fn has_area(corners: [Vec3; 3]) -> Bool {
  claim result == has_area_spec(corners)

  not normal_of(corners).max_abs_component() <= normal_noise(corners)
}

// Whether a triangle's height over its longest edge is so small that rounding its corners to F32
// could decide which way it's turned.
internal spec fn is_sliver_spec(corners: [Vec3; 3]) -> Bool {
  [a, b, c] = corners
  longest = max((b - a).length(), max((c - b).length(), (a - c).length()))
  width = (b - a).cross(c - a).length() / longest
  width <= 1e-6 * largest_coordinate(corners) and width <= 1e-3 * longest
}

internal fn is_sliver(corners: [Vec3; 3]) -> Bool {
  claim result == is_sliver_spec(corners)

  longest = longest_edge(corners)
  max_sliver_width = min(1e-6 * largest_coordinate(corners), 1e-3 * longest)
  normal_of(corners).length() / longest <= max_sliver_width
}

// Whether a triangle's height over its longest edge is at most a tenth of that edge.
internal fn is_thin(corners: [Vec3; 3]) -> Bool {
  claim if is_sliver_spec(corners) { result }

  longest = longest_edge(corners)
  prove not longest < 0.0
  prove not 1e-3 * longest > 0.1 * longest
  normal_of(corners).length() / longest <= 0.1 * longest
}

fn longest_edge(corners: [Vec3; 3]) -> F64 {
  [a, b, c] = corners
  max((b - a).length(), max((c - b).length(), (a - c).length()))
}

// A normal much shorter than this has a square that rounds to 0.
const min_normal = 1e-150

// How much of a triangle's normal may be due to rounding, in its positions or in `normal_of`.
internal fn normal_noise(corners: [Vec3; 3]) -> F64 {
  max(32.0 * F64.epsilon() * extent_of(corners) * largest_coordinate(corners), min_normal)
}

// How far a triangle reaches from its first corner, along any axis.
internal fn extent_of(corners: [Vec3; 3]) -> F64 {
  [a, b, c] = corners
  max((b - a).max_abs_component(), (c - a).max_abs_component())
}

internal fn largest_coordinate(corners: [Vec3; 3]) -> F64 {
  [a, b, c] = corners
  max(a.max_abs_component(), max(b.max_abs_component(), c.max_abs_component()))
}
