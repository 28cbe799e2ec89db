// A slow model of how much of each face a patch should cover. It's written from the spec, and calls
// none of the package's code. It doesn't clip, but tries each point where two limits meet.

import stickers { Anchor, Face, Fade, Projector, Surface, Vec3 }
import vectors { Vec2, vec2, vec3 }

// Where a point is in the box, from 0 to 1 rightward, downward and inward.
pub fn in_box(projector: Projector, point: Vec3) -> Vec3 {
  back = -projector.direction.normalize_or_zero()
  up = (projector.up - back * projector.up.dot(back)).normalize_or_zero()
  offset = point - projector.center
  along = vec3(offset.dot(up.cross(back)), -offset.dot(up), -offset.dot(back))
  along / vec3(projector.width, projector.height, projector.depth) + 0.5
}

// Six numbers, none of which is negative for a place in the box.
fn margins(p: Vec3) -> [F64; 6] { [p.x, p.y, p.z, 1.0 - p.x, 1.0 - p.y, 1.0 - p.z] }

pub fn corners(face: Face, positions: [Vec3]) -> [Vec3; 3] {
  [positions[face[0]], positions[face[1]], positions[face[2]]]
}

fn used_vertices(faces: [Face]) -> List<Int> {
  Set.of(faces.flat_map(face => copy face[..])).keys().sorted()
}

// The faces that a mesh would have if each named the first vertex in use at each of its positions.
pub fn weld(positions: [Vec3], faces: [Face]) -> List<Face> {
  used = used_vertices(faces)
  first = List.filled_by(positions.size, vertex => {
    used.first_where(other => positions[other] == positions[vertex]) else vertex
  })

  faces.map(([a, b, c]) => [first[a], first[b], first[c]])
}

// The same, where each vertex in use is a copy of the lowest-numbered earlier one that's at most
// `within` away, and isn't itself a copy.
pub fn weld_within(positions: [Vec3], faces: [Face], within: F64) -> List<Face> {
  var first = List.filled_by(positions.size, vertex => vertex), originals = List<Int>()
  for vertex in used_vertices(faces) {
    found = originals.first_where(earlier => gap(positions[earlier], positions[vertex]) <= within)
    first[vertex] = found else vertex
    if first[vertex] == vertex { originals.push(vertex) }
  }

  faces.map(([a, b, c]) => [first[a], first[b], first[c]])
}

// The triangles that say how a surface's faces are shaped and turned. They're those that the caller
// gave, but one that has two corners welded together has no area.
pub fn as_given(surface: Surface, given: [Face]) -> List<[Vec3; 3]> {
  List.filled_by(given.size, face => {
    welded = surface.faces[face]
    corners(if Set.of(welded).size == 3 { given[face] } else { welded }, surface.positions)
  })
}

// How far apart two points are, however near.
pub fn gap(one: Vec3, other: Vec3) -> F64 {
  offset = one - other
  offset.x.hypot(offset.y).hypot(offset.z)
}

// Returns none for a face with no area.
pub fn opacity(projector: Projector, triangle: [Vec3; 3]) -> F64? {
  opacity_from(-projector.direction, projector.fade, triangle)
}

// The same, where `back` is the way that the picture comes from. If there's none, no face looks
// toward it.
pub fn opacity_from(back: Vec3, fade: Fade, triangle: [Vec3; 3]) -> F64? {
  [a, b, c] = triangle
  normal = (b - a).cross(c - a)
  if normal.length() <= 1e-9 * (b - a).length() * (c - a).length() { return none }
  if back == Vec3.zero() { return 0.0 }
  degrees = normal.cross(back).length().atan2(normal.dot(back)).to_degrees()

  // A face that's at the end of the fade but for rounding is left out, even by a hard cutoff.
  if degrees >= fade.end_degrees * (1.0 - 1e-9) { return 0.0 }
  if degrees <= fade.start_degrees { return 1.0 }
  (fade.end_degrees - degrees) / (fade.end_degrees - fade.start_degrees)
}

// A triangle's longest edge, and its height over that.
fn length_and_width(triangle: [Vec3; 3]) -> (F64, F64) {
  [a, b, c] = triangle
  (from, to, tip) = [(a, b, c), (b, c, a), (c, a, b)].sorted_by(((p, q, _)) => (q - p).length())[2]
  ((to - from).length(), (tip - from).cross((to - from).normalize_or_zero()).length())
}

fn is_sliver(triangle: [Vec3; 3]) -> Bool {
  (length, width) = length_and_width(triangle)
  width <= 1e-3 * length and triangle.any(p => width <= 1e-6 * p.max_abs_component())
}

pub fn is_thin(triangle: [Vec3; 3]) -> Bool {
  (length, width) = length_and_width(triangle)
  width <= length / 10.0
}

// The fraction of a triangle that's in the box.
fn fraction_in_box(places: [Vec3; 3]) -> F64 {
  // The point a + s (b - a) + t (c - a) is within a limit if limit . (s, t, 1) isn't negative.
  var limits: List<Vec3> = [vec3(1.0, 0.0, 0.0), vec3(0.0, 1.0, 0.0), vec3(-1.0, -1.0, 1.0)]
  at = places.map(margins)
  for i in 0..6 {
    limits.push(vec3(at[1][i] - at[0][i], at[2][i] - at[0][i], at[0][i]))
  }

  var points = List<Vec2<F64>>()
  for i, first in limits {
    for second in limits[..i] {
      meeting = first.cross(second)
      if meeting.z.abs() < 1e-12 { continue }
      point = meeting / meeting.z
      if limits.all(limit => limit.dot(point) >= -1e-11) { points.push(point.xy()) }
    }
  }

  2.0 * convex_area(points)
}

fn convex_area(points: [Vec2<F64>]) -> F64 {
  var middle = vec2(0.0, 0.0), area = 0.0
  for point in points { middle += point / F64(points.size) }
  around = points.map(point => point - middle).sorted_by(point => point.y.atan2(point.x))
  for i, point in around { area += point.cross(around[(i + 1) % around.size]) / 2.0 }

  // A polygon may be tiny, but one that's only as thick as rounding is a line or a point.
  if around.any(point => area < 1e-11 * point.length()) { 0.0 } else { area }
}

fn has_length_in_box(from: Vec3, to: Vec3) -> Bool {
  var first = 0.0, last = 1.0
  for i in 0..6 {
    (here, there) = (margins(from)[i], margins(to)[i])
    if here < -1e-11 and there < -1e-11 { return false }
    if here < -1e-11 { first = max(first, here / (here - there)) }
    if there < -1e-11 { last = min(last, here / (here - there)) }
  }

  from != to and last - first > 1e-10
}

fn sides_of(face: Face) -> [(Int, Int); 3] {
  [(face[0], face[1]), (face[1], face[2]), (face[2], face[0])]
}

// The two have to run along their edge in opposite directions, unless `is_either_way`.
fn are_joined(places: [Vec3], one: Face, other: Face, is_either_way: Bool) -> Bool {
  sides_of(one).any(((a, b)) => {
    (sides_of(other).has((b, a)) or (is_either_way and sides_of(other).has((a, b))))
      and has_length_in_box(places[a], places[b])
  })
}

// The faces that can be reached from an anchor's own, across edges that the anchor is on.
pub fn starting_faces(faces: [Face], start: Anchor) -> List<Int> {
  under = [0, 1, 2].filter(k => start.weights[k] > 0.0).map(k => faces[start.face][k])
  var found = List<Int>(), waiting: List<Int> = [start.face]
  while waiting.pop() is some(face) {
    if found.has(face) { continue }
    found.push(face)
    for edge in edges(faces[face]).filter(edge => edge.size == 2 and edge.has_all(Set.of(under))) {
      for other, vertices in faces {
        if edges(vertices).has(edge) { waiting.push(other) }
      }
    }
  }

  found
}

fn edges(face: Face) -> List<Set<Int>> { [0, 1, 2].map(k => Set.of([face[k], face[(k + 1) % 3]])) }

// The fraction of each face that a patch covers.
pub fn coverage(surface: Surface, given: [Face], start: Anchor, projector: Projector) -> List<F64> {
  places = surface.positions.map(position => in_box(projector, position))
  triangles = as_given(surface, given)
  opacities = triangles.map(triangle => opacity(projector, triangle))
  coverage_from(surface, starting_faces(surface.faces, start), places, triangles, opacities)
}

// The same, given the starting faces, each vertex's place in the box, and each face's shape and
// opacity.
pub fn coverage_from(
  surface: Surface,
  first: [Int],
  places: [Vec3],
  triangles: [[Vec3; 3]],
  opacities: [F64?],
) -> List<F64> {
  fractions = surface.faces.map(face => fraction_in_box(corners(face, places)))
  is_sliver_or_degenerate = List.filled_by(triangles.size, face => {
    opacities[face] is none or is_sliver(triangles[face])
  })

  var covered = List.filled(triangles.size, 0.0), seen = Set<Int>(), waiting = copy first
  while waiting.pop() is some(face) {
    is_turned_away = opacities[face] is some(value) and value < 1e-9
    if is_turned_away and not is_sliver(triangles[face]) { continue }
    if not seen.add(face) or fractions[face] == 0.0 { continue }
    if opacities[face] is not none and not is_turned_away { covered[face] = fractions[face] }
    for other, vertices in surface.faces {
      is_either_way = is_sliver_or_degenerate[face] or is_sliver_or_degenerate[other]
      if are_joined(places, surface.faces[face], vertices, is_either_way) { waiting.push(other) }
    }
  }

  covered
}

fn distance_to(triangle: [Vec3; 3], point: Vec3) -> F64 {
  [a, b, c] = triangle
  normal = (b - a).cross(c - a).normalize() else return F64.infinity()
  sides = [(a, b), (b, c), (c, a)].map(((from, to)) => (to - from, point - from))
  if sides.all(((side, offset)) => side.cross(offset).dot(normal) >= 0.0) {
    return normal.dot(point - a).abs()
  }

  distances = sides.map(((side, offset)) => {
    (offset - side * (offset.dot(side) / side.length_squared()).clamp(0.0, 1.0)).length()
  })

  min(distances[0], min(distances[1], distances[2]))
}

// The face that's picked for a point, where all coordinates are small whole numbers. Returns none
// if no face has area.
pub fn nearest_face(surface: Surface, point: Vec3) -> Int? {
  triangles = surface.faces.map(face => corners(face, surface.positions))
  distances = triangles.map(triangle => distance_to(triangle, point))
  tied = List
    .filled_by(triangles.size, face => face)
    .filter(face => { distances.all(other => distances[face] < other + 1e-11) })

  for face in tied {
    [a, b, c] = triangles[face]
    if (b - a).cross(c - a).dot(point - a) > 0.0 { return face }
  }

  try tied.first()
}
