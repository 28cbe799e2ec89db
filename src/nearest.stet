// Finds the point of a surface that's nearest to a point in space.

import ./geometry { Vec3, Weights }
import ./surface { Anchor, Surface }

// Returns none if no face is wanted.
internal fn among(surface: Surface, point: Vec3, is_wanted: pure fn([Vec3; 3]) -> Bool) -> Anchor? {
  claim match result {
    some(anchor) =>
      0 <= anchor.face < surface.faces.size and is_wanted(surface.first_copy_corners(anchor.face))
    none => every face in 0..surface.faces.size { not is_wanted(surface.first_copy_corners(face)) }
  }

  // Ties are settled at the end, since two faces that tie with a third may not tie with each other.
  var best: (Int, Candidate)? = none, rivals = List<Int>(), max_distance = 0.0
  for face in 0..surface.faces.size {
    // A face that's wanted is only passed over for another.
    invariant best is not none
      or every earlier in 0..face { not is_wanted(surface.first_copy_corners(earlier)) }
    invariant every rival in rivals {
      0 <= rival < face and is_wanted(surface.first_copy_corners(rival))
    }

    corners = surface.first_copy_corners(face)
    if best is not none and is_beyond(corners, point, max_distance) { continue }
    if not is_wanted(corners) { continue }

    found = on_triangle(corners, point)
    if best is some((_, leader)) and not found.beats(leader, point) {
      if not found.rivals(leader, point) { continue }
    } else {
      best = (face, found)
      max_distance = found.max_distance(point)
    }

    rivals.push(face)
  }

  (face, leader) = try best
  anchor = Anchor { face, weights: leader.weights }
  if leader.looks_at(surface.first_copy_corners(face), point) { return anchor }
  first_looking_at(surface, point, rivals, leader) else anchor
}

// The first of these faces that ties with the leader, and has `point` in front of it.
fn first_looking_at(surface: Surface, point: Vec3, rivals: [Int], leader: Candidate) -> Anchor? {
  proved require every face in rivals { 0 <= face < surface.faces.size }

  claim if result is some(anchor) { rivals.has(anchor.face) }

  max_distance = leader.max_distance(point)
  for face in rivals {
    corners = surface.first_copy_corners(face)
    if is_beyond(corners, point, max_distance) { continue }

    found = on_triangle(corners, point)
    if found.rivals(leader, point) and found.looks_at(corners, point) {
      return Anchor { face, weights: found.weights }
    }
  }

  none
}

// A point of a triangle. It's kept as a step from the first corner, so that its rounding goes by
// the triangle's extent, and not by how far off the origin or the target is.
data Candidate { weights: Weights, corner: Vec3, step: Vec3, extent: F64 }

fn Candidate.new(corners: [Vec3; 3], weights: Weights) -> Candidate {
  [a, b, c] = corners
  step = (b - a) * weights[1] + (c - a) * weights[2]
  Candidate { weights, corner: a, step, extent: geometry.extent_of(corners) }
}

fn Candidate.way_to(self, target: Vec3) -> Vec3 { target - @corner - @step }

const rounding = 8.0 * F64.epsilon()

// A triangle's point is only its nearest to within rounding, and depends on the order of its
// corners. So the two sides of a sheet can differ by that much each, besides the comparison's own.
const tie_slack = 3.0 * rounding

// Whether this is nearer to the target than the other is, by more than rounding.
fn Candidate.beats(self, other: Candidate, target: Vec3, slack: F64 = rounding) -> Bool {
  (mine, theirs) = (@way_to(target), other.way_to(target))
  apart = (@corner - other.corner) + (@step - other.step)

  // This is the difference of the squared distances. Subtracting them would lose it, if they're
  // large.
  gain = apart.dot(mine + theirs)
  gain > slack * (@extent + other.extent + apart.length()) * (mine.length() + theirs.length())
}

// Whether this one's triangle may be as near to the target as the leader's.
fn Candidate.rivals(self, leader: Candidate, target: Vec3) -> Bool {
  not leader.beats(self, target, tie_slack)
}

// The farthest that this may be from the target, given its rounding.
fn Candidate.max_distance(self, target: Vec3) -> F64 {
  distance = @way_to(target).length()
  distance + tie_slack * (distance + @extent)
}

// Whether the target is in front of the triangle that this is on, by more than rounding. That can
// both tilt the triangle and shift it.
fn Candidate.looks_at(self, corners: [Vec3; 3], target: Vec3) -> Bool {
  (normal, way) = (geometry.normal_of(corners), @way_to(target))
  tilt = geometry.normal_noise(corners) * way.length()
  shift = rounding * geometry.largest_coordinate(corners) * normal.length()
  normal.dot(way) > tilt + shift and geometry.has_area(corners)
}

// A quick test that all of a triangle is farther off than this, which goes by its bounding box.
fn is_beyond(corners: [Vec3; 3], target: Vec3, distance: F64) -> Bool {
  [a, b, c] = corners
  way_to_box = target.max(a.min(b).min(c)).min(a.max(b).max(c)) - target
  way_to_box.length_squared() > distance * distance
}

fn on_triangle(corners: [Vec3; 3], target: Vec3) -> Candidate {
  var best = on_edge(corners, 0, target)
  for from in 1..3 {
    other = on_edge(corners, from, target)
    if other.beats(best, target) { best = other }
  }

  // The edges compete with the inside, since rounding can tilt a sliver.
  inside = directly_under(corners, target) else return best
  if best.beats(inside, target) { best } else { inside }
}

fn on_edge(corners: [Vec3; 3], from: Int, target: Vec3) -> Candidate {
  require 0 <= from < 3

  to = (from + 1) % 3
  edge = corners[to] - corners[from]
  along = edge.dot(target - corners[from])
  fraction = if along <= 0.0 { 0.0 } else { min(along / edge.length_squared(), 1.0) }

  var weights = [0.0; 3]
  weights[from] = 1.0 - fraction
  weights[to] = fraction
  Candidate.new(corners, weights)
}

// It goes across the first edge and then along it, so that on a thin triangle the second weight
// makes up for rounding in the first.
fn directly_under(corners: [Vec3; 3], target: Vec3) -> Candidate? {
  [a, b, c] = corners
  (base, slant, offset) = (b - a, c - a, target - a)
  w = multiple_of(square_to(base, slant), square_to(base, offset))
  v = multiple_of(base, offset - slant * w)
  u = 1.0 - v - w

  // On a triangle with no area, they may be NaN.
  if u >= 0.0 and v >= 0.0 and w >= 0.0 { Candidate.new(corners, [u, v, w]) } else { none }
}

// The multiple of `axis` that comes nearest to `vector`.
fn multiple_of(axis: Vec3, vector: Vec3) -> F64 { vector.dot(axis) / axis.length_squared() }

// The part of `vector` that's square to `axis`.
fn square_to(axis: Vec3, vector: Vec3) -> Vec3 { vector - axis * multiple_of(axis, vector) }
