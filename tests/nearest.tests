// Finding a start with `nearest`, and cutting from there, as README.md's example does.

import random { Rng }
import stickers { Face, Surface, Vec3 }
import vectors { vec3 }
import ./model
import ./shapes { floor, from_above, random_point, sheet, valley }

test "a start isn't put on the degenerate faces that join two triangle strips" {
  plain = valley()
  stitches: List<Face> = [[14, 14, 10], [14, 10, 10]]
  stitched = Surface.new(plain.positions, plain.faces + stitches)
  start = stitched.nearest(vec3(2.1, 2.2, 1.0))
  projector = from_above(stitched.position(start), 1.0, 1.0)
  expect stickers.cut(stitched, start, projector) == stickers.cut(plain, start, projector)
}

test "a start on a peak isn't put on a face that has collapsed to that vertex" {
  peak = vec3(0.0, 0.0, 1.0)
  surface = Surface.new(
    [peak, vec3(1.0, 0.0, 0.0), vec3(-1.0, 1.0, 0.0), vec3(-1.0, -1.0, 0.0)],
    [[0, 0, 0], [0, 1, 2], [0, 2, 3], [0, 3, 1]],
  )

  patch = stickers.cut(surface, surface.nearest(peak * 5), from_above(peak, 4.0, 4.0))
  expect patch.triangles.map(triangle => triangle.face).sorted() == [1, 2, 3]
}

test "the nearest point of a floor is straight down, even from far above" {
  surface = floor(8)
  start = surface.nearest(vec3(4.25, 4.5, each(1e8, 1e10, 1e12)))
  expect surface.position(start) == vec3(4.25, 4.5, 0.0)
}

test "a point on a long, thin face is its own nearest point" {
  (along, across) = (vec3(0.36, 0.48, 0.8), vec3(0.8, -0.6, 0.0))
  surface = sheet(1, (x, y) => along * (1e9 * (x - 0.3)) + across * y)
  point = along * 0.1 + across * 0.7
  expect (surface.position(surface.nearest(point)) - point).length() < 1e-6
}

// These are square to one another, and to no axis. They're whole, so that the scenes are exact.
const east = vec3(1.0, 2.0, 2.0)
const north = vec3(2.0, 1.0, -2.0)
const skyward = vec3(-2.0, 2.0, -1.0)

// A flat sheet, a point on it, and a point that's straight above that.
data Sighting { surface: Surface, foot: Vec3, point: Vec3 }

// Its cells are up to 2^`thinness` times as long as they're wide, and the point is up to 2^`height`
// widths above them.
fn sighting(edit rng: Rng, thinness: Int, height: Int) -> Sighting {
  origin = vec3(1.0, -1.0, 1.0) * power_of_two(edit rng, 40)
  length = east * power_of_two(edit rng, thinness)
  foot = origin + (length * F64(rng.between(0, 48)) + north * F64(rng.between(0, 48))) / 16
  point = foot + skyward * (power_of_two(edit rng, height) * F64(rng.between(-1, 1)))
  Sighting { surface: sheet(3, (x, y) => origin + length * x + north * y), foot, point }
}

fn power_of_two(edit rng: Rng, max_exponent: Int) -> F64 { 2.0.powi(rng.between(0, max_exponent)) }

test "the nearest point is the foot of the perpendicular, at any scale" (seed: u64) {
  var rng = random.new(seed)
  Sighting { surface, foot, point } = sighting(edit rng, 40, 44)
  error = (surface.position(surface.nearest(point)) - foot).length()

  // Rounding a face's corners is enough to tilt it, and so to move a point that's far above it.
  size = (surface.positions[15] - surface.positions[0]).length()
  tilt = 1e-7 * (size * (point - foot).length()).sqrt()
  expect error <= 1e-14 * (size + foot.length() + point.length()) + tilt
}

test "later faces on the same ground only win by looking at a point that's below it" (seed: u64) {
  var rng = random.new(seed)
  Sighting { surface, foot, point } = sighting(edit rng, 12, 12)
  more = List.filled_by(40, _ => [rng.below(16), rng.below(16), rng.below(16)])
  covered = Surface.new(surface.positions, surface.faces + more)
  found = covered.nearest(point)
  [a, b, c] = model.corners(covered.faces[found.face], covered.positions)
  if (point - foot).dot(skyward) < 0.0 and (b - a).cross(c - a).dot(skyward) < 0.0 {
    farther = (covered.position(found) - point).length() - (foot - point).length()
    size = (surface.positions[15] - surface.positions[0]).length()
    expect farther <= 1e-14 * (size + foot.length() + point.length())
  } else {
    expect found == surface.nearest(point)
  }
}

test "in a tangle, it picks the first of the nearest faces that looks at the point" (seed: u64) {
  var rng = random.new(seed)
  points = List.filled_by(8, _ => (random_point(edit rng) * vec3(3.0, 3.0, 1.0)).map(F64.round))
  faces = List.filled_by(rng.between(1, 24), _ => [rng.below(7), rng.below(7), rng.below(7)])
  surface = Surface.new(points, faces)
  expected = model.nearest_face(surface, points[7]) else return
  expect surface.nearest(points[7]).face == expected
}
