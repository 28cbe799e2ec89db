// Which vertices are welded within a distance, at every scale.

import random { Rng }
import stickers { Face, Surface, Vec3 }
import vectors { vec3 }
import ./model
import ./shapes { random_point }

fn one_face_each(count: Size) -> List<Face> { List.filled_by(count, at => [at, at, at]) }

// It makes no difference whether each point's face is just that point, or has two more corners.
pub fn first_copies(points: [Vec3], within: F64) -> List<Int> {
  n = points.size
  found = Surface.welded(points, one_face_each(n), within).faces.map(face => face[0])

  others = List.filled_by(2 * n, at => vec3(F64(2 * at), 9.0, F64(at % 2)))
  faces: List<Face> = List.filled_by(n, at => [at, n + 2 * at, n + 2 * at + 1])
  expect Surface.welded(points + others, faces, within).faces.map(face => face[0]) == found
  found
}

fn expect_as_in_model(points: [Vec3], within: F64) {
  expected = model.weld_within(points, one_face_each(points.size), within)
  expect first_copies(points, within) == expected.map(face => face[0])
}

// A coordinate of 0, or one that's from about the distance to far too large to add it to.
fn random_coordinate(within: F64, edit rng: Rng) -> F64 {
  size = [0.0, within.ldexp(rng.between(0, 60)), 1e49 * rng.float()][rng.below(3)]
  min(size, 1e49) * (if rng.chance(0.5) { 1.0 } else { -1.0 })
}

test "a cloud of any size, anywhere, is welded as the slow model welds it" (seed: u64) {
  var rng = random.new(seed)
  within = (1.0 + rng.float()).ldexp(rng.between(-1020, 158))
  center = Vec3.zero().map(_ => random_coordinate(within, edit rng))
  spread = 8.0 * within * rng.float()
  expect_as_in_model(List.filled_by(200, _ => center + random_point(edit rng) * spread), within)
}

// Its gaps are exact, so many of them tie with the distance.
test "a lattice is welded the same way at every scale, down to the smallest float" (seed: u64) {
  var rng = random.new(seed)
  within = rng.between(1, 15)
  spots = List.filled_by(200, _ => (random_point(edit rng) * F64(within + 2)).map(F64.round))

  var expected = List<Int>()
  for vertex, spot in spots {
    near = expected.filter(first => (spots[first] - spot).length_squared() <= F64(within * within))
    expected.push(near.min() else vertex)
  }

  for power in [-1074, -1030, -540, -335, 0, 100, rng.between(-1074, 100)] {
    shift = (random_point(edit rng) * 2.0.powi(rng.between(0, 52))).map(F64.round)
    points = spots.map(spot => (spot + shift).map(coordinate => coordinate.ldexp(power)))
    expect first_copies(points, F64(within).ldexp(power)) == expected
  }
}

test "a gap that's too small to square is still measured" {
  within = each(1e-160, 1e-200, 1e-300, 1e-320)
  points = [Vec3.zero(), vec3(0.8, 0.8, 0.0) * within, vec3(0.0, -0.7, 0.7) * within]
  expect first_copies(points, within) == [0, 1, 0]
}

test "a gap of just the distance is welded, and the next float up isn't" {
  within = each(5e-324, 1e-300, 0.1, 1e49)
  way = each(vec3(1.0, 0.0, 0.0), vec3(0.0, -1.0, 0.0), vec3(0.0, 0.0, 1.0))
  expect first_copies([Vec3.zero(), way * within], within) == [0, 0]
  expect first_copies([Vec3.zero(), way * within.nextafter(1e50)], within) == [0, 1]
}

test "the largest distance reaches across half of the largest mesh" {
  expect first_copies([-1e50, 0.0, 1e50, 1e49].map(x => vec3(x, 1e50, -1e50)), 1e50) == [0, 0, 2, 2]
}

expect first_copies([], 1.0) == []
expect first_copies([Vec3.zero(), -Vec3.zero()], 5e-324) == [0, 0]

test "a vertex that no face uses isn't a first copy" {
  points = [0.0, 0.0008, 0.0016].map(x => vec3(x, 0.0, 0.0))
  expect Surface.welded(points, [[1, 2, 2]], within: 0.001).faces == [[1, 1, 1]]
}
