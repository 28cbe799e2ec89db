// Which vertices are welded. Stickers across the seams that this closes are in seams.tests.

import random { Rng }
import stickers { Anchor, Face, Projector, Surface, Vec3 }
import vectors { vec3 }
import ./checks { expect_shown }
import ./model
import ./shapes {
  cut_at_center, from_above, open_can_faces, open_can_positions, random_point, welded_can,
}

fn one_face_each(count: Size) -> List<Face> { List.filled_by(count, at => [at, at, at]) }

// It makes no difference whether each point's face is just that point, or has two more corners.
fn first_copies(points: [Vec3], within: F64) -> List<Int> {
  n = points.size
  found = Surface.welded(points, one_face_each(n), within).faces.map(face => face[0])

  others = List.filled_by(2 * n, at => vec3(F64(2 * at), 9.0, F64(at % 2)))
  faces: List<Face> = List.filled_by(n, at => [at, n + 2 * at, n + 2 * at + 1])
  expect Surface.welded(points + others, faces, within).faces.map(face => face[0]) == found
  found
}

fn expect_as_in_model(points: [Vec3], within: F64) {
  expected = model.weld_within(points, one_face_each(points.size), within)
  expect first_copies(points, within) == expected.map(face => face[0])
}

// The rule, and what it refuses.

fn joins_origin(point: Vec3, within: F64) -> Bool {
  first_copies([Vec3.zero(), point], within) == [0, 0]
}

expect joins_origin(vec3(0.003, 0.004, 0.0), 0.0051)
expect not joins_origin(vec3(0.003, 0.004, 0.0), 0.0049)
expect joins_origin(vec3(0.25, 0.0, 0.0), 0.25)
expect joins_origin(vec3(-1e-9, -1e-9, -1e-9), 1e-6)

fn first_copies_in_row(xs: [F64]) -> List<Int> {
  first_copies(xs.map(x => vec3(x, 0.0, 0.0)), 0.001)
}

expect first_copies_in_row([0.0, 0.0008, 0.0016]) == [0, 0, 2]
expect first_copies_in_row([0.0008, 0.0, 0.0016]) == [0, 0, 0]
expect first_copies_in_row([0.0, 0.0016, 0.0009]) == [0, 1, 0]

expect welded_can(each(-1.0, 1e51, F64.infinity(), F64.nan())) fails :bad_distance
expect welded_can(1e50).faces.all(face => face == [0, 0, 0])

test "a bad mesh is refused for the same reason, whatever the distance" {
  within = each(0.0, 1e-6, -1.0, F64.nan())
  positions = open_can_positions + [vec3(0.0, each(F64.nan(), F64.infinity(), -1e51), 0.0)]
  expect Surface.welded(positions, open_can_faces, within) fails :bad_position(18)
  expect Surface.welded(positions, open_can_faces + [[0, 1, 19]], within) fails :bad_face(16)
}

test "a tiny distance on a huge can welds just the vertices that are at one position" {
  (positions, faces) =
    shapes.loose(Surface.new(open_can_positions.map(p => p * 1e40), open_can_faces))
  surface = Surface.welded(positions, faces, within: 1e-300)
  expect surface.faces == Surface.welded(positions, faces).faces
  expect Set.of(surface.faces.flat_map(face => copy face[..])).size == 18
}

// Distances at every scale.

// A coordinate of 0, or one that's from about the distance to far too large to add it to.
fn random_coordinate(within: F64, edit rng: Rng) -> F64 {
  size = [0.0, within.ldexp(rng.between(0, 60)), 1e49 * rng.float()][rng.below(3)]
  min(size, 1e49) * (if rng.chance(0.5) { 1.0 } else { -1.0 })
}

test "a cloud of any size, anywhere, is welded as the slow model welds it" (seed: u64) {
  var rng = random.new(seed)
  within = (1.0 + rng.float()).ldexp(rng.between(-1020, 158))
  center = Vec3.zero().map(_ => random_coordinate(within, edit rng))
  spread = 8.0 * within * rng.float()
  expect_as_in_model(List.filled_by(200, _ => center + random_point(edit rng) * spread), within)
}

// Its gaps are exact, so many of them tie with the distance.
test "a lattice is welded the same way at every scale, down to the smallest float" (seed: u64) {
  var rng = random.new(seed)
  within = rng.between(1, 15)
  spots = List.filled_by(200, _ => (random_point(edit rng) * F64(within + 2)).map(F64.round))

  var expected = List<Int>()
  for vertex, spot in spots {
    near = expected.filter(first => (spots[first] - spot).length_squared() <= F64(within * within))
    expected.push(near.min() else vertex)
  }

  for power in [-1074, -1030, -540, -335, 0, 100, rng.between(-1074, 100)] {
    shift = (random_point(edit rng) * 2.0.powi(rng.between(0, 52))).map(F64.round)
    points = spots.map(spot => (spot + shift).map(coordinate => coordinate.ldexp(power)))
    expect first_copies(points, F64(within).ldexp(power)) == expected
  }
}

test "a gap that's too small to square is still measured" {
  within = each(1e-160, 1e-200, 1e-300, 1e-320)
  points = [Vec3.zero(), vec3(0.8, 0.8, 0.0) * within, vec3(0.0, -0.7, 0.7) * within]
  expect first_copies(points, within) == [0, 1, 0]
}

test "a gap of just the distance is welded, and the next float up isn't" {
  within = each(5e-324, 1e-300, 0.1, 1e49)
  way = each(vec3(1.0, 0.0, 0.0), vec3(0.0, -1.0, 0.0), vec3(0.0, 0.0, 1.0))
  expect first_copies([Vec3.zero(), way * within], within) == [0, 0]
  expect first_copies([Vec3.zero(), way * within.nextafter(1e50)], within) == [0, 1]
}

test "the largest distance reaches across half of the largest mesh" {
  expect first_copies([-1e50, 0.0, 1e50, 1e49].map(x => vec3(x, 1e50, -1e50)), 1e50) == [0, 0, 2, 2]
}

expect first_copies([], 1.0) == []
expect first_copies([Vec3.zero(), -Vec3.zero()], 5e-324) == [0, 0]

// Vertices that no face uses.

test "a vertex that no face uses isn't a first copy" {
  points = [0.0, 0.0008, 0.0016].map(x => vec3(x, 0.0, 0.0))
  expect Surface.welded(points, [[1, 2, 2]], within: 0.001).faces == [[1, 1, 1]]
}

fn flat(points: [(F64, F64)]) -> List<Vec3> { points.map(((x, y)) => vec3(x, y, 0.0)) }

const square = flat([(0.0, 0.0), (0.0, 0.0), (1.0, 0.0), (1.0, 1.0), (0.0, 1.0)])
const square_faces: List<Face> = [[1, 2, 3], [1, 3, 4]]

test "a leftover vertex that isn't moved doesn't hold back the rest" {
  var surface = Surface.welded(square, square_faces, within: each(0.0, 0.001))
  surface.move_to(square[..1] + square[1..].map(position => position + vec3(0.0, 0.0, 10.0)))
  center = surface.position(surface.nearest(vec3(0.5, 0.5, 15.0)))
  expect (center - vec3(0.5, 0.5, 10.0)).length() < 1e-6

  projector = Projector { ..from_above(center, 0.5, 0.5), depth: 0.5 }
  expect_shown(cut_at_center(surface, projector), [0, 1], 1.0)
}

test "a leftover vertex doesn't keep a seam open, though one that's in use can" {
  left = flat([(-0.0006, 2.0), (-2.0, 0.0), (0.0, -2.0), (0.0, 2.0)])
  positions = left + flat([(0.0006, -2.0), (2.0, 0.0), (0.0006, 2.0)])
  faces: List<Face> = [[1, 2, 3], [4, 5, 6]]
  start = Anchor { face: 0, weights: [0.1, 0.45, 0.45] }
  projector = Projector { ..from_above(vec3(0.0, 0.0, 0.0), 1.0, 1.0), depth: 1.0 }
  expect_shown(stickers.cut(Surface.welded(positions, faces, 0.001), start, projector), [0, 1], 1.0)

  in_use = Surface.welded(positions, faces + [[0, 0, 0]], 0.001)
  expect shapes.faces_of(stickers.cut(in_use, start, projector)) == [0]
}

test "a leftover vertex is still checked and counted" {
  within = each(0.0, 0.001)
  bad = square + [vec3(0.0, F64.nan(), 0.0)]
  expect Surface.welded(bad, square_faces, within) fails :bad_position(5)

  var surface = Surface.welded(square, square_faces, within)
  expect surface.positions == square
  expect surface.move_to(square[1..]) fails :wrong_vertex_count(5)
  expect surface.move_to(bad[5..] + square[1..]) fails :bad_position(0)
}

test "leftover vertices, wherever they're listed, change only the others' numbers" (seed: u64) {
  var rng = random.new(seed)
  points = List.filled_by(60, _ => (random_point(edit rng) * 2).map(F64.round))
  faces: List<Face> = List.filled_by(12, _ => [rng.below(60), rng.below(60), rng.below(60)])
  kept = Set.of(faces.flat_map(face => copy face[..])).keys().sorted()
  renumbered: List<Face> = faces.map(([a, b, c]) => [rank(kept, a), rank(kept, b), rank(kept, c)])
  for within in [0.0, 1.0, 3.0 * rng.float()] {
    tidy = Surface.welded(kept.map(vertex => points[vertex]), renumbered, within)
    expected: List<Face> = tidy.faces.map(([a, b, c]) => [kept[a], kept[b], kept[c]])
    expect Surface.welded(points, faces, within).faces == expected
  }
}

fn rank(vertices: [Int], vertex: Int) -> Int { vertices.count(other => other < vertex) }
