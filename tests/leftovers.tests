// Welded meshes that have vertices which no face uses.

import random
import stickers { Anchor, Face, Projector, Surface, Vec3 }
import vectors { vec3 }
import ./checks { expect_shown }
import ./shapes { cut_at_center, from_above, random_point }

fn flat(points: [(F64, F64)]) -> List<Vec3> { points.map(((x, y)) => vec3(x, y, 0.0)) }

const square = flat([(0.0, 0.0), (0.0, 0.0), (1.0, 0.0), (1.0, 1.0), (0.0, 1.0)])
const square_faces: List<Face> = [[1, 2, 3], [1, 3, 4]]

test "a leftover vertex that isn't moved doesn't hold back the rest" {
  var surface = Surface.welded(square, square_faces, within: each(0.0, 0.001))
  surface.move_to(square[..1] + square[1..].map(position => position + vec3(0.0, 0.0, 10.0)))
  center = surface.position(surface.nearest(vec3(0.5, 0.5, 15.0)))
  expect (center - vec3(0.5, 0.5, 10.0)).length() < 1e-6

  projector = Projector { ..from_above(center, 0.5, 0.5), depth: 0.5 }
  expect_shown(cut_at_center(surface, projector), [0, 1], 1.0)
}

test "a leftover vertex doesn't keep a seam open, though one that's in use can" {
  left = flat([(-0.0006, 2.0), (-2.0, 0.0), (0.0, -2.0), (0.0, 2.0)])
  positions = left + flat([(0.0006, -2.0), (2.0, 0.0), (0.0006, 2.0)])
  faces: List<Face> = [[1, 2, 3], [4, 5, 6]]
  start = Anchor { face: 0, weights: [0.1, 0.45, 0.45] }
  projector = Projector { ..from_above(vec3(0.0, 0.0, 0.0), 1.0, 1.0), depth: 1.0 }
  expect_shown(stickers.cut(Surface.welded(positions, faces, 0.001), start, projector), [0, 1], 1.0)

  in_use = Surface.welded(positions, faces + [[0, 0, 0]], 0.001)
  expect shapes.faces_of(stickers.cut(in_use, start, projector)) == [0]
}

test "a leftover vertex is still checked and counted" {
  within = each(0.0, 0.001)
  bad = square + [vec3(0.0, F64.nan(), 0.0)]
  expect Surface.welded(bad, square_faces, within) fails :bad_position(5)

  var surface = Surface.welded(square, square_faces, within)
  expect surface.positions == square
  expect surface.move_to(square[1..]) fails :wrong_vertex_count(5)
  expect surface.move_to(bad[5..] + square[1..]) fails :bad_position(0)
}

test "leftover vertices, wherever they're listed, change only the others' numbers" (seed: u64) {
  var rng = random.new(seed)
  points = List.filled_by(60, _ => (random_point(edit rng) * 2).map(F64.round))
  faces: List<Face> = List.filled_by(12, _ => [rng.below(60), rng.below(60), rng.below(60)])
  kept = Set.of(faces.flat_map(face => copy face[..])).keys().sorted()
  renumbered: List<Face> = faces.map(([a, b, c]) => [rank(kept, a), rank(kept, b), rank(kept, c)])
  for within in [0.0, 1.0, 3.0 * rng.float()] {
    tidy = Surface.welded(kept.map(vertex => points[vertex]), renumbered, within)
    expected: List<Face> = tidy.faces.map(([a, b, c]) => [kept[a], kept[b], kept[c]])
    expect Surface.welded(points, faces, within).faces == expected
  }
}

fn rank(vertices: [Int], vertex: Int) -> Int { vertices.count(other => other < vertex) }
