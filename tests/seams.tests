// Seams that are a little off, and so are welded within a distance.

import math { tau }
import random { Rng }
import stickers { Anchor, Axis, Face, Patch, Projector, Surface, Triangle, Vec3, Wrap }
import vectors { vec3 }
import ./checks { is_near }
import ./copies { first_copies }
import ./model
import ./rules
import ./shapes { area_of, faces_of, random_point, share_shown, upright }
import ./wrap_rules

// A can of eight sides, whose last column of vertices, 8 and 17, is 1e-7 from its first.
const can_positions = List.filled_by(18, at => {
  (angle, y) = ((45.0 * F64(at % 9)).to_radians(), if at < 9 { -1.0 } else { 1.0 })
  if at % 9 == 8 { vec3(-1e-7, y, 1.0) } else { vec3(angle.sin(), y, angle.cos()) }
})

const can_faces: List<Face> = List.filled_by(16, face => {
  k = face / 2
  if face % 2 == 0 { [k, k + 1, 10 + k] } else { [k, 10 + k, 9 + k] }
})

fn can(within: F64) -> Surface { Surface.welded(can_positions, can_faces, within) }

const start = Anchor { face: 0, weights: [0.5, 0.0, 0.5] }
const all_round = Wrap { axis: upright, width: :all_round, height: 1.0, depth: 0.01 }

test "a label goes all round a can that's welded within more than its seam's width" {
  surface = Surface.welded(can_positions, can_faces, within: 1e-6)
  expect surface.faces == can_faces[..14] + [[7, 0, 9], [7, 9, 16]]
  expect surface.positions == can_positions

  patch = stickers.wrap(surface, start, all_round)
  expect faces_of(patch) == List.filled_by(16, face => face)
  expect is_near(share_shown(patch), 1.0) and is_near(area_of(patch, can_positions), 6.122934)
}

test "a label stops at a seam that's wider than the distance" {
  surface = each(can(1e-8), can(0.0), can(-0.0), Surface.welded(can_positions, can_faces))
  expect surface.faces == can_faces

  patch = stickers.wrap(surface, start, all_round)
  us = patch.vertices.map(vertex => vertex.uv.x).sorted()
  expect faces_of(patch) == List.filled_by(10, face => face)
  expect is_near(us[0], 0.4375) and is_near(us[us.size - 1], 1.0)
}

test "a flat cut crosses the seam with no crack, and follows the can" {
  projector = Projector { ..shapes.from_above(vec3(0.0, 0.0, 1.0), 1.0, 1.0), depth: 1.0 }
  patch = stickers.cut(can(1e-6), start, projector)
  expect faces_of(patch) == [0, 1, 14, 15] and is_near(share_shown(patch), 1.0)

  shift = vec3(10.0, 0.0, 0.0)
  points = patch.follow(can_positions)
  moved = patch.follow(can_positions.map(position => position + shift))
  expect points.count(point => is_near(point.x, 0.0)) == 2
  for at, point in points {
    expect (moved[at] - point - shift).length() < 1e-6
    if is_near(point.x, 0.0) {
      around = patch.triangles.filter(triangle => triangle.vertices.has(at))
      expect around.any(triangle => triangle.face <= 1)
      expect around.any(triangle => triangle.face >= 14)
    }
  }
}

fn joins_origin(point: Vec3, within: F64) -> Bool {
  first_copies([Vec3.zero(), point], within) == [0, 0]
}

expect joins_origin(vec3(0.003, 0.004, 0.0), 0.0051)
expect not joins_origin(vec3(0.003, 0.004, 0.0), 0.0049)
expect joins_origin(vec3(0.25, 0.0, 0.0), 0.25)
expect joins_origin(vec3(-1e-9, -1e-9, -1e-9), 1e-6)

fn first_copies_in_row(xs: [F64]) -> List<Int> {
  first_copies(xs.map(x => vec3(x, 0.0, 0.0)), 0.001)
}

expect first_copies_in_row([0.0, 0.0008, 0.0016]) == [0, 0, 2]
expect first_copies_in_row([0.0008, 0.0, 0.0016]) == [0, 0, 0]
expect first_copies_in_row([0.0, 0.0016, 0.0009]) == [0, 1, 0]

expect can(each(-1.0, 1e51, F64.infinity(), F64.nan())) fails :bad_distance
expect can(1e50).faces.all(face => face == [0, 0, 0])

test "a bad mesh is refused for the same reason, whatever the distance" {
  within = each(0.0, 1e-6, -1.0, F64.nan())
  positions = can_positions + [vec3(0.0, each(F64.nan(), F64.infinity(), -1e51), 0.0)]
  expect Surface.welded(positions, can_faces, within) fails :bad_position(18)
  expect Surface.welded(positions, can_faces + [[0, 1, 19]], within) fails :bad_face(16)
}

test "a tiny distance on a huge can welds just the vertices that are at one position" {
  (positions, faces) = shapes.loose(Surface.new(can_positions.map(p => p * 1e40), can_faces))
  surface = Surface.welded(positions, faces, within: 1e-300)
  expect surface.faces == Surface.welded(positions, faces).faces
  expect Set.of(surface.faces.flat_map(face => copy face[..])).size == 18
}

test "every label goes all round a can whose last column is worked out afresh" (seed: u64) {
  var rng = random.new(seed)
  (n, radius, phase) = (rng.between(3, 12), 0.1 + 9.0 * rng.float(), tau * rng.float())
  tin = shapes.sheet(n, (i, j) => {
    angle = phase + tau * i / F64(n)
    vec3(radius * angle.sin(), j, radius * angle.cos())
  })

  surface = Surface.welded(tin.positions, tin.faces, within: 1e-9)
  second_row = Anchor { ..start, face: 2 * (n + rng.below(n)) }
  patch = stickers.wrap(surface, second_row, Wrap { ..all_round, height: 2.0 })
  expect is_near(share_shown(patch), 1.0)
}

// A torus of loose faces, whose copies of each vertex are up to `within` apart.
fn loose_torus(within: F64, edit rng: Rng) -> (List<Vec3>, List<Face>) {
  (corners, faces) = shapes.loose(shapes.torus(rng.between(4, 8)))
  (corners.map(corner => corner + random_point(edit rng) * (0.28 * within)), faces)
}

// Each corner of a triangle is within `limit` of the face that the caller gave.
fn expect_near_faces(surface: Surface, faces: [Face], patch: Patch, limit: F64) {
  points = patch.follow(surface.positions)
  for triangle in patch.triangles {
    [a, b, c] = model.corners(faces[triangle.face], surface.positions)
    for at in triangle.vertices {
      weights =
        checks.weights_on(surface, triangle.face, surface.position(patch.vertices[at].anchor))
      expect min(weights.x, min(weights.y, weights.z)) > -1e-9
      expect (a * weights.x + b * weights.y + c * weights.z - points[at]).length() <= limit
    }
  }
}

fn expect_stickers_on_loose_torus(seed: u64) {
  var rng = random.new(seed)
  within = 10.0.powi(-rng.between(2, 9))
  (positions, faces) = loose_torus(within, edit rng)
  surface = Surface.welded(positions, faces, within)
  expect surface.faces == model.weld_within(positions, faces, within)
  expect 2 * Set.of(surface.faces.flat_map(face => copy face[..])).size == faces.size

  // This face looks up and out, so it takes either kind of sticker.
  anchor = Anchor { face: 0, weights: [0.25, 0.25, 0.5] }
  projector = shapes.from_above(surface.position(anchor), 1.0 + 6.0 * rng.float(), 4.0)
  label = Wrap { ..all_round, axis: Axis { ..upright, direction: vec3(0.0, 0.0, 1.0) }, depth: 9.0 }
  rules.expect_rules_as_given(rules.Scene { surface, start: anchor, projector }, faces)
  wrap_rules.expect_rules_as_given(wrap_rules.Scene { surface, start: anchor, label }, faces)
  for patch in [stickers.cut(surface, anchor, projector), stickers.wrap(surface, anchor, label)] {
    expect_near_faces(surface, faces, patch, within)
  }
}

test "a sticker on a torus of loose faces has no cracks, and stays near its faces" (seed: u64) {
  expect_stickers_on_loose_torus(seed)
}

test "a label has no cracks where only one of its ends is on a face at the back" {
  expect_stickers_on_loose_torus(33096699443123)
}
