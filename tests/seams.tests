// Stickers across welded seams. Which vertices are welded is in welding.tests.

import math { tau }
import random { Rng }
import stickers { Anchor, Axis, Face, Patch, Projector, Surface, Triangle, Vec3, Wrap }
import vectors { vec3 }
import ./checks { expect_shown, is_near, is_same_point }
import ./model
import ./rules
import ./shapes {
  area_of, cut_at_center, cut_at_origin, faces_of, floor, from_above, open_can_faces,
  open_can_positions, random_point, share_shown, upright, welded_can,
}
import ./wrap_rules

// Seams whose copies are at exactly the same positions, as at a hard edge.

test "a patch stops at a seam, unless the surface is welded" {
  positions = floor(1).positions + [vec3(-0.0, 0.0, 0.0), vec3(1.0, 1.0, 0.0)]
  faces: List<Face> = [[0, 1, 3], [4, 5, 2]]
  projector = from_above(vec3(0.75, 0.25, 0.0), 4.0, 4.0)
  expect cut_at_center(Surface.new(positions, faces), projector).triangles.size == 1

  patch = cut_at_center(Surface.welded(positions, faces), projector)
  expect patch.triangles.map(triangle => triangle.face) == [0, 1]
  expect patch.follow(positions).size == 4
}

test "welding doesn't close a gap, however narrow" {
  positions = floor(1).positions + [vec3(0.0, 0.0, 1e-15), vec3(1.0, 1.0, 0.0)]
  surface = Surface.welded(positions, [[0, 1, 3], [4, 5, 2]])
  expect cut_at_center(surface, from_above(vec3(0.75, 0.25, 0.0), 4.0, 4.0)).triangles.size == 1
}

const crate_sides: List<Vec3> = [
  vec3(1.0, 0.0, 0.0),
  vec3(-1.0, 0.0, 0.0),
  vec3(0.0, 1.0, 0.0),
  vec3(0.0, -1.0, 0.0),
  vec3(0.0, 0.0, 1.0),
  vec3(0.0, 0.0, -1.0),
]

// The crate runs from -1 to 1, and has four vertices for each of these outward normals, in order.
fn expect_lid_normals(sides: [Vec3]) {
  var positions = List<Vec3>(), normals = List<Vec3>(), faces = List<Face>()
  for normal in sides {
    u = vec3(normal.z, normal.x, normal.y)
    v = normal.cross(u)
    at = positions.size
    positions.extend([normal - u - v, normal + u - v, normal + u + v, normal - u + v])
    normals.grow_by(4, normal)
    faces.extend([[at, at + 1, at + 2], [at, at + 2, at + 3]])
  }

  projector = Projector { ..from_above(vec3(0.0, 0.0, 1.0), 1.0, 1.0), depth: 1.0 }
  patch = cut_at_center(Surface.welded(positions, faces), projector)
  expect (patch.triangles.size, patch.vertices.size) == (2, 4)
  for normal in patch.follow(normals) { expect is_same_point(normal, vec3(0.0, 0.0, 1.0)) }
}

test "a label on a crate's lid gets the lid's normals" { expect_lid_normals(crate_sides) }

test "the order of a crate's sides doesn't change a label's normals" (seed: u64) {
  var rng = random.new(seed), sides = copy crate_sides
  rng.shuffle(edit sides)
  expect_lid_normals(sides)
}

// The roof's left slope has vertices 0 to 3, and its right slope has 4 to 7.
const roof_positions: List<Vec3> = [
  vec3(-1.0, -1.0, 0.0),
  vec3(0.0, -1.0, 1.0),
  vec3(0.0, 1.0, 1.0),
  vec3(-1.0, 1.0, 0.0),
  vec3(0.0, -1.0, 1.0),
  vec3(1.0, -1.0, 0.0),
  vec3(1.0, 1.0, 0.0),
  vec3(0.0, 1.0, 1.0),
]

const roof_faces: List<Face> = [[0, 1, 2], [0, 2, 3], [4, 5, 6], [4, 6, 7]]
const left = vec3(-1.0, 0.0, 1.0)
const right = vec3(1.0, 0.0, 1.0)
const roof_normals: List<Vec3> = [left, left, left, left, right, right, right, right]

fn welded_roof() -> Surface { Surface.welded(roof_positions, roof_faces) }

fn cut_square(roof: Surface, center: Vec3, size: F64) -> Patch {
  cut_at_center(roof, Projector { ..from_above(center, size, size), depth: 2.0 })
}

test "a sticker on one slope takes only that slope's vertices and normals" {
  patch = cut_square(welded_roof(), vec3(0.5, 0.0, 0.5), 0.5)
  expect (patch.triangles.size, patch.vertices.size) == (4, 6)
  for vertex in patch.vertices { expect roof_faces[2..].has(vertex.sources) }
  for normal in patch.follow(roof_normals) { expect is_same_point(normal, right) }
}

test "a sticker goes with a slope that's moved away from the other" {
  patch = cut_square(welded_roof(), vec3(0.5, 0.0, 0.5), 0.5)
  shift = vec3(3.0, 0.0, 0.0)
  moved = patch.follow(roof_positions[..4] + roof_positions[4..].map(position => position + shift))
  for at, point in patch.follow(roof_positions) { expect is_same_point(moved[at], point + shift) }
  expect moved.any(point => is_same_point(point, vec3(3.25, 0.25, 0.75)))
}

test "in a new pose, the picture falls on a welded vertex where its first copy is" {
  var roof = welded_roof(), pose = copy roof_positions
  pose[4].z += 3.0
  roof.move_to(pose)
  expect roof.faces[2] == [1, 5, 6]

  center = vec3(0.5, 0.0, 0.5)
  expect is_same_point(roof.position(roof.nearest(center)), center)
  (patch, unmoved) = (cut_square(roof, center, 0.5), cut_square(welded_roof(), center, 0.5))
  expect patch.vertices == unmoved.vertices and patch.triangles.size == unmoved.triangles.size

  // But faces 2 and 3 fade by their own corners, which turn them 76 and 61 degrees.
  for at, triangle in patch.triangles {
    expect Triangle { ..triangle, opacity: 1.0 } == unmoved.triangles[at]
    expect (triangle.opacity - if triangle.face == 2 { 0.36145 } else { 0.960686 }).abs() < 1e-6
  }
}

test "a sticker that ends on the ridge gets its own slope's normals there" {
  patch = cut_square(welded_roof(), vec3(0.5, 0.0, 0.5), 1.0)
  expect (patch.triangles.size, patch.vertices.size) == (4, 6)
  for normal in patch.follow(roof_normals) { expect is_same_point(normal, right) }
}

test "both slopes share a sticker's vertices on the ridge, which follow their anchors' faces" {
  patch = cut_square(welded_roof(), vec3(0.0, 0.0, 1.0), 1.0)
  expect (patch.triangles.size, patch.vertices.size) == (8, 10)

  (points, normals) = (patch.follow(roof_positions), patch.follow(roof_normals))
  expect points.count(point => point.x < 0.0) == 4 and points.count(point => point.x > 0.0) == 4
  for at, point in points {
    if point.x == 0.0 {
      around = patch.triangles.filter(triangle => triangle.vertices.has(at))
      expect around.any(triangle => triangle.face < 2)
      expect around.any(triangle => triangle.face >= 2)
      expect is_same_point(
        normals[at],
        if patch.vertices[at].anchor.face < 2 { left } else { right },
      )
    } else {
      expect is_same_point(normals[at], if point.x < 0.0 { left } else { right })
    }
  }
}

test "a sticker stops at the ridge of a roof that isn't welded" {
  patch = cut_square(Surface.new(roof_positions, roof_faces), vec3(0.25, 0.0, 0.75), 1.0)
  expect (patch.triangles.size, patch.vertices.size) == (3, 5)
  for normal in patch.follow(roof_normals) { expect is_same_point(normal, right) }
}

// Seams that are a little off, and so are welded within a distance.

const on_can = Anchor { face: 0, weights: [0.5, 0.0, 0.5] }
const all_round = Wrap { axis: upright, width: :all_round, height: 1.0, depth: 0.01 }

test "a label goes all round a can that's welded within more than its seam's width" {
  surface = Surface.welded(open_can_positions, open_can_faces, within: 1e-6)
  expect surface.faces == open_can_faces[..14] + [[7, 0, 9], [7, 9, 16]]
  expect surface.positions == open_can_positions

  patch = stickers.wrap(surface, on_can, all_round)
  expect faces_of(patch) == List.filled_by(16, face => face)
  expect is_near(share_shown(patch), 1.0) and is_near(area_of(patch, open_can_positions), 6.122934)
}

test "a label stops at a seam that's wider than the distance" {
  surface = each(
    welded_can(1e-8),
    welded_can(0.0),
    welded_can(-0.0),
    Surface.welded(open_can_positions, open_can_faces),
  )
  expect surface.faces == open_can_faces

  patch = stickers.wrap(surface, on_can, all_round)
  us = patch.vertices.map(vertex => vertex.uv.x).sorted()
  expect faces_of(patch) == List.filled_by(10, face => face)
  expect is_near(us[0], 0.4375) and is_near(us[us.size - 1], 1.0)
}

test "a flat cut crosses the seam with no crack, and follows the can" {
  projector = Projector { ..from_above(vec3(0.0, 0.0, 1.0), 1.0, 1.0), depth: 1.0 }
  patch = stickers.cut(welded_can(1e-6), on_can, projector)
  expect faces_of(patch) == [0, 1, 14, 15] and is_near(share_shown(patch), 1.0)

  shift = vec3(10.0, 0.0, 0.0)
  points = patch.follow(open_can_positions)
  moved = patch.follow(open_can_positions.map(position => position + shift))
  expect points.count(point => is_near(point.x, 0.0)) == 2
  for at, point in points {
    expect (moved[at] - point - shift).length() < 1e-6
    if is_near(point.x, 0.0) {
      around = patch.triangles.filter(triangle => triangle.vertices.has(at))
      expect around.any(triangle => triangle.face <= 1)
      expect around.any(triangle => triangle.face >= 14)
    }
  }
}

test "every label goes all round a can whose last column is worked out afresh" (seed: u64) {
  var rng = random.new(seed)
  (n, radius, phase) = (rng.between(3, 12), 0.1 + 9.0 * rng.float(), tau * rng.float())
  tin = shapes.sheet(n, (i, j) => {
    angle = phase + tau * i / F64(n)
    vec3(radius * angle.sin(), j, radius * angle.cos())
  })

  surface = Surface.welded(tin.positions, tin.faces, within: 1e-9)
  second_row = Anchor { ..on_can, face: 2 * (n + rng.below(n)) }
  patch = stickers.wrap(surface, second_row, Wrap { ..all_round, height: 2.0 })
  expect is_near(share_shown(patch), 1.0)
}

// A torus of loose faces, whose copies of each vertex are up to `within` apart.
fn loose_torus(within: F64, edit rng: Rng) -> (List<Vec3>, List<Face>) {
  (corners, faces) = shapes.loose(shapes.torus(rng.between(4, 8)))
  (corners.map(corner => corner + random_point(edit rng) * (0.28 * within)), faces)
}

// Each corner of a triangle is within `limit` of the face that the caller gave.
fn expect_near_faces(surface: Surface, faces: [Face], patch: Patch, limit: F64) {
  points = patch.follow(surface.positions)
  for triangle in patch.triangles {
    [a, b, c] = model.corners(faces[triangle.face], surface.positions)
    for at in triangle.vertices {
      weights =
        checks.weights_on(surface, triangle.face, surface.position(patch.vertices[at].anchor))
      expect min(weights.x, min(weights.y, weights.z)) > -1e-9
      expect (a * weights.x + b * weights.y + c * weights.z - points[at]).length() <= limit
    }
  }
}

fn expect_stickers_on_loose_torus(seed: u64) {
  var rng = random.new(seed)
  within = 10.0.powi(-rng.between(2, 9))
  (positions, faces) = loose_torus(within, edit rng)
  surface = Surface.welded(positions, faces, within)
  expect surface.faces == model.weld_within(positions, faces, within)
  expect 2 * Set.of(surface.faces.flat_map(face => copy face[..])).size == faces.size

  // This face looks up and out, so it takes either kind of sticker.
  anchor = Anchor { face: 0, weights: [0.25, 0.25, 0.5] }
  projector = from_above(surface.position(anchor), 1.0 + 6.0 * rng.float(), 4.0)
  label = Wrap { ..all_round, axis: Axis { ..upright, direction: vec3(0.0, 0.0, 1.0) }, depth: 9.0 }
  rules.expect_rules_as_given(rules.Scene { surface, start: anchor, projector }, faces)
  wrap_rules.expect_rules_as_given(wrap_rules.Scene { surface, start: anchor, label }, faces)
  for patch in [stickers.cut(surface, anchor, projector), stickers.wrap(surface, anchor, label)] {
    expect_near_faces(surface, faces, patch, within)
  }
}

test "a sticker on a torus of loose faces has no cracks, and stays near its faces" (seed: u64) {
  expect_stickers_on_loose_torus(seed)
}

test "a label has no cracks where only one of its ends is on a face at the back" {
  expect_stickers_on_loose_torus(33096699443123)
}

// Narrow faces that welding would turn another way, or leave with no area.

// The floor, face 3, begins at x = `floor_x`. The wall, faces 1 and 2, has its foot at x = `foot`.
fn step_positions(floor_x: F64, foot: F64) -> List<Vec3> {
  [
    vec3(floor_x, -1.0, -0.0015),
    vec3(floor_x, 1.0, -0.0015),
    vec3(1.0, 0.0, -0.0015),
    vec3(-1.0, 0.0, 0.0),
    vec3(0.0, -1.0, 0.0),
    vec3(0.0, 1.0, 0.0),
    vec3(foot, -1.0, -0.0015),
    vec3(foot, 1.0, -0.0015),
  ]
}

const step_faces: List<Face> = [[3, 4, 5], [4, 6, 7], [4, 7, 5], [0, 2, 1]]

// It's either welded within a distance, or welded exactly and then pulled apart.
fn step(floor_x: F64, foot: F64) -> Surface {
  if each(true, false) {
    return Surface.welded(step_positions(floor_x, foot), step_faces, 0.001)
  }

  var surface = Surface.welded(step_positions(0.0, 0.0), step_faces)
  surface.move_to(step_positions(floor_x, foot))
  surface
}

const on_top = Anchor { face: 0, weights: [0.1, 0.45, 0.45] }
const on_wall = Anchor { face: 1, weights: [0.5, 0.0001, 0.4999] }
const over_step = Projector { ..from_above(vec3(0.0, 0.0, 0.0), 0.5, 0.5), depth: 1.0 }

fn wrap_step(surface: Surface, start: Anchor) -> Patch {
  axis = Axis { point: vec3(0.0, 0.0, -10.0), direction: vec3(0.0, 1.0, 0.0) }
  stickers.wrap(surface, start, Wrap { axis, width: :length(0.5), height: 0.5, depth: 1.0 })
}

test "an upright wall stops a sticker, though its foot is welded to one side" {
  surface = step(0.0009, 0.0)
  expect_shown(stickers.cut(surface, on_top, over_step), [0], 0.5)
  expect faces_of(wrap_step(surface, on_top)) == [0]
}

test "a start on an upright wall is turned away, though its foot is welded to one side" {
  surface = step(0.0009, 0.0)
  expect stickers.cut(surface, on_wall, over_step) fails :start_turned_away
  expect wrap_step(surface, on_wall) fails :start_turned_away
}

test "a slope takes a sticker, though its foot is welded to right under its top" {
  surface = step(0.0, 0.0009)
  expect_shown(stickers.cut(surface, on_top, over_step), [0, 1, 2, 3], 1.0)
  expect_shown(wrap_step(surface, on_top), [0, 1, 2, 3], 1.0)
}

test "a wall whose foot is welded to its top has no area, and doesn't stop a sticker" {
  surface = Surface.welded(step_positions(0.0, each(0.0, 0.0009)), step_faces, within: 0.002)
  expect_shown(stickers.cut(surface, on_top, over_step), [0, 3], 1.0)
  expect_shown(wrap_step(surface, on_top), [0, 3], 1.0)
}

test "a face whose first copies are in line gets an opacity at each of its vertices" {
  in_line = [vec3(-1.0, 0.0, 0.0), vec3(1.0, 0.0, 0.0), vec3(0.0, 0.0, 0.0)]
  surface = Surface.welded(in_line + [vec3(0.0, 0.0009, 0.0)], [[0, 1, 3], [2, 2, 2]], 0.001)
  expect_shown(stickers.cut(surface, on_top, Projector { ..over_step, width: 4.0 }), [0], 0.0)
}

const small_and_large: List<Face> = [[0, 1, 2], [1, 3, 2]]

test "a sticker can start on a face that's welded to a line" {
  positions = [Vec3.zero(), vec3(0.0005, 0.0, 0.0), vec3(0.0, 1.0, 0.0), vec3(1.0, 0.0, 0.0)]
  expect_shown(cut_at_origin(Surface.welded(positions, small_and_large, 0.001)), [1], 0.03125)
}

test "a start on a face that's welded to a point is refused" {
  positions = [Vec3.zero(), vec3(0.0005, 0.0, 0.0), vec3(0.0, 0.0005, 0.0), vec3(1.0, 1.0, 0.0)]
  expect cut_at_origin(Surface.welded(positions, small_and_large, 0.001)) fails :nothing_covered
  expect faces_of(cut_at_origin(Surface.welded(positions, small_and_large))) == [0, 1]
}
