// Checks of the rules in NOTES.md that are the same for any kind of cut.

import random
import stickers { Anchor, Face, Patch, Problem, Surface, Triangle, Vec3 }
import vectors { vec3 }
import ./model
import ./shapes { faces_of, random_point, share_shown }

pub fn is_near(found: F64, expected: F64) -> Bool { (found - expected).abs() < 1e-6 }

pub fn is_same_point(one: Vec3, other: Vec3) -> Bool { (one - other).length() < 1e-12 }

// The weights that come nearest to `point` on a face.
pub fn weights_on(surface: Surface, face: Int, point: Vec3) -> Vec3 {
  [a, b, c] = model.corners(surface.faces[face], surface.positions)
  normal = (b - a).cross(c - a)
  v = (point - a).cross(c - a).dot(normal) / normal.length_squared()
  w = (b - a).cross(point - a).dot(normal) / normal.length_squared()
  vec3(1.0 - v - w, v, w)
}

// Where a patch's vertices are when each welded vertex is at its first copy.
pub fn by_first_copies(surface: Surface, faces: [Face], patch: Patch) -> List<Vec3> {
  var pose = copy surface.positions
  for face, vertices in faces {
    for k, vertex in vertices { pose[vertex] = surface.positions[surface.faces[face][k]] }
  }

  patch.follow(pose)
}

pub fn expect_within_faces(surface: Surface, faces: [Face], patch: Patch) {
  var rng = random.new(1), moved = copy surface
  scrambled = surface.positions.map(_ => random_point(edit rng))
  moved.move_to(scrambled)
  (before, after) = (by_first_copies(surface, faces, patch), by_first_copies(moved, faces, patch))
  for triangle in patch.triangles {
    [a, b, c] = model.corners(surface.faces[triangle.face], scrambled)
    for vertex in triangle.vertices {
      weights = weights_on(surface, triangle.face, before[vertex])
      expect min(weights.x, min(weights.y, weights.z)) > -1e-9
      expect (a * weights.x + b * weights.y + c * weights.z - after[vertex]).length() < 1e-9
    }
  }
}

// `faces` are the ones that the caller gave, and not the surface's own account of them.
pub fn expect_own_values(surface: Surface, faces: [Face], patch: Patch) {
  var rng = random.new(1)
  values = surface.positions.map(_ => random_point(edit rng))
  for at, value in patch.follow(values) {
    Anchor { face, weights } = patch.vertices[at].anchor
    [a, b, c] = model.corners(faces[face], values)
    expect (a * weights[0] + b * weights[1] + c * weights[2] - value).length() < 1e-12
    expect patch.vertices[at].sources == faces[face]
    expect patch.triangles.any(triangle => triangle.face == face and triangle.vertices.has(at))
  }
}

pub fn expect_no_cracks(surface: Surface, points: [Vec3], triangles: [Triangle]) {
  var used = Map<Int, Set<Int>>(), along_edges = Map<(Int, Int), Set<Int>>()
  for triangle in triangles {
    used.get_or_insert(triangle.face, Set()).extend(triangle.vertices)
  }

  for face, vertices in used {
    for k in 0..3 {
      (a, b) = (surface.faces[face][(k + 1) % 3], surface.faces[face][(k + 2) % 3])
      along = vertices.filter(at => weights_on(surface, face, points[at]).component(k) < 1e-11)
      expect along_edges.get_or_insert((min(a, b), max(a, b)), along) == along
    }
  }
}

// Triangles that wind as their face does, never use a side twice in one direction, and have the
// right area between them, leave no hole or overlap.
pub fn expect_coverage(surface: Surface, points: [Vec3], triangles: [Triangle], expected: [F64]) {
  var covered = List.filled(expected.size, 0.0), sides = Set<(Int, Int, Int)>()
  for triangle in triangles {
    [a, b, c] = triangle.vertices
    weights = triangle.vertices.map(vertex => weights_on(surface, triangle.face, points[vertex]))
    fraction = (weights[1] - weights[0]).xy().cross((weights[2] - weights[0]).xy())
    expect fraction > 0.0 and expected[triangle.face] > 0.0
    covered[triangle.face] += fraction
    for (from, to) in [(a, b), (b, c), (c, a)] { expect sides.add((triangle.face, from, to)) }
  }

  for face, fraction in covered { expect (fraction - expected[face]).abs() < 1e-7 }
  expect Set.of(sides.map(side => side.1)).size == points.size
}

// Each triangle winds as its face does, so one that winds the other way in the picture mirrors it.
pub fn expect_not_mirrored(surface: Surface, faces: [Face], patch: Patch) {
  for triangle in patch.triangles {
    uvs = triangle.vertices.map(vertex => patch.vertices[vertex].uv)
    expect (uvs[2] - uvs[0]).cross(uvs[1] - uvs[0]) > -1e-8
      or model.is_thin(model.corners(faces[triangle.face], surface.positions))
  }
}

pub fn expect_smooth_opacities(patch: Patch) {
  expect patch.vertex_opacities.size == patch.vertices.size
  for vertex, opacity in patch.vertex_opacities {
    around = patch.triangles.filter(triangle => triangle.vertices.has(vertex))
    expect 0.0 < opacity <= 1.0
    expect around.any(triangle => triangle.opacity <= opacity + 1e-12)
    expect around.any(triangle => triangle.opacity >= opacity - 1e-12)
  }
}

// While its copies are together, a patch on a welded surface differs from one on a mesh that was
// welded by hand only in the vertices that it follows. So it has the same shared vertices, and no
// more cracks.
pub fn expect_as_welded_by_hand(
  positions: [Vec3],
  faces: [Face],
  put_on: fn(Surface) -> Patch fails Problem,
) {
  welded = Surface.welded(positions, faces)
  by_hand = Surface.new(positions, model.weld(positions, faces))
  expected = put_on(by_hand) catch problem {
    expect put_on(welded) fails other and other == problem
    return
  }

  patch = put_on(welded)
  expect patch.triangles == expected.triangles
  expect patch.vertex_opacities == expected.vertex_opacities
  expect patch.vertices.map(v => (v.anchor, v.uv)) == expected.vertices.map(v => (v.anchor, v.uv))
  expect_own_values(welded, faces, patch)
}

// A patch is on just these faces, at full opacity, and shows this much of the picture.
pub fn expect_shown(patch: Patch, faces: [Int], share: F64) {
  expect faces_of(patch) == faces
  expect is_near(share_shown(patch), share)
  expect patch.triangles.all(triangle => triangle.opacity == 1.0)
  expect patch.vertex_opacities.all(opacity => opacity == 1.0)
}
