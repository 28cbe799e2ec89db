// Stickers on models that are split at their hard edges.

import random
import stickers { Face, Patch, Projector, Surface, Triangle, Vec3 }
import vectors { vec3 }
import ./checks { is_same_point }
import ./shapes { cut_at_center, from_above }

const crate_sides: List<Vec3> = [
  vec3(1.0, 0.0, 0.0),
  vec3(-1.0, 0.0, 0.0),
  vec3(0.0, 1.0, 0.0),
  vec3(0.0, -1.0, 0.0),
  vec3(0.0, 0.0, 1.0),
  vec3(0.0, 0.0, -1.0),
]

// The crate runs from -1 to 1, and has four vertices for each of these outward normals, in order.
fn expect_lid_normals(sides: [Vec3]) {
  var positions = List<Vec3>(), normals = List<Vec3>(), faces = List<Face>()
  for normal in sides {
    u = vec3(normal.z, normal.x, normal.y)
    v = normal.cross(u)
    at = positions.size
    positions.extend([normal - u - v, normal + u - v, normal + u + v, normal - u + v])
    normals.grow_by(4, normal)
    faces.extend([[at, at + 1, at + 2], [at, at + 2, at + 3]])
  }

  projector = Projector { ..from_above(vec3(0.0, 0.0, 1.0), 1.0, 1.0), depth: 1.0 }
  patch = cut_at_center(Surface.welded(positions, faces), projector)
  expect (patch.triangles.size, patch.vertices.size) == (2, 4)
  for normal in patch.follow(normals) { expect is_same_point(normal, vec3(0.0, 0.0, 1.0)) }
}

test "a label on a crate's lid gets the lid's normals" { expect_lid_normals(crate_sides) }

test "the order of a crate's sides doesn't change a label's normals" (seed: u64) {
  var rng = random.new(seed), sides = copy crate_sides
  rng.shuffle(edit sides)
  expect_lid_normals(sides)
}

// The roof's left slope has vertices 0 to 3, and its right slope has 4 to 7.
const roof_positions: List<Vec3> = [
  vec3(-1.0, -1.0, 0.0),
  vec3(0.0, -1.0, 1.0),
  vec3(0.0, 1.0, 1.0),
  vec3(-1.0, 1.0, 0.0),
  vec3(0.0, -1.0, 1.0),
  vec3(1.0, -1.0, 0.0),
  vec3(1.0, 1.0, 0.0),
  vec3(0.0, 1.0, 1.0),
]

const roof_faces: List<Face> = [[0, 1, 2], [0, 2, 3], [4, 5, 6], [4, 6, 7]]
const left = vec3(-1.0, 0.0, 1.0)
const right = vec3(1.0, 0.0, 1.0)
const roof_normals: List<Vec3> = [left, left, left, left, right, right, right, right]

fn welded_roof() -> Surface { Surface.welded(roof_positions, roof_faces) }

fn cut_square(roof: Surface, center: Vec3, size: F64) -> Patch {
  cut_at_center(roof, Projector { ..from_above(center, size, size), depth: 2.0 })
}

test "a sticker on one slope takes only that slope's vertices and normals" {
  patch = cut_square(welded_roof(), vec3(0.5, 0.0, 0.5), 0.5)
  expect (patch.triangles.size, patch.vertices.size) == (4, 6)
  for vertex in patch.vertices { expect roof_faces[2..].has(vertex.sources) }
  for normal in patch.follow(roof_normals) { expect is_same_point(normal, right) }
}

test "a sticker goes with a slope that's moved away from the other" {
  patch = cut_square(welded_roof(), vec3(0.5, 0.0, 0.5), 0.5)
  shift = vec3(3.0, 0.0, 0.0)
  moved = patch.follow(roof_positions[..4] + roof_positions[4..].map(position => position + shift))
  for at, point in patch.follow(roof_positions) { expect is_same_point(moved[at], point + shift) }
  expect moved.any(point => is_same_point(point, vec3(3.25, 0.25, 0.75)))
}

test "in a new pose, the picture falls on a welded vertex where its first copy is" {
  var roof = welded_roof(), pose = copy roof_positions
  pose[4].z += 3.0
  roof.move_to(pose)
  expect roof.faces[2] == [1, 5, 6]

  center = vec3(0.5, 0.0, 0.5)
  expect is_same_point(roof.position(roof.nearest(center)), center)
  (patch, unmoved) = (cut_square(roof, center, 0.5), cut_square(welded_roof(), center, 0.5))
  expect patch.vertices == unmoved.vertices and patch.triangles.size == unmoved.triangles.size

  // But faces 2 and 3 fade by their own corners, which turn them 76 and 61 degrees.
  for at, triangle in patch.triangles {
    expect Triangle { ..triangle, opacity: 1.0 } == unmoved.triangles[at]
    expect (triangle.opacity - if triangle.face == 2 { 0.36145 } else { 0.960686 }).abs() < 1e-6
  }
}

test "a sticker that ends on the ridge gets its own slope's normals there" {
  patch = cut_square(welded_roof(), vec3(0.5, 0.0, 0.5), 1.0)
  expect (patch.triangles.size, patch.vertices.size) == (4, 6)
  for normal in patch.follow(roof_normals) { expect is_same_point(normal, right) }
}

test "both slopes share a sticker's vertices on the ridge, which follow their anchors' faces" {
  patch = cut_square(welded_roof(), vec3(0.0, 0.0, 1.0), 1.0)
  expect (patch.triangles.size, patch.vertices.size) == (8, 10)

  (points, normals) = (patch.follow(roof_positions), patch.follow(roof_normals))
  expect points.count(point => point.x < 0.0) == 4 and points.count(point => point.x > 0.0) == 4
  for at, point in points {
    if point.x == 0.0 {
      around = patch.triangles.filter(triangle => triangle.vertices.has(at))
      expect around.any(triangle => triangle.face < 2)
      expect around.any(triangle => triangle.face >= 2)
      expect is_same_point(
        normals[at],
        if patch.vertices[at].anchor.face < 2 { left } else { right },
      )
    } else {
      expect is_same_point(normals[at], if point.x < 0.0 { left } else { right })
    }
  }
}

test "a sticker stops at the ridge of a roof that isn't welded" {
  patch = cut_square(Surface.new(roof_positions, roof_faces), vec3(0.25, 0.0, 0.75), 1.0)
  expect (patch.triangles.size, patch.vertices.size) == (3, 5)
  for normal in patch.follow(roof_normals) { expect is_same_point(normal, right) }
}
