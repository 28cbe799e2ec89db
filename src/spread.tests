import vectors { vec3 }
import ./geometry { Face, Vec3 }
import ./projector { Projector }

// The faces that are reached from face 0, in a box from -10 to 10 that's projected from above.
fn reached(points: [[Int; 3]], faces: [Face]) -> List<Int> {
  positions: List<Vec3> = points.map(([x, y, z]) => vec3(F64(x), F64(y), F64(z)))
  frame = Frame.new(Projector {
    center: vec3(0.0, 0.0, 0.0),
    direction: vec3(0.0, 0.0, -1.0),
    up: vec3(0.0, 1.0, 0.0),
    width: 20.0,
    height: 20.0,
    depth: 20.0,
  })

  start = Anchor { face: 0, weights: [0.25, 0.25, 0.5] }
  from_anchor(Surface.new(positions, faces), frame, start).map(piece => piece.face).sorted()
}

// The same for a ribbon with two faces for each stretch of a path of (x, z) points.
fn reached_along(path: [(Int, Int)]) -> List<Int> {
  var points = List<[Int; 3]>(), faces = List<Face>()
  for (x, z) in path { points.extend([[x, 1, z], [x, 0, z]]) }
  for at in 0..points.size - 2 by 2 {
    faces.extend([[at, at + 1, at + 2], [at + 2, at + 1, at + 3]])
  }

  reached(points, faces)
}

test "it spreads over a hill" {
  expect reached_along([(0, 0), (2, 1), (4, 0), (6, 0)]) == [0, 1, 2, 3, 4, 5]
}

test "it doesn't cross a cliff or an overhang to the good faces beyond" {
  expect reached_along([(0, 0), (2, 0), (each(2, 1), -1), (6, -1)]) == [0, 1]
}

test "it doesn't leave the box and come back" {
  expect reached_along([(0, 9), (4, 11), (8, 9)]) == [0, 1]
}

const square: List<[Int; 3]> = [[0, 0, 0], [4, 0, 0], [0, 4, 0], [4, 4, 0]]

test "it doesn't jump to a face that shares one vertex, or only shares positions" {
  expect reached(square + square, [[0, 1, 2], [2, 1, 3]]) == [0, 1]
  expect reached(square + square, [[0, 1, 2], [each(2, 6), 5, 3]]) == [0]
}

test "it reaches each good face of an edge that has many" {
  faces: List<Face> = [[0, 1, 2], [1, 2, 3], [2, 1, 3], [2, 1, 0], [2, 1, 4]]
  expect reached(square + [[4, 4, 1]], faces) == [0, 2, 4]
}

test "it passes through a face with no area that closes a T-junction" {
  faces: List<Face> = [[0, 1, 2], [2, 1, 4], [4, 1, 3], [2, 4, 3]]
  expect reached(square + [[2, 2, 0]], faces) == [0, 1, 2, 3]
}

test "it doesn't follow the faces with no area that stitch two strips together" {
  points = square + [[0, 4, 0], [6, 6, 0], [6, 6, 0], [8, 6, 0], [6, 8, 0]]
  strip = [0, 1, 2, each(2, 4), each(5, 6), 6, 7, 8]
  faces = List.filled_by(6, at => [strip[at], strip[at + 1], strip[at + 2]])
  expect reached(points, faces) == [0, 1]
}

expect reached(square, [[0, 2, 1], [2, 1, 3]]).is_empty()
