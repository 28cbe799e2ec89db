import stickers { Anchor, Surface, Vec3 }
import vectors { vec3 }

const corners: List<Vec3> = [vec3(0.0, 0.0, 0.0), vec3(4.0, 0.0, 0.0), vec3(0.0, 4.0, 0.0)]

test "a mesh may be empty, or have faces with no area" {
  expect Surface.new([], []).faces.is_empty()
  expect Surface.new(corners, [[0, 1, 2], [0, 0, 1], [2, 2, 2]]).faces.size == 3
}

test "a face with a missing vertex is refused" {
  expect Surface.new(corners, [[0, 1, 2], [0, each(-1, 3), 2]]) fails :bad_face(1)
}

test "a position that can't be computed with is refused" {
  bad = vec3(0.0, each(0.0 / 0.0, F64.infinity(), -1e51), 0.0)
  expect Surface.new(corners + [bad], [[0, 1, 2]]) fails :bad_position(3)
}

fn nearest_weights(x: F64, y: F64) -> [F64; 3] {
  Surface.new(corners, [[0, 1, 2]]).nearest(vec3(x, y, 7.0)).weights
}

expect nearest_weights(1.0, 2.0) == [0.25, 0.25, 0.5]
expect nearest_weights(1.0, -3.0) == [0.75, 0.25, 0.0]
expect nearest_weights(5.0, 5.0) == [0.0, 0.5, 0.5]
expect nearest_weights(-1.0, 9.0) == [0.0, 0.0, 1.0]

expect nearest_weights(0.0 / 0.0, 0.0) fails :bad_point
expect Surface.new(corners, []).nearest(corners[0]) fails :no_faces

test "on a mesh with no area at all, the nearest point is on one of its lines" {
  lines = Surface.new(corners, [[0, 0, 2], [0, 1, 1]])
  expect lines.position(lines.nearest(vec3(3.0, 1.0, 7.0))) == vec3(3.0, 0.0, 0.0)
}

type Small = Int where -3 <= it <= 3

fn point_at(xyz: [Small; 3]) -> Vec3 { vec3(F64(xyz[0]), F64(xyz[1]), F64(xyz[2])) }

test "no sample of a face with area is nearer than the nearest point" (drawn: [[Small; 3]; 7]) {
  points = drawn.map(point_at)
  surface = Surface.new(points, [[0, 1, 2], [3, 4, 5], [0, 2, 4]])
  distance = (surface.position(surface.nearest(points[6])) - points[6]).length()
  for [a, b, c] in surface.faces {
    if (points[b] - points[a]).cross(points[c] - points[a]).length() == 0.0 { continue }
    for i in 0..=12 {
      for j in 0..=12 - i {
        sample = (points[a] * F64(i) + points[b] * F64(j) + points[c] * F64(12 - i - j)) / 12
        expect distance <= (sample - points[6]).length() + 1e-12
      }
    }
  }
}

test "an anchor has to be on the mesh, give or take rounding" {
  surface = Surface.new(corners, [[0, 1, 2]])
  expect surface.position(Anchor { face: 0, weights: [0.25, 0.25, 0.5] }) == vec3(1.0, 2.0, 0.0)
  expect surface.position(Anchor { face: 0, weights: [-1e-7, 0.5, 0.5] }) == vec3(2.0, 2.0, 0.0)
  expect surface.position(Anchor { face: each(-1, 1), weights: [1.0, 0.0, 0.0] }) fails :bad_anchor

  weights = each([0.5, 0.5, 0.5], [-0.5, 1.0, 0.5], [0.0 / 0.0, 0.5, 0.5])
  expect surface.position(Anchor { face: 0, weights }) fails :bad_anchor
}

expect Surface.welded(corners, [[0, 1, 3]]) fails :bad_face(0)

test "a move that's refused changes nothing" {
  var surface = Surface.new(corners, [[0, 1, 2]])
  expect surface.move_to(corners[1..]) fails :wrong_vertex_count(3)
  expect surface.move_to([corners[1], corners[2], corners[0] / 0]) fails :bad_position(2)
  expect surface.positions == corners
}
