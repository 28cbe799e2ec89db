import stickers { Surface, Vec3 }
import vectors { vec3 }

const corners: List<Vec3> = [vec3(0.0, 0.0, 0.0), vec3(4.0, 0.0, 0.0), vec3(0.0, 4.0, 0.0)]

test "a mesh may be empty, or have faces with no area" {
  expect Surface.new([], []).faces.is_empty()
  expect Surface.new(corners, [[0, 1, 2], [0, 0, 1], [2, 2, 2]]).faces.size == 3
}

test "a face with a missing vertex is refused" {
  expect Surface.new(corners, [[0, 1, 2], [0, each(-1, 3), 2]]) fails :bad_face(1)
}

test "a position that can't be computed with is refused" {
  bad = vec3(0.0, each(0.0 / 0.0, F64.infinity(), -1e51), 0.0)
  expect Surface.new(corners + [bad], [[0, 1, 2]]) fails :bad_position(3)
}
