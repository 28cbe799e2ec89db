// A mesh that has been checked, and whose faces know their neighbors.

import ./edges
import ./geometry { Face, Vec3 }
import ./problem { Problem }

// Make one for each mesh, and cut any number of patches from it.
pub type Surface {
  pub readonly positions: List<Vec3>,
  pub readonly faces: List<Face>,
  next_sides: List<Int>,
}

// Faces are neighbors if they have two vertex indexes in common. The mesh may have holes, separate
// parts, faces with no area, and edges with more than two faces.
pub fn Surface.new(take positions: List<Vec3>, take faces: List<Face>) -> Surface fails Problem {
  check_positions(positions)
  check_faces(faces, positions.size)
  next_sides = edges.link_sides(faces, positions.size)
  Surface { positions, faces, next_sides }
}

// The next side in the ring of those that lie along the same edge.
internal fn Surface.next_side(self, side: Int) -> Int { @next_sides[side] }

fn check_positions(positions: [Vec3]) {
  if positions.find_where(position => not geometry.is_in_range(position)) is some(vertex) {
    fail Problem.bad_position(vertex)
  }
}

fn check_faces(faces: [Face], vertex_count: Size) {
  for face, vertices in faces {
    if not vertices.all(vertex => 0 <= vertex < vertex_count) { fail Problem.bad_face(face) }
  }
}
