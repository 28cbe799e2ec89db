// Finds the faces that share each edge.
//
// A face has three sides. Side number 3 * face + k is the one opposite the face's corner k. An edge
// is a pair of vertices, and any number of sides may lie along it.

import ./geometry { Face }

// The vertices at the ends of a side, with the lower index first.
internal fn edge_of(faces: [Face], side: Int) -> (Int, Int) {
  [a, b, c] = faces[side / 3]
  (from, to) = match side % 3 {
    0 => (b, c)
    1 => (c, a)
    else => (a, b)
  }

  (min(from, to), max(from, to))
}

// Whether each side is linked to one along the same edge.
internal spec fn are_links(faces: [Face], next: [Int]) -> Bool {
  next.size == 3 * faces.size and every side in 0..next.size {
    0 <= next[side] < next.size and edge_of(faces, next[side]) == edge_of(faces, side)
  }
}

// Links the sides along each edge into a ring, and returns the next side for each side. A side on
// the mesh's border is its own next.
internal fn link_sides(faces: [Face], vertex_count: Size) -> List<Int> {
  claim are_links(faces, result)

  var by_edge = List.filled_by(3 * faces.size, side => {
    (low, high) = edge_of(faces, side)
    (low * vertex_count + high, side)
  })

  by_edge.sort_by_int(((edge_number, _)) => edge_number)

  var next = List.filled_by(3 * faces.size, side => side)
  for at in 1..by_edge.size {
    (earlier, side) = (by_edge[at - 1].1, by_edge[at].1)

    // Swapping two sides' links joins their rings.
    if edge_of(faces, earlier) == edge_of(faces, side) { next.swap(earlier, side) }
  }

  next
}
