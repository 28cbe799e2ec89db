// Finds the faces that share each edge.
//
// An edge is a pair of vertices. A half-edge is one face's use of an edge, and any number of them
// may lie along it. Half-edge number 3 * face + k is the one opposite that face's corner k.

import ./geometry { Face }

// The vertices at the ends of a half-edge, with the lower index first.
internal fn edge_of(faces: [Face], half_edge: Int) -> (Int, Int) {
  require 0 <= half_edge < 3 * faces.size

  [a, b, c] = faces[half_edge / 3]
  (from, to) = match half_edge % 3 {
    0 => (b, c)
    1 => (c, a)
    else => (a, b)
  }

  (min(from, to), max(from, to))
}

// The vertex that a half-edge runs from, going round its face.
internal fn tail_of(faces: [Face], half_edge: Int) -> Int {
  require 0 <= half_edge < 3 * faces.size

  faces[half_edge / 3][(half_edge + 1) % 3]
}

// Whether two numbers are half-edges that lie along one edge.
internal spec fn are_along_one_edge(faces: [Face], one: Int, other: Int) -> Bool {
  0 <= one < 3 * faces.size
    and 0 <= other < 3 * faces.size
    and edge_of(faces, one) == edge_of(faces, other)
}

// How far it is from one half-edge to another, counting up and wrapping around. From one back to
// itself is a whole turn.
internal spec fn distance(faces: [Face], from: Int, to: Int) -> Int {
  if from < to { to - from } else { to - from + 3 * faces.size }
}

// Whether `next` is the first half-edge after `half_edge` that's along the same edge.
internal spec fn is_next(faces: [Face], half_edge: Int, next: Int) -> Bool {
  are_along_one_edge(faces, half_edge, next) and every other in 0..3 * faces.size {
    if are_along_one_edge(faces, half_edge, other) {
      distance(faces, half_edge, next) <= distance(faces, half_edge, other)
    }
  }
}

// Whether the half-edges along each edge are linked into one ring, which leaves none of them out.
internal spec fn are_links(faces: [Face], next: [Int]) -> Bool {
  opaque
  next.size == 3 * faces.size
    and every half_edge in 0..next.size { is_next(faces, half_edge, next[half_edge]) }
}

// Links the half-edges along each edge into a ring, and returns the next for each. One on
// the mesh's border is its own next.
internal fn link_half_edges(faces: [Face], vertex_count: Size) -> List<Int> {
  proved require every face in faces { geometry.is_among(face, vertex_count) }

  claim are_links(faces, result)

  half_edges = sorted_half_edges(faces, vertex_count)
  var next = List.filled_by(3 * faces.size, half_edge => half_edge)
  proof if half_edges.size > 0 { neighbors_in_order(faces, half_edges, 0) }
  for at in 1..half_edges.size {
    invariant next.size == half_edges.size
    invariant every done in 0..at - 1 { is_next(faces, half_edges[done], next[half_edges[done]]) }
    invariant if half_edges.size > 0 {
      is_first(faces, half_edges[at - 1], next[half_edges[at - 1]])
    }

    invariant every later in at..half_edges.size { next[half_edges[later]] == half_edges[later] }

    (earlier, half_edge) = (half_edges[at - 1], half_edges[at])
    proof neighbors_in_order(faces, half_edges, at - 1)
    proof neighbors_in_order(faces, half_edges, at)

    // Swapping two half-edges' links joins their rings.
    if edge_of(faces, earlier) == edge_of(faces, half_edge) { next.swap(earlier, half_edge) }
  }

  proof if half_edges.size > 0 { neighbors_in_order(faces, half_edges, half_edges.size - 1) }
  next
}

// With more vertices than this, an edge's number might not fit in an Int.
const max_numbered_vertices = 1 << 31

// Returns every half-edge, in order of its edge and then of its own number.
fn sorted_half_edges(faces: [Face], vertex_count: Size) -> List<Int> {
  proved require every face in faces { geometry.is_among(face, vertex_count) }

  claim result.size == 3 * faces.size and are_sorted(faces, result) and are_all(faces, result)

  if vertex_count > max_numbered_vertices {
    var half_edges = List.filled_by(3 * faces.size, half_edge => half_edge)
    half_edges.sort_by(half_edge => edge_of(faces, half_edge))
    return half_edges
  }

  // Sorting by one number is several times as fast.
  var by_edge = List.filled_by(3 * faces.size, half_edge => {
    (low, high) = edge_of(faces, half_edge)
    (low * vertex_count + high, half_edge)
  })

  by_edge.sort_by_int(((edge_number, _)) => edge_number)
  by_edge.map(((_, half_edge)) => half_edge)
}

spec fn are_sorted(faces: [Face], half_edges: [Int]) -> Bool {
  every half_edge in half_edges { 0 <= half_edge < 3 * faces.size }
    and every j in 0..half_edges.size {
      every i in 0..j { comes_before(faces, half_edges[i], half_edges[j]) }
    }
}

spec fn comes_before(faces: [Face], one: Int, other: Int) -> Bool {
  ((a, b), (c, d)) = (edge_of(faces, one), edge_of(faces, other))
  (a, b, one) < (c, d, other)
}

spec fn are_all(faces: [Face], half_edges: [Int]) -> Bool {
  opaque
  every half_edge in 0..3 * faces.size { half_edges.has(half_edge) }
}

// Whether `first` is the lowest of the half-edges that are along this half-edge's edge.
spec fn is_first(faces: [Face], half_edge: Int, first: Int) -> Bool {
  are_along_one_edge(faces, half_edge, first)
    and every other in 0..first { not are_along_one_edge(faces, half_edge, other) }
}

// What a half-edge's neighbors in the sorted list say about its place in its ring.
proof fn neighbors_in_order(faces: [Face], half_edges: [Int], at: Int) {
  require are_sorted(faces, half_edges), are_all(faces, half_edges), 0 <= at < half_edges.size

  spec half_edge = half_edges[at]
  claim if at == 0 or not are_along_one_edge(faces, half_edges[at - 1], half_edge) {
    is_first(faces, half_edge, half_edge)
  }

  claim if at + 1 < half_edges.size and are_along_one_edge(faces, half_edge, half_edges[at + 1]) {
    is_next(faces, half_edge, half_edges[at + 1])
  } else {
    every other in half_edge + 1..3 * faces.size { not are_along_one_edge(faces, half_edge, other) }
  }
}

// Whether going around a ring from `half_edge` meets one of these faces, by the time it gets to
// `target`.
internal spec fn leads_toward(
  faces: [Face],
  group: SpecSet<Int>,
  half_edge: Int,
  target: Int,
) -> Bool {
  opaque
  any stop in 0..3 * faces.size {
    are_along_one_edge(faces, half_edge, stop)
      and distance(faces, half_edge, stop) <= distance(faces, half_edge, target)
      and group.has(stop / 3)
  }
}

// If each face in a group leads on to another, they go all the way around the ring.
internal proof fn goes_around(faces: [Face], group: SpecSet<Int>, from: Int, target: Int) {
  require are_along_one_edge(faces, from, target), group.has(from / 3)
  require every half_edge in 0..3 * faces.size {
    if group.has(half_edge / 3) and are_along_one_edge(faces, half_edge, target) {
      leads_toward(faces, group, half_edge, target)
    }
  }

  decreases distance(faces, from, target)

  claim group.has(target / 3)

  prove every stop in 0..3 * faces.size {
    if are_along_one_edge(faces, from, stop)
        and distance(faces, from, stop) < distance(faces, from, target)
        and group.has(stop / 3) {
      group.has(target / 3)
    }
  } by {
    goes_around(faces, group, stop, target)
  }
}
