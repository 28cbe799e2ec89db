// Finds the faces that share each edge.
//
// A face has three sides. Side number 3 * face + k is the one opposite the face's corner k. An edge
// is a pair of vertices, and any number of sides may lie along it.

import ./geometry { Face }

// The vertices at the ends of a side, with the lower index first.
internal fn edge_of(faces: [Face], side: Int) -> (Int, Int) {
  require 0 <= side < 3 * faces.size

  [a, b, c] = faces[side / 3]
  (from, to) = match side % 3 {
    0 => (b, c)
    1 => (c, a)
    else => (a, b)
  }

  (min(from, to), max(from, to))
}

// The vertex that a side runs from, going round its face.
internal fn tail_of(faces: [Face], side: Int) -> Int {
  require 0 <= side < 3 * faces.size

  faces[side / 3][(side + 1) % 3]
}

// Whether two numbers are sides that lie along one edge.
internal spec fn are_along_one_edge(faces: [Face], one: Int, other: Int) -> Bool {
  0 <= one < 3 * faces.size
    and 0 <= other < 3 * faces.size
    and edge_of(faces, one) == edge_of(faces, other)
}

// How far it is from one side to another, counting up and wrapping around. From a side back to
// itself is a whole turn.
internal spec fn distance(faces: [Face], from: Int, to: Int) -> Int {
  if from < to { to - from } else { to - from + 3 * faces.size }
}

// Whether `next` is the first side after `side` that's along the same edge.
internal spec fn is_next(faces: [Face], side: Int, next: Int) -> Bool {
  are_along_one_edge(faces, side, next) and every other in 0..3 * faces.size {
    if are_along_one_edge(faces, side, other) {
      distance(faces, side, next) <= distance(faces, side, other)
    }
  }
}

// Whether the sides along each edge are linked into one ring, which leaves none of them out.
internal spec fn are_links(faces: [Face], next: [Int]) -> Bool {
  opaque
  next.size == 3 * faces.size and every side in 0..next.size { is_next(faces, side, next[side]) }
}

// Links the sides along each edge into a ring, and returns the next side for each side. A side on
// the mesh's border is its own next.
internal fn link_sides(faces: [Face], vertex_count: Size) -> List<Int> {
  proved require every face in faces { geometry.is_among(face, vertex_count) }

  claim are_links(faces, result)

  sides = sorted_sides(faces, vertex_count)
  var next = List.filled_by(3 * faces.size, side => side)
  proof if sides.size > 0 { neighbors_in_order(faces, sides, 0) }
  for at in 1..sides.size {
    invariant next.size == sides.size
    invariant every done in 0..at - 1 { is_next(faces, sides[done], next[sides[done]]) }
    invariant if sides.size > 0 { is_first(faces, sides[at - 1], next[sides[at - 1]]) }
    invariant every later in at..sides.size { next[sides[later]] == sides[later] }

    (earlier, side) = (sides[at - 1], sides[at])
    proof neighbors_in_order(faces, sides, at - 1)
    proof neighbors_in_order(faces, sides, at)

    // Swapping two sides' links joins their rings.
    if edge_of(faces, earlier) == edge_of(faces, side) { next.swap(earlier, side) }
  }

  proof if sides.size > 0 { neighbors_in_order(faces, sides, sides.size - 1) }
  next
}

// With more vertices than this, an edge's number might not fit in an Int.
const max_numbered_vertices = 1 << 31

// Returns every side, in order of its edge and then of its own number.
fn sorted_sides(faces: [Face], vertex_count: Size) -> List<Int> {
  proved require every face in faces { geometry.is_among(face, vertex_count) }

  claim result.size == 3 * faces.size and are_sorted(faces, result) and are_all(faces, result)

  if vertex_count > max_numbered_vertices {
    var sides = List.filled_by(3 * faces.size, side => side)
    sides.sort_by(side => edge_of(faces, side))
    return sides
  }

  // Sorting by one number is several times as fast.
  var by_edge = List.filled_by(3 * faces.size, side => {
    (low, high) = edge_of(faces, side)
    (low * vertex_count + high, side)
  })

  by_edge.sort_by_int(((edge_number, _)) => edge_number)
  by_edge.map(((_, side)) => side)
}

spec fn are_sorted(faces: [Face], sides: [Int]) -> Bool {
  every side in sides { 0 <= side < 3 * faces.size } and every j in 0..sides.size {
    every i in 0..j { comes_before(faces, sides[i], sides[j]) }
  }
}

spec fn comes_before(faces: [Face], one: Int, other: Int) -> Bool {
  ((a, b), (c, d)) = (edge_of(faces, one), edge_of(faces, other))
  (a, b, one) < (c, d, other)
}

spec fn are_all(faces: [Face], sides: [Int]) -> Bool {
  opaque
  every side in 0..3 * faces.size { sides.has(side) }
}

// Whether `first` is the lowest of the sides that are along this side's edge.
spec fn is_first(faces: [Face], side: Int, first: Int) -> Bool {
  are_along_one_edge(faces, side, first)
    and every other in 0..first { not are_along_one_edge(faces, side, other) }
}

// What a side's neighbors in the sorted list say about its place in its ring.
proof fn neighbors_in_order(faces: [Face], sides: [Int], at: Int) {
  require are_sorted(faces, sides), are_all(faces, sides), 0 <= at < sides.size

  spec side = sides[at]
  claim if at == 0 or not are_along_one_edge(faces, sides[at - 1], side) {
    is_first(faces, side, side)
  }

  claim if at + 1 < sides.size and are_along_one_edge(faces, side, sides[at + 1]) {
    is_next(faces, side, sides[at + 1])
  } else {
    every other in side + 1..3 * faces.size { not are_along_one_edge(faces, side, other) }
  }
}

// Whether going around a ring from `side` meets one of these faces, by the time it gets to
// `target`.
internal spec fn leads_toward(faces: [Face], group: SpecSet<Int>, side: Int, target: Int) -> Bool {
  opaque
  any stop in 0..3 * faces.size {
    are_along_one_edge(faces, side, stop)
      and distance(faces, side, stop) <= distance(faces, side, target)
      and group.has(stop / 3)
  }
}

// If each face in a group leads on to another, they go all the way around the ring.
internal proof fn goes_around(faces: [Face], group: SpecSet<Int>, from: Int, target: Int) {
  require are_along_one_edge(faces, from, target), group.has(from / 3)
  require every side in 0..3 * faces.size {
    if group.has(side / 3) and are_along_one_edge(faces, side, target) {
      leads_toward(faces, group, side, target)
    }
  }

  decreases distance(faces, from, target)

  claim group.has(target / 3)

  prove every stop in 0..3 * faces.size {
    if are_along_one_edge(faces, from, stop)
        and distance(faces, from, stop) < distance(faces, from, target)
        and group.has(stop / 3) {
      group.has(target / 3)
    }
  } by {
    goes_around(faces, group, stop, target)
  }
}
