// Which faces a start is on. Only claims use this.

import ./edges { are_along_one_edge }
import ./geometry { Face }
import ./surface { Anchor }

// Whether all of an anchor's weight is on the ends of a half-edge, which aren't one vertex.
internal spec fn is_on_edge_spec(faces: [Face], anchor: Anchor, half_edge: Int) -> Bool {
  opaque
  if not (0 <= anchor.face < faces.size and 0 <= half_edge < 3 * faces.size) { return false }
  (low, high) = edges.edge_of(faces, half_edge)
  low != high and every k, vertex in faces[anchor.face] {
    if anchor.weights[k] > 0.0 { vertex == low or vertex == high }
  }
}

// Whether a set has the anchor's face, and its members' neighbors across edges that the anchor is
// on.
spec fn surrounds(faces: [Face], anchor: Anchor, group: SpecSet<Int>) -> Bool {
  opaque
  group.has(anchor.face) and every one in 0..3 * faces.size {
    every other in 0..3 * faces.size {
      if group.has(one / 3)
          and are_along_one_edge(faces, one, other)
          and is_on_edge_spec(faces, anchor, one) {
        group.has(other / 3)
      }
    }
  }
}

// Whether a face can be reached from the anchor's own, across edges that the anchor is on.
internal spec fn is_around(faces: [Face], anchor: Anchor, face: Int) -> Bool {
  opaque
  every group: SpecSet<Int> {
    if surrounds(faces, anchor, group) { group.has(face) }
  }
}

internal proof fn across(faces: [Face], anchor: Anchor, one: Int, other: Int) {
  require are_along_one_edge(faces, one, other), is_around(faces, anchor, one / 3)

  claim is_on_edge_spec(faces, anchor, one) == is_on_edge_spec(faces, anchor, other)
  claim if is_on_edge_spec(faces, anchor, one) { is_around(faces, anchor, other / 3) }
}

// Whether a set has the next face around a half-edge's ring, if the anchor is on that half-edge.
internal spec fn has_next(
  faces: [Face],
  anchor: Anchor,
  next: [Int],
  found: [Int],
  half_edge: Int,
) -> Bool {
  0 <= half_edge < next.size
    and if is_on_edge_spec(faces, anchor, half_edge) { found.has(next[half_edge] / 3) }
}

// One step around each ring, from each face that's found, is enough to find them all.
internal proof fn finds_all(faces: [Face], anchor: Anchor, next: [Int], found: [Int]) {
  require edges.are_links(faces, next), found.has(anchor.face)
  require every half_edge in 0..3 * faces.size {
    if found.has(half_edge / 3) { has_next(faces, anchor, next, found, half_edge) }
  }

  claim every face: Int {
    if is_around(faces, anchor, face) { found.has(face) }
  }

  group = SpecSet.of(found)
  prove every one in 0..3 * faces.size {
    every other in 0..3 * faces.size {
      if group.has(one / 3)
          and are_along_one_edge(faces, one, other)
          and is_on_edge_spec(faces, anchor, one) {
        group.has(other / 3)
      }
    }
  } by {
    edges.goes_around(faces, group, one, other)
  }
}
