// What it means for two faces to be connected. Only claims use this.

import ./geometry { Face }

// A face that repeats a vertex has no edge between the two, since that's only a point.
spec fn has_edge(face: Face, a: Int, b: Int) -> Bool {
  if a == b { return false }
  (face[0] == a and (face[1] == b or face[2] == b))
    or (face[1] == a and (face[0] == b or face[2] == b))
    or (face[2] == a and (face[0] == b or face[1] == b))
}

pub spec fn share_an_edge(one: Face, other: Face) -> Bool {
  has_edge(other, one[0], one[1])
    or has_edge(other, one[1], one[2])
    or has_edge(other, one[2], one[0])
}

// Whether a set of faces has all of its members' neighbors.
pub spec fn is_closed(faces: [Face], group: SpecSet<Int>) -> Bool {
  every one in 0..faces.size {
    every other in 0..faces.size {
      if group.has(one) and share_an_edge(faces[one], faces[other]) { group.has(other) }
    }
  }
}

// Two faces are connected if the mesh can't be split between them without parting two neighbors.
pub spec fn are_connected(faces: [Face], from: Int, to: Int) -> Bool {
  opaque
  every group: SpecSet<Int> {
    if is_closed(faces, group) and group.has(from) { group.has(to) }
  }
}
