// How two pieces find that they have a vertex in common.

part of patch

// Names a point on a face's outline in a way that's the same for each face that has the point.
type Site = at_vertex(Int) | on_edge(EdgePoint)

// The weights are kept as bits, since they have to match exactly.
data EdgePoint { low: Int, high: Int, low_weight: u64, high_weight: u64 }

// Returns none for a point inside the face, which no other face has. It goes by the surface's faces
// and not by `sources`, which differ on the two sides of a welded seam.
fn Vertex.site(self, surface: Surface) -> Site? {
  require 0 <= @anchor.face < surface.faces.size

  site_of(surface.faces[@anchor.face], @anchor.weights)
}

fn site_of(face: Face, weights: Weights) -> Site? {
  [a, b, c] = face
  [u, v, w] = weights
  match (u == 0.0, v == 0.0, w == 0.0) {
    (false, true, true) => :at_vertex(a)
    (true, false, true) => :at_vertex(b)
    (true, true, false) => :at_vertex(c)
    (true, false, false) => :on_edge(edge_point(b, v, c, w))
    (false, true, false) => :on_edge(edge_point(c, w, a, u))
    (false, false, true) => :on_edge(edge_point(a, u, b, v))
    else => none
  }
}

fn edge_point(a: Int, a_weight: F64, b: Int, b_weight: F64) -> EdgePoint {
  if a < b {
    EdgePoint { low: a, high: b, low_weight: a_weight.bits(), high_weight: b_weight.bits() }
  } else {
    EdgePoint { low: b, high: a, low_weight: b_weight.bits(), high_weight: a_weight.bits() }
  }
}

// `are_shared` relies on `site`, so this says that two vertices with the same weights on the ends
// of one edge have the same site, however their faces list those ends.
pub proof fn sites_agree(surface: Surface, one: Vertex, other: Vertex) {
  require 0 <= one.anchor.face < surface.faces.size, 0 <= other.anchor.face < surface.faces.size

  claim every i in 0..3 {
    every j in 0..3 {
      if one.matches_along(surface, i, other, j, 1) or one.matches_along(surface, i, other, j, 2) {
        one.site(surface) is not none and one.site(surface) == other.site(surface)
      }
    }
  }
}

// Whether this vertex's edge opposite corner i, and the other's opposite j, are one edge with the
// same weights. `turn` is 1 if the edges run the same way, and 2 if not.
spec fn Vertex.matches_along(
  self,
  surface: Surface,
  i: Int,
  other: Vertex,
  j: Int,
  turn: Int,
) -> Bool {
  (a, b, c, d) = ((i + 1) % 3, (i + 2) % 3, (j + turn) % 3, (j + 2 * turn) % 3)
  (mine, theirs) = (@anchor.weights, other.anchor.weights)
  (my_face, their_face) = (surface.faces[@anchor.face], surface.faces[other.anchor.face])
  my_face[a] != my_face[b]
    and (my_face[a], my_face[b]) == (their_face[c], their_face[d])
    and identical((mine[a], mine[b]), (theirs[c], theirs[d]))
    and mine[i] == 0.0
    and theirs[j] == 0.0
    and (mine[a] != 0.0 or mine[b] != 0.0)
}
