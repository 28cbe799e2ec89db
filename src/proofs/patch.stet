// Why pieces that cut their common edges alike are joined with no cracks.

part of patch

spec fn site_on(surface: Surface, face: Int, weights: Weights) -> Site? {
  opaque
  site_of(try surface.faces.get(face), weights)
}

spec fn site_at(surface: Surface, vertex: Vertex) -> Site? {
  site_on(surface, vertex.anchor.face, vertex.anchor.weights)
}

spec fn is_corner_of(piece: Piece, vertex: Vertex) -> Bool {
  opaque
  vertex.anchor.face == piece.face and any corner in piece.corners { vertex.is_at(corner) }
}

spec fn Vertex.is_at(self, corner: Corner) -> Bool {
  identical(@anchor.weights, corner.weights)
    and identical(@uv.x, u_of(corner))
    and identical(@uv.y, (corner.place.y + 1.0) / 2.0)
}

spec fn u_of(corner: Corner) -> F64 { (corner.place.x + 1.0) / 2.0 }

spec fn has_site(surface: Surface, piece: Piece, site: Site?) -> Bool {
  opaque
  any corner in piece.corners { site_on(surface, piece.face, corner.weights) == site }
}

// Whether a point of a face is on the outline of a piece's face, and that piece shows.
spec fn touches(surface: Surface, face: Int, weights: Weights, piece: Piece) -> Bool {
  opaque
  mine = surface.faces.get(face) else return false
  theirs = surface.faces.get(piece.face) else return false
  piece.facing is :toward(_) and geometry.is_common(weights, mine, theirs)
}

// Whether each piece that a point touches has a corner there, unless it's at the other end.
spec fn is_agreed(surface: Surface, face: Int, weights: Weights, u: F64, pieces: [Piece]) -> Bool {
  opaque
  every piece in pieces {
    if touches(surface, face, weights, piece) and is_in_half(u, piece.end) {
      has_site(surface, piece, site_on(surface, face, weights))
    }
  }
}

internal spec fn meets_all(surface: Surface, piece: Piece, pieces: [Piece]) -> Bool {
  opaque
  if piece.facing is :toward(_) {
    every corner in piece.corners {
      is_agreed(surface, piece.face, corner.weights, u_of(corner), pieces)
    }
  }
}

internal proof fn pieces_meet(surface: Surface, frame: Frame, pieces: [Piece]) {
  require every piece in pieces { piece.is_cut_from(surface, frame) }

  claim every piece in pieces { piece.is_polygon_on(surface) }
  claim every piece in pieces { meets_all(surface, piece, pieces) } by {
    if piece.facing is :toward(_) {
      prove every at, corner in piece.corners {
        is_agreed(surface, piece.face, corner.weights, u_of(corner), pieces)
      } by {
        prove every other in pieces {
          if touches(surface, piece.face, corner.weights, other)
              and is_in_half(u_of(corner), other.end) {
            has_site(surface, other, site_on(surface, piece.face, corner.weights))
          }
        } by {
          corner_meets(surface, frame, piece, at, other)
        }
      }
    }
  }
}

proof fn corner_meets(surface: Surface, frame: Frame, piece: Piece, at: Int, other: Piece) {
  require piece.is_cut_from(surface, frame), other.is_cut_from(surface, frame)
  require piece.facing is :toward(_), 0 <= at < piece.corners.size
  require touches(surface, piece.face, piece.corners[at].weights, other)
  require is_in_half(u_of(piece.corners[at]), other.end)

  spec weights = piece.corners[at].weights
  claim has_site(surface, other, site_on(surface, piece.face, weights))

  (mine, theirs) = (surface.faces[piece.face], surface.faces[other.face])
  my_places = places_of(surface, frame, piece.part())
  their_places = places_of(surface, frame, other.part())
  halves(piece.corners[at].place.x)
  places.agree_at(surface, frame, piece.part(), piece.corners[at], other.part())
  clip.shares_corner(mine, my_places, piece.corners, theirs, their_places, other.corners, at)
  prove every corner in other.corners {
    if corner.weights == geometry.carried_over(weights, mine, theirs) {
      site_on(surface, other.face, corner.weights) == site_on(surface, piece.face, weights)
    }
  } by {
    carries_site(mine, weights, theirs, corner.weights)
  }
}

proof fn halves(x: F64) {
  require x.abs() <= 1.0

  claim if x >= 0.0 { (x + 1.0) / 2.0 >= 0.5 }
  claim if x <= 0.0 { (x + 1.0) / 2.0 <= 0.5 }
}

proof fn carries_site(mine: Face, weights: Weights, theirs: Face, carried: Weights) {
  require geometry.are_distinct_spec(mine), geometry.are_distinct_spec(theirs)
  require geometry.is_common(weights, mine, theirs),
    carried == geometry.carried_over(weights, mine, theirs)

  claim site_of(theirs, carried) == site_of(mine, weights)

  exact = geometry.carried_over(weights, mine, theirs)
  same_bits(carried[0], exact[0])
  same_bits(carried[1], exact[1])
  same_bits(carried[2], exact[2])
}

proof fn same_bits(x: F64, y: F64) {
  require x == y

  claim identical(x, y) or (x == 0.0 and y == 0.0)
}

// Whether these vertices are at the sites of a piece's first corners.
spec fn is_outline(surface: Surface, piece: Piece, outline: [Int], vertices: [Vertex]) -> Bool {
  outline.size <= piece.corners.size and every at, index in outline {
    0 <= index < vertices.size
      and site_at(surface, vertices[index])
        == site_on(surface, piece.face, piece.corners[at].weights)
  }
}

spec fn uses_site(
  surface: Surface,
  face: Int,
  site: Site?,
  vertices: [Vertex],
  triangles: [Triangle],
) -> Bool {
  opaque
  any at in 0..vertices.size {
    site_at(surface, vertices[at]) == site and is_drawn_on(triangles, at, face)
  }
}

// Whether a piece's face uses a vertex at each of the piece's corners.
spec fn is_drawn(
  surface: Surface,
  piece: Piece,
  vertices: [Vertex],
  triangles: [Triangle],
) -> Bool {
  opaque
  has_face(triangles, piece.face) and every corner in piece.corners {
    uses_site(
      surface,
      piece.face,
      site_on(surface, piece.face, corner.weights),
      vertices,
      triangles,
    )
  }
}

// What's true once `join` has been through the first `done` pieces.
spec fn are_joined(
  surface: Surface,
  pieces: [Piece],
  done: Int,
  vertices: [Vertex],
  triangles: [Triangle],
) -> Bool {
  opaque
  every vertex in vertices {
    is_agreed(surface, vertex.anchor.face, vertex.anchor.weights, vertex.uv.x, pieces)
  }
    and every at, piece in pieces {
      if at < done and piece.facing is :toward(_) { is_drawn(surface, piece, vertices, triangles) }
    }
}

proof fn joins_one_more(
  surface: Surface,
  pieces: [Piece],
  done: Int,
  old_vertices: [Vertex],
  old_triangles: [Triangle],
  vertices: [Vertex],
  triangles: [Triangle],
) {
  require 0 <= done < pieces.size, meets_all(surface, pieces[done], pieces)
  require are_joined(surface, pieces, done, old_vertices, old_triangles)
  require starts_with(vertices, old_vertices), starts_with(triangles, old_triangles)
  require every at in old_vertices.size..vertices.size {
    pieces[done].facing is :toward(_) and is_corner_of(pieces[done], vertices[at])
  }

  require if pieces[done].facing is :toward(_) {
    is_drawn(surface, pieces[done], vertices, triangles)
  }

  claim are_joined(surface, pieces, done + 1, vertices, triangles)
}

proof fn leaves_no_cracks(
  surface: Surface,
  pieces: [Piece],
  vertices: [Vertex],
  triangles: [Triangle],
) {
  require follow_own_faces(surface, vertices, triangles), are_shared(surface, vertices)
  require are_joined(surface, pieces, pieces.size, vertices, triangles)
  require every triangle in triangles { triangle.is_from(pieces) }

  claim are_stitched(surface, pieces, vertices, triangles)

  prove every at, vertex in vertices {
    every piece in pieces {
      if piece.facing is :toward(_)
          and vertex.is_on(surface, piece.face)
          and is_in_half(vertex.uv.x, piece.end) {
        is_drawn_on(triangles, at, piece.face)
      }
    }
  } by {
    if piece.face != vertex.anchor.face {
      site = site_at(surface, vertex)
      prove uses_site(surface, piece.face, site, vertices, triangles)
    }
  }
}

internal spec fn Vertex.is_from(self, pieces: [Piece]) -> Bool {
  opaque
  any piece in pieces { is_corner_of(piece, self) }
}

internal proof fn aims_vertex(surface: Surface, frame: Frame, pieces: [Piece], vertex: Vertex) {
  require vertex.is_from(pieces), every piece in pieces { piece.is_cut_from(surface, frame) }

  claim vertex.is_aimed(surface, frame)

  prove every piece in pieces {
    every corner in piece.corners {
      if vertex.anchor.face == piece.face and vertex.is_at(corner) {
        vertex.is_aimed(surface, frame)
      }
    }
  } by {
    aims_corner(places_of(surface, frame, piece.part()), corner, vertex)
  }
}

proof fn aims_corner(places: [Vec3; 3], corner: Corner, vertex: Vertex) {
  require corner.is_sound(), corner.is_true_to(places), vertex.is_at(corner)

  claim vertex.is_aimed_on(places)

  if clip.are_near_box(places) {
    point = geometry.point_on([0, 1, 2], corner.weights, places)
    converts(corner.place.x, point.x)
    converts(corner.place.y, point.y)
    clip.stays_about_in_box(corner.place.z, point.z)
  }
}

proof fn converts(x: F64, exact: F64) {
  require x.abs() <= 1.0, (x - exact).abs() <= max_corner_drift

  claim (2.0 * ((x + 1.0) / 2.0) - 1.0 - exact).abs() <= 1e-6
}
