// Why a wrap's two ends never share a vertex.
//
// Vertices are shared by their sites, and only an edge that passes the back is in the box at both
// ends. A turn is wider than the box by more than clipping's rounding, so no point of it is at
// both.

part of patch

// Whether a vertex is one of a piece's corners, or is shared with one.
spec fn stands_for(surface: Surface, piece: Piece, vertex: Vertex) -> Bool {
  opaque
  is_corner_of(piece, vertex)
    or (site_at(surface, vertex) is some(site) and has_site(surface, piece, site))
}

internal spec fn Triangle.is_in(self, surface: Surface, piece: Piece, vertices: [Vertex]) -> Bool {
  opaque
  @face == piece.face and every at in @vertices {
    0 <= at < vertices.size and stands_for(surface, piece, vertices[at])
  }
}

// Whether each triangle is in a piece, and each of the first `done` pieces that shows has one.
internal spec fn are_fans(
  surface: Surface,
  pieces: [Piece],
  done: Int,
  vertices: [Vertex],
  triangles: [Triangle],
) -> Bool {
  opaque
  every triangle in triangles {
    any piece in pieces { triangle.is_in(surface, piece, vertices) }
  }
    and every at, piece in pieces {
      if at < done and piece.facing is :toward(_) {
        any triangle in triangles { triangle.is_in(surface, piece, vertices) }
      }
    }
}

proof fn fans_one_more(
  surface: Surface,
  pieces: [Piece],
  done: Int,
  old_vertices: [Vertex],
  old_triangles: [Triangle],
  vertices: [Vertex],
  triangles: [Triangle],
) {
  require 0 <= done < pieces.size, are_fans(surface, pieces, done, old_vertices, old_triangles)
  require starts_with(vertices, old_vertices), starts_with(triangles, old_triangles)
  require every at in old_triangles.size..triangles.size {
    triangles[at].is_in(surface, pieces[done], vertices)
  }

  require if pieces[done].facing is :toward(_) { triangles.size > old_triangles.size }

  claim are_fans(surface, pieces, done + 1, vertices, triangles)
}

// How far across the box a point of an edge is, on the way toward one end.
spec fn EdgePoint.across(self, surface: Surface, frame: Frame, end: End) -> F64 {
  place_of(surface, frame, @low, end).x * F64.from_bits(@low_weight)
    + place_of(surface, frame, @high, end).x * F64.from_bits(@high_weight)
}

// Whether a point of an edge is within the box's width, on the way toward one end.
spec fn EdgePoint.is_between_ends(self, surface: Surface, frame: Frame, end: End) -> Bool {
  opaque
  place_of(surface, frame, @low, end).x.abs() <= 1e6
    and place_of(surface, frame, @high, end).x.abs() <= 1e6
    and are_weights(F64.from_bits(@low_weight), F64.from_bits(@high_weight))
    and @across(surface, frame, end).abs() <= 1.0 + max_edge_drift
}

spec fn are_weights(u: F64, v: F64) -> Bool {
  0.0 <= u <= 1.1 and 0.0 <= v <= 1.1 and u + v >= 1.0 - 1e-12
}

spec fn Site.is_toward(self, surface: Surface, frame: Frame, end: End) -> Bool {
  match self {
    :at_vertex(vertex) => end_of(surface, frame, vertex) == end
    :on_edge(point) => if places.passes_back(surface, frame, point.low, point.high) {
      point.is_between_ends(surface, frame, end)
    } else {
      end_of(surface, frame, point.low) == end and end_of(surface, frame, point.high) == end
    }
  }
}

proof fn is_at_one_end(surface: Surface, frame: Frame, point: EdgePoint) {
  require not frame.is_flat()
  require 0 <= point.low < surface.positions.size, 0 <= point.high < surface.positions.size

  claim not (point.is_between_ends(surface, frame, :left)
    and point.is_between_ends(surface, frame, :right))

  if point.is_between_ends(surface, frame, :left)
      and point.is_between_ends(surface, frame, :right) {
    places.are_a_turn_apart(surface, frame, point.low)
    places.are_a_turn_apart(surface, frame, point.high)
    stay_apart(
      place_of(surface, frame, point.low, :left).x,
      place_of(surface, frame, point.low, :right).x,
      F64.from_bits(point.low_weight),
      place_of(surface, frame, point.high, :left).x,
      place_of(surface, frame, point.high, :right).x,
      F64.from_bits(point.high_weight),
    )
  }
}

proof fn stay_apart(a_left: F64, a_right: F64, u: F64, b_left: F64, b_right: F64, v: F64) {
  require a_left.abs() <= 1e6, a_right.abs() <= 1e6, a_right - a_left >= min_rounded_turn
  require b_left.abs() <= 1e6, b_right.abs() <= 1e6, b_right - b_left >= min_rounded_turn
  require are_weights(u, v)

  claim not ((a_left * u + b_left * v).abs() <= 1.0 + max_edge_drift
    and (a_right * u + b_right * v).abs() <= 1.0 + max_edge_drift)
}

// A corner on the edge that's opposite corner `k` of a part at the back is in the box at that end.
proof fn finds_between_ends(
  surface: Surface,
  frame: Frame,
  part: Part,
  corner: Corner,
  k: Int,
  end: End,
) {
  require places.is_cut_from(corner, surface, frame, part), part.end == end
  require clip.are_near_box(places_of(surface, frame, part)), 0 <= k < 3, corner.weights[k] == 0.0

  spec (face, i, j) = (surface.faces[part.face], (k + 1) % 3, (k + 2) % 3)
  claim edge_point(face[i], corner.weights[i], face[j], corner.weights[j])
    .is_between_ends(surface, frame, end)

  [a, b, c] = places_of(surface, frame, part)
  weighs_two([a.x, b.x, c.x], corner.weights, corner.place.x, k)
  prove identical([a.x, b.x, c.x][i], place_of(surface, frame, face[i], end).x)
  prove identical([a.x, b.x, c.x][j], place_of(surface, frame, face[j], end).x)
}

proof fn weighs_two(xs: [F64; 3], weights: Weights, x: F64, k: Int) {
  require xs[0].abs() <= 1e6, xs[1].abs() <= 1e6, xs[2].abs() <= 1e6, x.abs() <= 1.0
  require geometry.is_within_face(weights), 0 <= k < 3, weights[k] == 0.0
  require (x - (xs[0] * weights[0] + xs[1] * weights[1] + xs[2] * weights[2])).abs()
    <= max_corner_drift

  spec (i, j) = ((k + 1) % 3, (k + 2) % 3)
  claim are_weights(weights[i], weights[j]) and are_weights(weights[j], weights[i]) by { cases k }
  claim (xs[i] * weights[i] + xs[j] * weights[j]).abs() <= 1.0 + max_edge_drift by { cases k }
  claim (xs[j] * weights[j] + xs[i] * weights[i]).abs() <= 1.0 + max_edge_drift by { cases k }

  prove weights[0] <= 1.1 and weights[1] <= 1.1 and weights[2] <= 1.1
}

// A corner's site is toward an end if its part is, and only if the corner is.
proof fn site_goes_with_corner(
  surface: Surface,
  frame: Frame,
  part: Part,
  corner: Corner,
  site: Site,
  end: End,
) {
  require not frame.is_flat(), places.is_cut_from(corner, surface, frame, part)
  require site_on(surface, part.face, corner.weights) == site
  require places.is_face_near_box(surface, frame, part.face)

  claim if places.lies_toward(surface, frame, part, end) { site.is_toward(surface, frame, end) }
  claim if site.is_toward(surface, frame, end) { clip.is_toward(corner.place, end) }

  [u, v, w] = corner.weights
  k = if u == 0.0 { 0 } else if v == 0.0 { 1 } else { 2 }
  (face, i, j) = (surface.faces[part.face], (k + 1) % 3, (k + 2) % 3)
  places.corner_goes_with_edge(surface, frame, part, corner, k, end)
  point = edge_point(face[i], corner.weights[i], face[j], corner.weights[j])
  prove site
    == if corner.weights[i] == 0.0 {
      Site.at_vertex(face[j])
    } else if corner.weights[j] == 0.0 {
      Site.at_vertex(face[i])
    } else {
      Site.on_edge(point)
    }

  places.sorts_edge(surface, frame, part, i, j)
  if part.end is some(own_end) {
    finds_between_ends(surface, frame, part, corner, k, own_end)
    is_at_one_end(surface, frame, point)
  }
}

internal proof fn keeps_to_part(
  surface: Surface,
  frame: Frame,
  pieces: [Piece],
  vertices: [Vertex],
  triangle: Triangle,
  piece: Piece,
) {
  require every each in pieces { each.is_cut_from(surface, frame) }
  require every vertex in vertices { vertex.is_from(pieces) }
  require piece.is_cut_from(surface, frame), triangle.is_in(surface, piece, vertices)

  claim triangle.keeps_to(surface, frame, piece.part(), vertices)

  prove every end: End {
    every at in triangle.vertices {
      if not frame.is_flat() and places.lies_toward(surface, frame, piece.part(), end) {
        vertices[at].keeps_to(surface, frame, piece.face, end)
      }
    }
  } by {
    vertex = vertices[at]
    prove every other in pieces {
      every corner in other.corners {
        if vertex.anchor.face == other.face and vertex.is_at(corner) {
          vertex.keeps_to(surface, frame, piece.face, end)
        }
      }
    } by {
      vertex_keeps_to(surface, frame, piece, vertex, other.part(), corner, end)
    }
  }
}

// The vertex was made from `corner` of the part `source`, and may be shared with this piece.
proof fn vertex_keeps_to(
  surface: Surface,
  frame: Frame,
  piece: Piece,
  vertex: Vertex,
  source: Part,
  corner: Corner,
  end: End,
) {
  require not frame.is_flat(), piece.is_cut_from(surface, frame), stands_for(surface, piece, vertex)
  require places.lies_toward(surface, frame, piece.part(), end)
  require places.is_cut_from(corner, surface, frame, source)
  require vertex.anchor.face == source.face, vertex.is_at(corner)

  claim vertex.keeps_to(surface, frame, piece.face, end)

  prove every own in piece.corners {
    if vertex.is_at(own) { not is_in_half(vertex.uv.x, end.opposite()) }
  } by {
    places.lies_with_part(surface, frame, piece.part(), own, end)
    halves(own.place.x)
  }

  if places.is_face_near_box(surface, frame, piece.face)
      and places.is_face_near_box(surface, frame, source.face)
      and site_at(surface, vertex) is some(site) {
    prove every own in piece.corners {
      if site_on(surface, piece.face, own.weights) == site { site.is_toward(surface, frame, end) }
    } by {
      site_goes_with_corner(surface, frame, piece.part(), own, site, end)
    }

    site_goes_with_corner(surface, frame, source, corner, site, end)
    halves(corner.place.x)
  }
}
