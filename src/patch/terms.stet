// The terms that claims about a patch use. None of them is built.

part of patch

spec fn Vertex.is_in_range(self) -> Bool {
  geometry.is_within_face(@anchor.weights) and 0.0 <= @uv.x <= 1.0 and 0.0 <= @uv.y <= 1.0
}

// Whether a vertex takes all of its weight from a face's vertices, or from copies welded to them.
// Only one that's on its own face's outline can be on another face too.
internal spec fn Vertex.is_on(self, surface: Surface, face: Int) -> Bool {
  mine = surface.faces.get(@anchor.face) else return false
  theirs = surface.faces.get(face) else return false
  if face != @anchor.face and @site(surface) is none { return false }
  every k in 0..3 {
    @anchor.weights[k] == 0.0 or geometry.has_vertex(theirs, mine[k])
  }
}

// Whether a vertex's weights put it in the box, under its point of the picture.
internal spec fn Vertex.is_aimed(self, surface: Surface, frame: Frame) -> Bool {
  opaque
  if not 0 <= @anchor.face < surface.faces.size { return false }
  @is_aimed_on(places_of(surface, frame, part_of(surface, frame, @anchor.face, :left)))
    or @is_aimed_on(places_of(surface, frame, part_of(surface, frame, @anchor.face, :right)))
}

spec fn Vertex.is_aimed_on(self, places: [Vec3; 3]) -> Bool {
  opaque
  if clip.are_near_box(places) {
    @shows(geometry.point_on([0, 1, 2], @anchor.weights, places))
  }
}

spec fn Vertex.shows(self, place: Vec3) -> Bool {
  (2.0 * @uv.x - 1.0 - place.x).abs() <= 1e-6
    and (2.0 * @uv.y - 1.0 - place.y).abs() <= 1e-6
    and place.z.abs() <= 1.0 + 1e-6
}

internal spec fn are_on(surface: Surface, vertices: [Vertex], indexes: [Int], face: Int) -> Bool {
  every index in indexes {
    0 <= index < vertices.size and vertices[index].is_on(surface, face)
  }
}

internal spec fn has_face(triangles: [Triangle], face: Int) -> Bool {
  any triangle in triangles { triangle.face == face }
}

// Whether a triangle that names this face uses this vertex.
internal spec fn is_drawn_on(triangles: [Triangle], vertex: Int, face: Int) -> Bool {
  any triangle in triangles { triangle.face == face and triangle.vertices.has(vertex) }
}

// Whether each vertex is anchored to a face that it's drawn on, and has that face's given vertices.
internal spec fn follow_own_faces(
  surface: Surface,
  vertices: [Vertex],
  triangles: [Triangle],
) -> Bool {
  every at, vertex in vertices {
    is_drawn_on(triangles, at, vertex.anchor.face) and vertex.has_given_sources(surface)
  }
}

internal spec fn Vertex.has_given_sources(self, surface: Surface) -> Bool {
  0 <= @anchor.face < surface.faces.size and @sources == surface.given_face(@anchor.face)
}

// Whether no source vertex, and no point on a source edge, has two of these vertices.
internal spec fn are_shared(surface: Surface, vertices: [Vertex]) -> Bool {
  every one in 0..vertices.size {
    every other in 0..one {
      vertices[one].site(surface) is none
        or vertices[one].site(surface) != vertices[other].site(surface)
    }
  }
}

// Whether each vertex is used by every face of the patch that it lies on.
internal spec fn have_no_cracks(
  surface: Surface,
  vertices: [Vertex],
  triangles: [Triangle],
) -> Bool {
  opaque
  every at, vertex in vertices {
    every triangle in triangles {
      if vertex.is_on(surface, triangle.face) { is_drawn_on(triangles, at, triangle.face) }
    }
  }
}

// Whether a value of u is within the half of the picture that's toward a part's end, if it has one.
internal spec fn is_in_half(u: F64, end: End?) -> Bool {
  match end {
    none => true
    some(:left) => u < 0.5
    some(:right) => u > 0.5
  }
}

// Whether each vertex is used by the face of every piece that it lies on.
internal spec fn are_stitched(
  surface: Surface,
  pieces: [Piece],
  vertices: [Vertex],
  triangles: [Triangle],
) -> Bool {
  opaque
  every at, vertex in vertices {
    every piece in pieces {
      if piece.facing is :toward(_)
          and vertex.is_on(surface, piece.face)
          and is_in_half(vertex.uv.x, piece.end) {
        is_drawn_on(triangles, at, piece.face)
      }
    }
  }
}

// Whether a triangle on a part of a wrap that's toward one end has no vertex toward the other.
internal spec fn Triangle.keeps_to(
  self,
  surface: Surface,
  frame: Frame,
  part: Part,
  vertices: [Vertex],
) -> Bool {
  opaque
  @face == part.face and every end: End {
    every at in @vertices {
      if not frame.is_flat() and places.lies_toward(surface, frame, part, end) {
        0 <= at < vertices.size and vertices[at].keeps_to(surface, frame, part.face, end)
      }
    }
  }
}

spec fn Vertex.keeps_to(self, surface: Surface, frame: Frame, face: Int, end: End) -> Bool {
  opaque
  if places.is_face_near_box(surface, frame, face)
      and places.is_face_near_box(surface, frame, @anchor.face) {
    not is_in_half(@uv.x, end.opposite())
  }
}

internal spec fn Triangle.is_from(self, pieces: [Piece]) -> Bool {
  any piece in pieces {
    piece.face == @face and identical(piece.facing, :toward(@opacity))
  }
}
