// Joins the pieces of faces into one small mesh.

part of patch

internal fn join(surface: Surface, pieces: [Piece]) -> Patch {
  proved require every piece in pieces { piece.is_polygon_on(surface) }
  proved require every piece in pieces { meets_all(surface, piece, pieces) }

  claim are_stitched(surface, pieces, result.vertices, result.triangles)
  claim are_fans(surface, pieces, pieces.size, result.vertices, result.triangles)
  claim every piece in pieces {
    if piece.facing is :toward(_) { has_face(result.triangles, piece.face) }
  }

  claim result.source_count == surface.positions.size
  claim follow_own_faces(surface, result.vertices, result.triangles)
  claim every triangle in result.triangles { triangle.is_from(pieces) }
  claim every vertex in result.vertices { vertex.is_from(pieces) }
  claim are_shared(surface, result.vertices)
  claim every triangle in result.triangles {
    are_on(surface, result.vertices, triangle.vertices, triangle.face)
  }

  var pool = Pool { surface }, triangles = List<Triangle>()
  for at, piece in pieces {
    // Each piece so far is drawn, and every piece that a vertex lies on has a corner there.
    invariant are_joined(surface, pieces, at, pool.vertices, triangles)

    // Each triangle uses only vertices that stand for the corners of one piece.
    invariant are_fans(surface, pieces, at, pool.vertices, triangles)

    spec (vertices_before, triangles_before) = (pool.vertices, triangles)
    if piece.facing is :toward(opacity) { pool.draw(edit triangles, piece, opacity) }
    proof fans_one_more(
      surface, pieces, at, vertices_before, triangles_before, pool.vertices, triangles,
    )

    proof joins_one_more(
      surface, pieces, at, vertices_before, triangles_before, pool.vertices, triangles,
    )
  }

  proof leaves_no_cracks(surface, pieces, pool.vertices, triangles)
  vertex_opacities = smooth_opacities(surface, triangles, pool.vertices.size)
  Patch {
    vertices: pool.vertices,
    triangles,
    vertex_opacities,
    source_count: surface.positions.size,
  }
}

fn Pool.draw(edit self, edit triangles: List<Triangle>, piece: Piece, opacity: F64) {
  proved require piece.is_polygon_on(@surface), follow_own_faces(@surface, @vertices, triangles)
  proved require every triangle in triangles {
    are_on(@surface, @vertices, triangle.vertices, triangle.face)
  }

  claim identical(@surface, old @surface) and follow_own_faces(@surface, @vertices, triangles)
  claim every triangle in triangles {
    are_on(@surface, @vertices, triangle.vertices, triangle.face)
  }

  claim starts_with(@vertices, old @vertices) and starts_with(triangles, old triangles)
  claim every at in (old triangles).size..triangles.size {
    triangles[at].face == piece.face and identical(triangles[at].opacity, opacity)
  }

  claim every at in (old @vertices).size..@vertices.size { is_corner_of(piece, @vertices[at]) }
  claim is_drawn(@surface, piece, @vertices, triangles)
  claim triangles.size > (old triangles).size
  claim every at in (old triangles).size..triangles.size {
    triangles[at].is_in(@surface, piece, @vertices)
  }

  outline = @add_all(piece)
  add_fan(edit triangles, outline, piece.face, opacity)
}

// A piece is convex, so a fan from any of its corners covers it.
fn add_fan(edit triangles: List<Triangle>, outline: [Int], face: Int, opacity: F64) {
  claim starts_with(triangles, old triangles)
  claim every at in (old triangles).size..triangles.size {
    triangles[at].face == face
      and identical(triangles[at].opacity, opacity)
      and every vertex in triangles[at].vertices { outline.has(vertex) }
  }

  claim if outline.size >= 3 { triangles.size > (old triangles).size }
  claim if outline.size >= 3 {
    every vertex in outline { is_drawn_on(triangles, vertex, face) }
  }

  for at in 2..outline.size {
    triangles.push(Triangle { vertices: [outline[0], outline[at - 1], outline[at]], face, opacity })
  }
}

// Averages the triangles around each vertex. Each counts by the size of its source face, so that a
// thin bevel doesn't fade the broad face beside it.
fn smooth_opacities(surface: Surface, triangles: [Triangle], vertex_count: Size) -> List<F64> {
  proved require every triangle in triangles {
    0 <= triangle.face < surface.faces.size and geometry.is_among(triangle.vertices, vertex_count)
  }

  var sums = List.filled(vertex_count, 0.0), weights = List.filled(vertex_count, 0.0)
  for triangle in triangles {
    weight = geometry.area_of(surface.given_corners(triangle.face))
    for vertex in triangle.vertices {
      sums[vertex] += weight * triangle.opacity
      weights[vertex] += weight
    }
  }

  List.filled_by(vertex_count, vertex => sums[vertex] / weights[vertex])
}

// The vertices so far, and the index of each one that another piece may share.
type Pool { surface: read Surface, vertices: List<Vertex> = [], by_site: Map<Site, Int> = Map() }
  claim every vertex in @vertices { vertex.has_given_sources(@surface) }
  claim every vertex in @vertices { vertex.is_in_range() }
  claim every site, index in @by_site {
    0 <= index < @vertices.size and @vertices[index].site(@surface) == site
  }
  claim every index, vertex in @vertices {
    if vertex.site(@surface) is some(site) { @by_site.get(site) == index }
  }

spec fn Pool.extends(self, earlier: Pool) -> Bool {
  identical(@surface, earlier.surface) and starts_with(@vertices, earlier.vertices)
}

// Returns the index of each of a piece's corners.
fn Pool.add_all(edit self, piece: Piece) -> List<Int> {
  proved require piece.is_polygon_on(@surface)

  claim @extends(old self) and are_on(@surface, @vertices, result, piece.face)
  claim result.size == piece.corners.size
  claim every at in (old @vertices).size..@vertices.size {
    result.has(at)
      and @vertices[at].anchor.face == piece.face
      and is_corner_of(piece, @vertices[at])
  }

  claim is_outline(@surface, piece, result, @vertices)
  claim every at in result { stands_for(@surface, piece, @vertices[at]) }

  sources = @surface.given_face(piece.face)
  var outline = List<Int>()
  for done, corner in piece.corners {
    invariant @extends(old self) and outline.size == done
    invariant is_outline(@surface, piece, outline, @vertices)

    vertex = vertex_at(corner, piece.face, sources)
    prove is_corner_of(piece, vertex)
    outline.push(@add(vertex))
    prove stands_for(@surface, piece, @vertices[outline[done]])
  }

  outline
}

// Returns the index of the vertex that's already at that site, if there is one.
fn Pool.add(edit self, vertex: Vertex) -> Int {
  proved require vertex.has_given_sources(@surface)
  proved require vertex.is_in_range()

  claim @extends(old self)
  claim 0 <= result < @vertices.size and @vertices[result].is_on(@surface, vertex.anchor.face)
  claim @vertices[result].site(@surface) == vertex.site(@surface)
  claim if vertex.site(@surface) is none { identical(@vertices[result], vertex) }
  claim every at in (old @vertices).size..@vertices.size {
    at == result and identical(@vertices[at], vertex)
  }

  if vertex.site(@surface) is some(site) {
    if @by_site.get(site) is some(index) { return index }
    @by_site[site] = @vertices.size
  }

  @vertices.push(vertex)
  @vertices.size - 1
}

fn vertex_at(corner: Corner, face: Int, sources: Face) -> Vertex {
  claim if corner.is_sound() { result.is_in_range() }

  uv = vec2(corner.place.x + 1.0, corner.place.y + 1.0) / 2
  Vertex { anchor: Anchor { face, weights: corner.weights }, sources, uv }
}
