// Joins the pieces of faces into one small mesh.

part proofs/gap, proofs/patch

import vectors { Vec2, vec2 }
import ./angles { End }
import ./clip { Corner }
import ./frame { Frame }
import ./geometry { Face, Vec3, Weights }
import ./lists { starts_with }
import ./parts { Part, part_of }
import ./places { end_of, place_of, places_of }
import ./problem { Problem }
import ./spread { Piece }
import ./surface { Anchor, Surface }

pub data Vertex {
  // A vertex on a source edge or vertex is shared, and is anchored to one of the faces that it's
  // drawn on. Its weights are exactly 0 for any corner that the others lack.
  anchor: Anchor,

  // The vertices of the anchor's face, as the caller gave them, which its weights apply to.
  sources: Face,

  // From (0, 0) at the picture's top left to (1, 1) at its bottom right.
  uv: Vec2<F64>,
}

pub data Triangle {
  // Indexes into the patch's vertices. They wind the same way as the face.
  vertices: [Int; 3],

  // The source face that it lies within.
  face: Int,

  // That face's fade, which is above 0 and at most 1.
  opacity: F64,
}

pub type Patch {
  pub readonly vertices: List<Vertex>,
  pub readonly triangles: List<Triangle>,

  // A fade for each vertex, which looks smoother on a curved mesh than the triangles' own.
  pub readonly vertex_opacities: List<F64>,

  internal readonly source_count: Size,
}
  claim @vertex_opacities.size == @vertices.size
  claim every vertex in @vertices { geometry.is_among(vertex.sources, @source_count) }
  claim every vertex in @vertices { vertex.is_in_range() }

pub Patch is Equal

// The positions of the patch's vertices, given the source mesh's positions as they are now. It
// blends any other vector that the mesh has for each vertex too, such as its normals.
pub fn Patch.follow(self, positions: [Vec3]) -> List<Vec3> fails Problem {
  claim succeeds == (positions.size == @source_count)
  claim if succeeds {
    result.size == @vertices.size and every at, vertex in @vertices {
      identical(result[at], geometry.point_on(vertex.sources, vertex.anchor.weights, positions))
    }
  }

  if positions.size != @source_count { fail :wrong_vertex_count(@source_count) }

  @vertices.map(vertex => {
    geometry.blend(geometry.corners_of(vertex.sources, positions), vertex.anchor.weights)
  })
}

spec fn Vertex.is_in_range(self) -> Bool {
  geometry.is_within_face(@anchor.weights) and 0.0 <= @uv.x <= 1.0 and 0.0 <= @uv.y <= 1.0
}

// Whether a vertex takes all of its weight from a face's vertices, or from copies welded to them.
// Only one that's on its own face's outline can be on another face too.
internal spec fn Vertex.is_on(self, surface: Surface, face: Int) -> Bool {
  mine = surface.faces.get(@anchor.face) else return false
  theirs = surface.faces.get(face) else return false
  if face != @anchor.face and @site(surface) is none { return false }
  every k in 0..3 {
    @anchor.weights[k] == 0.0 or geometry.has_vertex(theirs, mine[k])
  }
}

// Whether a vertex's weights put it in the box, under its point of the picture.
internal spec fn Vertex.is_aimed(self, surface: Surface, frame: Frame) -> Bool {
  opaque
  if not 0 <= @anchor.face < surface.faces.size { return false }
  @is_aimed_on(places_of(surface, frame, part_of(surface, frame, @anchor.face, :left)))
    or @is_aimed_on(places_of(surface, frame, part_of(surface, frame, @anchor.face, :right)))
}

spec fn Vertex.is_aimed_on(self, places: [Vec3; 3]) -> Bool {
  opaque
  if clip.are_near(places) {
    @shows(geometry.point_on([0, 1, 2], @anchor.weights, places))
  }
}

spec fn Vertex.shows(self, place: Vec3) -> Bool {
  (2.0 * @uv.x - 1.0 - place.x).abs() <= 1e-6
    and (2.0 * @uv.y - 1.0 - place.y).abs() <= 1e-6
    and place.z.abs() <= 1.0 + 1e-6
}

internal spec fn are_on(surface: Surface, vertices: [Vertex], indexes: [Int], face: Int) -> Bool {
  every index in indexes {
    0 <= index < vertices.size and vertices[index].is_on(surface, face)
  }
}

internal spec fn has_face(triangles: [Triangle], face: Int) -> Bool {
  any triangle in triangles { triangle.face == face }
}

// Whether a triangle that names this face uses this vertex.
internal spec fn is_drawn_on(triangles: [Triangle], vertex: Int, face: Int) -> Bool {
  any triangle in triangles { triangle.face == face and triangle.vertices.has(vertex) }
}

// Whether each vertex is anchored to a face that it's drawn on, and has that face's given vertices.
internal spec fn follow_own_faces(
  surface: Surface,
  vertices: [Vertex],
  triangles: [Triangle],
) -> Bool {
  every at, vertex in vertices {
    is_drawn_on(triangles, at, vertex.anchor.face) and vertex.has_given_sources(surface)
  }
}

internal spec fn Vertex.has_given_sources(self, surface: Surface) -> Bool {
  0 <= @anchor.face < surface.faces.size and @sources == surface.given_face(@anchor.face)
}

// Whether no source vertex, and no point on a source edge, has two of these vertices.
internal spec fn are_shared(surface: Surface, vertices: [Vertex]) -> Bool {
  every one in 0..vertices.size {
    every other in 0..one {
      vertices[one].site(surface) is none
        or vertices[one].site(surface) != vertices[other].site(surface)
    }
  }
}

// Whether each vertex is used by every face of the patch that it lies on.
internal spec fn have_no_cracks(
  surface: Surface,
  vertices: [Vertex],
  triangles: [Triangle],
) -> Bool {
  opaque
  every at, vertex in vertices {
    every triangle in triangles {
      if vertex.is_on(surface, triangle.face) { is_drawn_on(triangles, at, triangle.face) }
    }
  }
}

// Whether a value of u is within the half of the picture that's toward a part's end, if it has one.
internal spec fn is_in_half(u: F64, end: End?) -> Bool {
  match end {
    none => true
    some(:left) => u < 0.5
    some(:right) => u > 0.5
  }
}

// Whether each vertex is used by the face of every piece that it lies on.
internal spec fn are_stitched(
  surface: Surface,
  pieces: [Piece],
  vertices: [Vertex],
  triangles: [Triangle],
) -> Bool {
  opaque
  every at, vertex in vertices {
    every piece in pieces {
      if piece.facing is :toward(_)
          and vertex.is_on(surface, piece.face)
          and is_in_half(vertex.uv.x, piece.end) {
        is_drawn_on(triangles, at, piece.face)
      }
    }
  }
}

// Whether a triangle on a part of a wrap that's toward one end has no vertex toward the other.
internal spec fn Triangle.keeps_to(
  self,
  surface: Surface,
  frame: Frame,
  part: Part,
  vertices: [Vertex],
) -> Bool {
  opaque
  @face == part.face and every end: End {
    every at in @vertices {
      if not frame.is_flat() and places.lies_toward(surface, frame, part, end) {
        0 <= at < vertices.size and vertices[at].keeps_to(surface, frame, part.face, end)
      }
    }
  }
}

spec fn Vertex.keeps_to(self, surface: Surface, frame: Frame, face: Int, end: End) -> Bool {
  opaque
  if places.is_near(surface, frame, face) and places.is_near(surface, frame, @anchor.face) {
    not is_in_half(@uv.x, end.opposite())
  }
}

internal spec fn Triangle.is_from(self, pieces: [Piece]) -> Bool {
  any piece in pieces {
    piece.face == @face and identical(piece.facing, :toward(@opacity))
  }
}

internal fn join(surface: Surface, pieces: [Piece]) -> Patch {
  proved require every piece in pieces { piece.is_polygon_on(surface) }
  proved require every piece in pieces { meets_all(surface, piece, pieces) }

  claim are_stitched(surface, pieces, result.vertices, result.triangles)
  claim are_fans(surface, pieces, pieces.size, result.vertices, result.triangles)
  claim every piece in pieces {
    if piece.facing is :toward(_) { has_face(result.triangles, piece.face) }
  }

  claim result.source_count == surface.positions.size
  claim follow_own_faces(surface, result.vertices, result.triangles)
  claim every triangle in result.triangles { triangle.is_from(pieces) }
  claim every vertex in result.vertices { vertex.is_from(pieces) }
  claim are_shared(surface, result.vertices)
  claim every triangle in result.triangles {
    are_on(surface, result.vertices, triangle.vertices, triangle.face)
  }

  var pool = Pool { surface }, triangles = List<Triangle>()
  for at, piece in pieces {
    // Each piece so far is drawn, and every piece that a vertex lies on has a corner there.
    invariant are_joined(surface, pieces, at, pool.vertices, triangles)

    // Each triangle uses only vertices that stand for the corners of one piece.
    invariant are_fans(surface, pieces, at, pool.vertices, triangles)

    spec (vertices_before, triangles_before) = (pool.vertices, triangles)
    if piece.facing is :toward(opacity) { pool.draw(edit triangles, piece, opacity) }
    proof fans_one_more(
      surface, pieces, at, vertices_before, triangles_before, pool.vertices, triangles,
    )

    proof joins_one_more(
      surface, pieces, at, vertices_before, triangles_before, pool.vertices, triangles,
    )
  }

  proof leaves_no_cracks(surface, pieces, pool.vertices, triangles)
  vertex_opacities = smooth_opacities(surface, triangles, pool.vertices.size)
  Patch {
    vertices: pool.vertices,
    triangles,
    vertex_opacities,
    source_count: surface.positions.size,
  }
}

fn Pool.draw(edit self, edit triangles: List<Triangle>, piece: Piece, opacity: F64) {
  proved require piece.is_polygon_on(@surface), follow_own_faces(@surface, @vertices, triangles)
  proved require every triangle in triangles {
    are_on(@surface, @vertices, triangle.vertices, triangle.face)
  }

  claim identical(@surface, old @surface) and follow_own_faces(@surface, @vertices, triangles)
  claim every triangle in triangles {
    are_on(@surface, @vertices, triangle.vertices, triangle.face)
  }

  claim starts_with(@vertices, old @vertices) and starts_with(triangles, old triangles)
  claim every at in (old triangles).size..triangles.size {
    triangles[at].face == piece.face and identical(triangles[at].opacity, opacity)
  }

  claim every at in (old @vertices).size..@vertices.size { is_corner_of(piece, @vertices[at]) }
  claim is_drawn(@surface, piece, @vertices, triangles)
  claim triangles.size > (old triangles).size
  claim every at in (old triangles).size..triangles.size {
    triangles[at].is_in(@surface, piece, @vertices)
  }

  outline = @add_all(piece)
  add_fan(edit triangles, outline, piece.face, opacity)
}

// A piece is convex, so a fan from any of its corners covers it.
fn add_fan(edit triangles: List<Triangle>, outline: [Int], face: Int, opacity: F64) {
  claim starts_with(triangles, old triangles)
  claim every at in (old triangles).size..triangles.size {
    triangles[at].face == face
      and identical(triangles[at].opacity, opacity)
      and every vertex in triangles[at].vertices { outline.has(vertex) }
  }

  claim if outline.size >= 3 { triangles.size > (old triangles).size }
  claim if outline.size >= 3 {
    every vertex in outline { is_drawn_on(triangles, vertex, face) }
  }

  for at in 2..outline.size {
    triangles.push(Triangle { vertices: [outline[0], outline[at - 1], outline[at]], face, opacity })
  }
}

// Averages the triangles around each vertex. Each counts by the size of its source face, so that a
// thin bevel doesn't fade the broad face beside it.
fn smooth_opacities(surface: Surface, triangles: [Triangle], vertex_count: Size) -> List<F64> {
  proved require every triangle in triangles {
    0 <= triangle.face < surface.faces.size and geometry.is_among(triangle.vertices, vertex_count)
  }

  var sums = List.filled(vertex_count, 0.0), weights = List.filled(vertex_count, 0.0)
  for triangle in triangles {
    weight = geometry.area_of(surface.given_corners(triangle.face))
    for vertex in triangle.vertices {
      sums[vertex] += weight * triangle.opacity
      weights[vertex] += weight
    }
  }

  List.filled_by(vertex_count, vertex => sums[vertex] / weights[vertex])
}

// Names a point on a face's outline in a way that's the same for each face that has the point.
type Site = at_vertex(Int) | on_edge(EdgePoint)

// The weights are kept as bits, since they have to match exactly.
data EdgePoint { low: Int, high: Int, low_weight: u64, high_weight: u64 }

// Returns none for a point inside the face, which no other face has. It goes by the surface's faces
// and not by `sources`, which differ on the two sides of a welded seam.
fn Vertex.site(self, surface: Surface) -> Site? {
  require 0 <= @anchor.face < surface.faces.size

  site_of(surface.faces[@anchor.face], @anchor.weights)
}

fn site_of(face: Face, weights: Weights) -> Site? {
  [a, b, c] = face
  [u, v, w] = weights
  match (u == 0.0, v == 0.0, w == 0.0) {
    (false, true, true) => :at_vertex(a)
    (true, false, true) => :at_vertex(b)
    (true, true, false) => :at_vertex(c)
    (true, false, false) => :on_edge(edge_point(b, v, c, w))
    (false, true, false) => :on_edge(edge_point(c, w, a, u))
    (false, false, true) => :on_edge(edge_point(a, u, b, v))
    else => none
  }
}

// `are_shared` relies on `site`, so this says that two vertices with the same weights on the ends
// of one edge have the same site, however their faces list those ends.
pub proof fn sites_agree(surface: Surface, one: Vertex, other: Vertex) {
  require 0 <= one.anchor.face < surface.faces.size, 0 <= other.anchor.face < surface.faces.size

  claim every i in 0..3 {
    every j in 0..3 {
      if one.matches_along(surface, i, other, j, 1) or one.matches_along(surface, i, other, j, 2) {
        one.site(surface) is not none and one.site(surface) == other.site(surface)
      }
    }
  }
}

// Whether this vertex's side opposite corner i, and the other's opposite j, are one edge with the
// same weights. `turn` is 1 if the sides run the same way, and 2 if not.
spec fn Vertex.matches_along(
  self,
  surface: Surface,
  i: Int,
  other: Vertex,
  j: Int,
  turn: Int,
) -> Bool {
  (a, b, c, d) = ((i + 1) % 3, (i + 2) % 3, (j + turn) % 3, (j + 2 * turn) % 3)
  (mine, theirs) = (@anchor.weights, other.anchor.weights)
  (my_face, their_face) = (surface.faces[@anchor.face], surface.faces[other.anchor.face])
  my_face[a] != my_face[b]
    and (my_face[a], my_face[b]) == (their_face[c], their_face[d])
    and identical((mine[a], mine[b]), (theirs[c], theirs[d]))
    and mine[i] == 0.0
    and theirs[j] == 0.0
    and (mine[a] != 0.0 or mine[b] != 0.0)
}

fn edge_point(a: Int, a_weight: F64, b: Int, b_weight: F64) -> EdgePoint {
  if a < b {
    EdgePoint { low: a, high: b, low_weight: a_weight.bits(), high_weight: b_weight.bits() }
  } else {
    EdgePoint { low: b, high: a, low_weight: b_weight.bits(), high_weight: a_weight.bits() }
  }
}

// The vertices so far, and the index of each one that another piece may share.
type Pool { surface: read Surface, vertices: List<Vertex> = [], by_site: Map<Site, Int> = Map() }
  claim every vertex in @vertices { vertex.has_given_sources(@surface) }
  claim every vertex in @vertices { vertex.is_in_range() }
  claim every site, index in @by_site {
    0 <= index < @vertices.size and @vertices[index].site(@surface) == site
  }
  claim every index, vertex in @vertices {
    if vertex.site(@surface) is some(site) { @by_site.get(site) == index }
  }

spec fn Pool.extends(self, earlier: Pool) -> Bool {
  identical(@surface, earlier.surface) and starts_with(@vertices, earlier.vertices)
}

// Returns the index of each of a piece's corners.
fn Pool.add_all(edit self, piece: Piece) -> List<Int> {
  proved require piece.is_polygon_on(@surface)

  claim @extends(old self) and are_on(@surface, @vertices, result, piece.face)
  claim result.size == piece.corners.size
  claim every at in (old @vertices).size..@vertices.size {
    result.has(at)
      and @vertices[at].anchor.face == piece.face
      and is_corner_of(piece, @vertices[at])
  }

  claim is_outline(@surface, piece, result, @vertices)
  claim every at in result { stands_for(@surface, piece, @vertices[at]) }

  sources = @surface.given_face(piece.face)
  var outline = List<Int>()
  for done, corner in piece.corners {
    invariant @extends(old self) and outline.size == done
    invariant is_outline(@surface, piece, outline, @vertices)

    vertex = vertex_at(corner, piece.face, sources)
    prove is_corner_of(piece, vertex)
    outline.push(@add(vertex))
    prove stands_for(@surface, piece, @vertices[outline[done]])
  }

  outline
}

// Returns the index of the vertex that's already at that site, if there is one.
fn Pool.add(edit self, vertex: Vertex) -> Int {
  proved require vertex.has_given_sources(@surface)
  proved require vertex.is_in_range()

  claim @extends(old self)
  claim 0 <= result < @vertices.size and @vertices[result].is_on(@surface, vertex.anchor.face)
  claim @vertices[result].site(@surface) == vertex.site(@surface)
  claim if vertex.site(@surface) is none { identical(@vertices[result], vertex) }
  claim every at in (old @vertices).size..@vertices.size {
    at == result and identical(@vertices[at], vertex)
  }

  if vertex.site(@surface) is some(site) {
    if @by_site.get(site) is some(index) { return index }
    @by_site[site] = @vertices.size
  }

  @vertices.push(vertex)
  @vertices.size - 1
}

fn vertex_at(corner: Corner, face: Int, sources: Face) -> Vertex {
  claim if corner.is_sound() { result.is_in_range() }

  uv = vec2(corner.place.x + 1.0, corner.place.y + 1.0) / 2
  Vertex { anchor: Anchor { face, weights: corner.weights }, sources, uv }
}
