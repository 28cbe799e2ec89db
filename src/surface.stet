// A mesh that has been checked, and whose faces know their neighbors.

import ./around { is_around }
import ./copies
import ./edges
import ./geometry { Face, Vec3, Weights, are_in_range }
import ./nearest
import ./problem { Problem }

// A point on a face, which follows the face when it moves. The weights go with the face's three
// vertices, in order. They aren't negative, and they add up to 1, apart from rounding.
pub data Anchor { face: Int, weights: Weights }

// Make one for each mesh, and cut any number of patches from it.
pub type Surface {
  pub readonly positions: List<Vec3>,

  // On a welded surface, these name the first copy of each vertex.
  pub readonly faces: List<Face>,

  // The caller's faces, if the surface is welded.
  before_welding: List<Face>? = none,
  next_half_edges: List<Int>,
}
  claim edges.are_links(@faces, @next_half_edges)
  claim is_mesh(@positions, @faces)
  claim if @before_welding is some(given) {
    given.size == @faces.size and is_mesh(@positions, given)
  }

spec fn is_mesh(positions: [Vec3], faces: [Face]) -> Bool {
  are_in_range(positions) and every face in faces { geometry.is_among(face, positions.size) }
}

// Faces are neighbors if they have two vertex indexes in common. The mesh may have holes, separate
// parts, faces with no area, and edges with more than two faces.
pub fn Surface.new(take positions: List<Vec3>, take faces: List<Face>) -> Surface fails Problem {
  claim succeeds == is_mesh(old positions, old faces)
  claim if succeeds { result.was_given(old faces) and result.faces == old faces }
  claim if succeeds { identical(result.positions, old positions) }

  check_positions(positions)
  check_faces(faces, positions.size)
  next_half_edges = edges.link_half_edges(faces, positions.size)
  Surface { positions, faces, next_half_edges }
}

// Like `new`, but vertices at exactly the same position count as one. Use it for a mesh that's
// split along its texture seams or hard edges, where a patch would otherwise stop.
//
// For seams that are a little off, give a distance as `within`. Each vertex is then a copy of the
// lowest-numbered earlier one that's at most that far away, and isn't itself a copy. With or
// without a distance, a vertex that no face uses takes no part.
//
// Faces and vertices keep their numbers, and a patch follows the vertices that each face was given.
// But its vertices on a seam are shared by both sides, and follow only their anchors' faces.
pub fn Surface.welded(take positions: List<Vec3>, faces: [Face], within: F64 = 0.0) -> Surface
    fails Problem {
  claim succeeds == (is_mesh(old positions, faces) and 0.0 <= within <= 1e50)
  claim (fails :bad_distance) == (is_mesh(old positions, faces) and not 0.0 <= within <= 1e50)
  claim if succeeds {
    result.was_given(faces) and identical(result.positions, old positions)
  }

  claim if succeeds and within == 0.0 { result.is_welded(faces) }
  claim if succeeds and within > 0.0 { result.is_welded_within(faces, within) }

  // No corner is welded to a vertex that's farther away than the distance.
  claim if succeeds and within > 0.0 {
    every face in 0..faces.size {
      every k in 0..3 {
        (given, welded) = (faces[face][k], result.faces[face][k])
        copies.is_no_farther(result.positions[welded], result.positions[given], within)
      }
    }
  }

  // Nor is one welded to a vertex that no face uses, which the caller may leave behind.
  claim if succeeds {
    every face in 0..faces.size {
      every k in 0..3 { geometry.is_used(faces, result.faces[face][k]) }
    }
  }

  check_faces(faces, positions.size)
  first = if within == 0.0 {
    copies.exact(positions, faces)
  } else {
    check_positions(positions)
    if not 0.0 < within <= geometry.max_length { fail :bad_distance }
    copies.within(positions, faces, within)
  }

  var surface = Surface.new(positions, faces.map(([a, b, c]) => [first[a], first[b], first[c]]))
  surface.before_welding = copy faces
  surface
}

// Gives the vertices new positions, so that later patches are cut from this pose. The faces keep
// their neighbors, and the picture falls on a welded vertex where its first copy is.
pub fn Surface.move_to(edit self, take positions: List<Vec3>) fails Problem {
  claim succeeds == ((old positions).size == (old @positions).size and are_in_range(old positions))
  claim identical(@positions, if succeeds { old positions } else { old @positions })
  claim identical(self, Surface { ..old self, positions: @positions })

  if positions.size != @positions.size { fail :wrong_vertex_count(@positions.size) }
  check_positions(positions)
  @positions = positions
}

// The point of the surface that's nearest to `point`. It looks at every face, so if a ray cast has
// already given you a face and weights, make an Anchor from those instead.
//
// Of faces that are equally near, it picks the first that has `point` in front of it, or else the
// first. So on a two-sided sheet, it picks the side that `point` is on.
pub fn Surface.nearest(self, point: Vec3) -> Anchor fails Problem {
  claim succeeds == (geometry.is_in_range(point) and @faces.size > 0)
  claim if succeeds { 0 <= result.face < @faces.size }

  // No sticker can start on a face with no area, so one is only picked if there's nothing else.
  claim if succeeds and not geometry.has_area_spec(@first_copy_corners(result.face)) {
    every face in 0..@faces.size { not geometry.has_area_spec(@first_copy_corners(face)) }
  }

  if not geometry.is_in_range(point) { fail :bad_point }

  nearest.among(self, point, geometry.has_area)
    else nearest.among(self, point, _ => true)
    else fail :no_faces
}

// Where an anchor is in space.
pub fn Surface.position(self, anchor: Anchor) -> Vec3 fails Problem {
  if not @holds(anchor) { fail :bad_anchor }
  geometry.point_at(@first_copy_corners(anchor.face), anchor.weights)
}

// How far a caller's weights may be off, which allows for a ray cast in F32.
internal const weight_slack = 1e-5

internal fn Surface.holds(self, anchor: Anchor) -> Bool {
  [u, v, w] = anchor.weights
  0 <= anchor.face < @faces.size
    and min(u, min(v, w)) >= -weight_slack
    and (u + v + w - 1.0).abs() <= weight_slack
}

// The anchor's face, and if it's on an edge or a vertex, the other faces that meet around it.
internal fn Surface.faces_at(self, anchor: Anchor) -> List<Int> {
  require 0 <= anchor.face < @faces.size

  claim result.has(anchor.face) and every face in result { 0 <= face < @faces.size }
  claim every face: Int { result.has(face) == is_around(@faces, anchor, face) }

  var found: List<Int> = [anchor.face], seen = Set.of([anchor.face])

  // The list grows as it's gone through, but has each face at most once.
  for done in 0..@faces.size {
    invariant @are_found(anchor, found, seen, 3 * done)

    if done >= found.size { break }
    for k in 0..3 {
      invariant @are_found(anchor, found, seen, 3 * done + k)

      half_edge = 3 * found[done] + k
      other = @next_half_edge(half_edge)
      proof around.across(@faces, anchor, half_edge, other)
      if @is_on_edge(anchor, other) and seen.add(other / 3) { found.push(other / 3) }
    }
  }

  proof pigeonhole_in_range(found, face => face, 0, @faces.size)
  proof around.finds_all(@faces, anchor, @next_half_edges, found)
  found
}

// What's true of the faces that `faces_at` has found, once it has tried the first `done` of their
// half-edges.
spec fn Surface.are_found(self, anchor: Anchor, found: [Int], seen: Set<Int>, done: Int) -> Bool {
  seen.has(anchor.face)
    and found.all_distinct(face => face)
    and every face: Int { seen.has(face) == found.has(face) }
    and every face in found { 0 <= face < @faces.size and is_around(@faces, anchor, face) }
    and every at, face in found {
      every k in 0..3 {
        if 3 * at + k < done {
          around.has_next(@faces, anchor, @next_half_edges, found, 3 * face + k)
        }
      }
    }
}

fn Surface.is_on_edge(self, anchor: Anchor, half_edge: Int) -> Bool {
  require 0 <= anchor.face < @faces.size, 0 <= half_edge < 3 * @faces.size

  claim result == around.is_on_edge_spec(@faces, anchor, half_edge)

  (low, high) = edges.edge_of(@faces, half_edge)
  if low == high { return false }  // Faces that share only this have just a vertex in common.

  for k, vertex in @faces[anchor.face] {
    if anchor.weights[k] > 0.0 and vertex != low and vertex != high { return false }
  }

  true
}

// The vertices that the caller gave for a face.
internal fn Surface.given_face(self, face: Int) -> Face {
  require 0 <= face < @faces.size

  if @before_welding is some(given) { given[face] } else { @faces[face] }
}

spec fn Surface.was_given(self, faces: [Face]) -> Bool {
  @faces.size == faces.size and every face in 0..faces.size { @given_face(face) == faces[face] }
}

// Whether each corner names the first vertex in use that's at the position where the caller put it.
spec fn Surface.is_welded(self, given: [Face]) -> Bool {
  every face in 0..@faces.size {
    every k in 0..3 {
      copies.is_first_copy(@positions, given, @faces[face][k], @given_face(face)[k])
    }
  }
}

// Whether each corner names the first copy, within a distance, of the vertex that the caller gave.
spec fn Surface.is_welded_within(self, given: [Face], distance: F64) -> Bool {
  every face in 0..@faces.size {
    every k in 0..3 {
      copies.is_first_copy_within(
        @positions,
        given,
        distance,
        @faces[face][k],
        @given_face(face)[k],
      )
    }
  }
}

// Where a face's first copies are, which is what the picture's place on it goes by.
internal fn Surface.first_copy_corners(self, face: Int) -> [Vec3; 3] {
  require 0 <= face < @faces.size

  geometry.corners_of(@faces[face], @positions)
}

// Where the caller put a face's corners, which is what its shape and its opacity go by.
internal fn Surface.given_corners(self, face: Int) -> [Vec3; 3] {
  require 0 <= face < @faces.size

  geometry.corners_of(@given_face(face), @positions)
}

// Whether a face has no area as the caller gave it, or has two corners that are welded together.
// README.md says of both that they have no area.
internal spec fn Surface.is_degenerate(self, face: Int) -> Bool {
  require 0 <= face < @faces.size

  not geometry.has_area_spec(@given_corners(face)) or not geometry.are_distinct_spec(@faces[face])
}

// The next half-edge in the ring of those that lie along the same edge.
internal fn Surface.next_half_edge(self, half_edge: Int) -> Int {
  require 0 <= half_edge < 3 * @faces.size

  claim edges.is_next(@faces, half_edge, result)

  @next_half_edges[half_edge]
}

fn check_positions(positions: [Vec3]) {
  if positions.find_where(position => not geometry.is_in_range(position)) is some(vertex) {
    fail Problem.bad_position(vertex)
  }
}

fn check_faces(faces: [Face], vertex_count: Size) {
  for face, vertices in faces {
    if not vertices.all(vertex => 0 <= vertex < vertex_count) { fail Problem.bad_face(face) }
  }
}
