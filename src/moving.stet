// Where `follow` puts a patch. These lemmas join its claims to those of `cut_with`, which makes
// each patch that `cut` or `wrap` returns.

import ./cut { cut_with }
import ./frame { Frame }
import ./geometry { Face, Vec3, Weights, is_among, is_within_face, point_on }
import ./patch { Patch, Vertex }
import ./surface { Anchor, Surface }

// Each vertex blends only what the caller gave for the corners of a face that it's drawn on.
pub proof fn blends_own_face(surface: Surface, start: Anchor, frame: Frame, values: [Vec3]) {
  require values.size == surface.positions.size

  claim if cut_with(surface, start, frame) returns sticker {
    every at, vertex in sticker.vertices {
      Anchor { face, weights } = vertex.anchor
      patch.is_drawn_on(sticker.triangles, at, face)
        and identical(
          sticker.follow(values)[at],
          point_on(surface.given_face(face), weights, values),
        )
    }
  }
}

// In any pose that doesn't tear a welded seam, each triangle's corners are within its face.
pub proof fn stays_within_faces(surface: Surface, start: Anchor, frame: Frame, pose: [Vec3]) {
  require is_untorn(surface, pose)

  claim if cut_with(surface, start, frame) returns sticker {
    every triangle in sticker.triangles {
      every at in triangle.vertices {
        lies_within(sticker.follow(pose)[at], surface.given_face(triangle.face), pose)
      }
    }
  }

  if cut_with(surface, start, frame) returns sticker { patch_stays_within(surface, sticker, pose) }
}

proof fn patch_stays_within(surface: Surface, sticker: Patch, pose: [Vec3]) {
  require is_untorn(surface, pose), sticker.source_count == surface.positions.size
  require patch.follow_own_faces(surface, sticker.vertices, sticker.triangles)
  require every triangle in sticker.triangles {
    patch.are_on(surface, sticker.vertices, triangle.vertices, triangle.face)
      and geometry.are_distinct_spec(surface.faces[triangle.face])
  }

  claim every triangle in sticker.triangles {
    every at in triangle.vertices {
      lies_within(sticker.follow(pose)[at], surface.given_face(triangle.face), pose)
    }
  } by {
    vertex_stays_within(surface, sticker.vertices[at], triangle.face, pose)
  }
}

// Whether a pose is one that `move_to` would accept, and keeps the copies of each vertex together.
spec fn is_untorn(surface: Surface, pose: [Vec3]) -> Bool {
  pose.size == surface.positions.size
    and geometry.are_in_range(pose)
    and every face in 0..surface.faces.size {
      every k in 0..3 {
        identical(pose[surface.given_face(face)[k]], pose[surface.faces[face][k]])
      }
    }
}

spec fn lies_within(point: Vec3, face: Face, pose: [Vec3]) -> Bool {
  opaque
  any weights: Weights {
    is_within_face(weights) and point == point_on(face, weights, pose)
  }
}

proof fn vertex_stays_within(surface: Surface, vertex: Vertex, face: Int, pose: [Vec3]) {
  require is_untorn(surface, pose), is_within_face(vertex.anchor.weights)
  require vertex.has_given_sources(surface), vertex.is_on(surface, face)
  require geometry.are_distinct_spec(surface.faces[vertex.anchor.face])
  require geometry.are_distinct_spec(surface.faces[face])

  spec point = point_on(vertex.sources, vertex.anchor.weights, pose)
  claim lies_within(point, surface.given_face(face), pose)

  (mine, theirs) = (surface.faces[vertex.anchor.face], surface.faces[face])
  same_corners(vertex.sources, mine, vertex.anchor.weights, pose)
  if face == vertex.anchor.face {
    own_point(mine, vertex.anchor.weights, pose)
  } else {
    shared_point(mine, theirs, vertex.anchor.weights, pose)
  }

  same_corners(surface.given_face(face), theirs, vertex.anchor.weights, pose)
}

proof fn same_corners(given: Face, welded: Face, weights: Weights, pose: [Vec3]) {
  require is_among(given, pose.size), is_among(welded, pose.size)
  require every k in 0..3 { identical(pose[given[k]], pose[welded[k]]) }

  claim identical(point_on(given, weights, pose), point_on(welded, weights, pose))
  claim every point: Vec3 {
    if lies_within(point, welded, pose) { lies_within(point, given, pose) }
  }
}

proof fn own_point(face: Face, weights: Weights, pose: [Vec3]) {
  require geometry.are_in_range(pose), is_among(face, pose.size), is_within_face(weights)

  claim lies_within(point_on(face, weights, pose), face, pose)

  without_zeros(face, weights, pose)
}

// A point on the outline of one face is within any other that has the vertices that it blends.
proof fn shared_point(mine: Face, theirs: Face, weights: Weights, pose: [Vec3]) {
  require geometry.are_in_range(pose), is_among(mine, pose.size), is_among(theirs, pose.size)
  require geometry.are_distinct_spec(mine),
    geometry.are_distinct_spec(theirs),
    is_within_face(weights)
  require any k in 0..3 { weights[k] == 0.0 }
  require every k in 0..3 { weights[k] == 0.0 or geometry.has_vertex(theirs, mine[k]) }

  claim lies_within(point_on(mine, weights, pose), theirs, pose)

  carried = geometry.carried_over(weights, mine, theirs)
  without_zeros(mine, weights, pose)
  without_zeros(theirs, carried, pose)
  same_total(weights, carried)
  prove point_on(mine, weights, pose) == point_on(theirs, carried, pose) by {
    cases weights[0] == 0.0
    cases weights[1] == 0.0
    cases weights[2] == 0.0
  }
}

proof fn same_total(one: Weights, other: Weights) {
  require is_within_face(one), every k in 0..3 { other[k] >= 0.0 }
  require one[0] + one[1] + one[2] == other[0] + other[1] + other[2]

  claim is_within_face(other)
}

// A weight of 0 adds no rounding, so the order of a face's corners doesn't matter on its outline.
proof fn without_zeros(face: Face, weights: Weights, pose: [Vec3]) {
  require geometry.are_in_range(pose), is_among(face, pose.size)
  require every k in 0..3 { 0.0 <= weights[k] <= 2.0 }

  spec point = point_on(face, weights, pose)
  spec (a, b, c) = (pose[face[0]], pose[face[1]], pose[face[2]])
  spec (u, v, w) = (weights[0], weights[1], weights[2])
  claim is_sum(u + v + w, u, v, w, weights)
  claim is_sum(point.x, a.x * u, b.x * v, c.x * w, weights)
  claim is_sum(point.y, a.y * u, b.y * v, c.y * w, weights)
  claim is_sum(point.z, a.z * u, b.z * v, c.z * w, weights)
}

// Whether a total is the sum of those of three terms that have weight, in either order if that's
// two.
spec fn is_sum(total: F64, a: F64, b: F64, c: F64, weights: Weights) -> Bool {
  match (weights[0] == 0.0, weights[1] == 0.0, weights[2] == 0.0) {
    (false, true, true) => total == a
    (true, false, true) => total == b
    (true, true, false) => total == c
    (true, false, false) => total == b + c and total == c + b
    (false, true, false) => total == c + a and total == a + c
    (false, false, true) => total == a + b and total == b + a
    else => total == a + b + c
  }
}
