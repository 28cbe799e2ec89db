// The small mesh that a cut returns, and how it follows the mesh that it was cut from.

part patch/join, patch/sites, patch/terms, proofs/gap, proofs/patch

import vectors { Vec2, vec2 }
import ./angles { End }
import ./clip { Corner }
import ./frame { Frame }
import ./geometry { Face, Vec3, Weights }
import ./lists { starts_with }
import ./margins { max_corner_drift, max_edge_drift, min_rounded_turn }
import ./parts { Part, part_of }
import ./places { end_of, place_of, places_of }
import ./problem { Problem }
import ./spread { Piece }
import ./surface { Anchor, Surface }

pub data Vertex {
  // A vertex on a source edge or vertex is shared, and is anchored to one of the faces that it's
  // drawn on. Its weights are exactly 0 for any corner that the others lack.
  anchor: Anchor,

  // The vertices of the anchor's face, as the caller gave them, which its weights apply to.
  sources: Face,

  // From (0, 0) at the picture's top left to (1, 1) at its bottom right.
  uv: Vec2<F64>,
}

pub data Triangle {
  // Indexes into the patch's vertices. They wind the same way as the face.
  vertices: [Int; 3],

  // The source face that it lies within.
  face: Int,

  // That face's fade, which is above 0 and at most 1.
  opacity: F64,
}

pub type Patch {
  pub readonly vertices: List<Vertex>,
  pub readonly triangles: List<Triangle>,

  // A fade for each vertex, which looks smoother on a curved mesh than the triangles' own.
  pub readonly vertex_opacities: List<F64>,

  internal readonly source_count: Size,
}
  claim @vertex_opacities.size == @vertices.size
  claim every vertex in @vertices { geometry.is_among(vertex.sources, @source_count) }
  claim every vertex in @vertices { vertex.is_in_range() }

pub Patch is Equal

// The positions of the patch's vertices, given the source mesh's positions as they are now. It
// blends any other vector that the mesh has for each vertex too, such as its normals.
pub fn Patch.follow(self, positions: [Vec3]) -> List<Vec3> fails Problem {
  claim succeeds == (positions.size == @source_count)
  claim if succeeds {
    result.size == @vertices.size and every at, vertex in @vertices {
      identical(result[at], geometry.point_on(vertex.sources, vertex.anchor.weights, positions))
    }
  }

  if positions.size != @source_count { fail :wrong_vertex_count(@source_count) }

  @vertices.map(vertex => {
    geometry.blend(geometry.corners_of(vertex.sources, positions), vertex.anchor.weights)
  })
}
