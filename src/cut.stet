// The steps of a cut, from checking what the caller gave to joining the pieces.
//
// `cut` and `wrap` each work out a box, and return what `cut_with` does. So the rules are stated
// once, on that function.

import ./aim { Aim }
import ./connected { are_connected }
import ./frame { Frame }
import ./geometry
import ./parts { Part }
import ./patch { Patch }
import ./problem { Problem }
import ./projector { Projector }
import ./reach { is_reached }
import ./spread
import ./starts
import ./surface { Anchor, Surface }
import ./turning
import ./wrap as wraps { Wrap }

pub fn cut(surface: Surface, start: Anchor, projector: Projector) -> Patch fails Problem {
  spec frame = Frame.new(projector)

  // So the rules on `cut_with` hold of a flat cut, whose box looks along the caller's direction.
  claim if succeeds {
    identical(result, cut_with(surface, start, frame)) and frame.looks_along(projector.direction)
  }

  claim if fails :start_turned_away { may_be_turned_away(surface, start) }

  // Each face is all one part here, so the rule on cracks has no exception.
  claim if succeeds {
    patch.have_no_cracks(surface, result.vertices, result.triangles)
  }

  cut_with(surface, start, Frame.new(projector))
}

pub fn wrap(surface: Surface, start: Anchor, label: Wrap) -> Patch fails Problem {
  // So the rules on `cut_with` hold of a wrap, whose box is put at its start.
  claim if succeeds {
    aimed = Aim.new(surface, start, label)
    aimed.start.face == start.face
      and not aimed.frame.is_flat()
      and identical(result, cut_with(surface, aimed.start, aimed.frame))
  }

  claim if fails :start_turned_away { may_be_turned_away(surface, start) }

  aim = Aim.new(surface, start, label)
  cut_with(surface, aim.start, aim.frame)
}

// Cuts with either kind of box. Its claims are the package's rules.
//
// A path goes from part to part. A face at the back of a wrap has a part for each end of the
// picture, and any other face is all one part.
internal fn cut_with(surface: Surface, start: Anchor, frame: Frame) -> Patch fails Problem {
  claim never panics
  claim terminates

  // The patch has a triangle. An empty one would meet most of the claims below.
  claim if succeeds { result.triangles.size > 0 }

  // It stays on its faces. Each triangle is anchored to the one face that it names, and each vertex
  // blends only what the caller gave for the corners of a face that it's drawn on.
  claim if succeeds {
    every triangle in result.triangles {
      patch.are_on(surface, result.vertices, triangle.vertices, triangle.face)
        and geometry.are_distinct_spec(surface.faces[triangle.face])
    }
  }

  claim if succeeds {
    patch.follow_own_faces(surface, result.vertices, result.triangles)
      and result.source_count == surface.positions.size
  }

  // It has no cracks. A vertex on an edge or a vertex of the mesh has no duplicate, and is used by
  // each face of the patch that meets there. But a face at the back needn't use one that's toward
  // an end whose part wasn't reached.
  claim if succeeds { patch.are_shared(surface, result.vertices) }
  claim if succeeds {
    every at, vertex in result.vertices {
      every part: Part {
        if reaches(surface, frame, start, part)
            and patch.has_face(result.triangles, part.face)
            and vertex.is_on(surface, part.face)
            and patch.is_in_half(vertex.uv.x, part.end) {
          patch.is_drawn_on(result.triangles, at, part.face)
        }
      }
    }
  }

  // It never jumps to a disconnected surface.
  claim if succeeds {
    every triangle in result.triangles { are_connected(surface.faces, start.face, triangle.face) }
  }

  // Nor does it spread by a path that leaves the box, changes sides of a sheet, or crosses a face
  // that's turned away and isn't a sliver. Each triangle also keeps to its part's end of a wrap, so
  // none runs across the gap or uses a vertex of the other end.
  claim if succeeds {
    every triangle in result.triangles {
      any part: Part {
        part.is_on(surface, frame)
          and reaches(surface, frame, start, part)
          and triangle.keeps_to(surface, frame, part, result.vertices)
      }
    }
  }

  // It leaves out no part that it can reach, unless that has no area or is a turned-away sliver.
  claim if succeeds {
    every part: Part {
      if 0 <= part.face < surface.faces.size and reaches(surface, frame, start, part) {
        stays_bare(surface, frame, part.face) or any triangle in result.triangles {
          triangle.keeps_to(surface, frame, part, result.vertices)
        }
      }
    }
  }

  // It never lands on a face that's turned away as the caller gave it, that a wrap's axis touches,
  // or that would mirror a wrap and isn't thin.
  claim if succeeds {
    every triangle in result.triangles {
      0.0 < triangle.opacity <= 1.0
        and frame.sees_front_of(surface.given_corners(triangle.face))
        and not frame.touches_axis(surface.first_copy_corners(triangle.face))
        and not turning.reads_backward(surface, frame, triangle.face)
    }
  }

  // It stays in the box, and each vertex shows the point of the picture that's over it.
  claim if succeeds {
    every vertex in result.vertices { vertex.is_aimed(surface, frame) }
  }

  claim if fails :start_turned_away { may_be_turned_away(surface, start) }

  if not surface.holds(start) { fail :bad_anchor }
  frame.check_precision(surface.first_copy_corners(start.face))
  if not starts.is_start_in_box(surface, frame, start) { fail :start_outside_box }

  settled = starts.settle(surface, frame, start)
  pieces = spread.from_anchor(surface, frame, settled)
  for piece in pieces {
    frame.check_precision(surface.first_copy_corners(piece.face))
  }

  proof reach.stays_connected(surface, frame, settled)
  proof patch.pieces_meet(surface, frame, pieces)
  joined = patch.join(surface, pieces)
  prove every vertex in joined.vertices { vertex.is_aimed(surface, frame) } by {
    patch.aims_vertex(surface, frame, pieces, vertex)
  }

  // Each triangle is in a piece, and it's that piece's part which the claims speak of.
  prove every piece in pieces {
    piece.part().is_on(surface, frame) and reaches(surface, frame, start, piece.part())
  }

  prove every triangle in joined.triangles {
    any piece in pieces { triangle.is_in(surface, piece, joined.vertices) }
  }

  prove every triangle in joined.triangles {
    every piece in pieces {
      if triangle.is_in(surface, piece, joined.vertices) {
        triangle.keeps_to(surface, frame, piece.part(), joined.vertices)
      }
    }
  } by {
    patch.keeps_to_part(surface, frame, pieces, joined.vertices, triangle, piece)
  }

  prove every piece in pieces {
    stays_bare(surface, frame, piece.face) or any triangle in joined.triangles {
      triangle.keeps_to(surface, frame, piece.part(), joined.vertices)
    }
  } by {
    prove if piece.facing is :toward(_) {
      any triangle in joined.triangles { triangle.is_in(surface, piece, joined.vertices) }
    }
  }

  if joined.triangles.is_empty() { fail why_empty(surface, frame, settled) }
  joined
}

// A start on a sliver is never refused as turned away.
spec fn may_be_turned_away(surface: Surface, start: Anchor) -> Bool {
  surface.holds(start) and not geometry.is_sliver_spec(surface.given_corners(start.face))
}

spec fn reaches(surface: Surface, frame: Frame, start: Anchor, part: Part) -> Bool {
  surface.holds(start) and is_reached(surface, frame, starts.settle(surface, frame, start), part)
}

spec fn stays_bare(surface: Surface, frame: Frame, face: Int) -> Bool {
  require 0 <= face < surface.faces.size

  corners = surface.given_corners(face)
  surface.is_degenerate(face)
    or (geometry.is_sliver_spec(corners) and turning.by_normal(frame, corners) is :away)
}

fn why_empty(surface: Surface, frame: Frame, start: Anchor) -> Problem {
  require 0 <= start.face < surface.faces.size

  claim if result is :start_turned_away {
    not geometry.is_sliver_spec(surface.given_corners(start.face))
  }

  // A sliver is never to blame, even if it stops the picture because the axis touches it.
  is_away = surface.faces_at(start).all(face => {
    turning.facing_if_passable(surface, frame, face) is none
      and not geometry.is_sliver(surface.given_corners(face))
  })

  if is_away { :start_turned_away } else { :nothing_covered }
}
