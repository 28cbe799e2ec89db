// The steps of a cut, from checking what the caller gave to joining the pieces.

import ./clip
import ./geometry { Vec3 }
import ./patch { Patch }
import ./problem { Problem }
import ./projector { Frame, Projector }
import ./spread
import ./surface { Anchor, Surface }

pub fn cut(surface: Surface, start: Anchor, projector: Projector) -> Patch fails Problem {
  frame = Frame.new(projector)
  point = surface.position(start)
  check_precision(surface.corners(start.face), projector)
  if not clip.is_in_box(frame.place(point)) { fail :start_outside_box }

  // A start on an edge or a vertex works the same whichever of the faces there it names.
  starts = surface.faces_at(start)
  if starts.all(face => frame.facing(surface.corners(face)) is :away) { fail :start_turned_away }

  pieces = spread.from_faces(surface, frame, starts)
  for piece in pieces { check_precision(surface.corners(piece.face), projector) }

  joined = patch.join(surface, pieces)
  if joined.triangles.is_empty() { fail :nothing_covered }
  joined
}

// At this ratio, rounding moves a cut by about a ten-thousandth of the box. Much beyond it, the
// patch would be noise.
const min_box_ratio = 1e-12

fn check_precision(corners: [Vec3; 3], projector: Projector) {
  shortest = min(projector.width, min(projector.height, projector.depth))
  if shortest < min_box_ratio * geometry.largest_coordinate(corners) { fail Problem.box_too_small }
}
