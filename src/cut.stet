// The steps of a cut, from checking what the caller gave to joining the pieces.

import ./clip
import ./patch { Patch }
import ./problem { Problem }
import ./projector { Frame, Projector }
import ./spread
import ./surface { Anchor, Surface }

pub fn cut(surface: Surface, start: Anchor, projector: Projector) -> Patch fails Problem {
  frame = Frame.new(projector)
  if not clip.is_in_box(frame.place(surface.position(start))) { fail :start_outside_box }

  // A start on an edge or a vertex works the same whichever of the faces there it names.
  starts = surface.faces_at(start)
  if starts.all(face => frame.facing(surface.corners(face)) is :away) { fail :start_turned_away }

  joined = patch.join(surface, spread.from_faces(surface, frame, starts))
  if joined.triangles.is_empty() { fail :nothing_covered }
  joined
}
