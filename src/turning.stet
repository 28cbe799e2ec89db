// How each face of a surface is turned, and so whether it shows the picture or stops it.
//
// That goes by the corners that the caller gave, since welding can tilt a narrow face any way.

import ./geometry
import ./projector { Facing, Frame }
import ./surface { Surface }

internal fn facing_of(surface: Surface, frame: Frame, face: Int) -> Facing {
  require 0 <= face < surface.faces.size

  claim if result is :toward(opacity) {
    0.0 < opacity <= 1.0 and frame.sees_front_of(surface.given_corners(face))
  }

  claim (result is :no_area) == surface.is_collapsed(face)

  if geometry.repeats_vertex(surface.faces[face]) { return :no_area }
  frame.facing(surface.given_corners(face))
}
