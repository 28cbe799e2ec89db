// How each face of a surface is turned, and so whether it shows the picture or stops it.
//
// That goes by the corners that the caller gave, since welding can tilt a narrow face any way.

import ./frame { Frame }
import ./geometry { Vec3 }
import ./surface { Surface }

// How a face is turned. One that has no area isn't turned any way, so it gets none of the picture,
// but doesn't stop it from spreading.
internal type Facing = toward(F64) | away | no_area

// How a triangle is turned, going by its normal alone.
internal fn by_normal(frame: Frame, corners: [Vec3; 3]) -> Facing {
  claim if result is :toward(opacity) { 0.0 < opacity <= 1.0 and frame.sees_front_of(corners) }

  claim (result is not :no_area) == geometry.has_area_spec(corners)

  normal = geometry.normal_of(corners)
  noise = geometry.normal_noise(corners)
  if normal.max_abs_component() <= noise { return :no_area }

  forward = frame.forward(corners)
  head_on = -normal.dot(forward)
  if not head_on > noise { return :away }

  tangent = (normal / head_on).cross(forward).length()
  opacity = frame.fade.opacity(tangent.atan().to_degrees())
  if opacity > 0.0 { :toward(opacity) } else { :away }
}

// The same for a face of a surface, which is also turned away if it would mirror a wrap.
internal fn facing_of(surface: Surface, frame: Frame, face: Int) -> Facing {
  require 0 <= face < surface.faces.size

  claim if result is :toward(opacity) {
    0.0 < opacity <= 1.0
      and frame.sees_front_of(surface.given_corners(face))
      and not reads_backward(surface, frame, face)
  }

  claim (result is :no_area) == surface.is_degenerate(face)

  if not geometry.are_distinct(surface.faces[face]) { return :no_area }
  facing = by_normal(frame, surface.given_corners(face))
  if facing is :toward(_) and reads_backward(surface, frame, face) { :away } else { facing }
}

// The same, or none if the face stops the picture. One that a wrap's axis touches always does. So
// does one that's turned away, unless it's a sliver, which may only be turned away by rounding.
internal fn facing_if_passable(surface: Surface, frame: Frame, face: Int) -> Facing? {
  require 0 <= face < surface.faces.size

  if frame.touches_axis(surface.first_copy_corners(face)) { return none }
  facing = facing_of(surface, frame, face)
  if facing is :away and not geometry.is_sliver(surface.given_corners(face)) {
    none
  } else {
    facing
  }
}

// Whether a wrap would mirror the picture on a face that isn't thin. The picture falls by the first
// copies, so they count as well as the given corners.
internal fn reads_backward(surface: Surface, frame: Frame, face: Int) -> Bool {
  require 0 <= face < surface.faces.size

  (given, welded) = (surface.given_corners(face), surface.first_copy_corners(face))
  (frame.mirrors(given) or (welded != given and frame.mirrors(welded)))
    and not geometry.is_thin(given)
}

// Such a face isn't on one side of a sheet more than the other.
internal fn is_sliver_or_degenerate(surface: Surface, face: Int) -> Bool {
  require 0 <= face < surface.faces.size

  claim result
    == (geometry.is_sliver_spec(surface.given_corners(face)) or surface.is_degenerate(face))

  corners = surface.given_corners(face)
  not geometry.are_distinct(surface.faces[face])
    or not geometry.has_area(corners)
    or geometry.is_sliver(corners)
}
