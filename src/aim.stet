// Checks a wrap, and puts its box at its start.

import ./axis { Spindle }
import ./frame { Frame, check_ratio }
import ./problem { Problem }
import ./starts { clear_weight }
import ./surface { Anchor, Surface }
import ./wrap { Sleeve, Wrap }

// A wrap's box, and the start that's at its middle.
internal data Aim { frame: Frame, start: Anchor }

internal fn Aim.new(surface: Surface, start: Anchor, wrap: Wrap) -> Aim fails Problem {
  claim never panics
  claim terminates
  claim if succeeds {
    result.start.face == start.face and not result.frame.is_flat()
  }

  // Only a start on a face that the axis touches is moved, and then only onto an edge that it's
  // nearly on.
  claim if succeeds and not Spindle.new(wrap.axis).touches(surface.first_copy_corners(start.face)) {
    identical(result.start, start)
  }

  claim if succeeds {
    every k in 0..3 {
      if start.weights[k] > clear_weight { result.start.weights[k] > 0.0 }
    }
  }

  spindle = Spindle.new(wrap.axis)
  if not wrap.has_sizes() { fail :bad_size }
  if not wrap.fade.is_valid() { fail :bad_fade }
  if not surface.holds(start) { fail :bad_anchor }

  // This comes first, since the axis touches every face once rounding is as large as the mesh.
  corners = surface.first_copy_corners(start.face)
  check_ratio(min(wrap.height, wrap.depth), corners, spindle.largest_coordinate())

  middle = starts.off_axis(surface, spindle, start) else fail :start_outside_box
  sleeve = Sleeve.new(wrap, spindle, corners, middle.weights)
  Aim { frame: Frame.round(sleeve, wrap.fade), start: middle }
}
