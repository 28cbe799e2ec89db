// The flat box that a picture is projected through.

import vectors { vec3 }
import ./fade { Fade }
import ./geometry { Vec3, is_size }
import ./problem { Problem }
import ./unit { is_unit_of, unit }

pub data Projector {
  center: Vec3,     // The middle of the box, which is usually the starting point.
  direction: Vec3,  // The way that the picture travels, into the surface. Any length will do.
  up: Vec3,         // Roughly toward the top of the picture.
  width: F64,
  height: F64,
  depth: F64,  // Half of it is in front of the center, and half is behind.
  fade: Fade = Fade {},
}

// A projector that has been checked. `axes` take an offset from `center` to the box's coordinates.
internal data Slab { center: Vec3, axes: [Vec3; 3], forward: Vec3, smallest_size: F64 }

// If `up` were any closer to `direction`, rounding would decide how the picture is turned.
const min_up_sine = 1e-6

internal fn Slab.new(projector: Projector) -> Slab fails Problem {
  claim if succeeds {
    is_unit_of(result.forward, projector.direction)
      and identical(result.center, projector.center)
      and projector.fade.is_valid()
  }

  Projector { center, direction, up, width, height, depth, fade } = projector
  if not geometry.is_in_range(center) { fail :bad_point }
  if not (is_size(width) and is_size(height) and is_size(depth)) { fail :bad_size }
  if not fade.is_valid() { fail :bad_fade }

  forward = unit(direction) else fail :bad_direction
  across = forward.cross(unit(up) else fail :bad_up)
  if across.length() < min_up_sine { fail :bad_up }
  right = across / across.length()
  down = forward.cross(right)

  axes = [right * (2.0 / width), down * (2.0 / height), forward * (2.0 / depth)]
  smallest_size = min(width, min(height, depth))
  Slab { center, axes, forward, smallest_size }
}

internal fn Slab.place(self, position: Vec3) -> Vec3 {
  offset = position - @center
  vec3(offset.dot(@axes[0]), offset.dot(@axes[1]), offset.dot(@axes[2]))
}
