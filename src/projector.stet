// The box that a picture is projected through, and how it fades on steep faces.

import vectors { vec3 }
import ./geometry { Vec3 }
import ./problem { Problem }

pub data Projector {
  center: Vec3,     // The middle of the box, which is usually the starting point.
  direction: Vec3,  // The way that the picture travels, into the surface. Any length will do.
  up: Vec3,         // Roughly toward the top of the picture.
  width: F64,
  height: F64,
  depth: F64,  // Half of it is in front of the center, and half is behind.
  fade: Fade = Fade {},
}

// A face that looks straight at the projector is at 0 degrees, and one that's edge-on is at 90.
// Opacity falls evenly from 1 to 0 between these two angles. Make them equal for a hard cutoff.
pub data Fade { start_degrees: F64 = 60.0, end_degrees: F64 = 85.0 }

// A projector that has been checked. It has coordinates of its own, in which the box runs from -1
// to 1 on each axis, x goes right, y goes down and z goes away from the projector.
internal type Frame { center: Vec3, axes: [Vec3; 3], forward: Vec3, fade: Fade }

// If `up` were any closer to `direction`, rounding would decide how the picture is turned.
const min_up_sine = 1e-6

internal fn Frame.new(projector: Projector) -> Frame fails Problem {
  Projector { center, direction, up, width, height, depth, fade } = projector
  if not geometry.is_in_range(center) { fail :bad_point }
  if not (is_size(width) and is_size(height) and is_size(depth)) { fail :bad_size }
  if not fade.is_valid() { fail :bad_fade }

  forward = unit(direction) else fail :bad_direction
  across = forward.cross(unit(up) else fail :bad_up)
  if across.length() < min_up_sine { fail :bad_up }
  right = across / across.length()
  down = forward.cross(right)

  axes = [right * (2.0 / width), down * (2.0 / height), forward * (2.0 / depth)]
  Frame { center, axes, forward, fade }
}

// Converts a position to the box's coordinates.
internal fn Frame.place(self, position: Vec3) -> Vec3 {
  offset = position - @center
  vec3(offset.dot(@axes[0]), offset.dot(@axes[1]), offset.dot(@axes[2]))
}

// How a face is turned. One that has no area isn't turned any way, so it gets none of the picture,
// but doesn't stop it from spreading.
internal type Facing = toward(F64) | away | no_area

// Whether a triangle's normal points against the way that the picture travels.
internal spec fn Frame.sees_front_of(self, corners: [Vec3; 3]) -> Bool {
  (corners[1] - corners[0]).cross(corners[2] - corners[0]).dot(@forward) < 0.0
}

// A triangle that repeats a corner has no front.
internal proof fn front_has_three_corners(frame: Frame, a: Vec3, b: Vec3, c: Vec3) {
  claim if identical(a, b) or identical(b, c) or identical(c, a) {
    not frame.sees_front_of([a, b, c])
  }

  side = b - a
  cancels(side.x, side.y)
  cancels(side.y, side.z)
  cancels(side.z, side.x)
}

proof fn cancels(x: F64, y: F64) { claim x * y - y * x == 0.0 or (x * y - y * x).is_nan() }

internal fn Frame.facing(self, corners: [Vec3; 3]) -> Facing {
  claim if result is :toward(opacity) { opacity > 0.0 and @sees_front_of(corners) }

  normal = geometry.normal_of(corners)
  noise = geometry.normal_noise(corners)
  if normal.max_abs_component() <= noise { return :no_area }

  head_on = -normal.dot(@forward)
  if not head_on > noise { return :away }

  tangent = (normal / head_on).cross(@forward).length()
  opacity = @fade.opacity(tangent.atan().to_degrees())
  if opacity > 0.0 { :toward(opacity) } else { :away }
}

fn Fade.is_valid(self) -> Bool {
  0.0 <= @start_degrees <= @end_degrees <= 90.0 and @end_degrees > 0.0
}

fn Fade.opacity(self, degrees: F64) -> F64 {
  if degrees >= @end_degrees { return 0.0 }
  if degrees <= @start_degrees { return 1.0 }
  (@end_degrees - degrees) / (@end_degrees - @start_degrees)
}

fn is_size(length: F64) -> Bool { geometry.min_length <= length <= geometry.max_length }

// Scaling first keeps a very long or very short vector's square in range.
fn unit(vector: Vec3) -> Vec3? { (vector / vector.max_abs_component()).normalize() }
