// The box that a label is wrapped in, which is bent round an axis.

import math { tau }
import vectors { vec2, vec3 }
import ./angles { Angles, End }
import ./axis { Axis, Spindle }
import ./clip
import ./fade { Fade }
import ./geometry { Vec3, Weights, is_size }
import ./margins { max_span, min_turn }
import ./problem { Problem }

// The start is the middle of the box, and its distance from the axis is the radius.
pub data Wrap {
  axis: Axis,
  width: Width,
  height: F64,  // Along the axis.
  depth: F64,   // Half of it is nearer to the axis than the start, and half is farther.
  side: Side = :outside,
  fade: Fade = Fade {},
}

// A length is measured round the axis, at the radius.
pub type Width = length(F64) | all_round

// Which side of the surface a label goes on. The inside is the one that looks toward the axis, as
// in a ring or a tunnel.
pub type Side = outside | inside

// A wrap that has been put at its start. `middle` is as the spindle measures it, and `scale` takes
// a difference from that to the box's coordinates.
internal type Sleeve {
  internal readonly spindle: Spindle,
  middle: Vec3,
  scale: Vec3,
  side: Side,
  internal readonly smallest_size: F64,
}
  claim not @scale.x < min_turn  // So a whole turn is wider than the box.

internal fn Wrap.has_sizes(self) -> Bool {
  is_size(@height) and is_size(@depth) and match @width {
    :length(width) => is_size(width)
    :all_round => true
  }
}

// Takes the corners of the start's face, and its weights.
internal fn Sleeve.new(wrap: Wrap, spindle: Spindle, corners: [Vec3; 3], weights: Weights) -> Sleeve
    fails Problem {
  middle = spindle.measure_at(corners, weights)
  radius = middle.z

  // A weight that's a little under 0 can do this, at a corner that's very near the axis.
  if not radius > 0.0 { fail :start_outside_box }

  width = match wrap.width {
    :length(length) => length
    :all_round => max_span * tau * radius
  }

  // A width that's only over by the radius's rounding is all the way round.
  if width > max_span * tau * (radius + spindle.noise(corners)) { fail :too_wide }
  across = max(2.0 * tau * radius / width, 2.0 / max_span)

  scale = vec3(across, -2.0 / wrap.height, wrap.side.sign() * -2.0 / wrap.depth)
  smallest_size = min(width, min(wrap.height, wrap.depth))
  Sleeve { spindle, middle, scale, side: wrap.side, smallest_size }
}

// From the inside, both the way to the right and the way into the surface are reversed.
fn Side.sign(self) -> F64 {
  match self {
    :outside => 1.0
    :inside => -1.0
  }
}

// How far round to the right of the picture's middle a position is.
internal fn Sleeve.angle(self, position: Vec3) -> F64 { @from_middle(@spindle.measure(position)).x }

internal fn Sleeve.angles(self, corners: [Vec3; 3]) -> Angles {
  [@angle(corners[0]), @angle(corners[1]), @angle(corners[2])]
}

// Converts a position to the box's coordinates.
internal fn Sleeve.place(self, position: Vec3, end: End?) -> Vec3 {
  offset = @from_middle(@spindle.measure(position))
  vec3(angles.unrolled(offset.x, end), offset.y, offset.z) * @scale
}

internal fn Sleeve.place_at(self, corners: [Vec3; 3], weights: Weights) -> Vec3 {
  @from_middle(@spindle.measure_at(corners, weights)) * @scale
}

fn Sleeve.from_middle(self, measure: Vec3) -> Vec3 {
  offset = measure - @middle
  vec3(angles.short_way(@side.sign() * offset.x), offset.y, offset.z)
}

// The way that the picture travels into a face.
internal fn Sleeve.forward(self, corners: [Vec3; 3]) -> Vec3 {
  @spindle.outward(corners) * -@side.sign()
}

// This goes by the same rounded angles that `place` does, so that no face which is let into the box
// goes all the way round it.
internal fn Sleeve.touches_axis(self, corners: [Vec3; 3]) -> Bool {
  @spindle.touches_at(corners, @angles(corners))
}

// A face is squashed to a line, but for rounding, if it has under this share of its bounding box in
// the picture.
const min_mirrored_share = 1e-9

// Whether the even measures would put the picture on a face backward. One that the axis touches has
// no such measures.
internal fn Sleeve.mirrors(self, corners: [Vec3; 3]) -> Bool {
  [a, b, c] = @spindle.measures(corners)
  to_b = vec2(angles.short_way(b.x - a.x), b.y - a.y)
  to_c = vec2(angles.short_way(c.x - a.x), c.y - a.y)
  size = to_b.abs().max(to_c.abs()).max((to_c - to_b).abs())
  @side.sign() * to_b.cross(to_c) < -min_mirrored_share * size.x * size.y
    and not @touches_axis(corners)
}

// Going on round by a turn takes a position out of the box, past the end that it went toward.
internal proof fn unrolls(sleeve: Sleeve, position: Vec3, end: End?) {
  spec (place, own_end) = (sleeve.place(position, end), angles.end_at(sleeve.angle(position)))
  claim clip.is_toward(place, end else own_end)
  claim if end is some(far_end) and far_end != own_end {
    clip.is_beyond(place, far_end)
  } else {
    identical(place, sleeve.place(position, none))
  }

  scales(angles.unrolled(sleeve.angle(position), end), sleeve.scale.x)
}

proof fn scales(angle: F64, scale: F64) {
  require not scale < min_turn

  claim if not angle < 0.0 { not angle * scale < 0.0 }
  claim if not angle > 0.0 { not angle * scale > 0.0 }
  claim if not angle < 0.49999999 { not angle * scale <= 1.0 + 1e-8 }
  claim if not angle > -0.49999999 { not angle * scale >= -1.0 - 1e-8 }
}
