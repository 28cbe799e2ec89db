// The box that a sticker is cut to, whether it's flat or wrapped.

import ./angles { End }
import ./clip
import ./fade { Fade }
import ./geometry { Vec3, Weights }
import ./problem { Problem }
import ./projector { Projector, Slab }
import ./unit { is_unit_of }
import ./wrap { Sleeve }

// A projector or a wrap that has been checked. It has coordinates of its own, in which the box runs
// from -1 to 1 on each axis, x goes right, y goes down and z goes the way that the picture travels.
internal type Frame { shape: Shape, internal readonly fade: Fade }
  claim @fade.is_valid()

type Shape = flat(Slab) | round(Sleeve)

internal fn Frame.new(projector: Projector) -> Frame fails Problem {
  claim if succeeds { result.looks_along(projector.direction) }
  claim if succeeds {
    result.shape is :flat(slab)
      and identical((slab.center, result.fade), (projector.center, projector.fade))
  }

  Frame { shape: :flat(Slab.new(projector)), fade: projector.fade }
}

internal fn Frame.round(sleeve: Sleeve, fade: Fade) -> Frame {
  proved require fade.is_valid()

  Frame { shape: :round(sleeve), fade }
}

internal spec fn Frame.looks_along(self, direction: Vec3) -> Bool {
  @shape is :flat(slab) and is_unit_of(slab.forward, direction)
}

internal fn Frame.is_flat(self) -> Bool { @shape is :flat(_) }

// Converts a position to the box's coordinates. One on a face at the back has a place for each end.
internal fn Frame.place(self, position: Vec3, end: End? = none) -> Vec3 {
  match @shape {
    :flat(slab) => slab.place(position)
    :round(sleeve) => sleeve.place(position, end)
  }
}

// The same for a point of a face.
internal fn Frame.place_at(self, corners: [Vec3; 3], weights: Weights) -> Vec3 {
  match @shape {
    :flat(slab) => slab.place(geometry.point_at(corners, weights))
    :round(sleeve) => sleeve.place_at(corners, weights)
  }
}

internal fn Frame.places(self, corners: [Vec3; 3], end: End?) -> [Vec3; 3] {
  [@place(corners[0], end), @place(corners[1], end), @place(corners[2], end)]
}

// How far round from the picture's middle a position is. A flat picture doesn't go round at all.
internal fn Frame.angle(self, position: Vec3) -> F64 {
  match @shape {
    :flat(_) => 0.0
    :round(sleeve) => sleeve.angle(position)
  }
}

internal proof fn unrolls(frame: Frame, position: Vec3, end: End?) {
  require end is none or not frame.is_flat()

  spec (place, own_end) = (frame.place(position, end), angles.end_at(frame.angle(position)))
  claim frame.is_flat() or clip.is_toward(place, end else own_end)
  claim if end is some(far_end) and far_end != own_end {
    clip.is_beyond(place, far_end)
  } else {
    identical(place, frame.place(position, none))
  }

  if frame.shape is :round(sleeve) { wrap.unrolls(sleeve, position, end) }
}

// A face that a wrap's axis touches has no one way round it, and so is outside the box.
internal fn Frame.touches_axis(self, corners: [Vec3; 3]) -> Bool {
  @shape is :round(sleeve) and sleeve.touches_axis(corners)
}

internal fn Frame.is_at_back(self, corners: [Vec3; 3]) -> Bool {
  @shape is :round(sleeve) and angles.are_at_back(sleeve.angles(corners))
}

// A flat picture reads the right way on any face that looks toward it.
internal fn Frame.mirrors(self, corners: [Vec3; 3]) -> Bool {
  @shape is :round(sleeve) and sleeve.mirrors(corners)
}

// Refuses a box that would be lost in the rounding of a face's corners.
internal fn Frame.check_precision(self, corners: [Vec3; 3]) {
  match @shape {
    :flat(slab) => check_ratio(slab.smallest_size, corners, slab.center.max_abs_component())
    :round(sleeve) =>
      check_ratio(sleeve.smallest_size, corners, sleeve.spindle.largest_coordinate())
  }
}

// At this ratio, rounding moves a cut by about a ten-thousandth of the box. Much beyond it, the
// patch would be noise.
const min_box_ratio = 1e-12

// Each corner is measured from the center or the axis, so the larger of the two sets the rounding.
internal fn check_ratio(size: F64, corners: [Vec3; 3], origin_coordinate: F64) {
  largest = max(geometry.largest_coordinate(corners), origin_coordinate)
  if size < min_box_ratio * largest { fail Problem.box_too_small }
}

// The way that the picture travels into a face.
internal fn Frame.forward(self, corners: [Vec3; 3]) -> Vec3 {
  match @shape {
    :flat(slab) => slab.forward
    :round(sleeve) => sleeve.forward(corners)
  }
}

// Whether a triangle's normal points against the way that the picture travels.
internal spec fn Frame.sees_front_of(self, corners: [Vec3; 3]) -> Bool {
  (corners[1] - corners[0]).cross(corners[2] - corners[0]).dot(@forward(corners)) < 0.0
}
