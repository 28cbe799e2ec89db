// Points and triangles.

import vectors

pub type Vec3 = vectors.Vec3<F64>

// The indexes of a triangle's vertices, which run counterclockwise as seen from its front.
pub type Face = [Int; 3]

// Finding an area takes a length to the fourth power, which has to fit in an F64.
internal const max_length = 1e50

internal fn is_in_range(point: Vec3) -> Bool {
  point.x.abs() <= max_length and point.y.abs() <= max_length and point.z.abs() <= max_length
}
