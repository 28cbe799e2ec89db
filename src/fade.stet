// How a picture fades on steep faces.

// A face that looks straight at the projector is at 0 degrees, and one that's edge-on is at 90.
// Opacity falls evenly from 1 to 0 between these two angles. Make them equal for a hard cutoff.
pub data Fade { start_degrees: F64 = 60.0, end_degrees: F64 = 85.0 }

internal fn Fade.is_valid(self) -> Bool {
  0.0 <= @start_degrees <= @end_degrees <= 90.0 and @end_degrees > 0.0
}

// A face that's within this fraction of the fade's end is at it. Otherwise rounding would pick
// among the faces of a chamfer that's right at a cutoff.
const angle_slack = 1e-9

internal fn Fade.opacity(self, degrees: F64) -> F64 {
  claim if @is_valid() and result > 0.0 { degrees < @end_degrees and result <= 1.0 }

  if degrees >= @end_degrees * (1.0 - angle_slack) { return 0.0 }
  if degrees <= @start_degrees { return 1.0 }
  (@end_degrees - degrees) / (@end_degrees - @start_degrees)
}
