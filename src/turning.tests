import vectors { vec3 }
import ../tests/shapes { from_above }
import ./fade { Fade }
import ./projector { Projector }

fn facing_from_above(corners: [Vec3; 3], fade: Fade = Fade {}) -> Facing {
  by_normal(Frame.new(Projector { ..from_above(Vec3.zero(), 1.0, 1.0), fade }), corners)
}

fn tilted(degrees: F64, fade: Fade = Fade {}) -> Facing {
  angle = degrees.to_radians()
  corners = [vec3(0.0, 0.0, 0.0), vec3(1.0, 0.0, 0.0), vec3(0.0, angle.cos(), angle.sin())]
  facing_from_above(corners, fade)
}

test "a face fades evenly as it turns" {
  expect tilted(each(0.0, 59.0, -59.0)) == :toward(1.0)
  expect tilted(65.0) is :toward(opacity) and (opacity - 0.8).abs() < 1e-12
  expect tilted(each(86.0, 90.0, 135.0, 180.0)) == :away
}

test "equal angles make a hard cutoff" {
  fade = Fade { start_degrees: 30.0, end_degrees: 30.0 }
  expect tilted(29.9, fade) == :toward(1.0) and tilted(30.1, fade) == :away
}

test "a face that's exactly at a hard cutoff is left out" {
  fade = Fade { start_degrees: 45.0, end_degrees: 45.0 }
  ramp = [vec3(0.0, 0.0, 0.0), vec3(1.0, 0.0, 0.0), vec3(0.0, 1.0, 1.0)]
  expect facing_from_above(ramp, fade) == :away
}

test "a face that's short of a cutoff by more than rounding is let in, however low the cutoff" {
  degrees = each(1e-12, 45.0)
  fade = Fade { start_degrees: degrees, end_degrees: degrees }
  expect tilted(degrees * (1.0 - 1e-8), fade) == :toward(1.0)
  expect tilted(degrees * (1.0 - 1e-10), fade) == :away
}

test "rounding doesn't let in a face that's edge-on" {
  fade = Fade { start_degrees: 90.0, end_degrees: 90.0 }
  expect tilted(89.999, fade) == :toward(1.0) and tilted(90.0 - 1e-13, fade) == :away
}

test "a face whose corners are in line, but for rounding, has no area" {
  step = vec3(0.1, 0.7, 0.3)
  expect facing_from_above([step, step * 3.0, step * each(1.0, 7.0, 1.1)]) == :no_area
}
