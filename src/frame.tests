import vectors { vec3 }

const from_above = Projector {
  center: vec3(1.0, 1.0, 0.0),
  direction: vec3(0.0, 0.0, -3.0),
  up: vec3(0.0, 2.0, 5.0),
  width: 4.0,
  height: 2.0,
  depth: 8.0,
}

test "the box runs from -1 at its near top left corner to 1 at the opposite one" {
  direction = from_above.direction * each(1.0, 1e-300, 1e300)
  frame = Frame.new(Projector { ..from_above, direction })
  expect frame.place(vec3(-1.0, 2.0, 4.0)) == vec3(-1.0, -1.0, -1.0)
  expect frame.place(vec3(3.0, 0.0, -4.0)) == vec3(1.0, 1.0, 1.0)
}

test "a projector that makes no box is refused" {
  bad = each(0.0, 0.0 / 0.0, F64.infinity())
  expect Frame.new(Projector { ..from_above, width: bad }) fails :bad_size
  expect Frame.new(Projector { ..from_above, height: bad }) fails :bad_size
  expect Frame.new(Projector { ..from_above, depth: bad }) fails :bad_size
  expect Frame.new(Projector { ..from_above, direction: vec3(bad, 0.0, 0.0) }) fails :bad_direction
  expect Frame.new(Projector { ..from_above, up: vec3(bad, 0.0, 0.0) }) fails :bad_up
}

expect Frame.new(Projector { ..from_above, width: -1.0 }) fails :bad_size
expect Frame.new(Projector { ..from_above, up: vec3(0.0, 1e-9, 1.0) }) fails :bad_up
expect Frame.new(Projector { ..from_above, center: vec3(0.0, 0.0, 1e60) }) fails :bad_point

test "a fade has to be in order, and end by 90 degrees" {
  (start, end) = each((-1.0, 50.0), (50.0, 40.0), (50.0, 91.0), (0.0, 0.0), (0.0 / 0.0, 50.0))
  fade = Fade { start_degrees: start, end_degrees: end }
  expect Frame.new(Projector { ..from_above, fade }) fails :bad_fade
}

fn tilted(degrees: F64, fade: Fade = Fade {}) -> Facing {
  angle = degrees.to_radians()
  corners = [vec3(0.0, 0.0, 0.0), vec3(1.0, 0.0, 0.0), vec3(0.0, angle.cos(), angle.sin())]
  Frame.new(Projector { ..from_above, fade }).facing(corners)
}

test "a face fades evenly as it turns" {
  expect tilted(each(0.0, 59.0, -59.0)) == :toward(1.0)
  expect tilted(65.0) is :toward(opacity) and (opacity - 0.8).abs() < 1e-12
  expect tilted(each(86.0, 90.0, 135.0, 180.0)) == :away
}

test "equal angles make a hard cutoff" {
  fade = Fade { start_degrees: 30.0, end_degrees: 30.0 }
  expect tilted(29.9, fade) == :toward(1.0) and tilted(30.1, fade) == :away
}

test "a face that's exactly at a hard cutoff is left out" {
  fade = Fade { start_degrees: 45.0, end_degrees: 45.0 }
  ramp = [vec3(0.0, 0.0, 0.0), vec3(1.0, 0.0, 0.0), vec3(0.0, 1.0, 1.0)]
  expect Frame.new(Projector { ..from_above, fade }).facing(ramp) == :away
}

test "a face that's short of a cutoff by more than rounding is let in, however low the cutoff" {
  degrees = each(1e-12, 45.0)
  fade = Fade { start_degrees: degrees, end_degrees: degrees }
  expect tilted(degrees * (1.0 - 1e-8), fade) == :toward(1.0)
  expect tilted(degrees * (1.0 - 1e-10), fade) == :away
}

test "rounding doesn't let in a face that's edge-on" {
  fade = Fade { start_degrees: 90.0, end_degrees: 90.0 }
  expect tilted(89.999, fade) == :toward(1.0) and tilted(90.0 - 1e-13, fade) == :away
}

test "a face whose corners are in line, but for rounding, has no area" {
  step = vec3(0.1, 0.7, 0.3)
  expect Frame.new(from_above).facing([step, step * 3.0, step * each(1.0, 7.0, 1.1)]) == :no_area
}
