import vectors { vec3 }

const from_above = Projector {
  center: vec3(1.0, 1.0, 0.0),
  direction: vec3(0.0, 0.0, -3.0),
  up: vec3(0.0, 2.0, 5.0),
  width: 4.0,
  height: 2.0,
  depth: 8.0,
}

test "the box runs from -1 at its near top left corner to 1 at the opposite one" {
  direction = from_above.direction * each(1.0, 1e-300, 1e300)
  frame = Frame.new(Projector { ..from_above, direction })
  expect frame.place(vec3(-1.0, 2.0, 4.0)) == vec3(-1.0, -1.0, -1.0)
  expect frame.place(vec3(3.0, 0.0, -4.0)) == vec3(1.0, 1.0, 1.0)
}

test "a projector that makes no box is refused" {
  bad = each(0.0, 0.0 / 0.0, F64.infinity())
  expect Frame.new(Projector { ..from_above, width: bad }) fails :bad_size
  expect Frame.new(Projector { ..from_above, height: bad }) fails :bad_size
  expect Frame.new(Projector { ..from_above, depth: bad }) fails :bad_size
  expect Frame.new(Projector { ..from_above, direction: vec3(bad, 0.0, 0.0) }) fails :bad_direction
  expect Frame.new(Projector { ..from_above, up: vec3(bad, 0.0, 0.0) }) fails :bad_up
}

expect Frame.new(Projector { ..from_above, width: -1.0 }) fails :bad_size
expect Frame.new(Projector { ..from_above, up: vec3(0.0, 1e-9, 1.0) }) fails :bad_up
expect Frame.new(Projector { ..from_above, center: vec3(0.0, 0.0, 1e60) }) fails :bad_point

test "a fade has to be in order, and end by 90 degrees" {
  (start, end) = each((-1.0, 50.0), (50.0, 40.0), (50.0, 91.0), (0.0, 0.0), (0.0 / 0.0, 50.0))
  fade = Fade { start_degrees: start, end_degrees: end }
  expect Frame.new(Projector { ..from_above, fade }) fails :bad_fade
}
