import ../tests/shapes { upright }

fn at(degrees: F64, height: F64, distance: F64) -> Vec3 {
  vec3(distance * degrees.to_radians().sin(), height, distance * degrees.to_radians().cos())
}

// The degrees, height and distance that lead from one measure to another.
fn change(from: Vec3, to: Vec3) -> Vec3 {
  vec3(360.0 * short_way(to.x - from.x), to.y - from.y, to.z - from.z)
}

test "any point of an axis, and a direction of any length, give the same measures" {
  spindle = Spindle.new(Axis {
    point: vec3(0.0, each(0.0, -7.0, 1e50), 0.0),
    direction: upright.direction * each(1.0, 1e-300, 1e300),
  })

  (from, to) = (spindle.measure(at(10.0, 1.0, 2.0)), spindle.measure(at(40.0, 3.0, 7.0)))
  expect (change(from, to) - vec3(30.0, 2.0, 5.0)).length() < 1e-12 and (to.z - 7.0).abs() < 1e-12
  expect spindle.largest_coordinate() == 0.0
}

test "across a face, the measures run evenly, and the angle goes the short way round" {
  spindle = Spindle.new(upright)
  degrees = 30.0 * F64(each(0..12))
  corners = [at(degrees, 0.0, 1.0), at(degrees + 80.0, 0.0, 5.0), at(degrees - 40.0, 4.0, 1.0)]
  found = change(spindle.measure(corners[0]), spindle.measure_at(corners, [0.25, 0.5, 0.25]))
  expect (found - vec3(30.0, 1.0, 2.0)).length() < 1e-12
}

test "outward goes through the average of a face's corners" {
  corners = [vec3(1.0, 0.0, 4.0), vec3(8.0, 0.0, 4.0), vec3(0.0, 9.0, 4.0)]
  expect (Spindle.new(upright).outward(corners) - vec3(0.6, 0.0, 0.8)).length() < 1e-15
}

test "an axis touches a face that it passes through, or within rounding of" {
  spindle = Spindle.new(upright)
  degrees = 25.0 * F64(each(0..15))
  (left, right) = (at(degrees - 90.0, 0.0, 1.0), at(degrees + 90.0, 0.0, 1.0))
  tip = at(degrees, 1.0, 1.0)
  expect spindle.touches([left + tip * -0.1, right + tip * -0.1, tip])
  expect spindle.touches([left + tip * 1e-15, right + tip * 1e-15, tip])
  expect spindle.touches([tip * 1e-15, right, tip])
  expect spindle.touches([left, right, left + upright.direction])
  expect not spindle.touches([left + tip * 1e-12, right + tip * 1e-12, tip])
  expect not spindle.touches([tip * 1e-12, right, tip])
  expect not spindle.touches([tip, tip * 2.0, tip + upright.direction])
}

test "an axis needs a point that's in range, and a direction" {
  bad = each(0.0 / 0.0, F64.infinity())
  expect Spindle.new(Axis { ..upright, point: vec3(0.0, each(bad, 2e50), 0.0) }) fails :bad_point
  expect Spindle.new(Axis { ..upright, direction: vec3(bad, 1.0, 0.0) }) fails :bad_direction
  expect Spindle.new(Axis { ..upright, direction: vec3(0.0, 0.0, 0.0) }) fails :bad_direction
}
