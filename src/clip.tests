import random

fn flat(x: F64, y: F64) -> Vec3 { vec3(x, y, 0.0) }

test "a face inside the box is kept whole" {
  piece = to_box([flat(0.0, 0.0), flat(1.0, 0.0), flat(0.0, 1.0 + each(0.0, 1e-12))])
  expect piece.map(corner => corner.weights) == [[1.0, 0.0, 0.0], [0.0, 1.0, 0.0], [0.0, 0.0, 1.0]]
  expect runs_along(piece, each(0..3))
}

test "a face around the box is cut to a rectangle, with none of its own edges" {
  piece = to_box([flat(-9.0, -9.0), flat(30.0, -9.0), flat(-9.0, 30.0)])
  expect piece.size == 4 and piece.all(corner => corner.place.abs() == flat(1.0, 1.0))
  expect not runs_along(piece, each(0..3))
}

test "a face that misses the box or only touches it leaves nothing" {
  x = each(2.0, 1.0, 1.0 - 1e-12)
  expect to_box([flat(x, 0.0), flat(3.0, 0.0), flat(each(x, 3.0), 0.5)]).is_empty()
}

test "a face that touches one wall and crosses another leaves nothing" {
  expect to_box([flat(1.0, 0.0), flat(3.0, 0.0), flat(1.0, 2.0)]).is_empty()
}

test "an edge that only grazes the box's corner isn't an edge of the piece" {
  piece = to_box([flat(0.0, 0.0), flat(2.0, 0.0), flat(0.0, 2.0)])
  expect piece.size == 4 and not runs_along(piece, 0) and runs_along(piece, 1)
}

fn random_places(seed: u64) -> List<Vec3> {
  var rng = random.new(seed)
  List.filled_by(4, _ => vec3(rng.normal(), rng.normal(), rng.normal()) * 1.5)
}

test "each corner is in the box, at the place that its weights give" (seed: u64) {
  points = random_places(seed)
  face = [points[0], points[1], points[2]]
  for corner in to_box(face) {
    expect corner.place.max_abs_component() <= 1.0
    expect (geometry.blend(face, corner.weights) - corner.place).length() < 1e-8
  }
}

test "two faces cut their common edge at exactly the same weights" (seed: u64) {
  points = random_places(seed)
  left = to_box([points[0], points[1], points[2]]).filter(corner => corner.weights[2] == 0.0)
  right = to_box([points[3], points[1], points[0]]).filter(corner => corner.weights[0] == 0.0)
  expect left.size == right.size
  for corner in left {
    [a, b, _] = corner.weights
    expect right.has(Corner { weights: [0.0, b, a], place: corner.place })
  }
}
