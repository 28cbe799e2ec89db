// A slow model of a wrap. It's written from README.md's words, and calls none of the package's
// code. It unrolls the whole mesh, with a copy for each lap, and then covers that as a flat cut
// would.

import math { tau }
import stickers { Anchor, Axis, Face, Surface, Vec3, Wrap }
import vectors { vec3 }
import ./model

// Face f of the mesh has the copies 3 f, 3 f + 1 and 3 f + 2 in `surface`. Each vertex has five.
pub data Unrolled {
  surface: Surface,
  places: List<Vec3>,
  opacities: List<F64?>,
  coverage: List<F64>,
}

// The way from the axis to a point.
fn radial(axis: Axis, point: Vec3) -> Vec3 {
  up = axis.direction.normalize_or_zero()
  up.cross(point - axis.point).cross(up)
}

// The short way round from one point to another, in radians.
fn angle_between(axis: Axis, from: Vec3, to: Vec3) -> F64 {
  (a, b) = (radial(axis, from), radial(axis, to))
  a.cross(b).dot(axis.direction.normalize_or_zero()).atan2(a.dot(b))
}

fn touches(axis: Axis, triangle: [Vec3; 3]) -> Bool {
  [a, b, c] = triangle
  size = (a - axis.point).length() + (b - axis.point).length() + (c - axis.point).length()
  sides = [(a, b), (b, c), (c, a)]
  sides.sum(((from, to)) => angle_between(axis, from, to)).abs() > 1.0
    or sides.any(((from, to)) => {
      radial(axis, from).length() <= 1e-12 * size
        or angle_between(axis, from, to).abs() > tau / 2.0 - 1e-9
    })
}

fn opacity(label: Wrap, triangle: [Vec3; 3]) -> F64? {
  outward = radial(label.axis, (triangle[0] + triangle[1] + triangle[2]) / 3)
  model.opacity_from(if label.side == :inside { -outward } else { outward }, label.fade, triangle)
}

// Whether a face's corners run clockwise on the picture. If they're in line but for rounding, they
// don't.
fn mirrors(label: Wrap, triangle: [Vec3; 3]) -> Bool {
  if touches(label.axis, triangle) { return false }
  [a, b, c] =
    triangle.map(corner => measure(label.axis, triangle[0], corner)) else panic("it has three")
  size = a.max(b).max(c) - a.min(b).min(c)
  area = (b - a).cross(c - a).z
  (if label.side == :inside { area } else { -area }) > 1e-9 * size.x * size.y
}

// A start's angle from `zero`, its height and its distance.
fn middle_of(surface: Surface, start: Anchor, axis: Axis, zero: Vec3) -> Vec3 {
  var middle = Vec3.zero()
  for k, corner in model.corners(surface.faces[start.face], surface.positions) {
    middle += measure(axis, zero, corner) * start.weights[k]
  }

  middle
}

fn measure(axis: Axis, zero: Vec3, point: Vec3) -> Vec3 {
  height = (point - axis.point).dot(axis.direction.normalize_or_zero())
  vec3(angle_between(axis, zero, point), height, radial(axis, point).length())
}

pub fn radius(surface: Surface, start: Anchor, axis: Axis) -> F64 {
  middle_of(surface, start, axis, axis.point).z
}

// Returns none if the axis touches each face that the start is on.
pub fn unroll(surface: Surface, given: [Face], start: Anchor, label: Wrap) -> Unrolled? {
  triangles = surface.faces.map(face => model.corners(face, surface.positions))
  touched = triangles.map(triangle => touches(label.axis, triangle))
  under = model.starting_faces(surface.faces, start)
  if under.all(face => touched[face]) { return none }

  zero_vertex = surface.faces[start.face][try start.weights.find_where(weight => weight > 0.0)]
  zero = surface.positions[zero_vertex]
  middle = middle_of(surface, start, label.axis, zero)
  span = match label.width {
    :length(width) => width / middle.z
    :all_round => tau * (1.0 - 1e-7)
  }

  measures = surface.positions.map(position => measure(label.axis, zero, position))
  sizes = vec3(if label.side == :inside { -span } else { span }, -label.height, label.depth)
  places = List.filled_by(5 * measures.size, at => {
    (measures[at / 5] + vec3(tau * F64(at % 5 - 2), 0.0, 0.0) - middle) / sizes + 0.5
  })

  // Vertex 0 is two laps to one side, and so a face that's shrunk to it is outside the box.
  faces: List<Face> = List.filled_by(3 * triangles.size, at => {
    if touched[at / 3] { return [0, 0, 0] }
    [a, b, c] = surface.faces[at / 3]
    lap = 1 + at % 3
    [5 * a + lap, 5 * b + lap + laps(measures, a, b), 5 * c + lap + laps(measures, a, c)]
  })

  first = List
    .filled_by(faces.size, at => at)
    .filter(at => { under.has(at / 3) and faces[at].has(5 * zero_vertex + 2) })

  copies = Surface.new(List.filled_by(places.size, at => surface.positions[at / 5]), faces)
  outlines = model.as_given(surface, given).flat_map(triangle => List.filled(3, triangle))
  opacities: List<F64?> = List.filled_by(faces.size, at => {
    found = try opacity(label, outlines[at])
    is_mirrored = mirrors(label, outlines[at]) or mirrors(label, triangles[at / 3])
    if is_mirrored and not model.is_thin(outlines[at]) { 0.0 } else { found }
  })

  Unrolled {
    surface: copies,
    places,
    opacities,
    coverage: model.coverage_from(copies, first, places, outlines, opacities),
  }
}

// How many laps the short way gains, from one vertex to another.
fn laps(measures: [Vec3], from: Int, to: Int) -> Int {
  ((measures[from].x - measures[to].x) / tau).round().to_int() else panic("angles are finite")
}
