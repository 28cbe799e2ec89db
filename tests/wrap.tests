// Labels that are wrapped round a can.

import math { pi, tau }
import stickers { Anchor, Axis, Face, Fade, Patch, Problem, Surface, Vec3, Wrap }
import vectors { Vec2, vec3 }
import ./checks { is_near }
import ./shapes { area_of, can, faces_of, rim, share_shown, upright }

fn flipped(surface: Surface, which: [Int]) -> Surface {
  var faces = copy surface.faces
  for face in which { faces[face].reverse() }
  Surface.new(surface.positions, faces)
}

// It's at 22.5 degrees, and halfway up.
const start = Anchor { face: 0, weights: [0.5, 0.0, 0.5] }

const half_round = Wrap { axis: upright, width: :length(pi), height: 1.0, depth: 0.01 }
const all_round = Wrap { ..half_round, width: :all_round }
const front_faces: List<Int> = [0, 1, 2, 3, 4, 5, 12, 13, 14, 15]

fn faces_up_to(end: Int) -> List<Int> { List.filled_by(end, face => face) }

fn are_all(found: [F64], expected: F64) -> Bool {
  not found.is_empty() and found.all(value => is_near(value, expected))
}

// The points of the picture that a patch shows at some of the can's points.
fn uvs_where(patch: Patch, is_wanted: fn(Vec3) -> Bool) -> List<Vec2<F64>> {
  var uvs = List<Vec2<F64>>()
  for at, point in patch.follow(can().positions) {
    if is_wanted(point) { uvs.push(patch.vertices[at].uv) }
  }

  uvs
}

fn u_on_edge(patch: Patch, degrees: F64) -> List<F64> {
  uvs_where(patch, point => (point - rim(degrees, point.y)).length() < 1e-12).map(uv => uv.x)
}

fn v_at_height(patch: Patch, y: F64) -> List<F64> {
  uvs_where(patch, point => is_near(point.y, y)).map(uv => uv.y)
}

test "a label lies evenly round half of a can" {
  patch = stickers.wrap(can(), start, half_round)
  expect faces_of(patch) == front_faces
  expect is_near(share_shown(patch), 1.0) and is_near(area_of(patch, can().positions), 3.061467)
  expect patch.triangles.all(triangle => triangle.opacity == 1.0)
  for (degrees, u) in [(315.0, 0.125), (0.0, 0.375), (45.0, 0.625), (90.0, 0.875)] {
    expect are_all(u_on_edge(patch, degrees), u)
  }

  expect are_all(v_at_height(patch, 0.5), 0.0)
}

test "the picture's top is toward the axis's direction" {
  axis = Axis { point: vec3(0.0, each(7.0, 1e50), 0.0), direction: vec3(0.0, -3.0, 0.0) }
  patch = stickers.wrap(can(), start, Wrap { ..half_round, axis })
  expect are_all(u_on_edge(patch, 45.0), 0.375) and are_all(v_at_height(patch, 0.5), 1.0)
}

test "a label on the inside reads left to right from the axis" {
  tunnel = flipped(can(), faces_up_to(16))
  expect stickers.wrap(tunnel, start, half_round) fails :start_turned_away

  patch = stickers.wrap(tunnel, start, Wrap { ..half_round, side: :inside })
  expect faces_of(patch) == front_faces and is_near(share_shown(patch), 1.0)
  expect are_all(u_on_edge(patch, 45.0), 0.375) and are_all(v_at_height(patch, 0.5), 0.0)
}

// The lowest and highest values of u in each of a face's triangles.
fn u_ranges(patch: Patch, face: Int) -> List<(F64, F64)> {
  patch.triangles.filter(triangle => triangle.face == face).map(triangle => {
    range_of(triangle.vertices.map(at => patch.vertices[at].uv.x))
  })
}

fn range_of(values: [F64]) -> (F64, F64) {
  sorted = values.sorted()
  (sorted[0], sorted[sorted.size - 1])
}

fn runs(values: [F64], from: F64, to: F64) -> Bool {
  (low, high) = range_of(values)
  is_near(low, from) and is_near(high, to)
}

fn u_on_face(patch: Patch, face: Int) -> List<F64> {
  u_ranges(patch, face).flat_map(((low, high)) => [low, high])
}

// Those that are in the picture's left half, and those in its right.
fn u_by_half(patch: Patch, face: Int) -> (List<F64>, List<F64>) {
  us = u_on_face(patch, face)
  (us.filter(u => u < 0.5), us.filter(u => u >= 0.5))
}

fn expect_all_round(patch: Patch) {
  expect faces_of(patch) == faces_up_to(16) and is_near(share_shown(patch), 1.0)
  for face in 0..16 {
    expect u_ranges(patch, face).all(((low, high)) => high - low < 0.125 + 1e-6)
  }

  // Each of the back's two faces has its own side of their diagonal.
  (lower, upper) = (u_by_half(patch, 8), u_by_half(patch, 9))
  expect runs(lower.0, 0.0, 0.0625) and runs(lower.1, 0.96875, 1.0)
  expect runs(upper.0, 0.0, 0.03125) and runs(upper.1, 0.9375, 1.0)
}

test "all the way round, a face at the back holds both ends" {
  patch = stickers.wrap(can(), start, all_round)
  expect_all_round(patch)
  expect is_near(area_of(patch, can().positions), 6.122934)
}

test "a label goes all the way round a can of loose faces that's welded" {
  whole = can()
  (positions, faces) = shapes.loose(whole)
  patch = stickers.wrap(Surface.welded(positions, faces), start, all_round)
  expect_all_round(patch)

  expected = stickers.wrap(whole, start, all_round)
  expect patch.triangles == expected.triangles
  expect patch.follow(positions) == expected.follow(whole.positions)
}

test "a can that's moved with its axis gets the same patch" {
  shift = vec3(10.0, 0.0, 0.0)
  var moved = can()
  moved.move_to(can().positions.map(position => position + shift))
  patch = stickers.wrap(moved, start, Wrap { ..all_round, axis: Axis { ..upright, point: shift } })

  expected = stickers.wrap(can(), start, all_round)
  expect patch.triangles == expected.triangles
  (points, expected_points) = (patch.follow(can().positions), expected.follow(can().positions))
  for at, vertex in patch.vertices {
    expect (vertex.uv - expected.vertices[at].uv).length() < 1e-12
    expect (points[at] - expected_points[at]).length() < 1e-12
  }
}

test "a gap that falls on an edge leaves that edge bare" {
  patch = stickers.wrap(can(), Anchor { ..start, face: 1 }, all_round)
  expect faces_of(patch) == faces_up_to(16) and is_near(share_shown(patch), 1.0)
  expect are_all(u_on_edge(patch, 45.0), 0.625) and u_on_edge(patch, 180.0).is_empty()
  expect runs(u_on_face(patch, 6) + u_on_face(patch, 7), 0.875, 1.0)
  expect runs(u_on_face(patch, 8) + u_on_face(patch, 9), 0.0, 0.125)
}

test "no path crosses the gap to an end that's cut off" {
  patch = stickers.wrap(flipped(can(), [4, 5]), start, all_round)
  expect faces_of(patch) == faces_up_to(16).filter(face => face < 4 or face >= 8)
  expect runs(patch.vertices.map(vertex => vertex.uv.x), 0.0, 0.6875)
  expect runs(u_on_face(patch, 8) + u_on_face(patch, 9), 0.0, 0.0625)
}

test "on a cone, the depth trims a label and its faces fade" {
  var cone = can()
  cone.move_to(can().positions.map(p => if p.y > 0.0 { p * vec3(7.0, 1.0, 7.0) } else { p }))
  patch = stickers.wrap(cone, start, Wrap { ..all_round, depth: 1.5 })
  expect runs(patch.vertices.map(vertex => vertex.uv.x), 0.0, 1.0)
  expect runs(patch.vertices.map(vertex => vertex.uv.y), 0.25, 0.75)
  expect faces_of(patch) == faces_up_to(16)
  for triangle in patch.triangles {
    expect is_near(triangle.opacity, if triangle.face % 2 == 0 { 0.553858 } else { 0.593257 })
  }
}

// A flat side that looks straight out from the axis at its middle, which is the start.
fn label_on_panel(half_width: F64) -> Patch {
  corners = [vec3(-1.0, -1.0, 1.0), vec3(1.0, -1.0, 1.0), vec3(1.0, 1.0, 1.0), vec3(-1.0, 1.0, 1.0)]
  panel = Surface.new(corners.map(p => p * vec3(half_width, 1.0, 1.0)), [[0, 1, 2], [0, 2, 3]])
  stickers.wrap(panel, start, Wrap { axis: upright, width: :length(1.0), height: 1.0, depth: 1.0 })
}

test "a large face fades as a whole" {
  (half_width, opacity) = each((1.0, 1.0), (10.0, 0.467970))
  patch = label_on_panel(half_width)
  expect faces_of(patch) == [0, 1] and is_near(share_shown(patch), 1.0)
  expect are_all(patch.triangles.map(triangle => triangle.opacity), opacity)
}

expect label_on_panel(40.0) fails :start_turned_away

// Its lid is a cone, of faces 16 to 23.
fn lidded_can(tip: Vec3 = vec3(0.0, 5.0, 0.0)) -> Surface {
  lid: List<Face> = List.filled_by(8, k => [8 + k, 8 + (k + 1) % 8, 16])
  Surface.new(can().positions + [tip], can().faces + lid)
}

const roomy = Wrap { ..all_round, height: 4.0, depth: 4.0 }

test "a face that the axis touches is outside the box" {
  surface = lidded_can(vec3(each(0.0, 1e-15), 5.0, 0.0))
  patch = stickers.wrap(surface, start, roomy)
  expect faces_of(patch) == faces_up_to(16)
  expect runs(patch.vertices.map(vertex => vertex.uv.y), 0.25, 0.75)

  weights = each([0.25, 0.25, 0.5], [0.0, 0.0, 1.0], [0.5, 0.0, 0.5], [0.5, 0.4999, 0.0001])
  expect stickers.wrap(surface, Anchor { face: 16, weights }, roomy) fails :start_outside_box
}

// The middle is moved toward face 20, which leaves the axis passing through face 16.
test "on a lid whose middle is just off the axis, the faces that it misses get the picture" {
  surface = lidded_can(rim(202.5, 0.0) * 1e-8 + vec3(0.0, 5.0, 0.0))
  expect faces_of(stickers.wrap(surface, start, roomy)) == faces_up_to(24).filter(at => at != 16)
}

test "a start on the rim of a lid is on the can's side too" {
  weights = each([0.5, 0.5, 0.0], [0.5, 0.499995, 0.000005], [0.0, 1.0, 0.0], [1.0, -1e-6, 1e-6])
  label = Wrap { ..roomy, depth: each(4.0, 1e-6) }
  patch = stickers.wrap(lidded_can(), Anchor { face: 16, weights }, label)
  expect faces_of(patch) == faces_up_to(16) and is_near(share_shown(patch), 0.5)
  expect runs(patch.vertices.map(vertex => vertex.uv.y), 0.5, 1.0)
}

test "a start on the rim of a lid is turned away if the can's side is" {
  surface = flipped(lidded_can(), faces_up_to(16))
  on_rim = Anchor { face: 16, weights: [0.5, 0.5, 0.0] }
  expect stickers.wrap(surface, on_rim, roomy) fails :start_turned_away
}

test "a start whose rounded weights take it past the axis is outside the box" {
  blade = Surface.new([vec3(0.0, 0.0, 1e-9), vec3(0.1, 0.0, 1.0), vec3(0.0, 1.0, 1.0)], [[0, 1, 2]])
  past = Anchor { face: 0, weights: [1.0, -1e-6, 0.0] }
  expect stickers.wrap(blade, past, roomy) fails :start_outside_box
}

// The start's rounded weights take it just off the face, whose far corner is then past the back.
test "a start on a face that reaches to the back begins on its own part" {
  slope = Surface.new([rim(0.0, 0.0), rim(90.0, -3.0), rim(179.9999, 0.0)], [[0, 1, 2]])
  axis = Axis { ..upright, direction: vec3(0.0, each(1.0, -1.0), 0.0) }
  beside = Anchor { face: 0, weights: [1.0, 0.0, -1e-6] }
  patch = stickers.wrap(slope, beside, Wrap { ..roomy, axis })
  expect patch.vertices.any(vertex => vertex.anchor.weights[0] == 1.0)
}

test "a width may be anything up to all the way round" {
  patch = stickers.wrap(can(), start, Wrap { ..all_round, width: :length(6.28) })
  expect is_near(share_shown(patch), 1.0) and is_near(area_of(patch, can().positions), 6.119831)

  widest = tau * (1.0 - 1e-7)
  expect_all_round(stickers.wrap(can(), start, Wrap {
    ..all_round,
    width: :length(widest + 1e-15),
  }))

  too_wide = Wrap { ..all_round, width: :length(each(widest + 1e-12, tau)) }
  expect stickers.wrap(can(), start, too_wide) fails :too_wide
}

test "a wrap that makes no box is refused" {
  bad = each(0.0, -1.0, 0.0 / 0.0, F64.infinity())
  expect stickers.wrap(can(), start, Wrap { ..half_round, width: :length(bad) }) fails :bad_size
  expect stickers.wrap(can(), start, Wrap { ..half_round, height: bad }) fails :bad_size
  expect stickers.wrap(can(), start, Wrap { ..half_round, depth: bad }) fails :bad_size
}

test "a wrap's other bad input is refused" {
  (label, problem) = each<(Wrap, Problem)>(
    (Wrap { ..half_round, width: :length(6.29) }, :too_wide),
    (Wrap { ..half_round, axis: Axis { ..upright, direction: Vec3.zero() } }, :bad_direction),
    (Wrap { ..half_round, axis: Axis { ..upright, point: vec3(0.0, 2e50, 0.0) } }, :bad_point),
    (Wrap { ..half_round, fade: Fade { start_degrees: 86.0 } }, :bad_fade),
  )

  expect stickers.wrap(can(), start, label) fails found and found == problem
  expect stickers.wrap(can(), Anchor { ..start, face: 16 }, half_round) fails :bad_anchor
}

test "of several faults, a wrap is refused for the first in a fixed order" {
  surface =
    Surface.new([vec3(-1.0, -1.0, 1.0), vec3(1.0, -1.0, 1.0), vec3(0.0, 1.0, 1.0)], [[0, 1, 2]])
  missing = Anchor { face: 1, weights: [0.25, 0.25, 0.5] }
  var label = Wrap {
    axis: Axis { point: vec3(1e51, 0.0, 0.0), direction: Vec3.zero() },
    width: :length(100.0),
    height: 0.0,
    depth: 1.0,
    fade: Fade { start_degrees: 70.0, end_degrees: 60.0 },
  }

  expect stickers.wrap(surface, missing, label) fails :bad_point
  label.axis.point = upright.point
  expect stickers.wrap(surface, missing, label) fails :bad_direction
  label.axis.direction = upright.direction
  expect stickers.wrap(surface, missing, label) fails :bad_size
  label.height = 1.0
  expect stickers.wrap(surface, missing, label) fails :bad_fade
  label.fade = Fade {}
  expect stickers.wrap(surface, missing, label) fails :bad_anchor
  expect stickers.wrap(surface, Anchor { ..missing, face: 0 }, label) fails :too_wide
}

test "a wrap that would be lost in rounding is refused" {
  label = each(
    Wrap { ..half_round, width: :length(1e-13) },
    Wrap { ..half_round, height: 1e-13 },
    Wrap { ..half_round, depth: 1e-13 },
    Wrap {
      ..half_round,
      axis: Axis { point: vec3(1e17, 1e20, 0.0), direction: vec3(1.0, 1e3, 0.0) },
    },
  )

  expect stickers.wrap(can(), start, label) fails :box_too_small
}
