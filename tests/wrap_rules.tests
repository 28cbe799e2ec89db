// Tries the rules in NOTES.md on generated wraps.

import math { tau }
import random { Rng }
import stickers { Anchor, Axis, Face, Fade, Patch, Side, Surface, Triangle, Vec3, Width, Wrap }
import vectors { vec3 }
import ./checks
import ./model
import ./shapes {
  around, random_axes, random_point, random_start, rounded, share_shown, turn, wild_length,
}
import ./unrolled { Unrolled }

pub data Scene { surface: Surface, start: Anchor, label: Wrap }

fn Scene.wrap(self) -> Patch { stickers.wrap(@surface, @start, @label) }

// Names the copy of its face on which all of a triangle's corners are in the box, under their
// points of the picture. One that crossed the gap, or used the other end's vertex, would have none.
fn on_its_copy(laid_out: Unrolled, patch: Patch, points: [Vec3], triangle: Triangle) -> Triangle {
  copies = [0, 1, 2].map(lap => 3 * triangle.face + lap).filter(face => {
    [a, b, c] = model.corners(laid_out.surface.faces[face], laid_out.places)
    triangle.vertices.all(at => {
      weights = checks.weights_on(laid_out.surface, face, points[at])
      place = a * weights.x + b * weights.y + c * weights.z
      (place.xy() - patch.vertices[at].uv).length() < 1e-8 and (place.z - 0.5).abs() < 0.5 + 1e-8
    })
  })

  expect copies.size == 1
  Triangle { ..triangle, face: copies[0] }
}

fn expect_rules(scene: Scene) { expect_rules_as_given(scene, scene.surface.faces) }

// `faces` are the ones that the surface was welded from.
pub fn expect_rules_as_given(scene: Scene, faces: [Face]) {
  Scene { surface, start, label } = scene
  laid_out = unrolled.unroll(surface, faces, start, label) else {
    expect scene.wrap() fails :start_outside_box
    return
  }

  if laid_out.coverage.all(fraction => fraction == 0.0) {
    expect scene.wrap() fails :start_turned_away | :nothing_covered
    return
  }

  patch = scene.wrap()
  checks.expect_not_mirrored(surface, faces, patch)
  checks.expect_within_faces(surface, faces, patch)
  checks.expect_own_values(surface, faces, patch)
  checks.expect_smooth_opacities(patch)
  for triangle in patch.triangles {
    expect laid_out.opacities[3 * triangle.face] is some(opacity)
      and opacity > 0.0
      and (triangle.opacity - opacity).abs() < 1e-9
  }

  points = checks.by_first_copies(surface, faces, patch)
  triangles = patch.triangles.map(triangle => on_its_copy(laid_out, patch, points, triangle))
  checks.expect_no_cracks(laid_out.surface, points, triangles)
  checks.expect_coverage(laid_out.surface, points, triangles, laid_out.coverage)
}

// The same scene, turned, moved and scaled, with another point of its axis.
fn Scene.tumbled(self, edit rng: Rng) -> Scene {
  (x, y) = random_axes(edit rng)
  (shift, scale) = (random_point(edit rng), 10.0.powi(rng.between(-30, 30)))
  var surface = copy @surface
  surface.move_to(@surface.positions.map(position => (turn(position, x, y) + shift) * scale))
  Axis { point, direction } = @label.axis
  axis = Axis {
    point: (turn(point + direction * rng.normal(), x, y) + shift) * scale,
    direction: turn(direction, x, y) * 10.0.powi(rng.between(-30, 30)),
  }

  width: Width = if @label.width is :length(length) { :length(length * scale) } else { :all_round }
  label = Wrap { ..@label, axis, width, height: @label.height * scale, depth: @label.depth * scale }
  Scene { surface, start: @start, label }
}

// The same mesh of loose faces, once its copies have drifted apart. The label goes as far round.
fn expect_rules_when_torn(scene: Scene, edit rng: Rng) {
  (positions, faces) = shapes.loose(scene.surface)
  var surface = Surface.welded(positions, faces), label = scene.label
  surface.move_to(shapes.torn_pose(surface, edit rng))
  if label.width is :length(length) {
    radii = [surface, scene.surface].map(each => unrolled.radius(each, scene.start, label.axis))
    label.width = :length(length * radii[0] / radii[1])
  }

  expect_rules_as_given(Scene { ..scene, surface, label }, faces)
}

const z_axis = Axis { point: vec3(0.0, 0.0, 0.0), direction: vec3(0.0, 0.0, 1.0) }

fn random_width(radius: F64, edit rng: Rng) -> Width {
  if rng.chance(0.5) or radius < 1e-9 { return :all_round }
  :length(tau * radius * (0.999 - 0.98 * rng.float().powi(2)))
}

fn expect_rules_around(surface: Surface, axis: Axis, edit rng: Rng) {
  start = random_start(surface, edit rng)
  end_degrees = if rng.chance(0.5) { 90.0 } else { 90.0 - 50.0 * rng.float() }
  label = Wrap {
    axis,
    width: random_width(unrolled.radius(surface, start, axis), edit rng),
    height: 0.2 + 8.0 * rng.float(),
    depth: 0.2 + 8.0 * rng.float(),
    fade: Fade { start_degrees: end_degrees * min(1.0, 1.5 * rng.float()), end_degrees },
  }

  (positions, faces) = shapes.loose(surface)
  for side in Side.all {
    scene = Scene { surface, start, label: Wrap { ..label, side } }
    expect_rules(scene)
    expect_rules(scene.tumbled(edit rng))
    checks.expect_as_welded_by_hand(
      positions,
      faces,
      mesh => Scene { ..scene, surface: mesh }.wrap(),
    )
  }

  side = Side.all[rng.below(2)]
  expect_rules_when_torn(Scene { surface, start, label: Wrap { ..label, side } }, edit rng)
}

// A tube of radius 2 and height n round the z axis, with n sides.
fn tube(n: Size) -> Surface {
  shapes.closed(shapes.sheet(n, (i, j) => around(i, n, 2.0, j)))
}

test "the rules hold on a crumpled tube" (seed: u64) {
  var rng = random.new(seed), surface = tube(rng.between(3, 7))
  roughness = 1.5 * rng.float()
  surface.move_to(surface.positions.map(p => p + random_point(edit rng) * roughness))
  expect_rules_around(surface, z_axis, edit rng)
}

test "the rules hold on a scroll that goes round more than once" (seed: u64) {
  var rng = random.new(seed)
  (step, rise) = (0.15 + 0.2 * rng.float(), rng.float())
  surface = shapes.sheet(6, (i, j) => around(i * step, 1, 2.0 + 0.1 * i, j + rise * i))
  expect_rules_around(surface, z_axis, edit rng)
}

test "the rules hold on a sphere and a torus, round their own axis or any other" (seed: u64) {
  var rng = random.new(seed)
  n = rng.between(3, 7)
  surface = if rng.chance(0.5) { shapes.sphere(n) } else { shapes.torus(n) }
  other = Axis { point: random_point(edit rng) * 2, direction: random_point(edit rng) }
  expect_rules_around(surface, if rng.chance(0.5) { z_axis } else { other }, edit rng)
}

// The axis passes through vertices, edges and faces, and the gap falls on them too.
fn expect_rules_on_tangle(seed: u64) {
  var rng = random.new(seed)
  positions = List.filled_by(8, _ => (random_point(edit rng) * 2).map(F64.round))
  faces = List.filled_by(40, _ => [rng.below(8), rng.below(8), rng.below(8)])
  expect_rules_around(Surface.new(positions, faces), z_axis, edit rng)
}

test "the rules hold on a tangle of repeated, flipped and collapsed faces" (seed: u64) {
  expect_rules_on_tangle(seed)
}

test "an edge from a coordinate of 0 to one of -0 has no length" {
  expect_rules_on_tangle(16974280527381923713)
}

test "a face is turned away if the average of its given corners is on the axis" {
  expect_rules_on_tangle(13)
}

// This goes by where the vertices end up, and not by the model.
test "on a straight round bottle, a label lies evenly, with its middle at the start" (seed: u64) {
  var rng = random.new(seed)
  n = rng.between(3, 40)
  surface = tube(n)
  exact = Anchor { ..random_start(surface, edit rng), face: 2 * n * (n / 2) + rng.below(2 * n) }
  start = Anchor { ..exact, weights: rounded(exact.weights, edit rng) }
  width = random_width(2.0, edit rng)
  scene = Scene { surface, start, label: Wrap { axis: z_axis, width, height: 1.5, depth: 0.01 } }
  patch = scene.tumbled(edit rng).wrap()
  expect (share_shown(patch) - 1.0).abs() < 1e-8

  span = if width is :length(length) { length / (2.0 * tau) } else { 1.0 - 1e-7 }

  // Rounded weights may put the start just past its own side, but it's still measured along that.
  middle = surface.position(start)
  middle_turns = way_round(middle, F64(start.face / 2 % n), n)
  for at, point in patch.follow(surface.positions) {
    uv = patch.vertices[at].uv
    side = (point.y.atan2(point.x) / tau * F64(n)).floor()
    off = way_round(point, side, n) - middle_turns - (uv.x - 0.5) * span
    expect (off - off.round()).abs() < 1e-8
      and (middle.z - point.z - (uv.y - 0.5) * 1.5).abs() < 1e-8
  }
}

// What share of the way round a tube of n sides a point on one of them is, measured along the
// sides.
fn way_round(point: Vec3, side: F64, n: Int) -> F64 {
  (from, to) = (around(side, n, 2.0, 0.0), around(side + 1.0, n, 2.0, 0.0))
  (side + (point - from).dot(to - from) / (to - from).length_squared()) / F64(n)
}

test "wildly mixed scales give a refusal, or a patch whose numbers are in range" (seed: u64) {
  var rng = random.new(seed)
  surface = shapes.sheet(2, (_, _) => random_point(edit rng) * wild_length(edit rng))
  size = wild_length(edit rng)
  label = Wrap {
    axis: Axis {
      point: random_point(edit rng) * wild_length(edit rng),
      direction: random_point(edit rng),
    },
    width: if rng.chance(0.5) { :all_round } else { :length(size) },
    height: max(size, wild_length(edit rng)),
    depth: max(size, wild_length(edit rng)),
  }

  patch = stickers.wrap(surface, random_start(surface, edit rng), label) catch problem {
    expect problem is :box_too_small | :too_wide | :start_outside_box | :start_turned_away
      | :nothing_covered
    return
  }

  expect patch.vertices.all(vertex => (vertex.uv - 0.5).max_abs_component() <= 0.5)
  expect patch.vertex_opacities.all(opacity => 0.0 < opacity <= 1.0)
}
